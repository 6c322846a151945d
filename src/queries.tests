import ./names { Name, StrokeId }
import ./programs { Bend, Orientation, Program }
import ./strokes { Report }

const bend = Bend { number: 1, orientation: Orientation { face: :up, turn: 0 } }

fn name(text: Str) -> Name { Name.of(text) else panic("that's a name") }

test "a long order comes in pages, and each has the whole order's counts" {
  order = OrderId(name("WO-1"))
  serials = List.filled_by(1_001, i => Serial(name("s{i}")))
  var tally = Tally.new()
  for serial in serials {
    tally.add_part(serial, order, PartNumber(name("CLIP")), Program { bends: [bend] })
  }

  (skip, from, to) = each((0, 0, 1_000), (1_000, 1_000, 1_001), (1_001, 0, 0), (1 << 56, 0, 0))
  progress = order_progress(tally, order, skip) else panic("the order has parts")
  expect progress.total == 1_001 and progress.stages == Stages { waiting: 1_001 }
  expect progress.lines.map(line => line.serial) == serials[from..to]
}

test "many rejections come in pages, oldest first" {
  reports = List.filled_by(1_001, i => {
    Report { id: StrokeId(name("k{i}")), serial: Serial(name("s1")), bend, angle: 90 }
  })

  var tally = Tally.new()
  for report in reports { _ = tally.receive(report, Moment.epoch()) }

  (skip, from, to) = each((0, 0, 1_000), (1_000, 1_000, 1_001), (1_002, 0, 0))
  listed = rejections(tally, skip)
  expect listed.total == 1_001
  expect listed.lines.map(line => line.report) == reports[from..to]
}

test "many faults come in pages, and keep their numbers" {
  serial = Serial(name("s1"))
  wrong = Bend { ..bend, number: 2 }
  reports = List.filled_by(1_001, i => Report {
    id: StrokeId(name("k{i}")),
    serial,
    bend: wrong,
    angle: 90,
  })

  var tally = Tally.new()
  tally.add_part(serial, OrderId(name("WO-1")), PartNumber(name("CLIP")), Program { bends: [bend] })
  for report in reports { _ = tally.receive(report, Moment.epoch()) }

  (skip, from, to) = each((0, 0, 1_000), (1_000, 1_000, 1_001), (1 << 56, 0, 0))
  listed = faults(tally, serial, skip) else panic("the part is known")
  expect listed.total == 1_001
  expect listed.lines.map(line => line.fault.report) == reports[from..to]
  expect listed.lines.map(line => line.number) == List.filled_by(to - from, i => from + i + 1)
}

test "many holds come in pages, oldest first" {
  serials = List.filled_by(1_001, i => Serial(name("s{i}")))
  var tally = Tally.new()
  for serial in reverse serials {
    tally.add_part(serial, OrderId(name("WO-1")), PartNumber(name("CLIP")), Program {
      bends: [bend],
    })
  }

  wrong = Bend { ..bend, number: 2 }
  for i, serial in serials {
    report = Report { id: StrokeId(name("k{i}")), serial, bend: wrong, angle: 90 }
    _ = tally.receive(report, Moment.epoch())
  }

  (skip, from, to) = each((0, 0, 1_000), (1, 1, 1_001), (1_000, 1_000, 1_001), (1 << 56, 0, 0))
  listed = holds(tally, skip)
  expect listed.total == 1_001
  expect listed.lines.map(line => line.hold.serial) == serials[from..to]
}
