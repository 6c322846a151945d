// What supervisors ask about. A long listing comes in pages, so that it doesn't hold up the brakes.
import ./faults { Fault }
import ./names { OrderId, PartNumber, Serial }
import ./parts { Part, Progress }
import ./rules/answers { count_at, is_faults_page, is_holds_page, is_order_page, is_progress_of }
import ./tally { Hold, Rejection, Tally }

const page_size = 1_000

// These listings only grow at the end, so a client that skips what it has seen misses nothing.
fn page<T>(items: [T], skip: Size) -> [T] { items[min(skip, items.size)..].first_items(page_size) }

// How many of an order's parts are at each stage. A part that's waiting has no bends yet.
pub data Stages {
  waiting: Size = 0,
  started: Size = 0,
  finished: Size = 0,
  scrapped: Size = 0,
  held: Size = 0,
}

pub data OrderLine { serial: Serial, part_number: PartNumber, progress: Progress }

// The counts cover the whole order, and the lines are one page of it.
pub data OrderProgress { total: Size, stages: Stages, lines: List<OrderLine> }

pub fn order_progress(tally: Tally, order: OrderId, skip: Size) -> OrderProgress? {
  claim if tally.orders.get(order) is some(listed) {
    result is some(shown) and is_order_page(shown, tally, listed, skip)
  } else {
    result is none
  }

  serials = try tally.orders.get(order)
  var stages = Stages {}
  for at, serial in serials {
    invariant stages.waiting == count_at(:waiting, tally, serials[..at])
    invariant stages.started == count_at(:started, tally, serials[..at])
    invariant stages.finished == count_at(:finished, tally, serials[..at])
    invariant stages.scrapped == count_at(:scrapped, tally, serials[..at])
    invariant stages.held == count_at(:held, tally, serials[..at])

    part = listed_part(tally, serial)
    match part.next() {
      :bend(_) if part.completed == 0 => stages.waiting += 1
      :bend(_) => stages.started += 1
      :finished => stages.finished += 1
      :scrapped => stages.scrapped += 1
      :held(_, _) => stages.held += 1
    }
  }

  lines = page(serials, skip).map(serial => {
    part = listed_part(tally, serial)
    OrderLine { serial, part_number: part.part_number, progress: part.progress() }
  })

  OrderProgress { total: serials.size, stages, lines }
}

fn listed_part(tally: Tally, serial: Serial) -> read Part {
  tally.parts.get(serial) else panic("only parts that were added are listed")
}

pub data Rejections { total: Size, lines: List<Frozen<Rejection>> }

pub fn rejections(tally: Tally, skip: Size) -> Rejections {
  Rejections { total: tally.rejections.size, lines: copy page(tally.rejections, skip) }
}

pub data FaultLine { number: Int, fault: Frozen<Fault>, is_open: Bool }
pub data Faults { total: Size, lines: List<FaultLine> }

pub fn faults(tally: Tally, serial: Serial, skip: Size) -> Faults? {
  claim if tally.parts.has(serial) {
    result is some(listed) and is_faults_page(listed, tally, serial, skip)
  } else {
    result is none
  }

  part = try tally.parts.get(serial)
  recorded = tally.faults.get(serial) else return Faults { total: 0, lines: [] }
  shown = page(recorded, skip)
  lines = List.filled_by(shown.size, at => {
    number = skip + at + 1
    FaultLine { number, fault: shown[at], is_open: number > part.released() }
  })

  Faults { total: recorded.size, lines }
}

pub data HoldLine { hold: Frozen<Hold>, progress: Progress }
pub data Holds { total: Size, lines: List<HoldLine> }

pub fn holds(tally: Tally, skip: Size) -> Holds {
  claim if tally.holds.is_valid() { is_holds_page(result, tally, skip) }

  var lines = List<HoldLine>(), skipped = 0
  for entry in tally.holds.iter() {
    invariant lines.size <= page_size and skipped <= skip and (skipped == skip or lines.is_empty())
    invariant if tally.holds.is_valid() {
      skipped + lines.size <= tally.holds.entries().size
        and _rest.entries() == tally.holds.entries()[skipped + lines.size..]
        and every at, line in lines {
          line.hold == tally.holds.entries()[skip + at].value
            and is_progress_of(line.progress, tally.parts.get(line.hold.serial))
        }
    }

    if skipped < skip {
      skipped += 1
      continue
    }

    if lines.size == page_size { break }
    hold = entry.value
    lines.push(HoldLine { hold, progress: listed_part(tally, hold.serial).progress() })
  }

  Holds { total: tally.holds.size, lines }
}
