// All that the server remembers, and the rules for changing it. Nothing here waits or uses a port.
import bytes { Bytes }
import server/state_machine
import ./names { OrderId, PartNumber, Serial, StrokeId }
import ./parts { Part, Progress }
import ./programs { Program }
import ./strokes { Reason, Report, Verdict }

// The first report that had a stroke id, and what became of it.
pub data Receipt { report: Report, verdict: Verdict }

// A rejected stroke, as supervisors see it. It has no context if its serial was unknown.
pub data Rejection { at: Moment, report: Report, reason: Reason, context: Context? }
pub data Context { order: OrderId, progress: Progress }

pub type Tally {
  pub readonly parts: Map<Serial, Part> = Map(),
  pub readonly orders: Map<OrderId, List<Serial>> = Map(),  // In the order that they were added.
  pub readonly receipts: Map<StrokeId, Receipt> = Map(),
  pub readonly rejections: List<Rejection> = [],  // Oldest first.

  // The reports that were rejected for reusing an id, so that each is listed only once.
  reuses: Set<Report> = Set(),
}

// The client gets "ERR" and the case's name.
pub type Refusal = unknown_serial | unknown_order | serial_taken

pub fn Tally.new() -> Tally { Tally {} }

// Adding a part again changes nothing, so a client that got no reply can resend.
pub fn Tally.add_part(
  edit self,
  serial: Serial,
  order: OrderId,
  part_number: PartNumber,
  program: Program,
) {
  if @parts.get(serial) is some(part) {
    if part.order != order or part.part_number != part_number { fail Refusal.serial_taken }
    return
  }

  @parts[serial] = Part(order, part_number, program)
  @orders.get_or_insert(order, []).push(serial)
}

// Rejected strokes get receipts too. Otherwise a stroke that was made too early would count if it
// were resent once the part had reached its bend.
pub fn Tally.receive(edit self, report: Report, now: Moment) -> Verdict {
  if @receipts.get(report.id) is some(first) {
    if first.report == report { return first.verdict }

    // This may be a real stroke from a controller whose ids have started over.
    if @reuses.add(report) { @rejections.push(@rejection(report, :id_reused, now)) }
    return :rejected(:id_reused)
  }

  verdict: Verdict = if edit @parts.get(report.serial) is some(part) {
    part.count_stroke(report.bend)
  } else {
    :rejected(:unknown_serial)
  }

  @receipts[report.id] = Receipt { report, verdict }
  if verdict is :rejected(reason) { @rejections.push(@rejection(report, reason, now)) }
  verdict
}

fn Tally.rejection(self, report: Report, reason: Reason, at: Moment) -> Rejection {
  part = @parts.get(report.serial) else return Rejection { at, report, reason, context: none }
  Rejection {
    at,
    report,
    reason,
    context: Context { order: part.order, progress: part.progress() },
  }
}

pub fn Tally.scrap(edit self, serial: Serial) {
  edit part = @parts.get(serial) else fail Refusal.unknown_serial
  part.scrap()
}

// ## Snapshots

pub type Row = part(Serial, Part) | receipt(Receipt) | rejection(Rejection)
pub Row is Bytes

// The tally only grows, so it's saved in rows, which need little memory beside it.
pub Tally is state_machine.InRows {
  Row = Row

  fn each_row(self, save: fn(take Row)) {
    for serial, part in @parts { save(:part(serial, part)) }
    for _, receipt in @receipts { save(:receipt(receipt)) }
    for rejection in @rejections { save(:rejection(rejection)) }
  }

  fn restore(edit self, row: Row) {
    match row {
      :part(serial, part) => {
        @parts[serial] = part
        @orders.get_or_insert(part.order, []).push(serial)
      }
      :receipt(receipt) => @receipts[receipt.report.id] = receipt
      :rejection(rejection) => {
        @rejections.push(rejection)
        if rejection.reason is :id_reused { @reuses.add(rejection.report) }
      }
    }
  }
}
