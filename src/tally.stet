// All that the server remembers, and the rules for changing it. Nothing here waits or uses a port.
part rules/restart

import bytes { Bytes }
import sorted { SortedMap }
import server/state_machine
import ./angles { Angle, Target }
import ./faults { Fault, FaultKind, fault_kind }
import ./names { OrderId, PartNumber, Serial, StrokeId }
import ./parts { Part, Progress }
import ./programs { Bend, Program }
import ./rules/changes { is_fair_change, keeps_programs, takes_report }
import ./rules/invariants {
  files_faults_by_serial, flags_bad_angles, follows_each_program, is_sound, keeps_invariants,
  knows_each_angle, leaves_last_place_free, lists_each_hold_once, lists_each_part_once,
  lists_each_rejection_once, numbers_each_fault,
}
import ./rules/lemmas { keeps_rules_after_report, knows_after_stroke, same_listings }
import ./rules/terms { angles_kept, bends_counted, clashes, faults_of, has_received }
import ./strokes { Reason, Report, Verdict }

// The first report that had a stroke id, and what became of it.
pub data Receipt { report: Report, verdict: Verdict }

// A rejected stroke, as supervisors see it. It has no context if its serial was unknown.
pub data Rejection { at: Moment, report: Report, reason: Reason, context: Context? }
pub data Context { order: OrderId, progress: Progress }

// A held part, as HOLDS names it.
pub data Hold { serial: Serial, order: OrderId, part_number: PartNumber }

pub type Tally {
  // These four are saved.
  pub readonly parts: Map<Serial, Part> = Map(),
  pub readonly receipts: Map<StrokeId, Receipt> = Map(),

  // Oldest first. A listing shares them, since a full server has no room to copy a page.
  pub readonly rejections: List<Frozen<Rejection>> = [],

  // Each part's faults, oldest first, and shared likewise. They're kept apart from the part, since
  // there may be too many for one row of a snapshot.
  pub readonly faults: Map<Serial, List<Frozen<Fault>>> = Map(),

  // The rest are indexes, which are worked out again as those four are restored.
  pub readonly orders: Map<OrderId, List<Serial>> = Map(),  // In the order that they were added.

  // The parts that are held now, by their places in the queue, and shared likewise.
  pub readonly holds: SortedMap<Int, Frozen<Hold>> = SortedMap.new(),

  // The reports that were rejected for reusing an id, so that each is listed, and is a fault, only
  // once.
  pub readonly reuses: Set<Report> = Set(),

  // The angles of each part's counted strokes, oldest first. They go by the part's position in
  // `parts`, since another copy of each serial would nearly double the room that they take.
  pub readonly angles: List<List<Angle>> = [],
}
  claim @angles.size == @parts.size
  claim every pub method except [restore] { is_fair_change(old self, self) }
  claim every pub method except [restore, reprogram] { keeps_programs(old self, self) }
  claim every pub method except [restore] { keeps_invariants(old self, self) }

// The client gets "ERR" and the case's name.
pub type Refusal =
  | unknown_serial
  | unknown_order
  | unknown_part_number
  | serial_taken
  | unknown_fault
  | cannot_reprogram

pub fn Tally.new() -> Tally {
  claim is_sound(result) and follows_each_program(result) and knows_each_angle(result)
  claim every serial: Serial { flags_bad_angles(result, serial) }
  claim result.parts.is_empty() and result.receipts.is_empty()

  Tally {}
}

// Adding a part again changes nothing, so a client that got no reply can resend.
pub fn Tally.add_part(
  edit self,
  serial: Serial,
  order: OrderId,
  part_number: PartNumber,
  program: Program,
) {
  if @parts.get(serial) is some(part) {
    if not part.agrees_with(order, part_number) { fail Refusal.serial_taken }
    return
  }

  @store_and_index_part(serial, Part(order, part_number, program))
}

// Rejected strokes get receipts too. Otherwise a stroke that was made too early would count if it
// were resent once the part had reached its bend.
pub fn Tally.receive(edit self, report: Report, now: Moment) -> Verdict {
  first = @receipts.get(report.id) else return @receive_new(report, now, is_id_reused: false)
  if first.report == report { return first.verdict }
  if @reuses.has(report) { return :rejected(:id_reused) }

  // This may be a real stroke from a controller whose ids have started over.
  @receive_new(report, now, is_id_reused: true)
}

// Judges and records a report that isn't a resend.
fn Tally.receive_new(edit self, report: Report, now: Moment, is_id_reused: Bool) -> Verdict {
  proved require not has_received(self, report) and is_id_reused == @receipts.has(report.id)

  // The proofs of `receive` and `execute` need these, since they're too slow from the code alone.
  claim takes_report(old self, self, report, result, now)
  claim is_fair_change(old self, self) and keeps_programs(old self, self)
  claim keeps_invariants(old self, self)

  (verdict, target) = if is_id_reused {
    (:rejected(:id_reused), none)
  } else {
    @count_if_next(report)
  }

  // The fault has to come before the next two steps. A new hold's place is the number of reports
  // that were stored before this one, and a rejection shows its part's progress with this hold.
  if fault_kind(verdict, report.angle, target) is some(kind) { @record_fault(report, kind, now) }

  // An id's receipt stays that of its first report, so a reuse is remembered by its rejection.
  if not is_id_reused { @store_receipt_and_angle(Receipt { report, verdict }) }
  if verdict is :rejected(reason) { @store_and_index_rejection(@rejection(report, reason, now)) }

  proof keeps_rules_after_report(old self, self, report, verdict, now)
  verdict
}

// Returns the verdict, and the target of the bend that the part was expecting.
fn Tally.count_if_next(edit self, report: Report) -> (Verdict, Target?) {
  edit part = @parts.get(report.serial) else return (:rejected(:unknown_serial), none)
  target = part.program.target_at(part.completed)
  (part.count_stroke(report.bend), target)
}

// Holds the report's part, and puts the fault on file. A part that's unknown or scrapped gets none.
fn Tally.record_fault(edit self, report: Report, kind: FaultKind, now: Moment) {
  // These are steps toward `is_sound`.
  claim if numbers_each_fault(old self) { numbers_each_fault(self) }
  claim if lists_each_hold_once(old self) and leaves_last_place_free(old self) {
    lists_each_hold_once(self)
  }

  edit part = @parts.get(report.serial) else return
  if part.is_scrapped { return }

  // A reuse gets no receipt, so reuses are counted too, or two holds could take the same place.
  part.add_fault(@receipts.size + @reuses.size)
  list_if_held(edit @holds, report.serial, part)
  @store_fault(Fault { at: now, report, kind })
}

fn Tally.rejection(self, report: Report, reason: Reason, at: Moment) -> Rejection {
  part = @parts.get(report.serial) else return Rejection { at, report, reason, context: none }
  Rejection {
    at,
    report,
    reason,
    context: Context { order: part.order, progress: part.progress() },
  }
}

pub fn Tally.scrap(edit self, serial: Serial) {
  edit part = @parts.get(serial) else fail Refusal.unknown_serial
  if part.hold_place() is some(place) { _ = @holds.remove(place) }
  part.scrap()
  proof same_listings((old @parts).entry_list(), @parts.entry_list())
}

// Releases a part's faults from 1 to `number`.
pub fn Tally.release(edit self, serial: Serial, number: Size) {
  edit part = @parts.get(serial) else fail Refusal.unknown_serial
  if not (1 <= number <= part.latest_fault()) { fail Refusal.unknown_fault }
  hold_place = part.hold_place()
  part.release(number)
  if hold_place is some(place) and part.hold_place() is none { _ = @holds.remove(place) }
  proof same_listings((old @parts).entry_list(), @parts.entry_list())
}

pub fn Tally.reprogram(edit self, serial: Serial, part_number: PartNumber, program: Program) {
  position = @parts.position(serial) else fail Refusal.unknown_serial
  edit part = @parts.value_at(position)
  if not part.reprogram(part_number, program, @angles[position]) { fail Refusal.cannot_reprogram }

  list_if_held(edit @holds, serial, part)  // A hold has its own copy of the part number.
  proof same_listings((old @parts).entry_list(), @parts.entry_list())
  prove every other: Serial { bends_counted(self, other) == bends_counted(old self, other) }
}

// ## Storing
//
// Commands and `restore` both store through these, so the indexes come out the same either way.

fn Tally.store_and_index_part(edit self, serial: Serial, take part: Part) {
  @orders.get_or_insert(part.order, []).push(serial)
  list_if_held(edit @holds, serial, part)
  if @parts.put(serial, part) is none { @angles.push([]) }
}

fn list_if_held(edit holds: SortedMap<Int, Frozen<Hold>>, serial: Serial, part: Part) {
  place = part.hold_place() else return
  _ = holds.put(place, Frozen.of(Hold { serial, order: part.order, part_number: part.part_number }))
}

fn Tally.store_receipt_and_angle(edit self, receipt: Receipt) {
  report = receipt.report
  @receipts[report.id] = receipt
  if receipt.verdict is :accepted {
    position = @parts.position(report.serial) else panic("only a known part counts a stroke")
    @angles[position].push(report.angle)
  }

  proof if not (old @receipts).has(report.id) { knows_after_stroke(old self, self, receipt) }
}

fn Tally.store_and_index_rejection(edit self, take rejection: Rejection) {
  if rejection.reason is :id_reused { @reuses.add(rejection.report) }
  @rejections.push(Frozen.of(rejection))
}

fn Tally.store_fault(edit self, take fault: Fault) {
  @faults.get_or_insert(fault.report.serial, []).push(Frozen.of(fault))
}

// ## Snapshots

pub type Row = part(Serial, Part) | receipt(Receipt) | rejection(Rejection) | fault(Fault)
pub Row is Bytes { is_saved = true }

// The tally only grows, so it's saved in rows, which need little memory beside it.
pub Tally is state_machine.InRows {
  Row = Row

  fn each_row(self, save: fn(take Row)) {
    for serial, part in @parts { save(:part(serial, part)) }
    for _, receipt in @receipts { save(:receipt(receipt)) }
    for rejection in @rejections { save(:rejection(rejection)) }
    for _, faults in @faults {
      for fault in faults { save(:fault(fault)) }
    }
  }

  fn restore(edit self, row: Row) {
    // The proof in rules/restart.stet needs these.
    claim if lists_each_part_once(old self)
        and not (row is :part(serial, _) and (old @parts).has(serial)) {
      lists_each_part_once(self)
    }

    claim if lists_each_hold_once(old self) and not clashes(row, old self) {
      lists_each_hold_once(self)
    }

    claim if knows_each_angle(old self)
        and not (row is :receipt(receipt) and (old @receipts).has(receipt.report.id)) {
      knows_each_angle(self)
    }

    match row {
      :part(serial, part) => @store_and_index_part(serial, part)
      :receipt(receipt) => @store_receipt_and_angle(receipt)
      :rejection(rejection) => @store_and_index_rejection(rejection)
      :fault(fault) => @store_fault(fault)
    }
  }
}
