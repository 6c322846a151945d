// What a command may do to the tally. Each rule compares the tally before with the one after.
import ../engine { Command }
import ../faults { FaultKind }
import ../names { OrderId, PartNumber, Serial }
import ../parts { Part }
import ../programs { Program }
import ../strokes { Report, Verdict }
import ../tally { Receipt, Tally }
import ./answers { is_progress_of }
import ./invariants { is_sound }
import ./terms {
  bends_made, faults_of, has_received, hold_place_of, is_held, is_within, latest_fault_of,
  released_of, reports_received, strokes_made, target_of,
}

// ## Any command

// What no command may ever do, including any that's added later.
pub spec fn is_fair_change(before: Tally, after: Tally) -> Bool {
  keeps_receipts(before, after)
    and only_extends_listings(before, after)
    and (every serial, was in before.parts {
      after.parts.get(serial) is some(now)
        and now.order == was.order
        and (if was.is_scrapped { now == was })
        and (now.completed == was.completed or has_new_stroke(before, after, serial, was, now))
        and keeps_standing(was, now, reports_received(before))
    })
    and (every serial, now in after.parts {
      before.parts.has(serial) or (now.completed == 0 and now.standing is none)
    })
}

// A report is never forgotten, and its verdict never changes.
spec fn keeps_receipts(before: Tally, after: Tally) -> Bool {
  (every id, receipt in before.receipts { after.receipts.get(id) == receipt })
    and every report in before.reuses { after.reuses.has(report) }
}

// These listings only grow at the end, so a client that skips what it has seen misses nothing.
pub spec fn only_extends_listings(before: Tally, after: Tally) -> Bool {
  before.rejections.is_prefix_of(after.rejections)
    and (every order, was in before.orders {
      after.orders.get(order) is some(now) and was.is_prefix_of(now)
    })
    and (every serial, was in before.faults {
      after.faults.get(serial) is some(now) and was.is_prefix_of(now)
    })
}

// The count rose by one, for a stroke whose id is new and whose bend was next.
spec fn has_new_stroke(before: Tally, after: Tally, serial: Serial, was: Part, now: Part) -> Bool {
  now.completed == was.completed + 1 and any id, receipt in after.receipts {
    not before.receipts.has(id)
      and receipt.verdict is :accepted
      and receipt.report.serial == serial
      and was.program.bends.get(was.completed) == receipt.report.bend
  }
}

// No fault is forgotten or reopened. A hold keeps its place while it lasts, and a new one is last.
pub spec fn keeps_standing(was: Part, now: Part, reports_before: Int) -> Bool {
  latest_fault_of(was) <= latest_fault_of(now)
    and released_of(was) <= released_of(now) <= latest_fault_of(was)
    and if is_held(now) {
      hold_place_of(now) == if is_held(was) { hold_place_of(was) } else { reports_before }
    }
}

pub spec fn keeps_programs(before: Tally, after: Tally) -> Bool {
  every serial, was in before.parts {
    after.parts.get(serial) is some(now)
      and (now.part_number, now.program) == (was.part_number, was.program)
  }
}

spec fn keeps_other_parts(before: Tally, after: Tally, serial: Serial) -> Bool {
  every other: Serial {
    other == serial or after.parts.get(other) == before.parts.get(other)
  }
}

// No fault gets past a supervisor: an open one stays open unless a release has its number or a
// later one.
pub spec fn releases_only_as_asked(before: Tally, after: Tally, command: Command) -> Bool {
  every serial, was in before.parts {
    after.parts.get(serial) is some(now)
      and (released_of(now) == released_of(was)
        or (command is :release(named, number) and named == serial and released_of(now) <= number))
  }
}

// Only a stroke uses up a stroke id, is listed as rejected or is a fault.
pub spec fn records_no_report(before: Tally, after: Tally) -> Bool {
  after.receipts == before.receipts
    and after.rejections == before.rejections
    and after.faults == before.faults
    and every serial, was in before.parts {
      after.parts.get(serial) is some(now) and latest_fault_of(now) == latest_fault_of(was)
    }
}

// ## ADD

// A known serial is left as it is.
pub spec fn adds_part(
  before: Tally,
  after: Tally,
  serial: Serial,
  order: OrderId,
  part_number: PartNumber,
  program: Program,
) -> Bool {
  if before.parts.has(serial) { return identical(after, before) }

  after.parts.get(serial) is some(now)
    and (now.order, now.part_number, now.program) == (order, part_number, program)
    and not now.is_scrapped
    and keeps_other_parts(before, after, serial)
}

// ## STROKE

pub spec fn takes_report(
  before: Tally,
  after: Tally,
  report: Report,
  verdict: Verdict,
  at: Moment,
) -> Bool {
  is_due(verdict, before, report)
    and records_stroke(before, after, report, verdict)
    and records_if_fault(before, after, report, verdict, at)
    and if is_sound(before) { lists_if_rejected(before, after, report, verdict, at) }
}

// A resend gets its first verdict. Any other report is accepted unless there's a reason not to, and
// then it gets the first reason that applies.
pub spec fn is_due(verdict: Verdict, tally: Tally, report: Report) -> Bool {
  if tally.receipts.get(report.id) is some(first) {
    return verdict == if first.report == report { first.verdict } else { :rejected(:id_reused) }
  }

  part = tally.parts.get(report.serial) else return verdict is :rejected(:unknown_serial)
  if part.is_scrapped { return verdict is :rejected(:part_scrapped) }
  next = part.program.bends.get(part.completed) else return verdict is :rejected(:part_finished)
  if report.bend == next { return verdict is :accepted }
  if report.bend.number != next.number { return verdict is :rejected(:wrong_bend) }
  verdict is :rejected(:wrong_orientation)
}

// A new stroke's verdict is kept, and it adds one to its part's count if it was accepted. A report
// that reuses an id changes no count and no receipt, and a resend changes nothing at all.
spec fn records_stroke(before: Tally, after: Tally, report: Report, verdict: Verdict) -> Bool {
  if has_received(before, report) { return identical(after, before) }

  has_received(after, report)
    and (if before.receipts.has(report.id) {
      after.receipts == before.receipts
    } else {
      after.receipts.get(report.id) == Receipt { report, verdict }
        and every id, _ in after.receipts { id == report.id or before.receipts.has(id) }
    })
    and if before.parts.get(report.serial) is some(was) {
      after.parts.get(report.serial) is some(now)
        and now.completed == was.completed + (if verdict is :accepted { 1 } else { 0 })
        and now.is_scrapped == was.is_scrapped
        and keeps_other_parts(before, after, report.serial)
    } else {
      after.parts == before.parts
    }
}

// Returns none if the report isn't a fault.
spec fn fault_due(tally: Tally, report: Report, verdict: Verdict) -> FaultKind? {
  if has_received(tally, report) { return none }
  part = tally.parts.get(report.serial) else return none
  if part.is_scrapped { return none }
  if verdict is :rejected(:id_reused) { return :id_reused }
  if verdict is :rejected(:wrong_bend) { return :wrong_bend }
  if verdict is :rejected(:wrong_orientation) { return :wrong_orientation }
  if verdict is :rejected(:part_finished) { return :part_finished }
  if verdict is not :accepted { return none }

  target = target_of(part.program, part.completed) else return none
  if is_within(report.angle, target) { none } else { :out_of_tolerance(target) }
}

// A fault is put on file for its part, open and with the next number. No other report adds one.
pub spec fn records_if_fault(
  before: Tally,
  after: Tally,
  report: Report,
  verdict: Verdict,
  at: Moment,
) -> Bool {
  serial = report.serial
  kind = fault_due(before, report, verdict)
    else return after.faults == before.faults
      and after.parts.get(serial)?.standing == before.parts.get(serial)?.standing

  before.parts.get(serial) is some(was)
    and after.parts.get(serial) is some(now)
    and latest_fault_of(now) == latest_fault_of(was) + 1
    and released_of(now) == released_of(was)
    and is_held(now)
    and faults_of(after, serial).size == faults_of(before, serial).size + 1
    and faults_of(after, serial).last() is some(added)
    and (added.at, added.report, added.kind) == (at, report, kind)
    and every other: Serial {
      other == serial or after.faults.get(other) == before.faults.get(other)
    }
}

// A rejected report is listed the first time that it comes, with its part's order and the
// progress that it's answered with.
spec fn lists_if_rejected(
  before: Tally,
  after: Tally,
  report: Report,
  verdict: Verdict,
  at: Moment,
) -> Bool {
  :rejected(reason) = verdict else return after.rejections == before.rejections
  if before.rejections.any(listed => listed.report == report) {
    return after.rejections == before.rejections
  }

  part = after.parts.get(report.serial)
  after.rejections.size == before.rejections.size + 1
    and after.rejections.last() is some(added)
    and (added.at, added.report, added.reason) == (at, report, reason)
    and added.context?.order == part?.order
    and is_progress_of(added.context?.progress, part)
}

// ## SCRAP

pub spec fn scraps_part(before: Tally, after: Tally, serial: Serial) -> Bool {
  after.parts.get(serial) is some(now)
    and now.is_scrapped
    and keeps_other_parts(before, after, serial)
}

// ## RELEASE

// A release covers the faults from 1 to its number, unless the part is scrapped.
pub spec fn releases_faults(before: Tally, after: Tally, serial: Serial, number: Size) -> Bool {
  before.parts.get(serial) is some(was)
    and after.parts.get(serial) is some(now)
    and released_of(now)
      == (if was.is_scrapped { released_of(was) } else { max(released_of(was), number) })
    and now.is_scrapped == was.is_scrapped
    and keeps_other_parts(before, after, serial)
}

// ## REPROGRAM

// A part takes any program that begins with the bends that it has had, unless it's scrapped or has
// missed one of the targets that would change.
pub spec fn can_take_program(tally: Tally, serial: Serial, program: Program) -> Bool {
  tally.parts.get(serial) is some(part)
    and not part.is_scrapped
    and bends_made(tally, serial).is_prefix_of(program.bends)
    and meets_new_targets(strokes_made(tally, serial), part.program, program)
}

// Each stroke is within its step's new target, unless that step is judged just as it was.
spec fn meets_new_targets(made: [Report], was: Program, now: Program) -> Bool {
  every at, report in made {
    target_of(now, at) == target_of(was, at) or is_within(report.angle, target_of(now, at))
  }
}

// Only the part's part number and its program change.
pub spec fn reprograms_part(
  before: Tally,
  after: Tally,
  serial: Serial,
  part_number: PartNumber,
  program: Program,
) -> Bool {
  before.parts.get(serial) is some(was)
    and after.parts.get(serial) is some(now)
    and (now.part_number, now.program) == (part_number, program)
    and (now.order, now.completed, now.is_scrapped, now.standing)
      == (was.order, was.completed, was.is_scrapped, was.standing)
    and after.orders == before.orders
    and keeps_other_parts(before, after, serial)
}
