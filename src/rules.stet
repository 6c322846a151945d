// The rules of SPEC.md, NOTES.md and README.md, in the terms that claims use. None of this is
// built, and it calls none of the code that it judges.
import ./faults { FaultKind }
import ./names { Serial }
import ./parts { Part, Progress }
import ./programs { Program }
import ./queries { Faults, Holds, OrderProgress }
import ./strokes { Report, Verdict }
import ./tally {
  Receipt, Tally, faults_of, has_received, is_held, is_within, latest_fault_of, released_of,
  target_of,
}

// A resend gets its first verdict. Any other report is accepted unless there's a reason not to, and
// then it gets the first reason that applies.
pub spec fn is_due(verdict: Verdict, tally: Tally, report: Report) -> Bool {
  if tally.receipts.get(report.id) is some(first) {
    return verdict == if first.report == report { first.verdict } else { :rejected(:id_reused) }
  }

  part = tally.parts.get(report.serial) else return verdict is :rejected(:unknown_serial)
  if part.is_scrapped { return verdict is :rejected(:part_scrapped) }
  next = part.program.bends.get(part.completed) else return verdict is :rejected(:part_finished)
  if report.bend == next { return verdict is :accepted }
  if report.bend.number != next.number { return verdict is :rejected(:wrong_bend) }
  verdict is :rejected(:wrong_orientation)
}

// A new stroke's verdict is kept, and it adds one to its part's count if it was accepted. A report
// that reuses an id changes no count and no receipt, and a resend changes nothing at all.
pub spec fn records_stroke(before: Tally, after: Tally, report: Report, verdict: Verdict) -> Bool {
  if has_received(before, report) { return identical(after, before) }

  has_received(after, report)
    and (if before.receipts.has(report.id) {
      after.receipts == before.receipts
    } else {
      after.receipts.get(report.id) == Receipt { report, verdict }
        and every id, _ in after.receipts { id == report.id or before.receipts.has(id) }
    })
    and if before.parts.get(report.serial) is some(was) {
      after.parts.get(report.serial) is some(now)
        and now.completed == was.completed + (if verdict is :accepted { 1 } else { 0 })
        and now.is_scrapped == was.is_scrapped
        and keeps_other_parts(before, after, report.serial)
    } else {
      after.parts == before.parts
    }
}

// Returns none if the report isn't a fault.
spec fn fault_due(tally: Tally, report: Report, verdict: Verdict) -> FaultKind? {
  if has_received(tally, report) { return none }
  part = tally.parts.get(report.serial) else return none
  if part.is_scrapped { return none }
  if verdict is :rejected(:id_reused) { return :id_reused }
  if verdict is :rejected(:wrong_bend) { return :wrong_bend }
  if verdict is :rejected(:wrong_orientation) { return :wrong_orientation }
  if verdict is :rejected(:part_finished) { return :part_finished }
  if verdict is not :accepted { return none }

  target = target_of(part.program, part.completed) else return none
  if is_within(report.angle, target) { none } else { :out_of_tolerance(target) }
}

// A fault is put on file for its part, open and with the next number. No other report adds one.
pub spec fn records_if_fault(
  before: Tally,
  after: Tally,
  report: Report,
  verdict: Verdict,
  at: Moment,
) -> Bool {
  serial = report.serial
  kind = fault_due(before, report, verdict)
    else return after.faults == before.faults
      and after.parts.get(serial)?.standing == before.parts.get(serial)?.standing

  before.parts.get(serial) is some(was)
    and after.parts.get(serial) is some(now)
    and latest_fault_of(now) == latest_fault_of(was) + 1
    and released_of(now) == released_of(was)
    and is_held(now)
    and faults_of(after, serial).size == faults_of(before, serial).size + 1
    and faults_of(after, serial).last() is some(added)
    and (added.at, added.report, added.kind) == (at, report, kind)
    and every other: Serial {
      other == serial or after.faults.get(other) == before.faults.get(other)
    }
}

// A rejected report is listed the first time that it comes, with its part's order and the
// progress that it's answered with.
pub spec fn lists_if_rejected(
  before: Tally,
  after: Tally,
  report: Report,
  verdict: Verdict,
  at: Moment,
) -> Bool {
  :rejected(reason) = verdict else return after.rejections == before.rejections
  if before.rejections.any(listed => listed.report == report) {
    return after.rejections == before.rejections
  }

  part = after.parts.get(report.serial)
  after.rejections.size == before.rejections.size + 1
    and after.rejections.last() is some(added)
    and (added.at, added.report, added.reason) == (at, report, reason)
    and added.context?.order == part?.order
    and is_progress_of(added.context?.progress, part)
}

// Each stroke is within its step's new target, unless that step is judged just as it was.
pub spec fn meets_new_targets(made: [Report], was: Program, now: Program) -> Bool {
  every at, report in made {
    target_of(now, at) == target_of(was, at) or is_within(report.angle, target_of(now, at))
  }
}

pub spec fn keeps_other_parts(before: Tally, after: Tally, serial: Serial) -> Bool {
  every other: Serial {
    other == serial or after.parts.get(other) == before.parts.get(other)
  }
}

// An answer gives a known part's own count, the bend that would be accepted next, and its latest
// fault if it's held.
pub spec fn is_progress_of(shown: Progress?, known: Part?) -> Bool {
  part = known else return shown is none
  progress = shown else return false
  progress.completed == part.completed
    and progress.total == part.program.bends.size
    and (progress.next is :held(_, _)) == is_held(part)
    and match progress.next {
      :scrapped => part.is_scrapped
      :finished => not part.is_scrapped and part.completed == part.program.bends.size
      :bend(bend) => not part.is_scrapped and part.program.bends.get(part.completed) == bend
      :held(number, bend) =>
        number == latest_fault_of(part) and part.program.bends.get(part.completed) == bend
    }
}

// A listing gives up to 1,000 lines, after those that the client skips.
pub spec fn page_of<T: Exact>(items: [T], skip: Size) -> [T] {
  items[min(skip, items.size)..min(skip + 1_000, items.size)]
}

// The counts cover all of `serials`, and there's a line for each one on the page.
pub spec fn is_order_page(
  shown: OrderProgress,
  tally: Tally,
  serials: [Serial],
  skip: Size,
) -> Bool {
  stages = shown.stages
  shown.total == serials.size
    and stages.waiting == count_at(:waiting, tally, serials)
    and stages.started == count_at(:started, tally, serials)
    and stages.finished == count_at(:finished, tally, serials)
    and stages.scrapped == count_at(:scrapped, tally, serials)
    and stages.held == count_at(:held, tally, serials)
    and shown.lines.map(line => line.serial) == page_of(serials, skip)
    and every line in shown.lines {
      tally.parts.get(line.serial) is some(part)
        and line.part_number == part.part_number
        and is_progress_of(line.progress, part)
    }
}

pub spec fn is_faults_page(shown: Faults, tally: Tally, serial: Serial, skip: Size) -> Bool {
  page = page_of(faults_of(tally, serial), skip)
  tally.parts.get(serial) is some(part)
    and shown.total == faults_of(tally, serial).size
    and shown.lines.size == page.size
    and every at, line in shown.lines {
      line.fault == page[at]
        and line.number == skip + at + 1
        and line.is_open == (line.number > released_of(part))
    }
}

pub spec fn is_holds_page(shown: Holds, tally: Tally, skip: Size) -> Bool {
  page = page_of(tally.holds.entries(), skip)
  shown.total == tally.holds.entries().size
    and shown.lines.size == page.size
    and every at, line in shown.lines {
      line.hold == page[at].value
        and is_progress_of(line.progress, tally.parts.get(line.hold.serial))
    }
}

pub spec type Stage = waiting | started | finished | scrapped | held

pub spec fn count_at(stage: Stage, tally: Tally, serials: [Serial]) -> Int {
  serials.count(serial => tally.parts.get(serial) is some(part) and stage_of(part) == stage)
}

spec fn stage_of(part: Part) -> Stage {
  if part.is_scrapped { return :scrapped }
  if is_held(part) { return :held }
  if part.completed == 0 { return :waiting }
  if part.completed < part.program.bends.size { :started } else { :finished }
}
