// The rules of SPEC.md, NOTES.md and README.md, in the terms that claims use. None of this is
// built, and it calls none of the code that it judges.
import ./names { Serial }
import ./parts { Part, Progress }
import ./queries { OrderProgress }
import ./strokes { Report, Verdict }
import ./tally { Receipt, Tally }

// A resend gets its first verdict. Any other report is accepted unless there's a reason not to, and
// then it gets the first reason that applies.
pub spec fn is_due(verdict: Verdict, tally: Tally, report: Report) -> Bool {
  if tally.receipts.get(report.id) is some(first) {
    return verdict == if first.report == report { first.verdict } else { :rejected(:id_reused) }
  }

  part = tally.parts.get(report.serial) else return verdict is :rejected(:unknown_serial)
  if part.is_scrapped { return verdict is :rejected(:part_scrapped) }
  next = part.program.bends.get(part.completed) else return verdict is :rejected(:part_finished)
  if report.bend == next { return verdict is :accepted }
  if report.bend.number != next.number { return verdict is :rejected(:wrong_bend) }
  verdict is :rejected(:wrong_orientation)
}

// A new stroke's verdict is kept, and it adds one to its part's count if it was accepted. No other
// report changes a part or a receipt, and a resend changes nothing at all.
pub spec fn records_stroke(before: Tally, after: Tally, report: Report, verdict: Verdict) -> Bool {
  if before.receipts.get(report.id) is some(first) {
    return after.parts == before.parts
      and after.receipts == before.receipts
      and (if first.report == report { identical(after, before) })
  }

  after.receipts.get(report.id) == Receipt { report, verdict }
    and (every id, _ in after.receipts { id == report.id or before.receipts.has(id) })
    and if verdict is :accepted {
      before.parts.get(report.serial) is some(was)
        and after.parts.get(report.serial) is some(now)
        and now.completed == was.completed + 1
        and not now.is_scrapped
        and keeps_other_parts(before, after, report.serial)
    } else {
      after.parts == before.parts
    }
}

// A rejected report is listed the first time that it comes, with its part's order and progress
// then.
pub spec fn lists_if_rejected(
  before: Tally,
  after: Tally,
  report: Report,
  verdict: Verdict,
  at: Moment,
) -> Bool {
  :rejected(reason) = verdict else return after.rejections == before.rejections
  if before.rejections.any(listed => listed.report == report) {
    return after.rejections == before.rejections
  }

  part = before.parts.get(report.serial)
  after.rejections.size == before.rejections.size + 1
    and after.rejections.last() is some(added)
    and (added.at, added.report, added.reason) == (at, report, reason)
    and added.context?.order == part?.order
    and is_progress_of(added.context?.progress, part)
}

pub spec fn keeps_other_parts(before: Tally, after: Tally, serial: Serial) -> Bool {
  every other: Serial {
    other == serial or after.parts.get(other) == before.parts.get(other)
  }
}

// An answer gives a known part's own count, and the bend that would be accepted next.
pub spec fn is_progress_of(shown: Progress?, known: Part?) -> Bool {
  part = known else return shown is none
  progress = shown else return false
  progress.completed == part.completed
    and progress.total == part.program.bends.size
    and match progress.next {
      :scrapped => part.is_scrapped
      :finished => not part.is_scrapped and part.completed == part.program.bends.size
      :bend(bend) => not part.is_scrapped and part.program.bends.get(part.completed) == bend
      :held(_, bend) => not part.is_scrapped and part.program.bends.get(part.completed) == bend
    }
}

// A listing gives up to 1,000 lines, after those that the client skips.
pub spec fn page_of<T: Exact>(items: [T], skip: Size) -> [T] {
  items[min(skip, items.size)..min(skip + 1_000, items.size)]
}

// The counts cover all of `serials`, and there's a line for each one on the page.
pub spec fn is_order_page(
  shown: OrderProgress,
  tally: Tally,
  serials: [Serial],
  skip: Size,
) -> Bool {
  stages = shown.stages
  shown.total == serials.size
    and stages.waiting == count_at(:waiting, tally, serials)
    and stages.started == count_at(:started, tally, serials)
    and stages.finished == count_at(:finished, tally, serials)
    and stages.scrapped == count_at(:scrapped, tally, serials)
    and shown.lines.map(line => line.serial) == page_of(serials, skip)
    and every line in shown.lines {
      tally.parts.get(line.serial) is some(part)
        and line.part_number == part.part_number
        and is_progress_of(line.progress, part)
    }
}

pub spec type Stage = waiting | started | finished | scrapped

pub spec fn count_at(stage: Stage, tally: Tally, serials: [Serial]) -> Int {
  serials.count(serial => tally.parts.get(serial) is some(part) and stage_of(part) == stage)
}

spec fn stage_of(part: Part) -> Stage {
  if part.is_scrapped { return :scrapped }
  if part.completed == 0 { return :waiting }
  if part.completed < part.program.bends.size { :started } else { :finished }
}
