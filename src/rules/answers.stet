// What an answer has to say about the tally.
import ../engine { Answer }
import ../names { Serial }
import ../parts { Part, Progress }
import ../queries { Faults, Holds, OrderProgress }
import ../tally { Tally }
import ./terms { faults_of, is_held, latest_fault_of, released_of }

// An answer gives a known part's own count, the bend that would be accepted next, and its latest
// fault if it's held.
pub spec fn is_progress_of(shown: Progress?, known: Part?) -> Bool {
  part = known else return shown is none
  progress = shown else return false
  progress.completed == part.completed
    and progress.total == part.program.bends.size
    and (progress.next is :held(_, _)) == is_held(part)
    and match progress.next {
      :scrapped => part.is_scrapped
      :finished => not part.is_scrapped and part.completed == part.program.bends.size
      :bend(bend) => not part.is_scrapped and part.program.bends.get(part.completed) == bend
      :held(number, bend) =>
        number == latest_fault_of(part) and part.program.bends.get(part.completed) == bend
    }
}

pub spec fn is_status(answer: Answer, tally: Tally, serial: Serial) -> Bool {
  if tally.parts.has(serial) {
    answer is :progress(progress) and is_progress_of(progress, tally.parts.get(serial))
  } else {
    answer is :refused(:unknown_serial)
  }
}

// A listing gives up to 1,000 lines, after those that the client skips.
pub spec fn page_of<T: Exact>(items: [T], skip: Size) -> [T] {
  items[min(skip, items.size)..min(skip + 1_000, items.size)]
}

// The counts cover all of `serials`, and there's a line for each one on the page.
pub spec fn is_order_page(
  shown: OrderProgress,
  tally: Tally,
  serials: [Serial],
  skip: Size,
) -> Bool {
  stages = shown.stages
  shown.total == serials.size
    and stages.waiting == count_at(:waiting, tally, serials)
    and stages.started == count_at(:started, tally, serials)
    and stages.finished == count_at(:finished, tally, serials)
    and stages.scrapped == count_at(:scrapped, tally, serials)
    and stages.held == count_at(:held, tally, serials)
    and shown.lines.map(line => line.serial) == page_of(serials, skip)
    and every line in shown.lines {
      tally.parts.get(line.serial) is some(part)
        and line.part_number == part.part_number
        and is_progress_of(line.progress, part)
    }
}

pub spec type Stage = waiting | started | finished | scrapped | held

pub spec fn count_at(stage: Stage, tally: Tally, serials: [Serial]) -> Int {
  serials.count(serial => tally.parts.get(serial) is some(part) and stage_of(part) == stage)
}

spec fn stage_of(part: Part) -> Stage {
  if part.is_scrapped { return :scrapped }
  if is_held(part) { return :held }
  if part.completed == 0 { return :waiting }
  if part.completed < part.program.bends.size { :started } else { :finished }
}

pub spec fn is_faults_page(shown: Faults, tally: Tally, serial: Serial, skip: Size) -> Bool {
  page = page_of(faults_of(tally, serial), skip)
  tally.parts.get(serial) is some(part)
    and shown.total == faults_of(tally, serial).size
    and shown.lines.size == page.size
    and every at, line in shown.lines {
      line.fault == page[at]
        and line.number == skip + at + 1
        and line.is_open == (line.number > released_of(part))
    }
}

pub spec fn is_holds_page(shown: Holds, tally: Tally, skip: Size) -> Bool {
  page = page_of(tally.holds.entries(), skip)
  shown.total == tally.holds.entries().size
    and shown.lines.size == page.size
    and every at, line in shown.lines {
      line.hold == page[at].value
        and is_progress_of(line.progress, tally.parts.get(line.hold.serial))
    }
}
