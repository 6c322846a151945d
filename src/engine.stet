// Runs commands and queries on the tally, one at a time. A command is on disk before it's answered,
// and a restart runs it again, so it has to carry everything that it depends on.
import bytes { Bytes }
import error
import server/state_machine
import ./names { OrderId, PartNumber, Serial, StrokeId }
import ./parts { Progress }
import ./programs { Program }
import ./queries { Faults, Holds, OrderProgress, Rejections }
import ./rules/answers {
  is_faults_page, is_holds_page, is_order_page, is_progress_of, is_status, page_of,
}
import ./rules/changes {
  is_due, is_fair_change, keeps_other_parts, keeps_programs, lists_if_rejected, meets_new_targets,
  records_if_fault, records_stroke,
}
import ./rules/invariants {
  flags_bad_angles, follows_each_program, is_sound, keeps_bad_angles_flagged, knows_each_angle,
}
import ./rules/terms {
  bends_made, faults_of, has_bad_angles_in, is_held, latest_fault_of, released_of, serials_of,
  strokes_made,
}
import ./strokes { Report, Verdict }
import ./tally { Refusal, Tally }

pub type Command =
  | add_part(serial: Serial, order: OrderId, part_number: PartNumber, program: Program)
  | stroke(report: Report, received_at: Moment)
  | scrap(Serial)
  | release(serial: Serial, number: Size)
  | reprogram(serial: Serial, part_number: PartNumber, program: Program)

pub Command is Bytes { is_saved = true }

pub type Query =
  | status(Serial)
  | order(OrderId, skip: Size)
  | rejections(skip: Size)
  | faults(Serial, skip: Size)
  | holds(skip: Size)
  | add_without_program(Serial, OrderId, PartNumber)  // This can only succeed as a repeat.

// A query can't fail, so its refusal is an answer.
pub type Answer =
  | progress(Progress)
  | stroke(id: StrokeId, verdict: Verdict, progress: Progress?)
  | order(OrderProgress)
  | rejections(Rejections)
  | faults(Faults)
  | holds(Holds)
  | refused(Refusal)

pub shared port Engine = state_machine.Machine<Tally, Command, Query, Answer, Refusal, Answer>

pub fn execute(edit tally: Tally, command: Command) -> Answer fails Refusal {
  claim is_fair_change(old tally, tally)
  claim if is_sound(old tally) { is_sound(tally) }
  claim if follows_each_program(old tally) { follows_each_program(tally) }
  claim if knows_each_angle(old tally) { knows_each_angle(tally) }
  claim if is_sound(old tally) and knows_each_angle(old tally) {
    keeps_bad_angles_flagged(old tally, tally)
  }

  claim if command is not :reprogram(_, _, _) { keeps_programs(old tally, tally) }

  // Every report is judged by the rules, and is answered with its verdict and its part's progress.
  claim if command is :stroke(report, _) {
    succeeds
      and result is :stroke(id, verdict, progress)
      and id == report.id
      and is_due(verdict, old tally, report)
      and records_stroke(old tally, tally, report, verdict)
      and is_progress_of(progress, tally.parts.get(report.serial))
  }

  claim if command is :stroke(report, received_at) {
    succeeds
      and result is :stroke(_, verdict, _)
      and records_if_fault(old tally, tally, report, verdict, received_at)
  }

  // A rejected report is listed for supervisors, once.
  claim if is_sound(old tally) and command is :stroke(report, received_at) {
    succeeds
      and result is :stroke(_, verdict, _)
      and lists_if_rejected(old tally, tally, report, verdict, received_at)
  }

  // Whatever a stroke is rejected for, it has been made. So its part is held, unless it's scrapped.
  claim if command is :stroke(report, _) and tally.rejections != (old tally).rejections {
    if tally.parts.get(report.serial) is some(part) { part.is_scrapped or is_held(part) }
  }

  // Any known part can be scrapped, and the others are left alone.
  claim if command is :scrap(serial) {
    if (old tally).parts.has(serial) {
      succeeds
        and tally.parts.get(serial) is some(part)
        and part.is_scrapped
        and is_status(result, tally, serial)
        and keeps_other_parts(old tally, tally, serial)
    } else {
      fails Refusal.unknown_serial
    }
  }

  // A release covers the faults from 1 to its number, unless the part is scrapped.
  claim if command is :release(serial, number) {
    if (old tally).parts.get(serial) is some(was) {
      if 1 <= number <= latest_fault_of(was) {
        succeeds
          and tally.parts.get(serial) is some(part)
          and released_of(part)
            == (if was.is_scrapped { released_of(was) } else { max(released_of(was), number) })
          and part.is_scrapped == was.is_scrapped
          and is_status(result, tally, serial)
          and keeps_other_parts(old tally, tally, serial)
      } else {
        fails Refusal.unknown_fault
      }
    } else {
      fails Refusal.unknown_serial
    }
  }

  // No fault gets past a supervisor: an open one stays open unless a release has its number or a
  // later one.
  claim every serial, was in (old tally).parts {
    tally.parts.get(serial) is some(part)
      and (released_of(part) == released_of(was)
        or (command is :release(named, number) and named == serial and released_of(part) <= number))
  }

  // A new serial is added as asked. A known one is left as it is, and refused if it's contradicted.
  claim if command is :add_part(serial, order, part_number, program) {
    if (old tally).parts.get(serial) is some(was) {
      identical(tally, old tally)
        and if was.order == order and was.part_number == part_number {
          succeeds and is_status(result, tally, serial)
        } else {
          fails Refusal.serial_taken
        }
    } else {
      succeeds
        and tally.parts.get(serial) is some(part)
        and (part.order, part.part_number, part.program) == (order, part_number, program)
        and not part.is_scrapped
        and is_status(result, tally, serial)
        and keeps_other_parts(old tally, tally, serial)
    }
  }

  // A part takes any program that begins with the bends that it has had, unless it's scrapped or
  // has missed one of the targets that would change.
  claim if follows_each_program(old tally)
      and knows_each_angle(old tally)
      and command is :reprogram(serial, _, program) {
    if (old tally).parts.get(serial) is some(was) {
      if not was.is_scrapped
          and bends_made(old tally, serial).is_prefix_of(program.bends)
          and meets_new_targets(strokes_made(old tally, serial), was.program, program) {
        succeeds
      } else {
        fails Refusal.cannot_reprogram
      }
    } else {
      fails Refusal.unknown_serial
    }
  }

  // That changes only its part number and its program, and leaves the other parts alone.
  claim if succeeds and command is :reprogram(serial, part_number, program) {
    (old tally).parts.get(serial) is some(was)
      and tally.parts.get(serial) is some(part)
      and (part.part_number, part.program) == (part_number, program)
      and (part.order, part.completed, part.is_scrapped, part.standing)
        == (was.order, was.completed, was.is_scrapped, was.standing)
      and tally.orders == (old tally).orders
      and is_status(result, tally, serial)
      and keeps_other_parts(old tally, tally, serial)
  }

  // Only a stroke uses up a stroke id, is listed as rejected or is a fault, and a refusal changes
  // nothing.
  claim if command is not :stroke(_, _) {
    tally.receipts == (old tally).receipts
      and tally.rejections == (old tally).rejections
      and tally.faults == (old tally).faults
      and every serial, was in (old tally).parts {
        tally.parts.get(serial) is some(part) and latest_fault_of(part) == latest_fault_of(was)
      }
  }

  claim if fails { identical(tally, old tally) }

  match command {
    :add_part(serial, order, part_number, program) => {
      tally.add_part(serial, order, part_number, program)
      look_up(tally, :status(serial))
    }
    :stroke(report, received_at) => {
      verdict = tally.receive(report, received_at)
      :stroke(report.id, verdict, tally.parts.get(report.serial)?.progress())
    }
    :scrap(serial) => {
      tally.scrap(serial)
      look_up(tally, :status(serial))
    }
    :release(serial, number) => {
      tally.release(serial, number)
      look_up(tally, :status(serial))
    }
    :reprogram(serial, part_number, program) => {
      tally.reprogram(serial, part_number, program)
      look_up(tally, :status(serial))
    }
  }
}

pub fn look_up(tally: Tally, query: Query) -> Answer {
  claim if query is :status(serial) { is_status(result, tally, serial) }

  // An order exists if any part has it, and its answer is about just those parts.
  claim if is_sound(tally) and query is :order(order, skip) {
    if any _, part in tally.parts { part.order == order } {
      result is :order(shown)
        and is_order_page(shown, tally, serials_of(tally.parts.entry_list(), order), skip)
    } else {
      result is :refused(:unknown_order)
    }
  }

  claim if query is :rejections(skip) {
    result is :rejections(shown)
      and shown.total == tally.rejections.size
      and shown.lines == page_of(tally.rejections, skip)
  }

  claim if query is :faults(serial, skip) {
    if tally.parts.has(serial) {
      result is :faults(shown) and is_faults_page(shown, tally, serial, skip)
    } else {
      result is :refused(:unknown_serial)
    }
  }

  claim if is_sound(tally) and query is :holds(skip) {
    result is :holds(shown) and is_holds_page(shown, tally, skip)
  }

  // A part is never called finished while FAULTS could show an open fault.
  claim if is_sound(tally) and query is :status(serial) and result is :progress(progress) {
    if progress.next is :finished {
      tally.parts.get(serial) is some(part) and released_of(part) == faults_of(tally, serial).size
    }
  }

  // Nor is it called finished with an angle that its program doesn't allow, unless that stroke was
  // a fault and was released.
  claim if is_sound(tally) and query is :status(serial) and result is :progress(progress) {
    if progress.next is :finished and flags_bad_angles(tally, serial) {
      tally.parts.get(serial) is some(part)
        and has_bad_angles_in(
          faults_of(tally, serial)[..released_of(part)],
          part.program,
          strokes_made(tally, serial),
        )
    }
  }

  // ADD can be repeated with a part's present part number, even if that has left the programs file.
  claim if query is :add_without_program(serial, order, part_number) {
    if tally.parts.get(serial) is some(was)
        and (was.order, was.part_number) == (order, part_number) {
      is_status(result, tally, serial)
    } else {
      result is :refused(:unknown_part_number)
    }
  }

  match query {
    :status(serial) =>
      :progress(tally.parts.get(serial)?.progress() else return :refused(:unknown_serial))
    :order(order, skip) =>
      :order(queries.order_progress(tally, order, skip) else return :refused(:unknown_order))
    :rejections(skip) => :rejections(queries.rejections(tally, skip))
    :faults(serial, skip) =>
      :faults(queries.faults(tally, serial, skip) else return :refused(:unknown_serial))
    :holds(skip) => :holds(queries.holds(tally, skip))
    :add_without_program(serial, order, part_number) => if tally.parts.get(serial) is some(part)
        and part.agrees_with(order, part_number) {
      :progress(part.progress())
    } else {
      :refused(:unknown_part_number)
    }
  }
}

// When memory is nearly full, the commands that need more are refused, and the others go on.
fn may_grow(command: Command) -> Bool { command is not (:scrap(_) | :release(_, _)) }

// Loads the tally that's saved in `folder`, and keeps it there for as long as `serve` runs.
pub fn run(folder: Path, serve: concurrent fn() fails error.Error) {
  config = state_machine.Config<Command> { may_grow }
  state_machine.run(Engine, folder, Tally.new, config, execute, look_up, serve)
}
