// Runs commands and queries on the tally, one at a time. A command is on disk before it's answered,
// and a restart runs it again, so it has to carry everything that it depends on.
import bytes { Bytes }
import error
import server/state_machine
import ./names { OrderId, PartNumber, Serial, StrokeId }
import ./parts { Progress }
import ./programs { Program }
import ./queries { Faults, Holds, OrderProgress, Rejections }
import ./rules/answers {
  is_faults_page, is_holds_page, is_order_page, is_progress_of, is_status, page_of,
}
import ./rules/changes {
  adds_part, can_take_program, is_fair_change, keeps_programs, records_no_report, releases_faults,
  releases_only_as_asked, reprograms_part, scraps_part, takes_report,
}
import ./rules/invariants {
  flags_bad_angles, follows_each_program, is_sound, keeps_invariants, knows_each_angle,
}
import ./rules/terms {
  faults_of, has_bad_angles_in, is_held, latest_fault_of, released_of, serials_of, strokes_made,
}
import ./strokes { Report, Verdict }
import ./tally { Refusal, Tally }

pub type Command =
  | add_part(serial: Serial, order: OrderId, part_number: PartNumber, program: Program)
  | stroke(report: Report, received_at: Moment)
  | scrap(Serial)
  | release(serial: Serial, number: Size)
  | reprogram(serial: Serial, part_number: PartNumber, program: Program)

pub Command is Bytes { is_saved = true }

pub type Query =
  | status(Serial)
  | order(OrderId, skip: Size)
  | rejections(skip: Size)
  | faults(Serial, skip: Size)
  | holds(skip: Size)
  | add_without_program(Serial, OrderId, PartNumber)  // This can only succeed as a repeat.

// A query can't fail, so its refusal is an answer.
pub type Answer =
  | progress(Progress)
  | stroke(id: StrokeId, verdict: Verdict, progress: Progress?)
  | order(OrderProgress)
  | rejections(Rejections)
  | faults(Faults)
  | holds(Holds)
  | refused(Refusal)

pub shared port Engine = state_machine.Machine<Tally, Command, Query, Answer, Refusal, Answer>

pub fn execute(edit tally: Tally, command: Command) -> Answer fails Refusal {
  // ## Every command
  claim is_fair_change(old tally, tally)
  claim keeps_invariants(old tally, tally)
  claim if fails { identical(tally, old tally) }
  claim releases_only_as_asked(old tally, tally, command)
  claim if command is not :stroke(_, _) { records_no_report(old tally, tally) }
  claim if command is not :reprogram(_, _, _) { keeps_programs(old tally, tally) }

  // ## ADD
  claim if command is :add_part(serial, order, part_number, program) {
    if (old tally).parts.get(serial) is some(was)
        and (was.order, was.part_number) != (order, part_number) {
      fails Refusal.serial_taken
    } else {
      succeeds
        and adds_part(old tally, tally, serial, order, part_number, program)
        and is_status(result, tally, serial)
    }
  }

  // ## STROKE
  // Every report is judged by the rules, and is answered with its verdict and its part's progress.
  claim if command is :stroke(report, received_at) {
    succeeds
      and result is :stroke(id, verdict, progress)
      and id == report.id
      and takes_report(old tally, tally, report, verdict, received_at)
      and is_progress_of(progress, tally.parts.get(report.serial))
  }

  // Whatever a stroke is rejected for, it has been made. So its part is held, unless it's scrapped.
  claim if command is :stroke(report, _) and tally.rejections != (old tally).rejections {
    if tally.parts.get(report.serial) is some(part) { part.is_scrapped or is_held(part) }
  }

  // ## SCRAP
  claim if command is :scrap(serial) {
    if (old tally).parts.has(serial) {
      succeeds and scraps_part(old tally, tally, serial) and is_status(result, tally, serial)
    } else {
      fails Refusal.unknown_serial
    }
  }

  // ## RELEASE
  claim if command is :release(serial, number) {
    if (old tally).parts.get(serial) is some(was) {
      if 1 <= number <= latest_fault_of(was) {
        succeeds
          and releases_faults(old tally, tally, serial, number)
          and is_status(result, tally, serial)
      } else {
        fails Refusal.unknown_fault
      }
    } else {
      fails Refusal.unknown_serial
    }
  }

  // ## REPROGRAM
  claim if command is :reprogram(serial, _, program)
      and follows_each_program(old tally)
      and knows_each_angle(old tally) {
    if not (old tally).parts.has(serial) {
      fails Refusal.unknown_serial
    } else if can_take_program(old tally, serial, program) {
      succeeds
    } else {
      fails Refusal.cannot_reprogram
    }
  }

  claim if command is :reprogram(serial, part_number, program) and succeeds {
    reprograms_part(old tally, tally, serial, part_number, program)
      and is_status(result, tally, serial)
  }

  match command {
    :add_part(serial, order, part_number, program) => {
      tally.add_part(serial, order, part_number, program)
      look_up(tally, :status(serial))
    }
    :stroke(report, received_at) => {
      verdict = tally.receive(report, received_at)
      :stroke(report.id, verdict, tally.parts.get(report.serial)?.progress())
    }
    :scrap(serial) => {
      tally.scrap(serial)
      look_up(tally, :status(serial))
    }
    :release(serial, number) => {
      tally.release(serial, number)
      look_up(tally, :status(serial))
    }
    :reprogram(serial, part_number, program) => {
      tally.reprogram(serial, part_number, program)
      look_up(tally, :status(serial))
    }
  }
}

pub fn look_up(tally: Tally, query: Query) -> Answer {
  claim if query is :status(serial) { is_status(result, tally, serial) }

  // An order exists if any part has it, and its answer is about just those parts.
  claim if is_sound(tally) and query is :order(order, skip) {
    if any _, part in tally.parts { part.order == order } {
      result is :order(shown)
        and is_order_page(shown, tally, serials_of(tally.parts.entry_list(), order), skip)
    } else {
      result is :refused(:unknown_order)
    }
  }

  claim if query is :rejections(skip) {
    result is :rejections(shown)
      and shown.total == tally.rejections.size
      and shown.lines == page_of(tally.rejections, skip)
  }

  claim if query is :faults(serial, skip) {
    if tally.parts.has(serial) {
      result is :faults(shown) and is_faults_page(shown, tally, serial, skip)
    } else {
      result is :refused(:unknown_serial)
    }
  }

  claim if is_sound(tally) and query is :holds(skip) {
    result is :holds(shown) and is_holds_page(shown, tally, skip)
  }

  // A part is never called finished while FAULTS could show an open fault.
  claim if is_sound(tally) and query is :status(serial) and result is :progress(progress) {
    if progress.next is :finished {
      tally.parts.get(serial) is some(part) and released_of(part) == faults_of(tally, serial).size
    }
  }

  // Nor is it called finished with an angle that its program doesn't allow, unless that stroke was
  // a fault and was released.
  claim if is_sound(tally) and query is :status(serial) and result is :progress(progress) {
    if progress.next is :finished and flags_bad_angles(tally, serial) {
      tally.parts.get(serial) is some(part)
        and has_bad_angles_in(
          faults_of(tally, serial)[..released_of(part)],
          part.program,
          strokes_made(tally, serial),
        )
    }
  }

  // ADD can be repeated with a part's present part number, even if that has left the programs file.
  claim if query is :add_without_program(serial, order, part_number) {
    if tally.parts.get(serial) is some(was)
        and (was.order, was.part_number) == (order, part_number) {
      is_status(result, tally, serial)
    } else {
      result is :refused(:unknown_part_number)
    }
  }

  match query {
    :status(serial) =>
      :progress(tally.parts.get(serial)?.progress() else return :refused(:unknown_serial))
    :order(order, skip) =>
      :order(queries.order_progress(tally, order, skip) else return :refused(:unknown_order))
    :rejections(skip) => :rejections(queries.rejections(tally, skip))
    :faults(serial, skip) =>
      :faults(queries.faults(tally, serial, skip) else return :refused(:unknown_serial))
    :holds(skip) => :holds(queries.holds(tally, skip))
    :add_without_program(serial, order, part_number) => if tally.parts.get(serial) is some(part)
        and part.agrees_with(order, part_number) {
      :progress(part.progress())
    } else {
      :refused(:unknown_part_number)
    }
  }
}

// When memory is nearly full, the commands that need more are refused, and the others go on.
fn may_grow(command: Command) -> Bool { command is not (:scrap(_) | :release(_, _)) }

// Loads the tally that's saved in `folder`, and keeps it there for as long as `serve` runs.
pub fn run(folder: Path, serve: concurrent fn() fails error.Error) {
  config = state_machine.Config<Command> { may_grow }
  state_machine.run(Engine, folder, Tally.new, config, execute, look_up, serve)
}
