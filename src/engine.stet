// Runs commands and queries on the tally, one at a time. A command is on disk before it's answered,
// and a restart runs it again, so it has to carry everything that it depends on.
import bytes { Bytes }
import error
import server/state_machine
import ./names { OrderId, PartNumber, Serial, StrokeId }
import ./parts { Progress }
import ./programs { Program }
import ./queries { OrderProgress, Rejections }
import ./strokes { Report, Verdict }
import ./tally { Refusal, Tally, is_fair_change }

pub type Command =
  | add_part(serial: Serial, order: OrderId, part_number: PartNumber, program: Program)
  | stroke(report: Report, received_at: Moment)
  | scrap(Serial)

pub Command is Bytes

pub type Query = status(Serial) | order(OrderId, skip: Size) | rejections(skip: Size)

// A query can't fail, so its refusal is an answer.
pub type Answer =
  | progress(Progress)
  | stroke(id: StrokeId, verdict: Verdict, progress: Progress?)
  | order(OrderProgress)
  | rejections(Rejections)
  | refused(Refusal)

pub shared port Engine = state_machine.Machine<Tally, Command, Query, Answer, Refusal, Answer>

pub fn execute(edit tally: Tally, command: Command) -> Answer fails Refusal {
  claim is_fair_change(old tally, tally)

  match command {
    :add_part(serial, order, part_number, program) => {
      tally.add_part(serial, order, part_number, program)
      look_up(tally, :status(serial))
    }
    :stroke(report, received_at) => {
      verdict = tally.receive(report, received_at)
      :stroke(report.id, verdict, tally.parts.get(report.serial)?.progress())
    }
    :scrap(serial) => {
      tally.scrap(serial)
      look_up(tally, :status(serial))
    }
  }
}

pub fn look_up(tally: Tally, query: Query) -> Answer {
  match query {
    :status(serial) =>
      :progress(tally.parts.get(serial)?.progress() else return :refused(:unknown_serial))
    :order(order, skip) =>
      :order(queries.order_progress(tally, order, skip) else return :refused(:unknown_order))
    :rejections(skip) => :rejections(queries.rejections(tally, skip))
  }
}

// When memory is nearly full, the commands that need more are refused, and the others go on.
fn may_grow(command: Command) -> Bool { command is not :scrap(_) }

// Loads the tally that's saved in `folder`, and keeps it there for as long as `serve` runs.
pub fn run(folder: Path, serve: concurrent fn() fails error.Error) {
  config = state_machine.Config<Command> { may_grow }
  state_machine.run(Engine, folder, Tally.new, config, execute, look_up, serve)
}
