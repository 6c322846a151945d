// Parses a line into a request, and words the replies. README.md describes the protocol.
import ./angles
import ./engine { Answer, Query }
import ./names { Name, OrderId, PartNumber, Serial, StrokeId }
import ./parts { Progress }
import ./programs { Bend, Program }
import ./queries { FaultLine, OrderProgress }
import ./strokes { Report }
import ./tally { Rejection }

// ## Requests

pub type Request =
  | add(Serial, OrderId, PartNumber)
  | program(PartNumber)
  | stroke(Report)
  | scrap(Serial)
  | release(Serial, number: Size)
  | reprogram(Serial, PartNumber)
  | query(Query)

// Why a line isn't a request. The client gets "ERR" and the case's name.
pub type Malformed =
  | unknown_command
  | wrong_argument_count
  | bad_name
  | bad_number
  | bad_angle
  | bad_orientation

pub fn parse(line: [u8]) -> Request {
  text = line.utf8_lossy()  // A stray byte spoils only the word that it's in.
  match text.words().list() {
    ["PROGRAM", part_number] => :program(PartNumber(parse_name(part_number)))
    ["ADD", serial, order, part_number] => :add(
      Serial(parse_name(serial)),
      OrderId(parse_name(order)),
      PartNumber(parse_name(part_number)),
    )
    ["STATUS", serial] => :query(:status(Serial(parse_name(serial))))
    ["STROKE", id, serial, bend, angle, orientation] => :stroke(Report {
      id: StrokeId(parse_name(id)),
      serial: Serial(parse_name(serial)),
      bend: parse_bend(bend, orientation),
      angle: angles.parse(angle) else fail Malformed.bad_angle,
    })
    ["SCRAP", serial] => :scrap(Serial(parse_name(serial)))
    ["RELEASE", serial, number] => :release(Serial(parse_name(serial)), parse_number(number))
    ["REPROGRAM", serial, part_number] =>
      :reprogram(Serial(parse_name(serial)), PartNumber(parse_name(part_number)))
    ["ORDER", order] => :query(:order(OrderId(parse_name(order)), 0))
    ["ORDER", order, skip] => :query(:order(OrderId(parse_name(order)), parse_number(skip)))
    ["REJECTS"] => :query(:rejections(0))
    ["REJECTS", skip] => :query(:rejections(parse_number(skip)))
    ["FAULTS", serial] => :query(:faults(Serial(parse_name(serial)), 0))
    ["FAULTS", serial, skip] => :query(:faults(Serial(parse_name(serial)), parse_number(skip)))
    ["HOLDS"] => :query(:holds(0))
    ["HOLDS", skip] => :query(:holds(parse_number(skip)))
    ["PROGRAM" | "ADD" | "STATUS" | "STROKE" | "SCRAP" | "RELEASE" | "REPROGRAM", ..]
      | ["ORDER" | "REJECTS" | "FAULTS" | "HOLDS", ..] => fail Malformed.wrong_argument_count
    else => fail Malformed.unknown_command
  }
}

fn parse_name(word: Str) -> Name { Name.of(word) else fail Malformed.bad_name }

fn parse_number(word: Str) -> Size {
  number = word.parse_digits(10) else fail Malformed.bad_number
  Size.of(number) else fail Malformed.bad_number
}

fn parse_bend(number: Str, orientation: Str) -> Bend {
  Bend {
    number: u32.of(parse_number(number)) else fail Malformed.bad_number,
    orientation: programs.parse_orientation(orientation) else fail Malformed.bad_orientation,
  }
}

// ## Replies

pub type Reply = answer(Answer) | program(Program)

// A listing is worded a line at a time, since a full server has no room for all of its text. Its
// first line says how many more follow, so a client knows where it ends.
pub fn write_reply<E>(reply: Reply, write_line: fn(Str) fails E) {
  match reply {
    :answer(answer) => write_answer(answer, write_line)
    :program(program) => {
      write_line("OK {program.bends.size}")
      for at, bend in program.bends {
        line = bend.text()
        write_line(
          if program.target_at(at) is some(target) { "{line} {target.text()}" } else { line }
        )
      }
    }
  }
}

fn write_answer<E>(answer: Answer, write_line: fn(Str) fails E) {
  match answer {
    :progress(progress) => write_line("OK {progress_text(progress)}")
    :stroke(id, verdict, progress) => {
      outcome = match verdict {
        :accepted => "ACCEPTED {id}"
        :rejected(reason) => "REJECTED {id} {reason.name}"
      }

      write_line(if progress is some(known) { "{outcome} {progress_text(known)}" } else { outcome })
    }
    :order(order) => {
      write_line(order_heading(order))
      for line in order.lines {
        write_line("{line.serial} {line.part_number} {progress_text(line.progress)}")
      }
    }
    :rejections(page) => {
      write_line("OK {page.lines.size} of {page.total}")
      for rejection in page.lines { write_line(rejection_line(rejection)) }
    }
    :faults(page) => {
      write_line("OK {page.lines.size} of {page.total}")
      for line in page.lines { write_line(fault_line(line)) }
    }
    :holds(page) => {
      write_line("OK {page.lines.size} of {page.total}")
      for line in page.lines {
        hold = line.hold
        write_line("{hold.serial} {hold.order} {hold.part_number} {progress_text(line.progress)}")
      }
    }
    :refused(refusal) => write_line("ERR {refusal.name}")
  }
}

fn progress_text(progress: Progress) -> Text {
  next = match progress.next {
    :bend(bend) => "next {bend.text()}"
    :finished => "finished"
    :scrapped => "scrapped"
    :held(latest_fault, some(bend)) => "next {bend.text()} held {latest_fault}"
    :held(latest_fault, none) => "held {latest_fault}"
  }

  "{progress.completed}/{progress.total} {next}"
}

fn order_heading(order: OrderProgress) -> Text {
  stages = order.stages
  "OK {order.lines.size} of {order.total} waiting={stages.waiting} started={stages.started}"
    + " finished={stages.finished} scrapped={stages.scrapped} held={stages.held}"
}

fn stroke_text(report: Report) -> Text {
  "{report.bend.number} {report.angle} {report.bend.orientation.text()}"
}

fn rejection_line(rejection: Rejection) -> Text {
  report = rejection.report
  line = "{rejection.at} {report.id} {report.serial} {stroke_text(report)} {rejection.reason.name}"
  context = rejection.context else return line
  "{line} {context.order} {progress_text(context.progress)}"
}

fn fault_line(line: FaultLine) -> Text {
  fault = line.fault
  stroke = "{fault.at} {line.number} {fault.report.id} {stroke_text(fault.report)}"
  state = if line.is_open { "open" } else { "released" }
  match fault.kind {
    :wrong_bend => "{stroke} wrong_bend {state}"
    :wrong_orientation => "{stroke} wrong_orientation {state}"
    :part_finished => "{stroke} part_finished {state}"
    :id_reused => "{stroke} id_reused {state}"
    :out_of_tolerance(target) => "{stroke} out_of_tolerance {state} {target.text()}"
  }
}
