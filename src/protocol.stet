// Parses a line into a request, and words the replies. README.md describes the protocol.
import ./engine { Answer, Query }
import ./names { Name, OrderId, PartNumber, Serial }
import ./parts { Progress }
import ./programs { Program }

// ## Requests

pub type Request = add(Serial, OrderId, PartNumber) | program(PartNumber) | query(Query)

// Why a line isn't a request. The client gets "ERR" and the case's name.
pub type Malformed = unknown_command | wrong_argument_count | bad_name

pub fn parse(line: [u8]) -> Request {
  text = line.utf8() else fail Malformed.unknown_command
  match text.words().list() {
    ["PROGRAM", part_number] => :program(PartNumber(parse_name(part_number)))
    ["ADD", serial, order, part_number] => :add(
      Serial(parse_name(serial)),
      OrderId(parse_name(order)),
      PartNumber(parse_name(part_number)),
    )
    ["STATUS", serial] => :query(:status(Serial(parse_name(serial))))
    ["PROGRAM" | "ADD" | "STATUS", ..] => fail Malformed.wrong_argument_count
    else => fail Malformed.unknown_command
  }
}

fn parse_name(word: Str) -> Name { Name.of(word) else fail Malformed.bad_name }

// ## Replies

pub fn reply(answer: Answer) -> Text {
  match answer {
    :progress(progress) => "OK {progress_text(progress)}"
    :refused(refusal) => "ERR {refusal.name}"
  }
}

fn progress_text(progress: Progress) -> Text {
  next = match progress.next {
    :bend(bend) => "next {bend.text()}"
    :finished => "finished"
  }

  "{progress.completed}/{progress.total} {next}"
}

pub fn program_reply(program: Program) -> Text { listing("", program.map(bend => bend.text())) }

// The first line says how many more follow, so a client knows where the reply ends.
fn listing(summary: Str, lines: [Text]) -> Text {
  var reply = "OK {lines.size}{summary}"
  for line in lines { reply.add("\n{line}") }
  reply
}
