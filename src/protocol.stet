// Parses a line into a request, and words the replies. README.md describes the protocol.
import ./names { Name, PartNumber }
import ./programs { Program }

pub type Request = program(PartNumber)

// Why a line isn't a request. The client gets "ERR" and the case's name.
pub type Malformed = unknown_command | wrong_argument_count | bad_name

pub fn parse(line: [u8]) -> Request {
  text = line.utf8() else fail Malformed.unknown_command
  match text.words().list() {
    ["PROGRAM", part_number] => :program(PartNumber(parse_name(part_number)))
    ["PROGRAM", ..] => fail Malformed.wrong_argument_count
    else => fail Malformed.unknown_command
  }
}

fn parse_name(word: Str) -> Name { Name.of(word) else fail Malformed.bad_name }

pub fn program_reply(program: Program) -> Text { listing("", program.map(bend => bend.text())) }

// The first line says how many more follow, so a client knows where the reply ends.
fn listing(summary: Str, lines: [Text]) -> Text {
  var reply = "OK {lines.size}{summary}"
  for line in lines { reply.add("\n{line}") }
  reply
}
