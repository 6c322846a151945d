// Bend programs, and the CSV file that they're loaded from.
import csv
import ./names { Name, PartNumber }

pub const max_bends = 1_000

pub type Face = up | down
pub type Turn = Int where 0 <= it < 360  // In degrees.

// How the sheet lies on the brake. Flipping it changes its face, and turning it changes its turn.
pub data Orientation { face: Face, turn: Turn }

// The number is the bend's label, as on the drawing, and needn't be its place in the program.
pub data Bend { number: u32, orientation: Orientation }

pub type Program = List<Bend> where 1 <= it.size <= max_bends
pub type Programs = Map<PartNumber, Program>

// Reads an orientation such as "down/90".
pub fn parse_orientation(text: Str) -> Orientation? {
  (face, turn) = text.cut('/')
  Orientation { face: try Face.from_name(face), turn: try Turn.of(try (try turn).parse_digits(10)) }
}

pub fn Orientation.text(self) -> Text { "{@face.name}/{@turn}" }
pub fn Bend.text(self) -> Text { "{@number} {@orientation.text()}" }

data Row is csv.Csv { part_number: Name, step: Int, bend: u32, orientation: Text }

// A file needn't have this column, but if it does, no row may leave it blank.
data TotalColumn is csv.Csv { total_steps: Int }

pub data BadRow { line: Int, problem: Text }

pub BadRow is Shown {
  fn text(self) -> LogLine { "line {@line}: {@problem}" }
}

pub type BadFile =
  | no_rows
  | no_last_line_ending
  | wrong_total(PartNumber, total_steps: Int, rows: Size)

pub BadFile is Shown {
  fn text(self) -> LogLine {
    match self {
      :no_rows => "the file has no rows of bends"
      :no_last_line_ending => "the file has no line ending at its end, so it may be cut short"
      :wrong_total(part_number, total_steps, rows) =>
        "{part_number} has a total_steps of {total_steps}, but its last step is {rows}"
    }
  }
}

// Each part number's steps have to count up from 1. That catches a row that was dropped, repeated
// or sorted out of place, which would otherwise change the program unnoticed. It takes total_steps
// to catch the loss of a program's last rows.
pub fn parse_file(text: Str) -> Programs {
  var programs = Programs(), reader = csv.named_reader(text, ',')
  var totals = Map<PartNumber, Int>()
  has_totals = reader.names.has("total_steps")

  // A row that's cut short may still look whole, as with down/9 for down/90.
  if has_totals and not text.ends_with("\n") { fail BadFile.no_last_line_ending }

  while reader.next() {
    row = reader.decode<Row>()
    line = reader.line
    orientation = parse_orientation(row.orientation)
      else fail BadRow { line, problem: "the orientation should look like up/0 or down/270" }

    part_number = PartNumber(row.part_number)
    step = (programs.get(part_number)?.size else 0) + 1
    if row.step != step { fail BadRow { line, problem: "the step should be {step}" } }
    if step > max_bends {
      fail BadRow { line, problem: "a program is at most {max_bends} bends" }
    }

    if has_totals {
      total = reader.decode<TotalColumn>().total_steps
      earlier = totals.get_or_insert(part_number, total)
      if total != earlier {
        fail BadRow {
          line,
          problem: "total_steps is {total}, but {part_number} began with {earlier}",
        }
      }
    }

    bend = Bend { number: row.bend, orientation }
    if edit programs.get(part_number) is some(program) {
      program.push(bend)
    } else {
      programs[part_number] = [bend]
    }
  }

  if programs.is_empty() { fail BadFile.no_rows }
  for part_number, program in programs {
    if totals.get(part_number) is some(total) and total != program.size {
      fail BadFile.wrong_total(part_number, total, program.size)
    }
  }

  programs
}
