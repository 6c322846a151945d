// Reads the CSV file of bend programs. README.md describes it.
import csv
import ./angles { Target, Tolerance }
import ./names { Name, PartNumber }
import ./programs { Bend, Program, Programs, max_bends, parse_orientation }

const column_names: List<Text> = [
  "part_number", "step", "total_steps", "bend", "orientation", "target_angle", "tolerance",
]

// Any other column may be an optional one that's misspelled, which would turn its check off.
fn is_known_column(name: Str) -> Bool { column_names.has(name) or name.starts_with("note") }

data Row is csv.Csv { part_number: Name, step: Int, bend: u32, orientation: Text }

// A file needn't have this column, but if it does, no row may leave it blank.
data TotalColumn is csv.Csv { total_steps: Int }

pub data BadRow { line: Int, problem: Text }

pub BadRow is Shown {
  fn text(self) -> LogLine { "line {@line}: {@problem}" }
}

pub type BadFile =
  | unknown_columns(List<Text>)
  | no_rows
  | no_last_line_ending
  | lone_target_column
  | wrong_total(PartNumber, total_steps: Int, rows: Size)

pub BadFile is Shown {
  fn text(self) -> LogLine {
    match self {
      :unknown_columns(names) => {
        var message: LogLine = "these columns are unknown, and their names don't begin with note:"
        for name in names { message.add(" {quoted_line(name)}") }
        message
      }
      :no_rows => "the file has no rows of bends"
      :no_last_line_ending => "the file has no line ending at its end, so it may be cut short"
      :lone_target_column => "the file should have both target_angle and tolerance, or neither"
      :wrong_total(part_number, total_steps, rows) =>
        "{part_number} has a total_steps of {total_steps}, but its last step is {rows}"
    }
  }
}

// Each part number's steps have to count up from 1. That catches a row that was dropped, repeated
// or sorted out of place, which would otherwise change the program unnoticed. It takes total_steps
// to catch the loss of a program's last rows.
pub fn parse(text: Str) -> Programs {
  refuse_line_breaks(text)
  var programs = Programs(), reader = csv.named_reader(text, ',')
  unknown = reader.names.filter(name => not is_known_column(name))
  if not unknown.is_empty() { fail BadFile.unknown_columns(unknown) }

  var totals = Map<PartNumber, Int>()
  has_totals = reader.names.has("total_steps")

  // A row that's cut short may still look whole, as with down/9 for down/90.
  if has_totals and not text.ends_with("\n") { fail BadFile.no_last_line_ending }

  if reader.names.has("target_angle") != reader.names.has("tolerance") {
    fail BadFile.lone_target_column
  }

  while reader.next() {
    row = reader.decode<Row>()
    line = reader.line
    orientation = parse_orientation(row.orientation)
      else fail BadRow { line, problem: "the orientation should look like up/0 or down/270" }

    part_number = PartNumber(row.part_number)
    step = (programs.get(part_number)?.bends.size else 0) + 1
    if row.step != step { fail BadRow { line, problem: "the step should be {step}" } }
    if step > max_bends {
      fail BadRow { line, problem: "a program is at most {max_bends} bends" }
    }

    if has_totals {
      total = reader.decode<TotalColumn>().total_steps
      earlier = totals.get_or_insert(part_number, total)
      if total != earlier {
        fail BadRow {
          line,
          problem: "total_steps is {total}, but {part_number} began with {earlier}",
        }
      }
    }

    bend = Bend { number: row.bend, orientation }
    if edit programs.get(part_number) is some(program) {
      program.bends.push(bend)
    } else {
      programs[part_number] = Program { bends: [bend] }
    }

    if read_target(reader) is some(target) { programs[part_number].set_last_target(target) }
  }

  if programs.is_empty() { fail BadFile.no_rows }
  for part_number, program in programs {
    if totals.get(part_number) is some(total) and total != program.bends.size {
      fail BadFile.wrong_total(part_number, total, program.bends.size)
    }
  }

  programs
}

// A quote that's left open, such as a ditto mark, takes the next rows into its cell. This looks at
// the lines, since the CSV reader may only complain of a later one, where that cell ends.
fn refuse_line_breaks(text: Str) {
  for at, line in text.lines() {
    if line.count("\"") % 2 == 1 or line.has('\r') {
      fail BadRow { line: at + 1, problem: "a cell has a line break or a lone quote in it" }
    }
  }
}

// Returns none if the row's bend isn't judged, as none is in a file without the two columns.
fn read_target(reader: csv.Reader) -> Target? {
  angle = reader.get("target_angle") else return none
  tolerance = reader.get("tolerance") else return none
  if angle.is_empty() and tolerance.is_empty() { return none }

  line = reader.line
  if angle.is_empty() or tolerance.is_empty() {
    fail BadRow { line, problem: "target_angle and tolerance should both be filled, or both blank" }
  }

  Target {
    angle: angles.parse(angle)
      else fail BadRow { line, problem: "target_angle should be a number from -360 to 360" },
    tolerance: parse_tolerance(tolerance)
      else fail BadRow { line, problem: "tolerance should be a number from 0 to 360" },
  }
}

fn parse_tolerance(text: Str) -> Tolerance? { Tolerance.of(try angles.parse(text)) }
