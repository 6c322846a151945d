// Reads the CSV file of bend programs. README.md describes it.
import csv
import ./angles { Target, Tolerance }
import ./names { Name, PartNumber }
import ./programs { Bend, Program, Programs, max_bends, parse_orientation }

// These fields and cases are the columns' names. Every file has the first four, and may leave out
// the total, or both of the target's.
data BendColumns is csv.Csv { part_number: Name, step: Int, bend: u32, orientation: Text }
data TotalColumn is csv.Csv { total_steps: Int }
type TargetColumn = target_angle | tolerance  // These are read in place, which is quicker.

// A file with several mistakes is refused for the first that's found here.
pub fn parse(text: Str) -> Programs {
  refuse_line_breaks(text)
  var reader = csv.named_reader(text, ',')
  refuse_unknown_columns(reader.names)

  // A row that's cut short may still look whole, as with down/9 for down/90.
  has_totals = csv.column_names<TotalColumn>().all(name => reader.names.has(name))
  if has_totals and not text.ends_with("\n") { fail BadFile.no_last_line_ending }

  if TargetColumn.all.count(column => reader.names.has(column.name)) == 1 {
    fail BadFile.lone_target_column
  }

  var programs = Programs(), totals = Totals()
  while reader.next() {
    row = read_row(reader)
    add_bend(edit programs, row)
    if has_totals {
      note_total(edit totals, row, reader.decode<TotalColumn>().total_steps)
    }

    if read_target(reader) is some(target) { programs[row.part_number].set_last_target(target) }
  }

  if programs.is_empty() { fail BadFile.no_rows }
  refuse_wrong_totals(programs, totals)
  programs
}

// ## Lines and columns

// A quote that's left open, such as a ditto mark, takes the next rows into its cell. This looks at
// the lines, since the CSV reader may only complain of a later one, where that cell ends.
fn refuse_line_breaks(text: Str) {
  for at, line in text.lines() {
    if line.count("\"") % 2 == 1 or line.has('\r') {
      fail BadRow { line: at + 1, problem: "a cell has a line break or a lone quote in it" }
    }
  }
}

// Any column that isn't a note may be an optional one that's misspelled, which would turn its check
// off.
fn refuse_unknown_columns(names: [Text]) {
  var known = csv.column_names<BendColumns>() + csv.column_names<TotalColumn>()
  for column in TargetColumn.all { known.push(column.name) }
  unknown = names.filter(name => not known.has(name) and not name.starts_with("note"))
  if not unknown.is_empty() { fail BadFile.unknown_columns(unknown) }
}

// ## Bends

data Row { line: Int, part_number: PartNumber, step: Int, bend: Bend }

fn read_row(reader: csv.Reader) -> Row {
  cells = reader.decode<BendColumns>()
  line = reader.line
  orientation = parse_orientation(cells.orientation)
    else fail BadRow { line, problem: "the orientation should look like up/0 or down/270" }

  bend = Bend { number: cells.bend, orientation }
  Row { line, part_number: PartNumber(take cells.part_number), step: cells.step, bend }
}

// Each part number's steps have to count up from 1. That catches a row that was dropped, repeated
// or sorted out of place, which would otherwise change the program unnoticed.
fn add_bend(edit programs: Programs, row: Row) {
  line = row.line
  step = (programs.get(row.part_number)?.bends.size else 0) + 1
  if row.step != step { fail BadRow { line, problem: "the step should be {step}" } }
  if step > max_bends {
    fail BadRow { line, problem: "a program is at most {max_bends} bends" }
  }

  if edit programs.get(row.part_number) is some(program) {
    program.bends.push(row.bend)
  } else {
    programs[row.part_number] = Program { bends: [row.bend] }
  }
}

// ## Totals

// The total_steps that each part number's rows give. It takes these to catch the loss of a
// program's last rows.
type Totals = Map<PartNumber, Int>

fn note_total(edit totals: Totals, row: Row, total: Int) {
  earlier = totals.get_or_insert(row.part_number, total)
  if total != earlier {
    fail BadRow {
      line: row.line,
      problem: "total_steps is {total}, but {row.part_number} began with {earlier}",
    }
  }
}

fn refuse_wrong_totals(programs: Programs, totals: Totals) {
  for part_number, program in programs {
    if totals.get(part_number) is some(total) and total != program.bends.size {
      fail BadFile.wrong_total(part_number, total, program.bends.size)
    }
  }
}

// ## Targets

// Returns none if the row's bend isn't judged, as none is in a file without the two columns.
fn read_target(reader: csv.Reader) -> Target? {
  angle = reader.get(TargetColumn.target_angle.name) else return none
  tolerance = reader.get(TargetColumn.tolerance.name) else return none
  if angle.is_empty() and tolerance.is_empty() { return none }

  line = reader.line
  if angle.is_empty() or tolerance.is_empty() {
    fail BadRow { line, problem: "target_angle and tolerance should both be filled, or both blank" }
  }

  Target {
    angle: angles.parse(angle)
      else fail BadRow { line, problem: "target_angle should be a number from -360 to 360" },
    tolerance: parse_tolerance(tolerance)
      else fail BadRow { line, problem: "tolerance should be a number from 0 to 360" },
  }
}

fn parse_tolerance(text: Str) -> Tolerance? { Tolerance.of(try angles.parse(text)) }

// ## Why a file is refused

pub data BadRow { line: Int, problem: Text }

pub BadRow is Shown {
  fn text(self) -> LogLine { "line {@line}: {@problem}" }
}

pub type BadFile =
  | unknown_columns(List<Text>)
  | no_rows
  | no_last_line_ending
  | lone_target_column
  | wrong_total(PartNumber, total_steps: Int, rows: Size)

pub BadFile is Shown {
  fn text(self) -> LogLine {
    match self {
      :unknown_columns(names) => {
        var message: LogLine = "these columns are unknown, and their names don't begin with note:"
        for name in names { message.add(" {quoted_line(name)}") }
        message
      }
      :no_rows => "the file has no rows of bends"
      :no_last_line_ending => "the file has no line ending at its end, so it may be cut short"
      :lone_target_column => "the file should have both target_angle and tolerance, or neither"
      :wrong_total(part_number, total_steps, rows) =>
        "{part_number} has a total_steps of {total_steps}, but its last step is {rows}"
    }
  }
}
