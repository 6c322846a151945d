const header = "part_number,step,bend,orientation\n"

fn bends_of(programs: Programs, part_number: Name) -> List<Text> {
  programs[PartNumber(part_number)].bends.map(bend => bend.text())
}

test "a program has its own rows' bends, in the order of their steps" {
  programs = parse("{header}A,1,7,up/0\r\nB,1,1,down/359\r\nA,2,3,down/90\r\nA,3,7,up/0\r\n")
  expect programs.size == 2
  expect bends_of(programs, "A") == ["7 up/0", "3 down/90", "7 up/0"]
  expect bends_of(programs, "B") == ["1 down/359"]
}

test "a step that's repeated, skipped or out of place is refused" {
  step = each(0, 1, 3)
  expect parse("{header}A,1,1,up/0\nA,{step},2,up/0\n") fails BadRow {
    line: 3,
    problem: "the step should be 2",
  }
}

test "a bad orientation is refused" {
  orientation = each("", "up", "up/", "up/360", "up/-90", "UP/0", "left/0", "up/0/0")
  expect parse("{header}A,1,1,{orientation}\n") fails BadRow { line: 2, .. }
}

test "a part number that no request could name is refused" {
  part_number = each("", "A B", "Ä", "A".repeat(65))
  expect parse("{header}{part_number},1,1,up/0\n") fails csv.RecordError { line: 2, .. }
}

test "a program can have 1,000 bends, and no more" {
  text = header + List.filled_by(1_000, i => "A,{i + 1},{i},up/0\n").join("")
  expect bends_of(parse(text), "A").size == 1_000
  expect parse("{text}A,1001,1,up/0\n") fails BadRow { line: 1_002, .. }
}

// ## Targets

const judged_header = "part_number,step,bend,orientation,target_angle,tolerance\n"

// Returns the target as PROGRAM would show it, or else what became of the row.
fn target_in_row(cells: Str) -> Text {
  programs = parse("{judged_header}A,1,1,up/0,{cells}\n") catch _ { return "refused" }
  programs[PartNumber("A")].target_at(0)?.text() else "not judged"
}

test target_in_row {
  "90,0.5"           => "90.00 0.50"
  "89.995,4.95e-1"   => "90.00 0.50"
  "-360.004,360.004" => "-360.00 360.00"
  "0,-0.004"         => "0.00 0.00"
  ","                => "not judged"
  "\"\",\"\""        => "not judged"
  "45,"              => "refused"
  ",0.5"             => "refused"
  "45"               => "refused"
  " , "              => "refused"
  "45, 1"            => "refused"
  "45,-0.005"        => "refused"
  "45,360.005"       => "refused"
  "-360.005,1"       => "refused"
  "9e0001,1"         => "refused"
  "45,nan"           => "refused"
}

// ## Files with total_steps

// One name begins with another, as a name that's cut short would.
type Design = a | ab | b

type Column =
  | part_number
  | step
  | total_steps
  | bend
  | orientation
  | note
  | target_angle
  | tolerance

// A column that the server ignores can still hold a comma or a quote, between quotes.
table Note | cell: Str {
  blank    | ""
  plain    | "deburr"
  quoted   | `"flip, ""slowly"""`
}

// Rows of different programs may be mixed.
data DrawnRow { design: Design, bend: Bend, note: Note, target: Target? }
type DrawnRows = List<DrawnRow> where 1 <= it.size <= 8

// The columns are sorted by their ranks.
data Layout {
  ranks: [u8; 8],
  has_targets: Bool,
  is_crlf: Bool,
  is_quoted: Bool,
  has_byte_order_mark: Bool,
}

fn program_of(rows: [DrawnRow], name: Str) -> List<DrawnRow> {
  rows.filter(row => row.design.name == name)
}

fn true_totals(rows: [DrawnRow]) -> List<Text> {
  rows.map(row => "{program_of(rows, row.design.name).size}")
}

fn Layout.columns(self) -> List<Column> {
  Column.all
    .filter(column => @has_targets or column is not (:target_angle | :tolerance))
    .sorted_by(column => @ranks[Int(column)])
}

// `renamed` has the names that the first line gives in place of the right ones.
fn Layout.write(
  self,
  rows: [DrawnRow],
  totals: [Text],
  renamed: Map<Column, Text> = Map(),
) -> Text {
  columns = @columns()
  ending = if @is_crlf { "\r\n" } else { "\n" }
  quote = if @is_quoted { "\"" } else { "" }
  var file = if @has_byte_order_mark { "\u{feff}" } else { "" }
  names = columns.map(column => "{quote}{renamed.get(column) else column.name}{quote}")
  file.add(names.join(",") + ending)
  for at, row in rows {
    cells = columns.map(column => match column {
      :part_number => "{quote}{row.design.name}{quote}"
      :step => "{program_of(rows[..at], row.design.name).size + 1}"
      :total_steps => totals[at]
      :bend => "{row.bend.number}"
      :orientation => "{quote}{row.bend.orientation.text()}{quote}"
      :note => "{row.note.cell}"
      :target_angle => row.target.map(target => "{target.angle}") else ""
      :tolerance => row.target.map(target => "{target.tolerance}") else ""
    })

    file.add(cells.join(",") + ending)
  }

  file
}

test "wherever a file with total_steps is cut, it's refused or loads only whole programs" (
  rows: DrawnRows,
  layout: Layout,
) {
  file = layout.write(rows, true_totals(rows))
  expect parse(file).size == Set.of(rows.map(row => row.design)).size
  for size in 0..=file.size {
    loaded = parse(file.first_bytes(size)) catch _ { continue }
    expect not loaded.is_empty()
    for part_number, program in loaded {
      written = program_of(rows, "{part_number}")
      expect program.bends == written.map(row => row.bend)
      for at, row in written {
        expect program.target_at(at) == if layout.has_targets { row.target } else { none }
      }
    }
  }
}

test "a file is refused if any one row has a wrong total_steps" (rows: DrawnRows, layout: Layout) {
  totals = true_totals(rows)
  for at in 0..rows.size {
    for wrong in ["", " ", "x", "-1", "0", "1", "2", "3", "9", "1.5", "9".repeat(30)] {
      if wrong == totals[at] { continue }
      var changed = copy totals
      changed[at] = wrong
      expect parse(layout.write(rows, changed)) fails _
    }
  }
}

// ## The columns' names

type Slip = upper_case | capital | space_before | space_after | cut_short | doubled | prefixed

fn Slip.of(self, name: Str) -> Text {
  match self {
    :upper_case => name.upper_ascii()
    :capital => name.first_bytes(1).upper_ascii() + name.last_bytes(name.size - 1)
    :space_before => " {name}"
    :space_after => "{name} "
    :cut_short => name.first_bytes(name.size - 1)
    :doubled => name + name.last_bytes(1)
    :prefixed => "my_{name}"
  }
}

test "whichever columns are misspelled, the file is refused by their names, or they're notes" (
  rows: DrawnRows,
  layout: Layout,
  slips: List<(Column, Slip)>,
) {
  renamed = Map.of(slips, ((column, slip)) => (column, slip.of(column.name)))
  wrong = layout.columns()
    .filter_map(column => renamed.get(column))
    .filter(name => not name.starts_with("note"))
  totals = true_totals(rows)
  loaded = parse(layout.write(rows, totals, renamed)) catch e {
    expect not wrong.is_empty() and wrong.all(name => "{e}".contains(name))
    return
  }

  expect wrong.is_empty() and loaded == parse(layout.write(rows, totals))
}

// ## Line breaks in cells

// Any of these may be in the first line too, as its column's name.
table Cell | text: Str              | is_one_line: Bool {
  plain    | "notes"                | true
  quoted   | `"note the 8"" die, "` | true
  ditto    | `"`                    | false
  lf       | "\"note\nthis\""       | false
  crlf     | "\"note\r\nthis\""     | false
  cr       | "\"note\rthis\""       | false
}

test "a file is refused at the first row that has a line break in a cell, and loads if none has" (
  rows: DrawnRows,
  layout: Layout,
  changes: List<(u8, Cell)>,
) {
  whole = layout.write(rows, true_totals(rows))
  lines = whole.lines()
  var cells = List.filled(lines.size, Cell.plain)
  for (at, cell) in changes { cells[at % cells.size] = cell }

  ending = if layout.is_crlf { "\r\n" } else { "\n" }
  file = List.filled_by(lines.size, at => "{lines[at]},{cells[at].text}{ending}").join("")
  if cells.find_where(cell => not cell.is_one_line) is some(at) {
    refused_line = {
      _ = parse(file)
      0
    } catch BadRow(bad) {
      bad.line
    }

    expect refused_line == at + 1
  } else {
    expect parse(file) == parse(whole)
  }
}
