const header = "part_number,step,bend,orientation\n"

fn bends_of(programs: Programs, part_number: Name) -> List<Text> {
  programs[PartNumber(part_number)].map(bend => bend.text())
}

test "a program has its own rows' bends, in the order of their steps" {
  programs = parse_file("{header}A,1,7,up/0\r\nB,1,1,down/359\r\nA,2,3,down/90\r\nA,3,7,up/0\r\n")
  expect programs.size == 2
  expect bends_of(programs, "A") == ["7 up/0", "3 down/90", "7 up/0"]
  expect bends_of(programs, "B") == ["1 down/359"]
}

test "a step that's repeated, skipped or out of place is refused" {
  step = each(0, 1, 3)
  expect parse_file("{header}A,1,1,up/0\nA,{step},2,up/0\n") fails BadRow {
    line: 3,
    problem: "the step should be 2",
  }
}

test "a bad orientation is refused" {
  orientation = each("", "up", "up/", "up/360", "up/-90", "UP/0", "left/0", "up/0/0")
  expect parse_file("{header}A,1,1,{orientation}\n") fails BadRow { line: 2, .. }
}

test "a part number that no request could name is refused" {
  part_number = each("", "A B", "Ä", "A".repeat(65))
  expect parse_file("{header}{part_number},1,1,up/0\n") fails csv.RecordError { line: 2, .. }
}

test "a program can have 1,000 bends, and no more" {
  text = header + List.filled_by(1_000, i => "A,{i + 1},{i},up/0\n").join("")
  expect bends_of(parse_file(text), "A").size == 1_000
  expect parse_file("{text}A,1001,1,up/0\n") fails BadRow { line: 1_002, .. }
}
