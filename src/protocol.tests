test "a report is read as it was written" (report: Report) {
  bend = report.bend
  line = "STROKE {report.id} {report.serial} {bend.number} {report.angle}"
    + " {bend.orientation.face.name}/{bend.orientation.turn}"
  expect parse(line) == :stroke(report)
}

test "every name in a request is 1 to 64 printable ASCII characters" {
  request = each(
    "ADD # o p",
    "ADD s # p",
    "ADD s o #",
    "STROKE # s 1 90 up/0",
    "STROKE k # 1 90 up/0",
    "STATUS #",
    "SCRAP #",
    "PROGRAM #",
    "ORDER #",
    "ORDER # 1",
  )
  for name in ["!", "~", "n".repeat(64)] { expect parse(request.replace("#", name)) succeeds }
  for name in ["n".repeat(65), "é", "a\u{7f}", "a\u{0}", "a\u{1b}"] {
    expect parse(request.replace("#", name)) fails Malformed.bad_name
  }
}
