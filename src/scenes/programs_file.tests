// Which programs files the server starts on, what it says of the others, and PROGRAM.
import server/scenarios { start }
import ./samples { file_with_targets }
import ./scene {
  add_bracket, failure_to_start, send, with_programs, with_server, without_server, write_programs,
}

with scenarios

test "PROGRAM lists a part number's bends" {
  with_server(() => {
    expect send("office", "PROGRAM BRACKET") == "OK 3\n1 up/0\n3 up/180\n2 down/90"
    expect send("office", "PROGRAM HINGE") == "ERR unknown_part_number"
  })
}

test "PROGRAM gives the target and tolerance of a bend that's judged" {
  with_programs(file_with_targets, () => {
    expect send("office", "PROGRAM BRACKET")
      == "OK 3\n1 up/0 90.00 0.50\n3 up/180\n2 down/90 135.00 1.00"
  })
}

// Returns the message.
fn refusal_to_start(file: Str) -> Text {
  write_programs(file)
  failure_to_start(2)
}

test "the server doesn't start on a bad programs file" {
  without_server(() => {
    message = refusal_to_start("part_number,step,bend,orientation\nCLIP,2,1,up/0\n")
    expect message.contains("line 2") and message.contains("the step should be 1")
  })
}

test "the server doesn't start on a programs file with no rows of bends" {
  file = each(
    "",
    "note\n",
    "part_number,step,bend,orientation\n",
    "part_number,step,total_steps,bend,orientation\n",
  )
  without_server(() => { expect refusal_to_start(file).contains("no rows of bends") })
}

test "the server doesn't start on a bad target or tolerance" {
  (cells, problem) = each(
    ("45,", "both be filled"),
    (",0.5", "both be filled"),
    ("45,-0.5", "tolerance should be"),
    ("361,1", "target_angle should be"),
    ("square,1", "target_angle should be"),
  )
  file = """
    part_number,step,total_steps,bend,orientation,target_angle,tolerance
    BRACKET,1,3,1,up/0,90,0.5
    BRACKET,2,3,3,up/180,,
    BRACKET,3,3,2,down/90,135,1
    CLIP,1,1,1,up/0,{cells}

    """
  without_server(() => {
    message = refusal_to_start(file)
    expect message.contains("line 5") and message.contains(problem)
  })
}

test "the server doesn't start on a file that has only one of target_angle and tolerance" {
  file = "part_number,step,bend,orientation,{each("target_angle", "tolerance")}\nCLIP,1,1,up/0,\n"
  without_server(() => {
    expect refusal_to_start(file).contains("both target_angle and tolerance")
  })
}

test "the server doesn't start on a file with total_steps that's cut short within a program" {
  (ending, problem) = each(
    ("", "BRACKET"),
    ("BRACKET,3,3,2,down/9", "line ending"),
    ("BRACKET,3,3,2,down/90\nCLIP,1,1,1,up/0", "line ending"),
  )
  file = """
    part_number,step,total_steps,bend,orientation
    BRACKET,1,3,1,up/0
    BRACKET,2,3,3,up/180
    {ending}
    """
  without_server(() => { expect refusal_to_start(file).contains(problem) })
}

test "the server doesn't start if a row's total_steps isn't its part number's count of rows" {
  (first, second, third, named) =
    each(("2", "2", "2", "BRACKET"), ("3", "4", "3", "line 3"), ("3", "3", "", "line 4"))
  file = """
    part_number,step,total_steps,bend,orientation
    BRACKET,1,{first},1,up/0
    BRACKET,2,{second},3,up/180
    BRACKET,3,{third},2,down/90
    CLIP,1,1,1,up/0

    """
  without_server(() => { expect refusal_to_start(file).contains(named) })
}

test "the server starts on a file that's cut between programs, or that has no total_steps" {
  with_server(() => {
    write_programs("""
      part_number,step,total_steps,bend,orientation
      BRACKET,1,3,1,up/0
      BRACKET,2,3,3,up/180
      BRACKET,3,3,2,down/90

      """)
    start([])
    expect send("office", "PROGRAM BRACKET") == "OK 3\n1 up/0\n3 up/180\n2 down/90"
    expect send("office", "PROGRAM CLIP") == "ERR unknown_part_number"
    add_bracket("s1")
    for report in ["a s1 1 90 up/0", "b s1 3 90 up/180", "c s1 2 90 down/90"] {
      expect send("brake", "STROKE {report}").starts_with("ACCEPTED")
    }

    write_programs("part_number,step,bend,orientation\nCLIP,1,1,up/0")
    start([])
    expect send("after", "ADD s2 WO-1 CLIP") == "OK 0/1 next 1 up/0"
    expect send("after", "STATUS s1") == "OK 3/3 finished"
  })
}

test "the server doesn't start on a column that it doesn't know, and names it" {
  (names, cells, named) = each(
    ("total_steps,Target_Angle,Tolerance", "1,45,0", "Target_Angle"),
    ("total_steps,target,tol", "1,45,0", "target"),
    ("total_steps, target_angle, tolerance", "1,45,0", `" target_angle"`),
    ("Total_Steps,target_angle,tolerance", "1,45,0", "Total_Steps"),
    ("total_steps,target_angle,tolerance,die", "1,45,0,8", "die"),
    ("total_steps,target_angle,tolerance,", "1,45,0,", `""`),
  )
  file = "part_number,step,bend,orientation,{names}\nCLIP,1,1,up/0,{cells}\n"
  without_server(() => { expect refusal_to_start(file).contains(named) })
}

test "the server doesn't start on a file that's just one unknown word, and names it" {
  without_server(() => { expect refusal_to_start("garbage\n").contains("garbage") })
}

test "a column whose name begins with note is ignored" {
  file = """
    part_number,step,total_steps,bend,orientation,target_angle,tolerance,note,note_die
    BRACKET,1,3,1,up/0,90,0.5,deburr,8
    BRACKET,2,3,3,up/180,,,deburr,8
    BRACKET,3,3,2,down/90,135,1,deburr,8
    CLIP,1,1,1,up/0,45,0,deburr,8

    """
  with_programs(file, () => {
    expect send("office", "PROGRAM BRACKET")
      == "OK 3\n1 up/0 90.00 0.50\n3 up/180\n2 down/90 135.00 1.00"
    expect send("office", "PROGRAM CLIP") == "OK 1\n1 up/0 45.00 0.00"
  })
}

test "the server doesn't start if ditto marks run two rows together" {
  file = """
    part_number,step,bend,orientation,note
    BRACKET,1,1,up/0,use the 8 mm die
    BRACKET,2,3,up/180,"
    BRACKET,3,2,down/90,"

    """
  without_server(() => { expect refusal_to_start(file).contains("line 3") })
}

test "a cell may still have commas and quotes in it" {
  note = `"deburr, then ""flip"""`
  file = """
    part_number,step,bend,orientation,note
    BRACKET,1,1,up/0,use the 8 mm die
    BRACKET,2,3,up/180,{note}
    BRACKET,3,2,down/90,{note}

    """
  with_programs(file, () => {
    expect send("office", "PROGRAM BRACKET") == "OK 3\n1 up/0\n3 up/180\n2 down/90"
  })
}

test "the server doesn't start on a repeated or missing column, or a short row" {
  (file, problem) = each(
    ("part_number,step,bend,orientation,bend\nCLIP,1,1,up/0,1\n", "same name"),
    ("part_number,step,bend\nCLIP,1,1\n", "orientation"),
    ("part_number,step,bend,orientation\nCLIP,1,1,up/0\nHEM,1,1\n", "line 3"),
  )
  without_server(() => { expect refusal_to_start(file).contains(problem) })
}

test "a blank line counts in the number of a bad row's line" {
  file = "part_number,step,bend,orientation\nCLIP,1,1,up/0\n\nHEM,2,1,up/0\n"
  without_server(() => { expect refusal_to_start(file).contains("line 4") })
}

// Each file mends the mistake that the one before it was refused for.
test "a file with several mistakes is refused for just one" {
  (names, row, problem) = each(
    ("die,tolerance,total_steps", "A,2,\",1,1", "lone quote"),
    ("die,tolerance,total_steps", "A,2,8,1,1", "\"die\""),
    ("bend,orientation,tolerance,total_steps", "A,2,1,up/0,1,1", "no line ending"),
    (
      "bend,orientation,tolerance,total_steps",
      "A,2,1,up/0,1,1\n",
      "both target_angle and tolerance",
    ),
    ("bend,orientation,target_angle,tolerance", "A,2,1,left,,1\n", "the orientation should"),
  )
  without_server(() => {
    expect refusal_to_start("part_number,step,{names}\n{row}").contains(problem)
  })
}
