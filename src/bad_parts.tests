// Ways that a bad part might come to be called finished, as clients see them. Each function goes on
// from the one before it.
import server/scenarios { write_file }
import ./scene { play, restart_either_way, with_programs }

with scenarios

const programs_file = """
  part_number,step,total_steps,bend,orientation,target_angle,tolerance
  BRACKET,1,3,1,up/0,90,0.5
  BRACKET,2,3,3,up/180,,
  BRACKET,3,3,2,down/90,135,1
  CLIP,1,1,1,up/0,45,0.5
  HOOK,1,2,1,up/0,46,1
  HOOK,2,2,2,down/0,30,0.5
  PLAIN,1,1,1,up/0,,

  """

fn a_part_cannot_take_a_target_that_it_has_missed() {
  play("""
    > ADD s1 WO-1 CLIP
    OK 0/1 next 1 up/0
    > STROKE a1 s1 1 44.995 up/0
    ACCEPTED a1 1/1 finished
    > REPROGRAM s1 BRACKET
    ERR cannot_reprogram
    > REPROGRAM s1 PLAIN
    OK 1/1 finished
    """)
  restart_either_way()
  play("""
    > REPROGRAM s1 BRACKET
    ERR cannot_reprogram
    > REPROGRAM s1 HOOK
    OK 1/2 next 2 down/0
    > ADD s2 WO-1 CLIP
    OK 0/1 next 1 up/0
    > STROKE b1 s2 1 44.99 up/0
    ACCEPTED b1 1/1 finished
    > REPROGRAM s2 HOOK
    ERR cannot_reprogram
    > FAULTS s2
    OK 0 of 0
    """)
}

fn a_bad_angle_is_no_reason_if_it_is_judged_as_before_or_was_rejected() {
  play("""
    > ADD s3 WO-2 BRACKET
    OK 0/3 next 1 up/0
    > STROKE c1 s3 1 92 up/0
    ACCEPTED c1 1/3 next 3 up/180 held 1
    > REPROGRAM s3 BRACKET
    OK 1/3 next 3 up/180 held 1
    > RELEASE s3 1
    OK 1/3 next 3 up/180
    > ADD s4 WO-2 CLIP
    OK 0/1 next 1 up/0
    > STROKE d1 s4 1 10 down/0
    REJECTED d1 wrong_orientation 0/1 next 1 up/0 held 1
    > STROKE d2 s4 1 90 up/0
    ACCEPTED d2 1/1 held 2
    > REPROGRAM s4 BRACKET
    OK 1/3 next 3 up/180 held 2
    > RELEASE s4 2
    OK 1/3 next 3 up/180
    """)
}

fn a_mended_file_is_judged_by_what_changed() {
  mended = programs_file.replace("135,1", "134,1")
  write_file("programs.csv", mended)
  restart_either_way()
  play("""
    > REPROGRAM s3 BRACKET
    OK 1/3 next 3 up/180
    """)
  write_file("programs.csv", mended.replace("90,0.5", "90,1"))
  restart_either_way()
  play("""
    > REPROGRAM s3 BRACKET
    ERR cannot_reprogram
    > REPROGRAM s4 BRACKET
    OK 1/3 next 3 up/180
    """)
}

test "a bad part isn't called finished" {
  with_programs(programs_file, () => {
    a_part_cannot_take_a_target_that_it_has_missed()
    a_bad_angle_is_no_reason_if_it_is_judged_as_before_or_was_rejected()
    a_mended_file_is_judged_by_what_changed()
  })
}
