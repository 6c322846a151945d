// Ways that a bad part might come to be called finished, as clients see them. Each function goes on
// from the one before it.
import server/scenarios
import ./scene { play, restart_either_way, with_programs, write_programs }

with scenarios

const file_with_other_targets = """
  part_number,step,total_steps,bend,orientation,target_angle,tolerance
  BRACKET,1,3,1,up/0,90,0.5
  BRACKET,2,3,3,up/180,,
  BRACKET,3,3,2,down/90,135,1
  CLIP,1,1,1,up/0,45,0.5
  HOOK,1,2,1,up/0,46,1
  HOOK,2,2,2,down/0,30,0.5
  PLAIN,1,1,1,up/0,,

  """

fn a_part_cannot_take_a_target_that_it_has_missed() {
  play("""
    > ADD s1 WO-1 CLIP
    OK 0/1 next 1 up/0
    > STROKE a1 s1 1 44.995 up/0
    ACCEPTED a1 1/1 finished
    > REPROGRAM s1 BRACKET
    ERR cannot_reprogram
    > REPROGRAM s1 PLAIN
    OK 1/1 finished
    """)
  restart_either_way()
  play("""
    > REPROGRAM s1 BRACKET
    ERR cannot_reprogram
    > REPROGRAM s1 HOOK
    OK 1/2 next 2 down/0
    > ADD s2 WO-1 CLIP
    OK 0/1 next 1 up/0
    > STROKE b1 s2 1 44.99 up/0
    ACCEPTED b1 1/1 finished
    > REPROGRAM s2 HOOK
    ERR cannot_reprogram
    > FAULTS s2
    OK 0 of 0
    """)
}

fn a_bad_angle_is_no_reason_if_it_is_judged_as_before_or_was_rejected() {
  play("""
    > ADD s3 WO-2 BRACKET
    OK 0/3 next 1 up/0
    > STROKE c1 s3 1 92 up/0
    ACCEPTED c1 1/3 next 3 up/180 held 1
    > REPROGRAM s3 BRACKET
    OK 1/3 next 3 up/180 held 1
    > RELEASE s3 1
    OK 1/3 next 3 up/180
    > ADD s4 WO-2 CLIP
    OK 0/1 next 1 up/0
    > STROKE d1 s4 1 10 down/0
    REJECTED d1 wrong_orientation 0/1 next 1 up/0 held 1
    > STROKE d2 s4 1 90 up/0
    ACCEPTED d2 1/1 held 2
    > REPROGRAM s4 BRACKET
    OK 1/3 next 3 up/180 held 2
    > RELEASE s4 2
    OK 1/3 next 3 up/180
    """)
}

fn a_mended_file_is_judged_by_what_changed() {
  mended = file_with_other_targets.replace("135,1", "134,1")
  write_programs(mended)
  restart_either_way()
  play("""
    > REPROGRAM s3 BRACKET
    OK 1/3 next 3 up/180
    """)
  write_programs(mended.replace("90,0.5", "90,1"))
  restart_either_way()
  play("""
    > REPROGRAM s3 BRACKET
    ERR cannot_reprogram
    > REPROGRAM s4 BRACKET
    OK 1/3 next 3 up/180
    """)
}

fn a_reused_id_holds_the_part_that_it_names_once() {
  play("""
    > ADD s5 WO-3 CLIP
    OK 0/1 next 1 up/0
    > STROKE a1 s5 1 45 down/0
    REJECTED a1 id_reused 0/1 next 1 up/0 held 1
    > STROKE a1 s2 2 30 down/0
    REJECTED a1 id_reused 1/1 held 1
    > STROKE e1 s1 1 46 up/0
    REJECTED e1 wrong_bend 1/2 next 2 down/0 held 1
    > STROKE e2 s5 1 45 up/0
    ACCEPTED e2 1/1 held 1
    """)
  restart_either_way()
  play("""
    > STROKE a1 s5 1 45 down/0
    REJECTED a1 id_reused 1/1 held 1
    > FAULTS s5
    OK 1 of 1
    T 1 a1 1 45.00 down/0 id_reused open
    > HOLDS
    OK 3 of 3
    s5 WO-3 CLIP 1/1 held 1
    s2 WO-1 CLIP 1/1 held 1
    s1 WO-1 HOOK 1/2 next 2 down/0 held 1
    > REJECTS 1
    OK 3 of 4
    T a1 s5 1 45.00 down/0 id_reused WO-3 0/1 next 1 up/0 held 1
    T a1 s2 2 30.00 down/0 id_reused WO-1 1/1 held 1
    T e1 s1 1 46.00 up/0 wrong_bend WO-1 1/2 next 2 down/0 held 1
    """)
}

fn a_reused_id_is_no_fault_when_resent_or_for_a_scrapped_or_unknown_part() {
  play("""
    > RELEASE s5 1
    OK 1/1 finished
    > STROKE a1 s5 1 45.004 down/0
    REJECTED a1 id_reused 1/1 finished
    > SCRAP s3
    OK 1/3 scrapped
    > STROKE a1 s3 3 90 up/180
    REJECTED a1 id_reused 1/3 scrapped
    > FAULTS s3
    OK 1 of 1
    T 1 c1 1 92.00 up/0 out_of_tolerance released 90.00 0.50
    > STROKE a1 s6 1 45 up/0
    REJECTED a1 id_reused
    > ADD s6 WO-3 CLIP
    OK 0/1 next 1 up/0
    > STROKE a1 s6 1 45 up/0
    REJECTED a1 id_reused 0/1 next 1 up/0
    """)
}

test "a bad part isn't called finished" {
  with_programs(file_with_other_targets, () => {
    a_part_cannot_take_a_target_that_it_has_missed()
    a_bad_angle_is_no_reason_if_it_is_judged_as_before_or_was_rejected()
    a_mended_file_is_judged_by_what_changed()
    a_reused_id_holds_the_part_that_it_names_once()
    a_reused_id_is_no_fault_when_resent_or_for_a_scrapped_or_unknown_part()
  })
}
