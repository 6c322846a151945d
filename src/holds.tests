// A day's faults and holds, as clients see them. Each function goes on from the one before it.
import server/scenarios
import ./scene { file_with_targets, play, with_programs }

with scenarios

fn a_part_at_the_edges_of_its_tolerances_is_good() {
  play("""
    > PROGRAM BRACKET
    OK 3
    1 up/0 90.00 0.50
    3 up/180
    2 down/90 135.00 1.00
    > ADD s1 WO-1 BRACKET
    OK 0/3 next 1 up/0
    > STROKE a1 s1 1 90.504 up/0
    ACCEPTED a1 1/3 next 3 up/180
    > STROKE a2 s1 3 12 up/180
    ACCEPTED a2 2/3 next 2 down/90
    > STROKE a3 s1 2 134 down/90
    ACCEPTED a3 3/3 finished
    > FAULTS s1
    OK 0 of 0
    """)
}

fn a_bad_angle_counts_but_its_part_is_not_finished() {
  play("""
    > ADD s2 WO-1 BRACKET
    OK 0/3 next 1 up/0
    > STROKE b1 s2 1 90.505 up/0
    ACCEPTED b1 1/3 next 3 up/180 held 1
    > STROKE b2 s2 3 90 up/180
    ACCEPTED b2 2/3 next 2 down/90 held 1
    > STROKE b3 s2 2 135 down/90
    ACCEPTED b3 3/3 held 1
    > STROKE b1 s2 1 90.51 up/0
    ACCEPTED b1 3/3 held 1
    > REJECTS
    OK 0 of 0
    """)
}

fn a_wrong_stroke_holds_its_part_and_a_reused_id_does_not() {
  play("""
    > ADD s3 WO-1 BRACKET
    OK 0/3 next 1 up/0
    > ADD c1 WO-1 CLIP
    OK 0/1 next 1 up/0
    > STROKE d1 s3 1 45 down/0
    REJECTED d1 wrong_orientation 0/3 next 1 up/0 held 1
    > STROKE d1 c1 1 45 up/0
    REJECTED d1 id_reused 0/1 next 1 up/0
    > STROKE a4 s1 2 135 down/90
    REJECTED a4 part_finished 3/3 held 1
    > ORDER WO-1
    OK 4 of 4 waiting=1 started=0 finished=0 scrapped=0 held=3
    s1 BRACKET 3/3 held 1
    s2 BRACKET 3/3 held 1
    s3 BRACKET 0/3 next 1 up/0 held 1
    c1 CLIP 0/1 next 1 up/0
    """)
}

test "a doubtful part is held" {
  with_programs(file_with_targets, () => {
    a_part_at_the_edges_of_its_tolerances_is_good()
    a_bad_angle_counts_but_its_part_is_not_finished()
    a_wrong_stroke_holds_its_part_and_a_reused_id_does_not()
  })
}
