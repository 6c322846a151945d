// Faults and holds, with RELEASE, FAULTS and HOLDS. stroke_ids.tests has more on reused ids.
import tasks
import server/scenarios { move_clock }
import ./samples { file_with_targets }
import ./scene {
  add_bracket, play, restart_either_way, send, with_programs, with_server, write_programs,
}

with scenarios

// Each of these functions goes on from the one before it.
fn a_part_at_the_edges_of_its_tolerances_is_good() {
  play("""
    > PROGRAM BRACKET
    OK 3
    1 up/0 90.00 0.50
    3 up/180
    2 down/90 135.00 1.00
    > ADD s1 WO-1 BRACKET
    OK 0/3 next 1 up/0
    > STROKE a1 s1 1 90.504 up/0
    ACCEPTED a1 1/3 next 3 up/180
    > STROKE a2 s1 3 12 up/180
    ACCEPTED a2 2/3 next 2 down/90
    > STROKE a3 s1 2 134 down/90
    ACCEPTED a3 3/3 finished
    > FAULTS s1
    OK 0 of 0
    > HOLDS
    OK 0 of 0
    """)
}

fn a_bad_angle_counts_but_its_part_is_not_finished() {
  play("""
    > ADD s2 WO-1 BRACKET
    OK 0/3 next 1 up/0
    > STROKE b1 s2 1 90.505 up/0
    ACCEPTED b1 1/3 next 3 up/180 held 1
    > STROKE b2 s2 3 90 up/180
    ACCEPTED b2 2/3 next 2 down/90 held 1
    > STROKE b3 s2 2 135 down/90
    ACCEPTED b3 3/3 held 1
    > STROKE b1 s2 1 90.51 up/0
    ACCEPTED b1 3/3 held 1
    > REJECTS
    OK 0 of 0
    """)
}

fn a_wrong_stroke_or_a_reused_id_holds_its_part() {
  play("""
    > ADD s3 WO-1 BRACKET
    OK 0/3 next 1 up/0
    > ADD c1 WO-1 CLIP
    OK 0/1 next 1 up/0
    > STROKE d1 s3 1 45 down/0
    REJECTED d1 wrong_orientation 0/3 next 1 up/0 held 1
    > STROKE d1 c1 1 45 up/0
    REJECTED d1 id_reused 0/1 next 1 up/0 held 1
    > RELEASE c1 1
    OK 0/1 next 1 up/0
    > STROKE a4 s1 2 135 down/90
    REJECTED a4 part_finished 3/3 held 1
    > ORDER WO-1
    OK 4 of 4 waiting=1 started=0 finished=0 scrapped=0 held=3
    s1 BRACKET 3/3 held 1
    s2 BRACKET 3/3 held 1
    s3 BRACKET 0/3 next 1 up/0 held 1
    c1 CLIP 0/1 next 1 up/0
    > HOLDS
    OK 3 of 3
    s2 WO-1 BRACKET 3/3 held 1
    s3 WO-1 BRACKET 0/3 next 1 up/0 held 1
    s1 WO-1 BRACKET 3/3 held 1
    """)
}

fn resends_undo_no_release_and_clear_no_later_fault() {
  play("""
    > RELEASE s3 1
    OK 0/3 next 1 up/0
    > STROKE d1 s3 1 45 down/0
    REJECTED d1 wrong_orientation 0/3 next 1 up/0
    > STROKE d2 s3 3 90 up/180
    REJECTED d2 wrong_bend 0/3 next 1 up/0 held 2
    > STROKE d3 s3 1 89.49 up/0
    ACCEPTED d3 1/3 next 3 up/180 held 3
    > RELEASE s3 2
    OK 1/3 next 3 up/180 held 3
    """)
  restart_either_way()
  play("""
    > RELEASE s3 1
    OK 1/3 next 3 up/180 held 3
    > FAULTS s3
    OK 3 of 3
    T 1 d1 1 45.00 down/0 wrong_orientation released
    T 2 d2 3 90.00 up/180 wrong_bend released
    T 3 d3 1 89.49 up/0 out_of_tolerance open 90.00 0.50
    > HOLDS 1
    OK 2 of 3
    s1 WO-1 BRACKET 3/3 held 1
    s3 WO-1 BRACKET 1/3 next 3 up/180 held 3
    > REJECTS 3
    OK 1 of 4
    T d2 s3 3 90.00 up/180 wrong_bend WO-1 0/3 next 1 up/0 held 2
    """)
}

fn a_hold_ends_in_a_release_or_a_scrap() {
  play("""
    > RELEASE s2 2
    ERR unknown_fault
    > RELEASE s2 0
    ERR unknown_fault
    > RELEASE s9 1
    ERR unknown_serial
    > RELEASE s2
    ERR wrong_argument_count
    > RELEASE s2 1
    OK 3/3 finished
    > SCRAP s1
    OK 3/3 scrapped
    > RELEASE s1 1
    OK 3/3 scrapped
    > STROKE a5 s1 1 90 up/0
    REJECTED a5 part_scrapped 3/3 scrapped
    > FAULTS s1
    OK 1 of 1
    T 1 a4 2 135.00 down/90 part_finished open
    > ORDER WO-1 4
    OK 0 of 4 waiting=1 started=0 finished=1 scrapped=1 held=1
    """)
}

fn a_part_keeps_its_targets() {
  // CLIP's tolerance was 0.
  write_programs("""
    part_number,step,total_steps,bend,orientation,target_angle,tolerance
    BRACKET,1,3,1,up/0,90,0.5
    BRACKET,2,3,3,up/180,,
    BRACKET,3,3,2,down/90,135,1
    CLIP,1,1,1,up/0,45,5

    """)
  restart_either_way()
  play("""
    > ADD c2 WO-2 CLIP
    OK 0/1 next 1 up/0
    > STROKE e1 c1 1 45.01 up/0
    ACCEPTED e1 1/1 held 2
    > STROKE e2 c2 1 45.01 up/0
    ACCEPTED e2 1/1 finished
    """)
}

test "a doubtful part is held until it's released or scrapped" {
  with_programs(file_with_targets, () => {
    a_part_at_the_edges_of_its_tolerances_is_good()
    a_bad_angle_counts_but_its_part_is_not_finished()
    a_wrong_stroke_or_a_reused_id_holds_its_part()
    resends_undo_no_release_and_clear_no_later_fault()
    a_hold_ends_in_a_release_or_a_scrap()
    a_part_keeps_its_targets()
  })
}

test "a hold keeps its place until it ends, whatever the clock does" {
  with_programs(file_with_targets, () => {
    for serial in ["c1", "c2", "c3", "c4"] { _ = send("setup", "ADD {serial} WO-{serial} CLIP") }
    for serial in ["c4", "c3", "c2", "c1"] {
      _ = send("setup", "STROKE {serial} {serial} 1 50 up/0")
      move_clock(-1h)
    }

    play("""
      > STROKE again c3 1 45 up/0
      REJECTED again part_finished 1/1 held 2
      > RELEASE c3 1
      OK 1/1 held 2
      > RELEASE c4 1
      OK 1/1 finished
      > SCRAP c2
      OK 1/1 scrapped
      """)
    restart_either_way()
    play("""
      > STROKE later c4 1 45 up/0
      REJECTED later part_finished 1/1 held 2
      > HOLDS
      OK 3 of 3
      c3 WO-c3 CLIP 1/1 held 2
      c1 WO-c1 CLIP 1/1 held 1
      c4 WO-c4 CLIP 1/1 held 2
      """)
  })
}

test "a release that races a new fault leaves that fault open" {
  with_server(() => {
    add_bracket("s1")
    expect send("setup", "STROKE a s1 3 90 up/180").ends_with("held 1")
    (stroke, first, second) = simulate(only: [], () => {
      tasks.all(
        () => send("brake", "STROKE b s1 3 90 up/180"),
        () => send("office", "RELEASE s1 1"),
        () => send("floor", "RELEASE s1 1"),
      )
    })

    expect stroke == "REJECTED b wrong_bend 0/3 next 1 up/0 held 2"
    for reply in [first, second] {
      expect reply is "OK 0/3 next 1 up/0" | "OK 0/3 next 1 up/0 held 2"
    }

    expect send("office", "STATUS s1") == "OK 0/3 next 1 up/0 held 2"
  })
}
