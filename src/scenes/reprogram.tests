// Putting a part on another program, as clients see it.
import tasks
import server/scenarios { power_loss, start }
import ./samples { plain_file }
import ./scene { play, restart_either_way, send, with_programs, write_programs }

with scenarios

// BRACKET's last target should be 135.
const file_with_a_slip = """
  part_number,step,total_steps,bend,orientation,target_angle,tolerance
  BRACKET,1,3,1,up/0,90,0.5
  BRACKET,2,3,3,up/180,,
  BRACKET,3,3,2,down/90,153,1
  CLIP,1,1,1,up/0,45,0.5
  HOOK,1,2,1,up/0,45,0.5
  HOOK,2,2,2,down/0,30,0.5

  """

const mended_file = """
  part_number,step,total_steps,bend,orientation,target_angle,tolerance
  BRACKET,1,3,1,up/0,90,0.5
  BRACKET,2,3,3,up/180,,
  BRACKET,3,3,2,down/90,135,1
  CLIP,1,1,1,up/0,45,0.5
  HOOK,1,2,1,up/0,45,0.5
  HOOK,2,2,2,down/0,30,0.5

  """

const file_without_hook = """
  part_number,step,total_steps,bend,orientation,target_angle,tolerance
  BRACKET,1,3,1,up/0,90,0.5
  BRACKET,2,3,3,up/180,,
  BRACKET,3,3,2,down/90,135,1
  CLIP,1,1,1,up/0,45,0.5

  """

// Each of these functions goes on from the one before it.
fn a_serial_was_added_under_the_wrong_part_number() {
  play("""
    > ADD s1 WO-1 CLIP
    OK 0/1 next 1 up/0
    > ADD s2 WO-1 BRACKET
    OK 0/3 next 1 up/0
    > REPROGRAM s1 BRACKET
    OK 0/3 next 1 up/0
    > REPROGRAM s1 BRACKET
    OK 0/3 next 1 up/0
    > ADD s1 WO-1 BRACKET
    OK 0/3 next 1 up/0
    > ADD s1 WO-1 CLIP
    ERR serial_taken
    > ORDER WO-1
    OK 2 of 2 waiting=2 started=0 finished=0 scrapped=0 held=0
    s1 BRACKET 0/3 next 1 up/0
    s2 BRACKET 0/3 next 1 up/0
    """)
}

fn a_started_part_takes_a_mended_target() {
  play("""
    > STROKE a1 s1 1 90 up/0
    ACCEPTED a1 1/3 next 3 up/180
    > STROKE a2 s1 3 90 up/180
    ACCEPTED a2 2/3 next 2 down/90
    > STROKE b1 s2 1 90 up/0
    ACCEPTED b1 1/3 next 3 up/180
    > STROKE b2 s2 3 90 up/180
    ACCEPTED b2 2/3 next 2 down/90
    """)
  write_programs(mended_file)
  restart_either_way()
  play("""
    > REPROGRAM s1 BRACKET
    OK 2/3 next 2 down/90
    > STROKE a3 s1 2 135 down/90
    ACCEPTED a3 3/3 finished
    """)
}

fn an_old_fault_outlasts_the_new_target() {
  play("""
    > STROKE b3 s2 2 135 down/90
    ACCEPTED b3 3/3 held 1
    > REPROGRAM s2 BRACKET
    OK 3/3 held 1
    > FAULTS s2
    OK 1 of 1
    T 1 b3 2 135.00 down/90 out_of_tolerance open 153.00 1.00
    """)
}

fn a_held_part_keeps_its_place_and_a_finished_one_gains_a_bend() {
  play("""
    > ADD s3 WO-2 CLIP
    OK 0/1 next 1 up/0
    > STROKE c1 s3 1 45 up/0
    ACCEPTED c1 1/1 finished
    > REPROGRAM s3 HOOK
    OK 1/2 next 2 down/0
    > ADD s4 WO-2 CLIP
    OK 0/1 next 1 up/0
    > STROKE d1 s4 1 45 down/0
    REJECTED d1 wrong_orientation 0/1 next 1 up/0 held 1
    > STROKE a4 s1 2 135 down/90
    REJECTED a4 part_finished 3/3 held 1
    > REPROGRAM s4 HOOK
    OK 0/2 next 1 up/0 held 1
    > HOLDS
    OK 3 of 3
    s2 WO-1 BRACKET 3/3 held 1
    s4 WO-2 HOOK 0/2 next 1 up/0 held 1
    s1 WO-1 BRACKET 3/3 held 1
    > REJECTS
    OK 2 of 2
    T d1 s4 1 45.00 down/0 wrong_orientation WO-2 0/1 next 1 up/0 held 1
    T a4 s1 2 135.00 down/90 part_finished WO-1 3/3 held 1
    """)
}

fn the_new_program_outlasts_its_removal_from_the_file() {
  write_programs(file_without_hook)
  restart_either_way()
  play("""
    > REPROGRAM s3 HOOK
    ERR unknown_part_number
    > STROKE c2 s3 2 30.5 down/0
    ACCEPTED c2 2/2 finished
    """)
}

fn a_refusal_is_the_first_that_applies() {
  play("""
    > REPROGRAM s9 HOOK
    ERR unknown_part_number
    > REPROGRAM s9 CLIP
    ERR unknown_serial
    > REPROGRAM s4
    ERR wrong_argument_count
    > SCRAP s4
    OK 0/2 scrapped
    > REPROGRAM s4 CLIP
    ERR cannot_reprogram
    > ORDER WO-2
    OK 2 of 2 waiting=0 started=0 finished=1 scrapped=1 held=0
    s3 HOOK 2/2 finished
    s4 HOOK 0/2 scrapped
    """)
}

test "a part is put on the right program" {
  with_programs(file_with_a_slip, () => {
    a_serial_was_added_under_the_wrong_part_number()
    a_started_part_takes_a_mended_target()
    an_old_fault_outlasts_the_new_target()
    a_held_part_keeps_its_place_and_a_finished_one_gains_a_bend()
    the_new_program_outlasts_its_removal_from_the_file()
    a_refusal_is_the_first_that_applies()
  })
}

test "a part can't take a program that doesn't begin with the bends that it has had" {
  steps = each(
    "X,1,1,up/0",  // It's shorter than the count.
    "X,1,9,up/0\nX,2,3,up/180",
    "X,1,1,up/0\nX,2,3,down/180\nX,3,2,down/90",
    "X,1,1,up/0\nX,2,3,up/0\nX,3,2,down/90",
    "X,1,3,up/180\nX,2,1,up/0\nX,3,2,down/90",
  )
  with_programs("{plain_file}\n{steps}", () => {
    play("""
      > ADD s1 WO-1 BRACKET
      OK 0/3 next 1 up/0
      > STROKE a s1 1 90 up/0
      ACCEPTED a 1/3 next 3 up/180
      > STROKE b s1 3 90 up/180
      ACCEPTED b 2/3 next 2 down/90
      > REPROGRAM s1 X
      ERR cannot_reprogram
      """)
    restart_either_way()
    play("""
      > ORDER WO-1
      OK 1 of 1 waiting=0 started=1 finished=0 scrapped=0 held=0
      s1 BRACKET 2/3 next 2 down/90
      """)
  })
}

test "a program that ends at a part's count finishes it, unless it's held" {
  file = """
    part_number,step,total_steps,bend,orientation,target_angle,tolerance
    BRACKET,1,3,1,up/0,90,0.5
    BRACKET,2,3,3,up/180,,
    BRACKET,3,3,2,down/90,135,1
    CLIP,1,1,1,up/0,45,0.5
    TAB,1,1,1,up/0,90,1

    """
  with_programs(file, () => {
    play("""
      > ADD s1 WO-1 BRACKET
      OK 0/3 next 1 up/0
      > STROKE a s1 1 90 up/0
      ACCEPTED a 1/3 next 3 up/180
      > REPROGRAM s1 CLIP
      ERR cannot_reprogram
      > REPROGRAM s1 TAB
      OK 1/1 finished
      > ADD s2 WO-1 BRACKET
      OK 0/3 next 1 up/0
      > STROKE b s2 1 45 up/0
      ACCEPTED b 1/3 next 3 up/180 held 1
      > REPROGRAM s2 CLIP
      OK 1/1 held 1
      > RELEASE s2 1
      OK 1/1 finished
      """)
  })
}

test "a stroke that was rejected under the old program doesn't count under the new one" {
  with_programs("{plain_file}\nLID,1,7,down/0", () => {
    play("""
      > ADD s1 WO-1 CLIP
      OK 0/1 next 1 up/0
      > STROKE a s1 7 90 down/0
      REJECTED a wrong_bend 0/1 next 1 up/0 held 1
      > REPROGRAM s1 LID
      OK 0/1 next 7 down/0 held 1
      > STROKE a s1 7 90 down/0
      REJECTED a wrong_bend 0/1 next 7 down/0 held 1
      > STROKE b s1 7 90 down/0
      ACCEPTED b 1/1 held 1
      """)
  })
}

test "a stroke that races a new program is judged by just one of the two" {
  // HOOK's first target is BRACKET's, so the part can take it until the second stroke counts.
  file = """
    part_number,step,total_steps,bend,orientation,target_angle,tolerance
    BRACKET,1,3,1,up/0,90,0.5
    BRACKET,2,3,3,up/180,,
    BRACKET,3,3,2,down/90,135,1
    HOOK,1,2,1,up/0,90,0.5
    HOOK,2,2,2,down/0,30,0.5

    """
  with_programs(file, () => {
    _ = send("setup", "ADD s1 WO-1 BRACKET")
    expect send("setup", "STROKE a s1 1 90 up/0") == "ACCEPTED a 1/3 next 3 up/180"
    replies = simulate(only: [], () => {
      tasks.all(
        () => send("brake", "STROKE b s1 3 90 up/180"),
        () => send("office", "REPROGRAM s1 HOOK"),
      )
    })

    if replies.1 == "ERR cannot_reprogram" {
      expect replies.0 == "ACCEPTED b 2/3 next 2 down/90"
      expect send("office", "STATUS s1") == "OK 2/3 next 2 down/90"
    } else {
      expect replies == ("REJECTED b wrong_bend 1/2 next 2 down/0 held 1", "OK 1/2 next 2 down/0")
      expect send("office", "HOLDS") == "OK 1 of 1\ns1 WO-1 HOOK 1/2 next 2 down/0 held 1"
    }
  })
}

test "whatever fails, a new program that was confirmed is kept, even if it leaves the file" {
  with_programs(mended_file, () => {
    _ = send("setup", "ADD s1 WO-1 CLIP")
    expect send("setup", "STROKE a s1 1 50 up/0") == "ACCEPTED a 1/1 held 1"
    reply = simulate(() => {
      heard = send("office", "REPROGRAM s1 HOOK")
      start([])
      heard
    })

    power_loss()
    write_programs(file_without_hook)
    start([])
    holds = send("check", "HOLDS")
    is_kept = holds == "OK 1 of 1\ns1 WO-1 HOOK 1/2 next 2 down/0 held 1"
    is_undone = holds == "OK 1 of 1\ns1 WO-1 CLIP 1/1 held 1"
    expect is_kept or (is_undone and not reply.starts_with("OK"))
  })
}

// ## Angles that have already been made

// Every program begins with the same bend, so only its target can be a reason to refuse.
const file_of_first_targets = """
  part_number,step,total_steps,bend,orientation,target_angle,tolerance
  BRACKET,1,3,1,up/0,90,0.5
  BRACKET,2,3,3,up/180,,
  BRACKET,3,3,2,down/90,135,1
  CLIP,1,1,1,up/0,45,0.5
  HOOK,1,2,1,up/0,46,1
  HOOK,2,2,2,down/0,30,0.5
  PLAIN,1,1,1,up/0,,

  """

test "a part can't take a target that it has missed" {
  with_programs(file_of_first_targets, () => {
    play("""
      > ADD s1 WO-1 CLIP
      OK 0/1 next 1 up/0
      > STROKE a1 s1 1 44.995 up/0
      ACCEPTED a1 1/1 finished
      > REPROGRAM s1 BRACKET
      ERR cannot_reprogram
      > REPROGRAM s1 PLAIN
      OK 1/1 finished
      """)
    restart_either_way()
    play("""
      > REPROGRAM s1 BRACKET
      ERR cannot_reprogram
      > REPROGRAM s1 HOOK
      OK 1/2 next 2 down/0
      > ADD s2 WO-1 CLIP
      OK 0/1 next 1 up/0
      > STROKE b1 s2 1 44.99 up/0
      ACCEPTED b1 1/1 finished
      > REPROGRAM s2 HOOK
      ERR cannot_reprogram
      > FAULTS s2
      OK 0 of 0
      """)
  })
}

test "a bad angle is no reason to refuse if it was rejected, or its step is judged as before" {
  with_programs(file_of_first_targets, () => {
    play("""
      > ADD s3 WO-2 BRACKET
      OK 0/3 next 1 up/0
      > STROKE c1 s3 1 92 up/0
      ACCEPTED c1 1/3 next 3 up/180 held 1
      > REPROGRAM s3 BRACKET
      OK 1/3 next 3 up/180 held 1
      > RELEASE s3 1
      OK 1/3 next 3 up/180
      > ADD s4 WO-2 CLIP
      OK 0/1 next 1 up/0
      > STROKE d1 s4 1 10 down/0
      REJECTED d1 wrong_orientation 0/1 next 1 up/0 held 1
      > STROKE d2 s4 1 90 up/0
      ACCEPTED d2 1/1 held 2
      > REPROGRAM s4 BRACKET
      OK 1/3 next 3 up/180 held 2
      > RELEASE s4 2
      OK 1/3 next 3 up/180
      """)

    // The last step's target is mended, and neither part has reached it.
    write_programs("""
      part_number,step,total_steps,bend,orientation,target_angle,tolerance
      BRACKET,1,3,1,up/0,90,0.5
      BRACKET,2,3,3,up/180,,
      BRACKET,3,3,2,down/90,134,1

      """)
    restart_either_way()
    play("""
      > REPROGRAM s3 BRACKET
      OK 1/3 next 3 up/180
      """)

    // The first step's tolerance is widened, but not as far as s3's angle.
    write_programs("""
      part_number,step,total_steps,bend,orientation,target_angle,tolerance
      BRACKET,1,3,1,up/0,90,1
      BRACKET,2,3,3,up/180,,
      BRACKET,3,3,2,down/90,134,1

      """)
    restart_either_way()
    play("""
      > REPROGRAM s3 BRACKET
      ERR cannot_reprogram
      > REPROGRAM s4 BRACKET
      OK 1/3 next 3 up/180
      """)
  })
}
