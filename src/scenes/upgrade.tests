// Starts the server on data folders that earlier builds wrote, and stopped cleanly on. The answers
// about what they saved are the ones that they gave, apart from held=0.
import server/scenarios
import ./scene { play, programs_path, restart_either_way, send, with_files }

with scenarios

// It had only ADD s1 WO-1 BRACKET, and STROKE a s1 3 90 up/180.
const one_part = embed "../../test/before_holds/one_part/"

// It has a part at each stage, and rejections for the other five reasons.
const every_stage = embed "../../test/before_holds/every_stage/"

// It had only ADD c1 WO-1 CLIP, and STROKE a c1 1 50 up/0.
const one_held_part = embed "../../test/before_reprogram/"

// In order, it had:
// - s1, a CLIP that was bent to 45 and then reprogrammed as a BRACKET
// - s3, a finished CLIP, and then STROKE b s3 1 45 down/0, which reused an id
// - s2, a BRACKET that's held for its first bend, of 45
const unchecked = embed "../../test/before_angle_checks/"

const file_after_upgrade = """
  part_number,step,total_steps,bend,orientation,target_angle,tolerance
  BRACKET,1,3,1,up/0,90,0.5
  BRACKET,2,3,3,up/180,,
  BRACKET,3,3,2,down/90,135,1
  CLIP,1,1,1,up/0,45,0
  HOOK,1,2,1,up/0,50,1
  HOOK,2,2,2,down/0,,

  """

fn with_old_data(folder: [(Str, [u8])], scene: fn()) {
  paths = folder.map(file => "data/{file.0}")
  var files: List<(Str, [u8])> = [(programs_path, file_after_upgrade.bytes)]
  for at, file in folder { files.push((paths[at], file.1)) }
  with_files(files, scene)
}

test "data that was saved before there were holds gives the same answers" {
  with_old_data(every_stage, () => {
    expect send("brake", "STROKE a s2 1 12 up/0") == "ACCEPTED a 1/3 next 3 up/180"
    expect send("brake", "STROKE d c1 1 45 up/0") == "REJECTED d part_finished 1/1 finished"
    expect send("brake", "STROKE a s1 1 90 up/0") == "REJECTED a id_reused 0/3 next 1 up/0"
    expect send("office", "ORDER WO-1") == """
      OK 4 of 4 waiting=1 started=1 finished=1 scrapped=1 held=0
      s1 BRACKET 0/3 next 1 up/0
      s2 BRACKET 1/3 next 3 up/180
      c1 CLIP 1/1 finished
      c2 CLIP 0/1 scrapped
      """
    expect send("office", "REJECTS") == """
      OK 5 of 5
      2027-01-07T12:57:11.282738Z b s2 3 90.00 up/0 wrong_orientation WO-1 1/3 next 3 up/180
      2027-01-07T12:57:11.282983Z d c1 1 45.00 up/0 part_finished WO-1 1/1 finished
      2027-01-07T12:57:11.283198Z e c2 1 45.00 up/0 part_scrapped WO-1 0/1 scrapped
      2027-01-07T12:57:11.283369Z a s1 1 90.00 up/0 id_reused WO-1 0/3 next 1 up/0
      2027-01-07T12:57:11.283500Z f s9 1 -0.25 down/0 unknown_serial
      """
  })
}

test "a part that was saved before there were holds has no targets and no faults" {
  with_old_data(one_part, () => {
    play("""
      > STROKE a s1 3 90 up/180
      REJECTED a wrong_bend 0/3 next 1 up/0
      > STROKE b s1 1 12 up/0
      ACCEPTED b 1/3 next 3 up/180
      > STROKE c s1 1 90 up/0
      REJECTED c wrong_bend 1/3 next 3 up/180 held 1
      > REJECTS
      OK 2 of 2
      T a s1 3 90.00 up/180 wrong_bend WO-1 0/3 next 1 up/0
      T c s1 1 90.00 up/0 wrong_bend WO-1 1/3 next 3 up/180 held 1
      """)
  })
}

test "a part that was saved before there were holds takes targets from REPROGRAM" {
  with_old_data(one_part, () => {
    play("""
      > REPROGRAM s1 BRACKET
      OK 0/3 next 1 up/0
      > STROKE b s1 1 12 up/0
      ACCEPTED b 1/3 next 3 up/180 held 1
      """)
  })
}

test "a held part that was saved before there was REPROGRAM can take a new program" {
  with_old_data(one_held_part, () => {
    play("""
      > HOLDS
      OK 1 of 1
      c1 WO-1 CLIP 1/1 held 1
      > REPROGRAM c1 BRACKET
      ERR cannot_reprogram
      > REPROGRAM c1 HOOK
      OK 1/2 next 2 down/0 held 1
      > FAULTS c1
      OK 1 of 1
      T 1 a 1 50.00 up/0 out_of_tolerance open 45.00 0.00
      """)
  })
}

test "REPROGRAM judges the angles of strokes that were counted before there were targets" {
  with_old_data(every_stage, () => {
    for _ in 0..2 {
      play("""
        > REPROGRAM s2 BRACKET
        ERR cannot_reprogram
        > REPROGRAM c1 BRACKET
        ERR cannot_reprogram
        > REPROGRAM c1 CLIP
        OK 1/1 finished
        """)
      restart_either_way()
    }
  })
}

test "a part that an earlier build let take a target that it had missed can keep it" {
  with_old_data(unchecked, () => {
    play("""
      > REPROGRAM s1 BRACKET
      OK 1/3 next 3 up/180
      > REPROGRAM s1 CLIP
      OK 1/1 finished
      > REPROGRAM s1 BRACKET
      ERR cannot_reprogram
      """)
  })
}

test "a reused id is a fault only if no earlier build got that report, and its hold comes last" {
  with_old_data(unchecked, () => {
    play("""
      > STROKE b s3 1 45 down/0
      REJECTED b id_reused 1/1 finished
      > STROKE b s3 1 45 down/90
      REJECTED b id_reused 1/1 held 1
      > STROKE b s1 3 90 up/180
      REJECTED b id_reused 1/3 next 3 up/180 held 1
      """)
    restart_either_way()
    play("""
      > HOLDS
      OK 3 of 3
      s2 WO-1 BRACKET 1/3 next 3 up/180 held 1
      s3 WO-1 CLIP 1/1 held 1
      s1 WO-1 BRACKET 1/3 next 3 up/180 held 1
      """)
  })
}
