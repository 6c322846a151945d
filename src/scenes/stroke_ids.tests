// Reports whose id has come before: resends, and different reports that reuse it.
import tasks
import server/scenarios { start }
import ./samples { file_with_targets }
import ./scene {
  add_bracket, play, restart_either_way, send, with_programs, with_server, write_programs,
}

with scenarios

test "a resent report gets its first verdict, before and after a restart" {
  with_server(() => {
    expect send("setup", "STROKE unknown s1 3 90 up/180") == "REJECTED unknown unknown_serial"
    add_bracket("s1")
    expect send("setup", "STROKE early s1 3 90 up/180").starts_with("REJECTED early wrong_bend")
    expect send("setup", "STROKE good s1 1 90 up/0") == "ACCEPTED good 1/3 next 3 up/180 held 1"

    // By now the two that were rejected would fit.
    for connection in ["before", "after"] {
      expect send(connection, "STROKE good s1 1 90.0 up/0")
        == "ACCEPTED good 1/3 next 3 up/180 held 1"
      expect send(connection, "STROKE early s1 3 90 up/180")
        == "REJECTED early wrong_bend 1/3 next 3 up/180 held 1"
      expect send(connection, "STROKE unknown s1 3 90 up/180")
        == "REJECTED unknown unknown_serial 1/3 next 3 up/180 held 1"
      restart_either_way()
    }
  })
}

test "a report that arrives on several connections at once counts once" {
  with_server(() => {
    // The second bend is the same as the first, so only the id stops the report from counting
    // again.
    write_programs("part_number,step,bend,orientation\nHEM,1,1,up/0\nHEM,2,1,up/0\n")
    start([])
    expect send("office", "ADD s1 WO-1 HEM") == "OK 0/2 next 1 up/0"
    replies = simulate(only: [], () => {
      tasks.map_index(3, i => send("brake-{i}", "STROKE a s1 1 90 up/0"))
    })

    expect replies.all(reply => reply == "ACCEPTED a 1/2 next 1 up/0")
    expect send("office", "STATUS s1") == "OK 1/2 next 1 up/0"
  })
}

test "a different report with a used id is rejected, and the first one stands" {
  with_server(() => {
    for serial in ["s1", "s2"] { add_bracket(serial) }
    for (request, reply) in [
      ("STROKE a s1 1 90 up/0", "ACCEPTED a 1/3 next 3 up/180"),
      ("STROKE a s1 3 90 up/180", "REJECTED a id_reused 1/3 next 3 up/180 held 1"),
      ("STROKE a s1 1 91 up/0", "REJECTED a id_reused 1/3 next 3 up/180 held 2"),
      ("STROKE a s2 1 90 up/0", "REJECTED a id_reused 0/3 next 1 up/0 held 1"),
      ("STROKE a s1 1 90 up/0", "ACCEPTED a 1/3 next 3 up/180 held 2"),
    ] {
      expect send("brake", request) == reply
    }
  })
}

test "reports that reuse an id on several connections at once each make one fault" {
  with_server(() => {
    for serial in ["s0", "s1"] { add_bracket(serial) }
    expect send("setup", "STROKE a s9 1 90 up/0") == "REJECTED a unknown_serial"
    replies = simulate(only: [], () => {
      tasks.map_index(4, i => send("brake-{i}", "STROKE a s{i % 2} 1 90 up/0"))
    })

    expect replies.all(reply => reply == "REJECTED a id_reused 0/3 next 1 up/0 held 1")
    expect send("office", "HOLDS").lines().sorted() == [
      "OK 2 of 2",
      "s0 WO-1 BRACKET 0/3 next 1 up/0 held 1",
      "s1 WO-1 BRACKET 0/3 next 1 up/0 held 1",
    ]
  })
}

test "a reused id holds the part that it names, once, however it's resent" {
  with_programs(file_with_targets, () => {
    play("""
      > ADD s1 WO-1 BRACKET
      OK 0/3 next 1 up/0
      > STROKE a1 s1 1 90 up/0
      ACCEPTED a1 1/3 next 3 up/180
      > ADD s2 WO-1 CLIP
      OK 0/1 next 1 up/0
      > STROKE b1 s2 1 45 up/0
      ACCEPTED b1 1/1 finished
      > ADD s3 WO-3 CLIP
      OK 0/1 next 1 up/0
      > STROKE a1 s3 1 45 down/0
      REJECTED a1 id_reused 0/1 next 1 up/0 held 1
      > STROKE a1 s2 2 30 down/0
      REJECTED a1 id_reused 1/1 held 1
      > STROKE e1 s1 1 46 up/0
      REJECTED e1 wrong_bend 1/3 next 3 up/180 held 1
      > STROKE e2 s3 1 45 up/0
      ACCEPTED e2 1/1 held 1
      """)
    restart_either_way()
    play("""
      > STROKE a1 s3 1 45 down/0
      REJECTED a1 id_reused 1/1 held 1
      > FAULTS s3
      OK 1 of 1
      T 1 a1 1 45.00 down/0 id_reused open
      > HOLDS
      OK 3 of 3
      s3 WO-3 CLIP 1/1 held 1
      s2 WO-1 CLIP 1/1 held 1
      s1 WO-1 BRACKET 1/3 next 3 up/180 held 1
      > REJECTS
      OK 3 of 3
      T a1 s3 1 45.00 down/0 id_reused WO-3 0/1 next 1 up/0 held 1
      T a1 s2 2 30.00 down/0 id_reused WO-1 1/1 held 1
      T e1 s1 1 46.00 up/0 wrong_bend WO-1 1/3 next 3 up/180 held 1
      > RELEASE s3 1
      OK 1/1 finished
      > STROKE a1 s3 1 45.004 down/0
      REJECTED a1 id_reused 1/1 finished
      """)
  })
}

test "a reused id is no fault of a part that's scrapped or unknown" {
  with_programs(file_with_targets, () => {
    play("""
      > ADD s1 WO-1 BRACKET
      OK 0/3 next 1 up/0
      > STROKE a1 s1 1 92 up/0
      ACCEPTED a1 1/3 next 3 up/180 held 1
      > RELEASE s1 1
      OK 1/3 next 3 up/180
      """)
    restart_either_way()
    play("""
      > SCRAP s1
      OK 1/3 scrapped
      > STROKE a1 s1 3 90 up/180
      REJECTED a1 id_reused 1/3 scrapped
      > FAULTS s1
      OK 1 of 1
      T 1 a1 1 92.00 up/0 out_of_tolerance released 90.00 0.50
      > STROKE a1 s2 1 45 up/0
      REJECTED a1 id_reused
      > ADD s2 WO-3 CLIP
      OK 0/1 next 1 up/0
      > STROKE a1 s2 1 45 up/0
      REJECTED a1 id_reused 0/1 next 1 up/0
      """)
  })
}

test "extra spaces and leading zeros don't make a report a different one" {
  with_programs(file_with_targets, () => {
    play("""
      > ADD s1 WO-1 BRACKET
      OK 0/3 next 1 up/0
      > STROKE   a1  s1 01 +9e1 up/000
      ACCEPTED a1 1/3 next 3 up/180
      > STROKE a1 s1 1 90 up/0
      ACCEPTED a1 1/3 next 3 up/180
      > REJECTS
      OK 0 of 0
      """)
  })
}

test "a reused id leaves a held part in its place, and its angle is nothing to REPROGRAM" {
  file = """
    part_number,step,total_steps,bend,orientation,target_angle,tolerance
    BRACKET,1,3,1,up/0,90,0.5
    BRACKET,2,3,3,up/180,,
    BRACKET,3,3,2,down/90,135,1
    CLIP,1,1,1,up/0,45,0
    HOOK,1,2,1,up/0,45,0.5
    HOOK,2,2,2,down/0,30,0.5

    """
  with_programs(file, () => {
    add_bracket("s1")
    play("""
      > STROKE a1 s1 1 90 up/0
      ACCEPTED a1 1/3 next 3 up/180
      > ADD s2 WO-1 CLIP
      OK 0/1 next 1 up/0
      > ADD s3 WO-1 CLIP
      OK 0/1 next 1 up/0
      > STROKE b1 s2 1 45.2 up/0
      ACCEPTED b1 1/1 held 1
      > STROKE b1 s3 1 90 up/0
      REJECTED b1 id_reused 0/1 next 1 up/0 held 1
      > STROKE a1 s2 1 90 up/0
      REJECTED a1 id_reused 1/1 held 2
      """)
    restart_either_way()
    play("""
      > REPROGRAM s2 BRACKET
      ERR cannot_reprogram
      > REPROGRAM s2 HOOK
      OK 1/2 next 2 down/0 held 2
      > RELEASE s2 1
      OK 1/2 next 2 down/0 held 2
      > HOLDS
      OK 2 of 2
      s2 WO-1 HOOK 1/2 next 2 down/0 held 2
      s3 WO-1 CLIP 0/1 next 1 up/0 held 1
      > FAULTS s2
      OK 2 of 2
      T 1 b1 1 45.20 up/0 out_of_tolerance released 45.00 0.00
      T 2 a1 1 90.00 up/0 id_reused open
      """)
  })
}
