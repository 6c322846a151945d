// What clients see of the whole server. These run on a simulated network, disk and clock.
import tasks
import server/scenarios { power_loss, set_disk_fault, start, wait, write_bytes }
import ./scenes/samples { file_with_targets, file_with_totals }
import ./scenes/scene {
  add_bracket, restart_either_way, send, with_programs, with_server, write_programs,
}

with scenarios

test "ADD starts a part at its first bend, and can be repeated but not contradicted" {
  with_server(() => {
    expect send("office", "STATUS s1") == "ERR unknown_serial"
    expect send("office", "ADD s1 WO-1 HINGE") == "ERR unknown_part_number"
    for _ in 0..2 {
      expect send("office", "ADD s1 WO-1 BRACKET") == "OK 0/3 next 1 up/0"
    }

    expect send("office", "ADD s1 WO-2 BRACKET") == "ERR serial_taken"
    expect send("office", "ADD s1 WO-1 CLIP") == "ERR serial_taken"
    expect send("brake", "STATUS s1") == "OK 0/3 next 1 up/0"
  })
}

test "a part outlasts a restart, and keeps the program that it was added with" {
  with_server(() => {
    expect send("before", "ADD s1 WO-1 BRACKET") == "OK 0/3 next 1 up/0"
    write_programs("part_number,step,bend,orientation\nBRACKET,1,9,down/0\n")
    restart_either_way()
    expect send("after", "STATUS s1") == "OK 0/3 next 1 up/0"
    expect send("after", "ADD s1 WO-1 BRACKET") == "OK 0/3 next 1 up/0"
    expect send("after", "ADD s2 WO-1 BRACKET") == "OK 0/1 next 9 down/0"
  })
}

test "ADD can be repeated after its part number has left the programs file" {
  with_server(() => {
    add_bracket("s1")
    write_programs("part_number,step,bend,orientation\nCLIP,1,1,up/0\n")
    restart_either_way()
    expect send("after", "ADD s1 WO-1 BRACKET") == "OK 0/3 next 1 up/0"
    expect send("after", "ADD s1 WO-2 BRACKET") == "ERR unknown_part_number"
    expect send("after", "ADD s2 WO-1 BRACKET") == "ERR unknown_part_number"
  })
}

test "a stroke counts only if its bend and orientation are next" {
  with_server(() => {
    add_bracket("s1")
    for (request, reply) in [
      ("STROKE a s1 3 90 up/180", "REJECTED a wrong_bend 0/3 next 1 up/0 held 1"),
      ("STROKE b s1 1 90 down/0", "REJECTED b wrong_orientation 0/3 next 1 up/0 held 2"),
      ("STROKE c s1 1 89.75 up/0", "ACCEPTED c 1/3 next 3 up/180 held 2"),
      ("STROKE d s1 1 90 up/0", "REJECTED d wrong_bend 1/3 next 3 up/180 held 3"),
      ("STROKE e s1 3 90 up/0", "REJECTED e wrong_orientation 1/3 next 3 up/180 held 4"),
      ("STROKE f s1 3 -360 up/180", "ACCEPTED f 2/3 next 2 down/90 held 4"),
      ("STROKE g s1 2 360 down/90", "ACCEPTED g 3/3 held 4"),
      ("STROKE h s1 2 90 down/90", "REJECTED h part_finished 3/3 held 5"),
      ("STROKE i s2 1 90 up/0", "REJECTED i unknown_serial"),
      ("ADD s1 WO-1 BRACKET", "OK 3/3 held 5"),
    ] {
      expect send("brake", request) == reply
    }
  })
}

test "a malformed report isn't received, so its id stays free" {
  with_server(() => {
    add_bracket("s1")
    for (words, refusal) in [
      ("s1 1 90", "wrong_argument_count"),
      ("s1 1 90 up/0 x", "wrong_argument_count"),
      ("{"s".repeat(65)} 1 90 up/0", "bad_name"),
      ("s1 -1 90 up/0", "bad_number"),
      ("s1 4294967297 90 up/0", "bad_number"),
      ("s1 1 360.01 up/0", "bad_angle"),
      ("s1 1 90,001 up/0", "bad_angle"),
      ("s1 1 NaN up/0", "bad_angle"),
      ("s1 1 90 up/360", "bad_orientation"),
    ] {
      expect send("brake", "STROKE a {words}") == "ERR {refusal}"
    }

    expect send("brake", "STROKE a s1 1 90 up/0") == "ACCEPTED a 1/3 next 3 up/180"
  })
}

// Each line of a REJECTS reply that's after its heading has the angle as its fifth word.
fn listed_angles(listing: Str) -> List<Text> {
  listing.lines()[1..].map(line => line.words().get(4) else "")
}

test "an angle with more than two decimal places is rounded, and then only that matters" {
  with_server(() => {
    write_programs(file_with_totals)
    start([])
    add_bracket("s1")
    backlog = """
      STROKE a s1 1 89.975 up/0
      STROKE b s1 3 89.900002 up/180
      STROKE c s1 2 90 down/90
      """
    expect send("brake", backlog) == """
      ACCEPTED a 1/3 next 3 up/180
      ACCEPTED b 2/3 next 2 down/90
      ACCEPTED c 3/3 finished
      """
    expect send("brake", "REJECTS") == "OK 0 of 0"

    restart_either_way()
    for angle in ["89.975", "89.98"] {
      expect send("after", "STROKE a s1 1 {angle} up/0") == "ACCEPTED a 3/3 finished"
    }

    for angle in ["89.974", "89.9651"] {
      expect send("after", "STROKE a s1 1 {angle} up/0") == "REJECTED a id_reused 3/3 held 1"
    }

    expect listed_angles(send("after", "REJECTS")) == ["89.97"]

    just_under_a_half = "89.974" + "9".repeat(500)
    for i, angle in ["1.005", "-1.005", "-0.004", "360.004", "8.9975e1", just_under_a_half] {
      expect send("after", "STROKE k{i} s9 1 {angle} up/0") == "REJECTED k{i} unknown_serial"
    }

    expect listed_angles(send("after", "REJECTS 1"))
      == ["1.01", "-1.01", "0.00", "360.00", "89.98", "89.97"]

    for angle in ["360.005", "-360.005", "89.975x", "nan"] {
      expect send("after", "STROKE bad s9 1 {angle} up/0") == "ERR bad_angle"
    }

    expect listed_angles(send("after", "REJECTS")).size == 7
  })
}

test "a resent report gets its first verdict, before and after a restart" {
  with_server(() => {
    expect send("setup", "STROKE unknown s1 3 90 up/180") == "REJECTED unknown unknown_serial"
    add_bracket("s1")
    expect send("setup", "STROKE early s1 3 90 up/180").starts_with("REJECTED early wrong_bend")
    expect send("setup", "STROKE good s1 1 90 up/0") == "ACCEPTED good 1/3 next 3 up/180 held 1"

    // By now the two that were rejected would fit.
    for connection in ["before", "after"] {
      expect send(connection, "STROKE good s1 1 90.0 up/0")
        == "ACCEPTED good 1/3 next 3 up/180 held 1"
      expect send(connection, "STROKE early s1 3 90 up/180")
        == "REJECTED early wrong_bend 1/3 next 3 up/180 held 1"
      expect send(connection, "STROKE unknown s1 3 90 up/180")
        == "REJECTED unknown unknown_serial 1/3 next 3 up/180 held 1"
      restart_either_way()
    }
  })
}

test "a different report with a used id is rejected, and the first one stands" {
  with_server(() => {
    for serial in ["s1", "s2"] { add_bracket(serial) }
    for (request, reply) in [
      ("STROKE a s1 1 90 up/0", "ACCEPTED a 1/3 next 3 up/180"),
      ("STROKE a s1 3 90 up/180", "REJECTED a id_reused 1/3 next 3 up/180 held 1"),
      ("STROKE a s1 1 91 up/0", "REJECTED a id_reused 1/3 next 3 up/180 held 2"),
      ("STROKE a s2 1 90 up/0", "REJECTED a id_reused 0/3 next 1 up/0 held 1"),
      ("STROKE a s1 1 90 up/0", "ACCEPTED a 1/3 next 3 up/180 held 2"),
    ] {
      expect send("brake", request) == reply
    }
  })
}

test "when several brakes report the same bend at once, one stroke counts" {
  with_server(() => {
    add_bracket("s1")
    replies = simulate(only: [], () => {
      tasks.map_index(3, i => send("brake-{i}", "STROKE k{i} s1 1 90 up/0"))
    })

    expect replies.count(reply => reply.starts_with("ACCEPTED")) == 1
    expect replies.count(reply => reply.contains("wrong_bend")) == 2
    expect send("office", "STATUS s1") == "OK 1/3 next 3 up/180 held 2"
  })
}

test "a report that arrives on several connections at once counts once" {
  with_server(() => {
    // The second bend is the same as the first, so only the id stops the report from counting
    // again.
    write_programs("part_number,step,bend,orientation\nHEM,1,1,up/0\nHEM,2,1,up/0\n")
    start([])
    expect send("office", "ADD s1 WO-1 HEM") == "OK 0/2 next 1 up/0"
    replies = simulate(only: [], () => {
      tasks.map_index(3, i => send("brake-{i}", "STROKE a s1 1 90 up/0"))
    })

    expect replies.all(reply => reply == "ACCEPTED a 1/2 next 1 up/0")
    expect send("office", "STATUS s1") == "OK 1/2 next 1 up/0"
  })
}

test "reports that reuse an id on several connections at once each make one fault" {
  with_server(() => {
    for serial in ["s0", "s1"] { add_bracket(serial) }
    expect send("setup", "STROKE a s9 1 90 up/0") == "REJECTED a unknown_serial"
    replies = simulate(only: [], () => {
      tasks.map_index(4, i => send("brake-{i}", "STROKE a s{i % 2} 1 90 up/0"))
    })

    expect replies.all(reply => reply == "REJECTED a id_reused 0/3 next 1 up/0 held 1")
    expect send("office", "HOLDS").lines().sorted() == [
      "OK 2 of 2",
      "s0 WO-1 BRACKET 0/3 next 1 up/0 held 1",
      "s1 WO-1 BRACKET 0/3 next 1 up/0 held 1",
    ]
  })
}

test "a stroke that can't be saved isn't counted until it's resent" {
  with_server(() => {
    add_bracket("s1")
    set_disk_fault(:full)
    reply = write_bytes("brake", "STROKE a s1 1 90 up/0\n", 10s)
    expect reply.bytes() == "ERR try_again\n" and reply.is_closed()
    expect send("office", "STATUS s1") == "OK 0/3 next 1 up/0"

    set_disk_fault(:ok)
    wait(10s)
    expect send("again", "STROKE a s1 1 90 up/0") == "ACCEPTED a 1/3 next 3 up/180"
  })
}

test "a stroke isn't judged ahead of an earlier one that couldn't be saved" {
  with_server(() => {
    add_bracket("s1")
    backlog = "STROKE a s1 1 90 up/0\nSTROKE b s1 3 90 up/180"

    // The disk has room again by the time that the second report's last byte arrives.
    set_disk_fault(:full)
    expect write_bytes("brake", backlog, 10s).bytes() == "ERR try_again\n"
    set_disk_fault(:ok)
    wait(10s)
    _ = write_bytes("brake", "\n", 1s)

    expect send("again", backlog) == "ACCEPTED a 1/3 next 3 up/180\nACCEPTED b 2/3 next 2 down/90"
  })
}

test "a scrapped part counts no more strokes, before or after a restart" {
  with_server(() => {
    expect send("office", "SCRAP s1") == "ERR unknown_serial"
    add_bracket("s1")
    expect send("brake", "STROKE a s1 1 90 up/0") == "ACCEPTED a 1/3 next 3 up/180"
    expect send("office", "SCRAP s1") == "OK 1/3 scrapped"

    for connection in ["before", "after"] {
      expect send(connection, "STROKE {connection} s1 3 90 up/180")
        == "REJECTED {connection} part_scrapped 1/3 scrapped"
      expect send(connection, "STROKE a s1 1 90 up/0") == "ACCEPTED a 1/3 scrapped"
      expect send(connection, "ADD s1 WO-1 BRACKET") == "OK 1/3 scrapped"
      restart_either_way()
    }

    expect send("later", "SCRAP s1") == "OK 1/3 scrapped"
  })
}

test "a finished part can be scrapped" {
  with_server(() => {
    expect send("office", "ADD c1 WO-1 CLIP") == "OK 0/1 next 1 up/0"
    expect send("brake", "STROKE a c1 1 90 up/0") == "ACCEPTED a 1/1 finished"
    expect send("office", "SCRAP c1") == "OK 1/1 scrapped"
  })
}

test "a stroke that races a scrap counts before it or not at all" {
  with_server(() => {
    add_bracket("s1")
    replies = simulate(only: [], () => {
      tasks.all(() => send("brake", "STROKE a s1 1 90 up/0"), () => send("office", "SCRAP s1"))
    })

    expect replies == ("ACCEPTED a 1/3 next 3 up/180", "OK 1/3 scrapped")
      or replies == ("REJECTED a part_scrapped 0/3 scrapped", "OK 0/3 scrapped")
    expect send("office", "STATUS s1") == replies.1
  })
}

test "a release that races a new fault leaves that fault open" {
  with_server(() => {
    add_bracket("s1")
    expect send("setup", "STROKE a s1 3 90 up/180").ends_with("held 1")
    (stroke, first, second) = simulate(only: [], () => {
      tasks.all(
        () => send("brake", "STROKE b s1 3 90 up/180"),
        () => send("office", "RELEASE s1 1"),
        () => send("floor", "RELEASE s1 1"),
      )
    })

    expect stroke == "REJECTED b wrong_bend 0/3 next 1 up/0 held 2"
    for reply in [first, second] {
      expect reply is "OK 0/3 next 1 up/0" | "OK 0/3 next 1 up/0 held 2"
    }

    expect send("office", "STATUS s1") == "OK 0/3 next 1 up/0 held 2"
  })
}

test "ORDER counts an order's parts by stage, and lists them" {
  with_server(() => {
    expect send("office", "ORDER WO-1") == "ERR unknown_order"
    for serial in ["s4", "s3", "s2", "s2"] { add_bracket(serial) }
    for request in ["ADD c1 WO-1 CLIP", "ADD c2 WO-2 CLIP", "ADD c3 WO-1 CLIP", "SCRAP s2"] {
      expect send("office", request).starts_with("OK")
    }

    for serial in ["s3", "c1", "c2", "c3"] {
      expect send("brake", "STROKE {serial} {serial} 1 90 up/0").starts_with("ACCEPTED")
    }

    expect send("office", "SCRAP c3") == "OK 1/1 scrapped"
    for connection in ["before", "after"] {
      expect send(connection, "ORDER WO-1") == """
        OK 5 of 5 waiting=1 started=1 finished=1 scrapped=2 held=0
        s4 BRACKET 0/3 next 1 up/0
        s3 BRACKET 1/3 next 3 up/180
        s2 BRACKET 0/3 scrapped
        c1 CLIP 1/1 finished
        c3 CLIP 1/1 scrapped
        """
      expect send(connection, "ORDER WO-2 1")
        == "OK 0 of 1 waiting=0 started=0 finished=1 scrapped=0 held=0"
      restart_either_way()
    }

    for skip in [-1, 1 << 62] {
      expect send("later", "ORDER WO-1 {skip}") == "ERR bad_number"
    }
  })
}

test "REJECTS lists each rejected stroke once, with its time and what was expected then" {
  with_server(() => {
    expect send("office", "REJECTS") == "OK 0 of 0"
    add_bracket("s1")
    reports = ["a s1 3 89.5 up/180", "b s1 1 90 up/0", "b s1 3 90 up/180", "c s9 1 -0.25 down/0"]

    for connection in ["before", "after"] {
      for report in reports { expect send(connection, "STROKE {report}").size > 0 }
      restart_either_way()
      wait(1m)
    }

    listing = send("later", "REJECTS")
    lines = listing.lines()
    expect lines[0] == "OK 3 of 3"
    expect lines[1..].all(line => line.starts_with("2027-03-01T09:00:"))
    expect lines[1..].map(line => line.cut(' ').1 else "") == [
      "a s1 3 89.50 up/180 wrong_bend WO-1 0/3 next 1 up/0 held 1",
      "b s1 3 90.00 up/180 id_reused WO-1 1/3 next 3 up/180 held 2",
      "c s9 1 -0.25 down/0 unknown_serial",
    ]
    expect send("later", "REJECTS 2") == "OK 1 of 3\n{lines[3]}"
  })
}

// This runs many times, each with a different fault inside `simulate`: a crash, a power cut, a full
// disk or a failed sync, at each write and sync in turn.
test "whatever fails, what was confirmed is kept, and resends count each stroke once" {
  with_server(() => {
    for serial in ["s1", "s2"] { add_bracket(serial) }
    (stroke, scrap) = simulate(() => {
      replies =
        tasks.all(() => send("brake", "STROKE a s1 1 90 up/0"), () => send("office", "SCRAP s2"))
      start([])  // The faults can hit a snapshot too.
      replies
    })

    power_loss()
    start([])
    if stroke.starts_with("ACCEPTED") {
      expect send("check", "STATUS s1") == "OK 1/3 next 3 up/180"
    }

    if scrap.starts_with("OK") { expect send("check", "STATUS s2") == "OK 0/3 scrapped" }

    expect send("check", "STROKE a s1 1 90 up/0") == "ACCEPTED a 1/3 next 3 up/180"
    expect send("check", "REJECTS") == "OK 0 of 0"
  })
}

test "whatever fails, a fault or a release that was confirmed is kept" {
  with_programs(file_with_targets, () => {
    for serial in ["c1", "c2"] { _ = send("setup", "ADD {serial} WO-1 CLIP") }
    expect send("setup", "STROKE a c1 1 50 up/0") == "ACCEPTED a 1/1 held 1"
    (release, stroke) = simulate(() => {
      replies = tasks.all(
        () => send("office", "RELEASE c1 1"),
        () => send("brake", "STROKE b c2 1 50 up/0"),
      )
      start([])
      replies
    })

    power_loss()
    start([])
    if release.starts_with("OK") { expect send("check", "STATUS c1") == "OK 1/1 finished" }
    if stroke.starts_with("ACCEPTED") { expect send("check", "STATUS c2") == "OK 1/1 held 1" }

    expect send("check", "STROKE b c2 1 50 up/0") == "ACCEPTED b 1/1 held 1"
    expect send("check", "FAULTS c2 1") == "OK 0 of 1"
    expect send("check", "RELEASE c1 1") == "OK 1/1 finished"
    expect send("check", "HOLDS") == "OK 1 of 1\nc2 WO-1 CLIP 1/1 held 1"
  })
}

// A controller that reconnects may send all that it has at once, without waiting for each reply.
test "whatever fails, resending a backlog ends as if nothing had failed" {
  backlog = """
    ADD s1 WO-1 BRACKET
    STROKE a s1 1 90 up/0
    STROKE b s1 3 90 up/180
    STROKE c s1 2 90 down/90
    """
  with_server(() => {
    _ = simulate(() => send("brake", backlog))
    start([])
    _ = send("again", backlog)
    expect send("office", "STATUS s1") == "OK 3/3 finished"
    expect send("office", "REJECTS") == "OK 0 of 0"
  })
}
