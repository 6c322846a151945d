// ORDER and REJECTS. FAULTS and HOLDS are in holds.tests, and long listings in ../queries.tests.
import server/scenarios { wait }
import ./scene { add_bracket, restart_either_way, send, with_server }

with scenarios

test "ORDER counts an order's parts by stage, and lists them" {
  with_server(() => {
    expect send("office", "ORDER WO-1") == "ERR unknown_order"
    for serial in ["s4", "s3", "s2", "s2"] { add_bracket(serial) }
    for request in ["ADD c1 WO-1 CLIP", "ADD c2 WO-2 CLIP", "ADD c3 WO-1 CLIP", "SCRAP s2"] {
      expect send("office", request).starts_with("OK")
    }

    for serial in ["s3", "c1", "c2", "c3"] {
      expect send("brake", "STROKE {serial} {serial} 1 90 up/0").starts_with("ACCEPTED")
    }

    expect send("office", "SCRAP c3") == "OK 1/1 scrapped"
    for connection in ["before", "after"] {
      expect send(connection, "ORDER WO-1") == """
        OK 5 of 5 waiting=1 started=1 finished=1 scrapped=2 held=0
        s4 BRACKET 0/3 next 1 up/0
        s3 BRACKET 1/3 next 3 up/180
        s2 BRACKET 0/3 scrapped
        c1 CLIP 1/1 finished
        c3 CLIP 1/1 scrapped
        """
      expect send(connection, "ORDER WO-2 1")
        == "OK 0 of 1 waiting=0 started=0 finished=1 scrapped=0 held=0"
      restart_either_way()
    }

    for skip in [-1, 1 << 62] {
      expect send("later", "ORDER WO-1 {skip}") == "ERR bad_number"
    }
  })
}

test "REJECTS lists each rejected stroke once, with its time and what was expected then" {
  with_server(() => {
    expect send("office", "REJECTS") == "OK 0 of 0"
    add_bracket("s1")
    reports = ["a s1 3 89.5 up/180", "b s1 1 90 up/0", "b s1 3 90 up/180", "c s9 1 -0.25 down/0"]

    for connection in ["before", "after"] {
      for report in reports { expect send(connection, "STROKE {report}").size > 0 }
      restart_either_way()
      wait(1m)
    }

    listing = send("later", "REJECTS")
    lines = listing.lines()
    expect lines[0] == "OK 3 of 3"
    expect lines[1..].all(line => line.starts_with("2027-03-01T09:00:"))
    expect lines[1..].map(line => line.cut(' ').1 else "") == [
      "a s1 3 89.50 up/180 wrong_bend WO-1 0/3 next 1 up/0 held 1",
      "b s1 3 90.00 up/180 id_reused WO-1 1/3 next 3 up/180 held 2",
      "c s9 1 -0.25 down/0 unknown_serial",
    ]
    expect send("later", "REJECTS 2") == "OK 1 of 3\n{lines[3]}"
  })
}
