// Reports whose id has come before: resends, and different reports that reuse it.
import tasks
import server/scenarios { start }
import ./scene { add_bracket, restart_either_way, send, with_server, write_programs }

with scenarios

test "a resent report gets its first verdict, before and after a restart" {
  with_server(() => {
    expect send("setup", "STROKE unknown s1 3 90 up/180") == "REJECTED unknown unknown_serial"
    add_bracket("s1")
    expect send("setup", "STROKE early s1 3 90 up/180").starts_with("REJECTED early wrong_bend")
    expect send("setup", "STROKE good s1 1 90 up/0") == "ACCEPTED good 1/3 next 3 up/180 held 1"

    // By now the two that were rejected would fit.
    for connection in ["before", "after"] {
      expect send(connection, "STROKE good s1 1 90.0 up/0")
        == "ACCEPTED good 1/3 next 3 up/180 held 1"
      expect send(connection, "STROKE early s1 3 90 up/180")
        == "REJECTED early wrong_bend 1/3 next 3 up/180 held 1"
      expect send(connection, "STROKE unknown s1 3 90 up/180")
        == "REJECTED unknown unknown_serial 1/3 next 3 up/180 held 1"
      restart_either_way()
    }
  })
}

test "a report that arrives on several connections at once counts once" {
  with_server(() => {
    // The second bend is the same as the first, so only the id stops the report from counting
    // again.
    write_programs("part_number,step,bend,orientation\nHEM,1,1,up/0\nHEM,2,1,up/0\n")
    start([])
    expect send("office", "ADD s1 WO-1 HEM") == "OK 0/2 next 1 up/0"
    replies = simulate(only: [], () => {
      tasks.map_index(3, i => send("brake-{i}", "STROKE a s1 1 90 up/0"))
    })

    expect replies.all(reply => reply == "ACCEPTED a 1/2 next 1 up/0")
    expect send("office", "STATUS s1") == "OK 1/2 next 1 up/0"
  })
}

test "a different report with a used id is rejected, and the first one stands" {
  with_server(() => {
    for serial in ["s1", "s2"] { add_bracket(serial) }
    for (request, reply) in [
      ("STROKE a s1 1 90 up/0", "ACCEPTED a 1/3 next 3 up/180"),
      ("STROKE a s1 3 90 up/180", "REJECTED a id_reused 1/3 next 3 up/180 held 1"),
      ("STROKE a s1 1 91 up/0", "REJECTED a id_reused 1/3 next 3 up/180 held 2"),
      ("STROKE a s2 1 90 up/0", "REJECTED a id_reused 0/3 next 1 up/0 held 1"),
      ("STROKE a s1 1 90 up/0", "ACCEPTED a 1/3 next 3 up/180 held 2"),
    ] {
      expect send("brake", request) == reply
    }
  })
}

test "reports that reuse an id on several connections at once each make one fault" {
  with_server(() => {
    for serial in ["s0", "s1"] { add_bracket(serial) }
    expect send("setup", "STROKE a s9 1 90 up/0") == "REJECTED a unknown_serial"
    replies = simulate(only: [], () => {
      tasks.map_index(4, i => send("brake-{i}", "STROKE a s{i % 2} 1 90 up/0"))
    })

    expect replies.all(reply => reply == "REJECTED a id_reused 0/3 next 1 up/0 held 1")
    expect send("office", "HOLDS").lines().sorted() == [
      "OK 2 of 2",
      "s0 WO-1 BRACKET 0/3 next 1 up/0 held 1",
      "s1 WO-1 BRACKET 0/3 next 1 up/0 held 1",
    ]
  })
}
