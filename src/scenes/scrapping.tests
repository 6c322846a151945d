// SCRAP, and what becomes of a scrapped part.
import tasks
import server/scenarios
import ./scene { add_bracket, restart_either_way, send, with_server }

with scenarios

test "a scrapped part counts no more strokes, before or after a restart" {
  with_server(() => {
    expect send("office", "SCRAP s1") == "ERR unknown_serial"
    add_bracket("s1")
    expect send("brake", "STROKE a s1 1 90 up/0") == "ACCEPTED a 1/3 next 3 up/180"
    expect send("office", "SCRAP s1") == "OK 1/3 scrapped"

    for connection in ["before", "after"] {
      expect send(connection, "STROKE {connection} s1 3 90 up/180")
        == "REJECTED {connection} part_scrapped 1/3 scrapped"
      expect send(connection, "STROKE a s1 1 90 up/0") == "ACCEPTED a 1/3 scrapped"
      expect send(connection, "ADD s1 WO-1 BRACKET") == "OK 1/3 scrapped"
      restart_either_way()
    }

    expect send("later", "SCRAP s1") == "OK 1/3 scrapped"
  })
}

test "a finished part can be scrapped" {
  with_server(() => {
    expect send("office", "ADD c1 WO-1 CLIP") == "OK 0/1 next 1 up/0"
    expect send("brake", "STROKE a c1 1 90 up/0") == "ACCEPTED a 1/1 finished"
    expect send("office", "SCRAP c1") == "OK 1/1 scrapped"
  })
}

test "a stroke that races a scrap counts before it or not at all" {
  with_server(() => {
    add_bracket("s1")
    replies = simulate(only: [], () => {
      tasks.all(() => send("brake", "STROKE a s1 1 90 up/0"), () => send("office", "SCRAP s1"))
    })

    expect replies == ("ACCEPTED a 1/3 next 3 up/180", "OK 1/3 scrapped")
      or replies == ("REJECTED a part_scrapped 0/3 scrapped", "OK 0/3 scrapped")
    expect send("office", "STATUS s1") == replies.1
  })
}
