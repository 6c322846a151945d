// How requests are read from a connection, and when it's closed.
import server/scenarios { close, wait, write_bytes }
import ./scene { add_bracket, play, send, with_server }

with scenarios

test "requests that are sent together are run and answered in order" {
  with_server(() => {
    requests = ["STATUS s1", "ADD s1 WO-1 CLIP", "STROKE a s1 1 90 up/0", "STATUS s1", "SCRAP s1"]
    expect send("brake", requests.join("\n")) == """
      ERR unknown_serial
      OK 0/1 next 1 up/0
      ACCEPTED a 1/1 finished
      OK 1/1 finished
      OK 1/1 scrapped
      """
  })
}

test "a command with bad arguments leaves the connection open" {
  with_server(() => {
    expect send("office", "PROGRAM\nPROGRAM CLIP\r") == "ERR wrong_argument_count\nOK 1\n1 up/0"
  })
}

test "a request with several bad words gets one error, which comes before an unknown serial" {
  with_server(() => {
    add_bracket("s1")
    play("""
      > STROKE é s1 x nan left
      ERR bad_name
      > STROKE a2 s1 x nan left
      ERR bad_number
      > STROKE a2 s1 3 nan left
      ERR bad_orientation
      > RELEASE s9 x
      ERR bad_number
      > RELEASE s9 0
      ERR unknown_serial
      """)
  })
}

test "a word that isn't UTF-8 is refused like any other bad word, and later requests go on" {
  // In Latin-1, 0xB0 is the degree sign.
  (before, after, refusal) =
    each(("s1 1 90", " up/0", "bad_angle"), ("s", " 1 90 up/0", "bad_name"))
  with_server(() => {
    add_bracket("s1")
    requests = concat(["STROKE a {before}", [0xB0], "{after}\nSTROKE b s1 1 90 up/0\n"])
    expect write_bytes("brake", requests, 10s).bytes().utf8_lossy()
      == "ERR {refusal}\nACCEPTED b 1/3 next 3 up/180\n"
  })
}

test "a line that isn't a command closes the connection, and the lines after it aren't run" {
  (line, refusal) = each(("HELLO", "unknown_command"), ("x".repeat(1_025), "too_long"))
  with_server(() => {
    reply = write_bytes("stranger", "{line}\nPROGRAM CLIP\n", 1s)
    expect reply.bytes() == "ERR {refusal}\n"
    expect reply.is_closed()
  })
}

test "nothing is run behind a first line that's empty, in lower case or like a browser's" {
  (line, refusal) = each(
    ("", "ERR unknown_command\n"),
    ("status s1", "ERR unknown_command\n"),
    ("REPROGRAM s1 HTTP/1.1", ""),
  )
  with_server(() => {
    add_bracket("s1")
    reply = write_bytes("stranger", "{line}\nSCRAP s1\n", 1s)
    expect reply.bytes() == refusal and reply.is_closed()
    expect send("office", "STATUS s1") == "OK 0/3 next 1 up/0"
  })
}

test "a request can be 1,024 bytes long, with either line ending" {
  ending = each("", "\r")
  with_server(() => {
    expect send("office", "PROGRAM CLIP".pad_end(1_024) + ending) == "OK 1\n1 up/0"
    expect send("office", "PROGRAM CLIP".pad_end(1_025) + ending) == "ERR too_long"
  })
}

fn is_closed(connection: Str) -> Bool { write_bytes(connection, "", 1s).is_closed() }

test "a connection is closed after an hour of silence, and no sooner" {
  with_server(() => {
    // The hour starts again with each request.
    for _ in 0..2 {
      expect send("brake", "PROGRAM CLIP") == "OK 1\n1 up/0"
      wait(1h - 10s)
      expect not is_closed("brake")
    }

    wait(20s)
    expect is_closed("brake")
  })
}

test "a report that stalls is dropped after 30 seconds, with its connection" {
  with_server(() => {
    add_bracket("s1")
    expect write_bytes("brake", "STROKE a s1 1 90 up/0", 25s).bytes().is_empty()
    expect not is_closed("brake")
    wait(10s)
    expect is_closed("brake")
    expect send("office", "STATUS s1") == "OK 0/3 next 1 up/0"
  })
}

test "a report that's cut off by a disconnect isn't received" {
  with_server(() => {
    add_bracket("s1")
    expect write_bytes("brake", "STROKE a s1 1 90 up/0", 1s).bytes().is_empty()
    close("brake")
    expect send("office", "STATUS s1") == "OK 0/3 next 1 up/0"
  })
}
