// What outlasts a crash, a power cut or a bad disk. ../talk.tests adds controllers that disconnect.
import tasks
import server/scenarios { power_loss, set_disk_fault, start, wait, write_bytes }
import ./samples { file_with_targets }
import ./scene { add_bracket, send, with_programs, with_server }

with scenarios

test "a stroke that can't be saved isn't counted until it's resent" {
  with_server(() => {
    add_bracket("s1")
    set_disk_fault(:full)
    reply = write_bytes("brake", "STROKE a s1 1 90 up/0\n", 10s)
    expect reply.bytes() == "ERR try_again\n" and reply.is_closed()
    expect send("office", "STATUS s1") == "OK 0/3 next 1 up/0"

    set_disk_fault(:ok)
    wait(10s)
    expect send("again", "STROKE a s1 1 90 up/0") == "ACCEPTED a 1/3 next 3 up/180"
  })
}

test "a stroke isn't judged ahead of an earlier one that couldn't be saved" {
  with_server(() => {
    add_bracket("s1")
    backlog = "STROKE a s1 1 90 up/0\nSTROKE b s1 3 90 up/180"

    // The disk has room again by the time that the second report's last byte arrives.
    set_disk_fault(:full)
    expect write_bytes("brake", backlog, 10s).bytes() == "ERR try_again\n"
    set_disk_fault(:ok)
    wait(10s)
    _ = write_bytes("brake", "\n", 1s)

    expect send("again", backlog) == "ACCEPTED a 1/3 next 3 up/180\nACCEPTED b 2/3 next 2 down/90"
  })
}

// This runs many times, each with a different fault inside `simulate`: a crash, a power cut, a full
// disk or a failed sync, at each write and sync in turn.
test "whatever fails, what was confirmed is kept, and resends count each stroke once" {
  with_server(() => {
    for serial in ["s1", "s2"] { add_bracket(serial) }
    (stroke, scrap) = simulate(() => {
      replies =
        tasks.all(() => send("brake", "STROKE a s1 1 90 up/0"), () => send("office", "SCRAP s2"))
      start([])  // The faults can hit a snapshot too.
      replies
    })

    power_loss()
    start([])
    if stroke.starts_with("ACCEPTED") {
      expect send("check", "STATUS s1") == "OK 1/3 next 3 up/180"
    }

    if scrap.starts_with("OK") { expect send("check", "STATUS s2") == "OK 0/3 scrapped" }

    expect send("check", "STROKE a s1 1 90 up/0") == "ACCEPTED a 1/3 next 3 up/180"
    expect send("check", "REJECTS") == "OK 0 of 0"
  })
}

test "whatever fails, a fault or a release that was confirmed is kept" {
  with_programs(file_with_targets, () => {
    for serial in ["c1", "c2"] { _ = send("setup", "ADD {serial} WO-1 CLIP") }
    expect send("setup", "STROKE a c1 1 50 up/0") == "ACCEPTED a 1/1 held 1"
    (release, stroke) = simulate(() => {
      replies = tasks.all(
        () => send("office", "RELEASE c1 1"),
        () => send("brake", "STROKE b c2 1 50 up/0"),
      )
      start([])
      replies
    })

    power_loss()
    start([])
    if release.starts_with("OK") { expect send("check", "STATUS c1") == "OK 1/1 finished" }
    if stroke.starts_with("ACCEPTED") { expect send("check", "STATUS c2") == "OK 1/1 held 1" }

    expect send("check", "STROKE b c2 1 50 up/0") == "ACCEPTED b 1/1 held 1"
    expect send("check", "FAULTS c2 1") == "OK 0 of 1"
    expect send("check", "RELEASE c1 1") == "OK 1/1 finished"
    expect send("check", "HOLDS") == "OK 1 of 1\nc2 WO-1 CLIP 1/1 held 1"
  })
}

// A controller that reconnects may send all that it has at once, without waiting for each reply.
test "whatever fails, resending a backlog ends as if nothing had failed" {
  backlog = """
    ADD s1 WO-1 BRACKET
    STROKE a s1 1 90 up/0
    STROKE b s1 3 90 up/180
    STROKE c s1 2 90 down/90
    """
  with_server(() => {
    _ = simulate(() => send("brake", backlog))
    start([])
    _ = send("again", backlog)
    expect send("office", "STATUS s1") == "OK 3/3 finished"
    expect send("office", "REJECTS") == "OK 0 of 0"
  })
}
