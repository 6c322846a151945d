// What clients see of the whole server. These run on a simulated network, disk and clock.
import server/scenarios {
  checkpoint, power_loss, run_command, send_sigterm, start, write_bytes, write_file,
}
import ./scene { send, with_server }

with scenarios

test "PROGRAM lists a part number's bends" {
  with_server(() => {
    expect send("office", "PROGRAM BRACKET") == "OK 3\n1 up/0\n3 up/180\n2 down/90"
    expect send("office", "PROGRAM HINGE") == "ERR unknown_part_number"
  })
}

test "the server doesn't start on a bad programs file" {
  files = [("programs.csv", "part_number,step,bend,orientation\nCLIP,2,1,up/0\n".bytes)]
  scenarios.run(main, autostart: false, files: files, () => {
    result = run_command("--listen 127.0.0.1:8090 --programs programs.csv")
    expect result.exit_code == 2
    expect result.stderr.contains("line 2") and result.stderr.contains("the step should be 1")
  })
}

test "a command with bad arguments leaves the connection open" {
  with_server(() => {
    expect send("office", "PROGRAM\nPROGRAM CLIP\r") == "ERR wrong_argument_count\nOK 1\n1 up/0"
  })
}

test "a line that isn't a command closes the connection, and the lines after it aren't run" {
  (line, refusal) = each(("HELLO", "unknown_command"), ("x".repeat(1_025), "too_long"))
  with_server(() => {
    reply = write_bytes("stranger", "{line}\nPROGRAM CLIP\n", 1s)
    expect reply.bytes() == "ERR {refusal}\n"
    expect reply.is_closed()
  })
}

test "a shutdown doesn't wait for an idle client" {
  with_server(() => {
    expect send("office", "PROGRAM CLIP") == "OK 1\n1 up/0"
    since = checkpoint()
    send_sigterm()
    expect since.exit_codes() == [0]
    expect checkpoint().at - since.at < 1000
  })
}

test "ADD starts a part at its first bend, and can be repeated but not contradicted" {
  with_server(() => {
    expect send("office", "STATUS s1") == "ERR unknown_serial"
    expect send("office", "ADD s1 WO-1 HINGE") == "ERR unknown_part_number"
    for _ in 0..2 {
      expect send("office", "ADD s1 WO-1 BRACKET") == "OK 0/3 next 1 up/0"
    }

    expect send("office", "ADD s1 WO-2 BRACKET") == "ERR serial_taken"
    expect send("office", "ADD s1 WO-1 CLIP") == "ERR serial_taken"
    expect send("brake", "STATUS s1") == "OK 0/3 next 1 up/0"
  })
}

// A shutdown saves a snapshot, and after a power cut the log is run again.
fn restart_either_way() {
  if each(false, true) { send_sigterm() } else { power_loss() }
  start([])
}

test "a part outlasts a restart, and keeps the program that it was added with" {
  with_server(() => {
    expect send("before", "ADD s1 WO-1 BRACKET") == "OK 0/3 next 1 up/0"
    write_file("programs.csv", "part_number,step,bend,orientation\nBRACKET,1,9,down/0\n")
    restart_either_way()
    expect send("after", "STATUS s1") == "OK 0/3 next 1 up/0"
    expect send("after", "ADD s1 WO-1 BRACKET") == "OK 0/3 next 1 up/0"
    expect send("after", "ADD s2 WO-1 BRACKET") == "OK 0/1 next 9 down/0"
  })
}
