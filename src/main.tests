// What clients see of the whole server. These run on a simulated network, disk and clock.
import server/scenarios { checkpoint, run_command, send_sigterm, write_bytes }
import ./scene { send, with_server }

with scenarios

test "PROGRAM lists a part number's bends" {
  with_server(() => {
    expect send("office", "PROGRAM BRACKET") == "OK 3\n1 up/0\n3 up/180\n2 down/90"
    expect send("office", "PROGRAM HINGE") == "ERR unknown_part_number"
  })
}

test "the server doesn't start on a bad programs file" {
  files = [("programs.csv", "part_number,step,bend,orientation\nCLIP,2,1,up/0\n".bytes)]
  scenarios.run(main, autostart: false, files: files, () => {
    result = run_command("--listen 127.0.0.1:8090 --programs programs.csv")
    expect result.exit_code == 2
    expect result.stderr.contains("line 2") and result.stderr.contains("the step should be 1")
  })
}

test "a command with bad arguments leaves the connection open" {
  with_server(() => {
    expect send("office", "PROGRAM\nPROGRAM CLIP\r") == "ERR wrong_argument_count\nOK 1\n1 up/0"
  })
}

test "a line that isn't a command closes the connection, and the lines after it aren't run" {
  (line, refusal) = each(("HELLO", "unknown_command"), ("x".repeat(1_025), "too_long"))
  with_server(() => {
    reply = write_bytes("stranger", "{line}\nPROGRAM CLIP\n", 1s)
    expect reply.bytes() == "ERR {refusal}\n"
    expect reply.is_closed()
  })
}

test "a shutdown doesn't wait for an idle client" {
  with_server(() => {
    expect send("office", "PROGRAM CLIP") == "OK 1\n1 up/0"
    since = checkpoint()
    send_sigterm()
    expect since.exit_codes() == [0]
    expect checkpoint().at - since.at < 1000
  })
}
