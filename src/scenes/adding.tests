// ADD, and the program that a part begins with.
import server/scenarios
import ./scene { add_bracket, restart_either_way, send, with_server, write_programs }

with scenarios

test "ADD starts a part at its first bend, and can be repeated but not contradicted" {
  with_server(() => {
    expect send("office", "STATUS s1") == "ERR unknown_serial"
    expect send("office", "ADD s1 WO-1 HINGE") == "ERR unknown_part_number"
    for _ in 0..2 {
      expect send("office", "ADD s1 WO-1 BRACKET") == "OK 0/3 next 1 up/0"
    }

    expect send("office", "ADD s1 WO-2 BRACKET") == "ERR serial_taken"
    expect send("office", "ADD s1 WO-1 CLIP") == "ERR serial_taken"
    expect send("brake", "STATUS s1") == "OK 0/3 next 1 up/0"
  })
}

test "a part outlasts a restart, and keeps the program that it was added with" {
  with_server(() => {
    expect send("before", "ADD s1 WO-1 BRACKET") == "OK 0/3 next 1 up/0"
    write_programs("part_number,step,bend,orientation\nBRACKET,1,9,down/0\n")
    restart_either_way()
    expect send("after", "STATUS s1") == "OK 0/3 next 1 up/0"
    expect send("after", "ADD s1 WO-1 BRACKET") == "OK 0/3 next 1 up/0"
    expect send("after", "ADD s2 WO-1 BRACKET") == "OK 0/1 next 9 down/0"
  })
}

test "ADD can be repeated after its part number has left the programs file" {
  with_server(() => {
    add_bracket("s1")
    write_programs("part_number,step,bend,orientation\nCLIP,1,1,up/0\n")
    restart_either_way()
    expect send("after", "ADD s1 WO-1 BRACKET") == "OK 0/3 next 1 up/0"
    expect send("after", "ADD s1 WO-2 BRACKET") == "ERR unknown_part_number"
    expect send("after", "ADD s2 WO-1 BRACKET") == "ERR unknown_part_number"
  })
}
