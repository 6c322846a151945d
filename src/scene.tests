// Helpers for tests that run the real main on a simulated network, disk and clock.
import time
import server/scenarios { close, power_loss, send_sigterm, start, write_bytes }
import ./main

pub const programs_file = """
  part_number,step,bend,orientation
  BRACKET,1,1,up/0
  BRACKET,2,3,up/180
  BRACKET,3,2,down/90
  CLIP,1,1,up/0
  """

pub const file_with_targets = """
  part_number,step,total_steps,bend,orientation,target_angle,tolerance
  BRACKET,1,3,1,up/0,90,0.5
  BRACKET,2,3,3,up/180,,
  BRACKET,3,3,2,down/90,135,1
  CLIP,1,1,1,up/0,45,0

  """

pub fn with_server(scene: fn()) { with_programs(programs_file, scene) }

pub fn with_programs(file: Str, scene: fn()) {
  scenarios.run(
    main.main,
    settings: ["--listen", "127.0.0.1:8090", "--programs", "programs.csv"],
    files: [("programs.csv", file)],
    scene,
  )
}

// Sends a request on the named connection, which stays open. Returns the reply, which is empty if
// there wasn't one.
pub fn send(connection: Str, request: Str) -> Text {
  write_bytes(connection, "{request}\n", 10s).bytes().utf8_lossy().trim_end()
}

pub fn add_bracket(serial: Str) {
  expect send("setup", "ADD {serial} WO-1 BRACKET") == "OK 0/3 next 1 up/0"
}

// Sends each request that's marked `>`, and expects the lines below it. `T` stands for any time.
pub fn play(transcript: Str) {
  var heard = List<Text>()
  for line in transcript.lines() {
    request = line.strip_prefix("> ") else continue
    heard.push(line)
    reply = send("player", request)
    for said in reply.lines() {
      (first, rest) = said.cut(' ')
      heard.push(if time.parse(first) is none { "{said}" } else { "T {rest else ""}" })
    }
  }

  close("player")  // The server may restart before the next transcript.
  expect heard.join("\n") == transcript
}

// A shutdown saves a snapshot, and after a power cut the log is run again.
pub fn restart_either_way() {
  if each(false, true) { send_sigterm() } else { power_loss() }
  start([])
}
