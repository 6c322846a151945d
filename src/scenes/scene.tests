// Helpers for the tests in this folder, which run the real main on a simulated network, disk and
// clock.
import io
import time
import server/scenarios {
  close, power_loss, run_command, send_sigterm, start, write_bytes, write_file,
}
import ../main
import ./samples { plain_file }

pub const programs_path = "programs.csv"
pub const arguments: [Str] = ["--listen", "127.0.0.1:8090", "--programs", programs_path]

pub fn with_server(scene: fn()) { with_programs(plain_file, scene) }
pub fn with_programs(file: Str, scene: fn()) { with_files([(programs_path, file)], scene) }

pub fn with_files(files: [(Str, [u8])], scene: fn()) {
  scenarios.run(main.main, settings: arguments, files: files, scene)
}

// The disk is empty, and nothing has been started.
pub fn without_server(scene: fn()) { scenarios.run(main.main, autostart: false, scene) }

// The server reads the file at its next start.
pub fn write_programs(file: Str) { write_file(programs_path, file) }

// Runs the server on this data folder, for a test that expects it to exit by itself.
pub fn run_to_exit(folder: Str) -> scenarios.CommandResult {
  run_command("{arguments.join(" ")} --data {folder}")
}

// Expects a start to stop with this code, without making its data folder. Returns the message.
pub fn failure_to_start(exit_code: Int) -> Text {
  result = run_to_exit("untouched")
  expect result.exit_code == exit_code
  expect io.list_names("untouched") fails io.Error { reason: :missing, .. }
  result.stderr
}

// Sends a request on the named connection, which stays open. Returns the reply, which is empty if
// there wasn't one.
pub fn send(connection: Str, request: Str) -> Text {
  write_bytes(connection, "{request}\n", 10s).bytes().utf8_lossy().trim_end()
}

pub fn add_bracket(serial: Str) {
  expect send("setup", "ADD {serial} WO-1 BRACKET") == "OK 0/3 next 1 up/0"
}

// Sends each request that's marked `>`, and expects the lines below it. `T` stands for any time.
pub fn play(transcript: Str) {
  var heard = List<Text>()
  for line in transcript.lines() {
    request = line.strip_prefix("> ") else continue
    heard.push(line)
    reply = send("player", request)
    for said in reply.lines() {
      (first, rest) = said.cut(' ')
      heard.push(if time.parse(first) is none { "{said}" } else { "T {rest else ""}" })
    }
  }

  close("player")  // The server may restart before the next transcript.
  expect heard.join("\n") == transcript
}

// A shutdown saves a snapshot, and after a power cut the log is run again.
pub fn restart_either_way() {
  if each(false, true) { send_sigterm() } else { power_loss() }
  start([])
}
