// Starting and stopping the server, and its data folder.
import io
import unix
import server/scenarios { checkpoint, kill, send_sigterm, start, start_build }
import ../main
import ./samples { plain_file }
import ./scene {
  add_bracket, arguments, failure_to_start, programs_path, run_to_exit, send, with_server,
  without_server,
}

with scenarios

test "without its programs file, the server exits with 2 and names the file" {
  without_server(() => { expect failure_to_start(2).contains(programs_path) })
}

test "with its port in use, the server exits with 1" {
  with_server(() => { _ = failure_to_start(1) })
}

test "a shutdown doesn't wait for an idle client" {
  with_server(() => {
    expect send("office", "PROGRAM CLIP") == "OK 1\n1 up/0"
    since = checkpoint()
    send_sigterm()
    expect since.exit_codes() == [0]
    expect checkpoint().at - since.at < 1000
  })
}

test "with DATA_THERE=1, the server starts on its own data and not on an empty folder" {
  with_server(() => {
    add_bracket("s1")
    start(["DATA_THERE=1"])
    expect send("office", "STATUS s1") == "OK 0/3 next 1 up/0"

    send_sigterm()
    result = run_to_exit("elsewhere")
    expect result.exit_code == 2 and result.stderr.contains("DATA_THERE")
  })
}

// The state machine's own files are private whatever main does, so this saves one in the usual way.
fn serve_and_save_a_file() -> u8 {
  exit_code = main.main()
  io.save("data/other", "") catch e { panic("can't save a file: {e}") }
  exit_code
}

test "any file that the server's process saves is private to its user" {
  scenarios.run(
    serve_and_save_a_file,
    settings: arguments,
    files: [(programs_path, plain_file)],
    () => {
      send_sigterm()
      expect unix.FileInfo.stat(:path("data/other"), true) is :ok(file) and file.mode == 0o600
    },
  )
}

test "a new build takes over after a shutdown, but won't run a crashed build's commands" {
  with_server(() => {
    add_bracket("s1")
    expect send("brake", "STROKE a s1 1 90 up/0") == "ACCEPTED a 1/3 next 3 up/180"
    kill()
    since = checkpoint()
    start_build(1, [])
    expect since.exit_codes() == [2]

    start_build(0, [])
    send_sigterm()
    start_build(1, [])
    expect send("after", "STROKE a s1 1 90 up/0") == "ACCEPTED a 1/3 next 3 up/180"
  })
}
