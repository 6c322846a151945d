// Scripted controllers that keep disconnecting and resending, against a server that crashes.
import fake_net
import sim
import system { FakeDisk }
import tasks
import test_peers { Client, Step, with_peers }
import server/fakes

const port = 8090
const names: List<Text> = ["left", "right"]

// The same bend three times over, so that only its id stops a resent stroke from counting again.
const programs_file =
  "part_number,step,bend,orientation\nHEM,1,1,up/0\nHEM,2,1,up/0\nHEM,3,1,up/0\n"

// What each controller sends about its own part, and the reply that it has to get in the end. The
// controller's name stands in for each `#`.
const script: List<(Text, Text)> = [
  ("ADD # WO-1 HEM", "OK 0/3 next 1 up/0"),
  ("STROKE #1 # 1 90 up/0", "ACCEPTED #1 1/3 next 1 up/0"),
  ("STROKE #2 # 1 90 down/0", "REJECTED #2 wrong_orientation 1/3 next 1 up/0"),
  ("STROKE #3 # 1 90 up/0", "ACCEPTED #3 2/3 next 1 up/0"),
  ("STROKE #4 # 1 90 up/0", "ACCEPTED #4 3/3 finished"),
  ("STROKE #5 # 1 90 up/0", "REJECTED #5 part_finished 3/3 finished"),
]

type Controller {
  replies: List<Text> = [],   // One for each line of the script that it has finished.
  has_hung_up: Bool = false,  // Whether it has abandoned a try at the current line yet.
}

type ShopFloor { controllers: Map<Text, Controller> = Map() }

shared port Floor = ShopFloor { hear, counts_are_in_bounds, replies, is_done }

fn redial(after_ms: Int) -> Step { Step { after_ms, action: :dial(port) } }

// A controller sends each line, hangs up without the reply, and resends it until it has an answer.
fn ShopFloor.hear(edit self, name: Text, kind: test_peers.EventKind, reply: Text?) -> List<Step> {
  edit controller = @controllers.get_or_insert(name, Controller {})
  if controller.replies.size == script.size { return [] }
  match kind {
    :ended | :reset | :refused => return [redial(1_000)]
    :timer => return []
    :opened => {}
    :bytes => {
      line = reply else return []
      if line == "ERR try_again" { return [redial(1_000)] }
      controller.replies.push(line)
      controller.has_hung_up = false
      return if controller.replies.size == script.size {
        [Step { action: :close }]
      } else {
        [redial(0)]
      }
    }
  }

  request = test_peers.send(0, script[controller.replies.size].0.replace("#", name) + "\n")
  if controller.has_hung_up { return [request] }
  controller.has_hung_up = true
  [request, redial(0)]
}

fn ShopFloor.replies(self, name: Text) -> List<Text> { @controllers.get(name)?.replies else [] }

fn ShopFloor.is_done(self) -> Bool { names.all(name => @replies(name).size == script.size) }

// Each count that a controller has been told is the number of its strokes that were accepted by
// then, and is within the program.
fn ShopFloor.counts_are_in_bounds(self) -> Bool {
  for _, controller in @controllers {
    var accepted = 0
    for reply in controller.replies {
      if reply.starts_with("ACCEPTED") { accepted += 1 }
      if accepted > 3 or not reply.contains(" {accepted}/3 ") { return false }
    }
  }

  true
}

fn run_server() {
  loaded = programs.parse_file(programs_file)
  with Engine = state_machine.new() {
    engine.run("data", () => {
      _ = listener.serve(
        "127.0.0.1",
        port,
        options,
        _ => {},
        connection => handle_connection(edit connection, loaded),
        send_goodbye,
      )
    })
  }
}

// Starts the server again whenever it fails, as a service manager would.
fn run_until_done() {
  tasks.cancel_when(
    () => {
      while tasks.sleep(100ms) is :woke {
        run_server() catch _ {}
      }
    },
    () => {
      while not Floor.is_done() and tasks.sleep(1s) is :woke {}
    },
  )
}

fn work_a_shift() {
  _ = with_peers(
    30s,
    [],
    names.map(name => Client { name, steps: [redial(10)] }),
    (event, received) => {
      if event.kind is :opened { received.clear() }  // The last reply may have been cut off.
      Floor.hear(event.peer, event.kind, test_peers.read_line(edit received)?.utf8_lossy())
    },
    () => sim.with_crashes(run_until_done),
  )
}

test "controllers that disconnect and resend have each stroke counted once"
    with fake_net,
      Fs, Disk, FileInfo, FileControl = FakeDisk.new(),
      Signal = fakes.FakeSignal { at_ms: 1h.ms() },
      Floor = ShopFloor {} {
  always(
    () => Floor.counts_are_in_bounds(),
    () => {
      simulate(work_a_shift)

      // A fault such as a full disk can last the whole shift, so the rest is sent in the next one.
      work_a_shift()
    },
  )

  for name in names {
    expect Floor.replies(name) == script.map(line => line.1.replace("#", name))
  }
}
