// Handles one connection: it reads each line, and sends the reply.
import net
import server/listener
import server/state_machine
import ./engine { Command, Engine, Query }
import ./programs { Programs }
import ./protocol { Reply, Request }
import ./tally { Refusal }

const max_line_size = 1_024
const chunk_size = 4_096  // About how much of a listing is worded before it's sent.

// A brake can stand still for a while between parts, so an idle connection is kept for an hour.
pub const options: listener.Options = listener.Options {
  idle_timeout: 1h,
  request_read_timeout: 30s,
  shutdown_timeout: 4s,
  files_per_connection: 0,
  // A controller that loses power leaves its connection open, and mustn't keep others out.
  evict_when_full: :any_idle,
}

pub fn handle_connection(edit connection: listener.Connection, programs: Programs) {
  // No request is run ahead of an earlier one on its connection that may not have been saved.
  claim before respond(_, _) { respond never failed }

  loop {
    connection.mark_idle()  // A shutdown doesn't wait for a connection that is between requests.
    line = connection.read_line(max_line_size)
    request = protocol.parse(line) catch reason {
      connection.send("ERR {reason.name}\n")

      // The client may be speaking another protocol, so its later lines mustn't run as commands.
      if reason is :unknown_command { return }
      continue
    }

    // A command that fails may still have been saved. Each is safe to repeat, so the client needn't
    // know which.
    reply = respond(request, programs) catch e {
      Log.line("can't answer a request: {e}")
      connection.send("ERR try_again\n")

      // More reports may be on their way, and without this one they'd be rejected for good.
      return
    }

    send_reply(edit connection, reply)
  }
}

fn respond(request: Request, programs: Programs) -> Reply {
  match request {
    :program(part_number) =>
      :program(programs.get(part_number) else return :answer(:refused(:unknown_part_number)))
    :add(serial, order, part_number) => {
      program = programs.get(part_number)
        else return look_up(:add_without_program(serial, order, part_number))
      execute(:add_part(serial, order, part_number, program))
    }
    :stroke(report) => execute(:stroke(report, Clock.now()))
    :scrap(serial) => execute(:scrap(serial))
    :release(serial, number) => execute(:release(serial, number))
    :reprogram(serial, part_number) => {
      program = programs.get(part_number) else return :answer(:refused(:unknown_part_number))
      execute(:reprogram(serial, part_number, program))
    }
    :query(query) => look_up(query)
  }
}

fn look_up(take query: Query) -> Reply { :answer(state_machine.look_up(Engine, query)) }

fn execute(take command: Command) -> Reply {
  :answer(state_machine.execute(Engine, command) catch Refusal(refusal) { :refused(refusal) })
}

fn send_reply(edit connection: listener.Connection, reply: Reply) {
  var unsent = ""
  protocol.write_reply(reply, line => {
    if unsent.size >= chunk_size {
      connection.send(unsent)
      unsent.clear()
    }

    unsent.add("{line}\n")
  })

  connection.send(unsent)
}

pub fn send_goodbye(socket: net.Conn, reason: listener.EndReason) {
  match reason {
    :too_long => _ = Net.write(socket, "ERR too_long\n")
    :full | :draining | :idle | :stopped(_) | :closed | :aborted => {}
  }
}
