// stroke_tally --listen HOST:PORT --programs FILE [--data DIR]
//
// Tracks sheet parts through their bend programs. README.md describes the protocol.

// A panic in a command would end the server, and again at each restart that runs the command.
must only panic explicitly

import cli
import io
import net
import runtime
import system
import server/config
import server/listener
import server/state_machine
import ./engine { Engine }
import ./programs { Programs }
import ./programs_file
import ./talk

data Options is cli.Cli {
  listen: net.Address,  // where controllers and supervisors connect
  programs: cli.File,   // the CSV file of bend programs
  data: cli.File?,      // the folder that holds the tally (data by default)
}

fn load_programs(file: Path) -> Programs {
  programs_file.parse(io.read_text(file)) catch e {
    fail config.exit_error(2, "can't load the bend programs: {e}")
  }
}

// From 93.75% of the memory limit, the runtime stops even the task that accepts connections, and
// the first few connections take about half a megabyte. This can't ask for much more room, since a
// tally that filled up at 70% can take 89% when it's loaded again, with more to spare in its maps.
fn has_memory_to_answer() -> Bool {
  limit = runtime.read(:memory_limit) else return true
  in_use = runtime.read(:memory) else return true
  in_use <= limit / 100 * 93 - (512 << 10)
}

fn serve(address: net.Address, loaded: Programs) {
  if not has_memory_to_answer() {
    fail config.exit_error(102, "the server needs more memory for its data, so raise STET_MEMORY")
  }

  has_listened = listener.serve(
    address.host,
    address.port,
    talk.options,
    port => Console.line("listening on {address.line_with_port(port)}"),
    connection => talk.handle_connection(edit connection, loaded),
    talk.send_goodbye,
  )
  if not has_listened { fail config.exit_error(1, "can't listen") }
}

fn main() {
  system.private_file_modes()  // so that this machine's other users can't read what it saves
  options = cli.read<Options>("stroke_tally")
  loaded = load_programs(options.programs.path())
  folder: Path = options.data?.path() else "data"

  // Clients that connect while the tally loads will wait, and not be refused.
  config.reserve_port(options.listen.host, options.listen.port)
  with Engine = state_machine.new() { engine.run(folder, () => serve(options.listen, loaded)) }
}
