// STAFF=name:token,… hatchery --listen HOST:PORT [--data DIR]
//
// Tracks egg trays from setting to hatch, for staff at handheld terminals. README.md has the
// protocol.
must only panic explicitly

import cli
import net
import system
import server/config
import server/listener
import server/state_machine
import ./alerts { Alerts }
import ./dispatch { Dispatch }
import ./engine { Engine }
import ./talk
import ./timer

data Options is cli.Cli {
  listen: net.Address,  // where handhelds connect
  data: cli.File?,      // the folder that holds the schedule (data by default)
}

fn serve(address: net.Address, staff: config.Tokens) {
  timer.prepare()
  has_listened = listener.serve(
    address.host,
    address.port,
    talk.options,
    port => Console.line("listening on {address.line_with_port(port)}"),
    connection => talk.handle_connection(edit connection, staff),
    talk.send_goodbye,
    background: timer.run,
  )
  if not has_listened { fail config.exit_error(1, "can't listen on {address}") }
}

// The exit code is 2 for a bad setting, 3 if the data is in use, 4 if it's damaged, and 1 for any
// other failure.
fn main() {
  system.private_file_modes()
  options = cli.read<Options>("hatchery")
  folder: Path = options.data?.path() else "data"
  staff = config.tokens_from_env("STAFF")
  config.reserve_port(options.listen.host, options.listen.port)
  with Engine = state_machine.new(), Dispatch = dispatch.new(), Alerts = alerts.new() {
    engine.run(folder, () => serve(options.listen, staff))
  }
}
