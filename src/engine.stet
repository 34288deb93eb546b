// Runs the hatchery in a state machine, which saves each command before it's answered.
import bytes { Bytes }
import error
import server/state_machine
import ./hatchery { Answer, Command, Hatchery }
import ./minutes { Minute }
import ./refusal { Refusal }
import ./reports { Report }

// A command as it's logged, with the time at which a restart has to run it again.
pub data Entry is Bytes { command: Command, now: Minute }

pub shared port Engine = state_machine.Machine<Hatchery, Entry, Report, Answer, Refusal, Text>

// Loads the hatchery from `folder`, and keeps it running for as long as `serve` does.
pub fn run(folder: Path, serve: concurrent fn() fails error.Error) {
  state_machine.run(
    Engine,
    folder,
    () => Hatchery {},
    config: state_machine.Config<Entry> { may_grow: adds_to_hatchery(_) },
    execute: (state, entry) => hatchery.execute(edit state, entry.command, entry.now),
    look_up: (state, report) => reports.write(state.floor, report),
    serve: serve,
    precheck: (state, entry) => hatchery.precheck(state, entry.command, entry.now),
  )
}

// When memory is short, only new machines and trays are refused, so those in progress are seen
// through.
fn adds_to_hatchery(entry: Entry) -> Bool { entry.command is :add_machine(..) | :set_tray(..) }

pub fn execute(command: Command) -> Answer {
  state_machine.execute(Engine, Entry { command, now: minutes.now() })
}

pub fn report(report: Report) -> Text { state_machine.look_up(Engine, report) }
