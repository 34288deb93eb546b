// Runs the hatchery in a state machine, which saves each command before it's answered.
import error
import server/state_machine
import ./hatchery { Answer, Command, Hatchery }
import ./refusal { Refusal }
import ./reports { Report }

pub shared port Engine = state_machine.Machine<Hatchery, Command, Report, Answer, Refusal, Text>

// Loads the hatchery from `folder`, and keeps it running for as long as `serve` does.
pub fn run(folder: Path, serve: concurrent fn() fails error.Error) {
  state_machine.run(
    Engine,
    folder,
    () => Hatchery {},
    execute: hatchery.execute,
    look_up: (state, report) => reports.write(state.floor, report),
    serve: serve,
  )
}

pub fn execute(command: Command) -> Answer { state_machine.execute(Engine, command) }

pub fn report(report: Report) -> Text { state_machine.look_up(Engine, report) }
