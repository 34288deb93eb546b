// Runs the hatchery in a state machine, which saves each command before it's answered.
import bytes { Bytes }
import error
import server/state_machine
import ./alerts
import ./forecast { Warning }
import ./hatchery { Answer, Command, Hatchery }
import ./minutes { Minute }
import ./refusal { Refusal }
import ./reports { Report }
import ./rooms { Room }
import ./schedule { Kind }

// A command as it's logged, with the time at which a restart has to run it again.
pub data Entry is Bytes { command: Command, now: Minute }

pub type Query = report(Report) | task_counts(now: Minute) | forecast

pub type Found =
  | report(Text)
  | task_counts(Map<Kind, Size>)
  | forecast(List<Warning>, List<Room>, revision: Int)

pub shared port Engine =
  state_machine.Machine<Hatchery, Entry, Query, (Answer, Int), Refusal, Found>

// Loads the hatchery from `folder`, and keeps it running for as long as `serve` does.
pub fn run(folder: Path, serve: concurrent fn() fails error.Error) {
  state_machine.run(
    Engine,
    folder,
    hatchery.new,
    config: state_machine.Config<Entry> { may_grow: adds_to_hatchery(_) },
    execute: (state, entry) => {
      answer = hatchery.execute(edit state, entry.command, entry.now)
      state.revision += 1
      (answer, state.revision)
    },
    look_up: look_up,
    serve: serve,
    precheck: (state, entry) => hatchery.precheck(state, entry.command, entry.now),
  )
}

// When memory is short, only new machines and trays are refused, so those in progress are seen
// through.
fn adds_to_hatchery(entry: Entry) -> Bool { entry.command is :add_machine(..) | :set_tray(..) }

fn look_up(state: Hatchery, query: Query) -> Found {
  match query {
    :report(wanted) => :report(reports.write(state.floor, wanted))
    :task_counts(now) =>
      :task_counts(Map.of(Kind.all, kind => (kind, state.schedule.count(state.floor, kind, now))))
    :forecast => :forecast(forecast.of_floor(state.floor), rooms.of(state.floor), state.revision)
  }
}

// ## Calls from other tasks

// The alerts follow a command before its caller can confirm it, since the disk may fail next.
pub fn execute(command: Command, now: Minute) -> Answer {
  claim if succeeds and result is :done(news) { alerts.after_command(news: news) called }

  (answer, revision) = state_machine.execute(Engine, Entry { command, now })
  if answer is :done(news) { alerts.after_command(news, revision, now) }
  answer
}

pub fn report(wanted: Report) -> Text {
  :report(text) = state_machine.look_up(Engine, :report(wanted)) else wrong_answer()
  text
}

pub fn count_tasks(now: Minute) -> Map<Kind, Size> {
  :task_counts(counts) = state_machine.look_up(Engine, :task_counts(now)) else wrong_answer()
  counts
}

// Gives the alerts the whole forecast. That's how they learn of what was saved before a restart, or
// was saved with no answer.
pub fn read_forecast() {
  :forecast(warnings, free, revision) = state_machine.look_up(Engine, :forecast) else wrong_answer()
  alerts.set_forecast(warnings, free, revision)
}

fn wrong_answer() -> never {
  panic("each query is answered with the case of its own name")
}
