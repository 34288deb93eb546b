// The server's background work, which acts on whatever the clock or a command has made due.
import error
import tasks
import server/state_machine
import ./dispatch
import ./engine
import ./refusal { Refusal }

// The wall clock can jump, so this looks at it often, and doesn't sleep until the next lockdown.
const poll_interval = 1s

// Each round visits every tray, so a burst of commands shares one.
const rest_between_rounds = 50ms

pub fn run() {
  while not tasks.is_canceled() {
    tick()
    _ = state_machine.on_change().watch(changes => {
      dispatch.recount() catch failure { log_failure("can't count the tasks", failure) }
      changes.wait(poll_interval)
    })

    _ = tasks.sleep(rest_between_rounds)
  }
}

fn tick() {
  _ = engine.execute(:tick) catch e {
    match e {
      Refusal(_) => {}
      error.Error(failure) => log_failure("can't order the trays that are due", failure)
    }
  }
}

fn log_failure(what: LogLine, failure: error.Error) {
  if not tasks.is_canceled() { Log.line("{what}: {failure}") }
}
