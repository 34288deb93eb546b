// The server's background work, which acts on whatever the clock or a command has made due.
import error
import tasks
import server/state_machine
import ./alerts
import ./dispatch
import ./engine
import ./minutes { Minute }
import ./refusal { Refusal }

// The wall clock can jump, so this looks at it often, and doesn't sleep until the next lockdown.
const poll_interval = 1s

// Each round visits every tray, so a burst of commands shares one.
const rest_between_rounds = 50ms

pub fn run() {
  while not tasks.is_canceled() {
    // The tick and the alerts share one time, or a tray that fell due between them would be
    // reported.
    now = minutes.now()
    tick(now)
    _ = state_machine.on_change().watch(changes => {
      publish(now) catch failure { log_failure("can't read the schedule", failure) }
      changes.wait(poll_interval)
    })

    _ = tasks.sleep(rest_between_rounds)
  }
}

fn publish(now: Minute) {
  alerts.publish(engine.stranded_trays(now))
  dispatch.recount()
}

fn tick(now: Minute) {
  _ = engine.execute(:tick, now) catch e {
    match e {
      Refusal(_) => {}
      error.Error(failure) => log_failure("can't order the trays that are due", failure)
    }
  }
}

fn log_failure(what: LogLine, failure: error.Error) {
  if not tasks.is_canceled() { Log.line("{what}: {failure}") }
}
