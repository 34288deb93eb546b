// The server's background work, which acts on whatever the clock or a command has made due.
import error
import tasks
import server/state_machine
import ./alerts
import ./dispatch
import ./engine
import ./minutes { Minute }
import ./refusal { Refusal }

// The wall clock can jump, so this looks at it often, and doesn't sleep until the next lockdown.
const poll_interval = 1s

// Each round visits every tray, so a burst of commands shares one.
const rest_between_rounds = 50ms

// After this many polls with no round, the alerts go on without one. The count begins no later than
// a tray's lockdown, so it has run out by the end of that tray's time to be ordered.
const max_missed_polls = alerts.time_to_order.ms() / poll_interval.ms()

const alerts_caught_up = tasks.Notify.new()

// Call this before any command is run, since the schedule can't be read once a sync has failed.
pub fn prepare() {
  engine.read_forecast() catch failure { log_failure("can't read the schedule", failure) }
}

pub fn run() {
  _ = tasks.all(run_rounds, tick_on_the_minute, cover_missed_rounds)
}

// On a busy server a round can take many seconds, and an order mustn't wait for the next.
fn tick_on_the_minute() {
  var ticked_at = minutes.now()
  while tasks.sleep(min(poll_interval, minutes.until_next())) is :woke {
    now = minutes.now()
    if replace(edit ticked_at, now) != now { tick(now) }
  }
}

fn run_rounds() {
  while not tasks.is_canceled() {
    now = minutes.now()
    tick(now)
    _ = state_machine.on_change().watch(changes => {
      {
        update_alerts(now)
        _ = dispatch.recount()  // This wakes the workers whose tasks have fallen due.
      } catch failure {
        log_failure("can't read the schedule", failure)
      }

      changes.wait(poll_interval)
    })

    _ = tasks.sleep(rest_between_rounds)
  }
}

fn update_alerts(ticked_at: Minute) {
  engine.read_forecast()
  alerts.after_tick(ticked_at)

  // If the minute has changed, more trays may have fallen due, so the round counts as missed.
  if minutes.now() == ticked_at { alerts_caught_up.wake_all() }
}

// The engine answers nothing while a sync is slow or failing, but trays still fall due. This counts
// polls and not time, so that the rounds get their chance after the whole process was paused.
fn cover_missed_rounds() {
  var polls_left = max_missed_polls
  while not tasks.is_canceled() {
    if alerts_caught_up.wait(poll_interval) is :woke {
      polls_left = max_missed_polls
    } else if polls_left > 1 {
      polls_left -= 1
    } else {
      alerts.without_tick()
    }
  }
}

fn tick(now: Minute) {
  _ = engine.execute(:tick, now) catch e {
    match e {
      Refusal(_) => {}
      error.Error(failure) => {
        log_failure("can't order the trays that are due", failure)
        if not tasks.is_canceled() { alerts.note_failed_tick(now) }
      }
    }
  }
}

fn log_failure(what: LogLine, failure: error.Error) {
  if not tasks.is_canceled() { Log.line("{what}: {failure}") }
}
