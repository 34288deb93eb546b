// The server's background work, which acts on each lockdown as it falls due.
import error
import tasks
import ./engine
import ./refusal { Refusal }

// The wall clock can jump, so this looks at it often, and doesn't sleep until the next lockdown.
const poll_interval = 1s

pub fn run() {
  loop {
    _ = engine.execute(:tick) catch e {
      match e {
        Refusal(_) => {}
        error.Error(failure) => Log.line("can't order the trays that are due: {failure}")
      }
    }

    if tasks.sleep(poll_interval) is not :woke { return }
  }
}
