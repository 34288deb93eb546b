// What the scenes share. A scene runs the real main on a simulated network, disk and clock, and
// begins just after 09:00 UTC on 1 March 2027.
import time
import server/scenarios {
  checkpoint, close, day, move_clock, power_loss, send_sigterm, start, wait, write_bytes,
  write_bytes_until,
}
import ../main

with scenarios

pub const token = "0123456789abcdef0123456789abcdef"

// Starts the server, with the connection "ann" signed in.
pub fn with_server(scene: fn()) {
  scenarios.run(main.main, settings: ["--listen", "127.0.0.1:8090", "STAFF=crew:{token}"], () => {
    sign_in("ann")
    scene()
  })
}

// ## Requests

pub fn sign_in(connection: Str) { expect send(connection, "HELLO {token}") == "OK crew" }

// Sends a request on the named connection, which stays open. Returns the reply, which is empty if
// there wasn't one.
pub fn send(connection: Str, request: Str) -> Text {
  write_bytes(connection, "{request}\n", 10s).bytes().utf8_lossy().trim_end()
}

// Sends each request as "ann", and expects it to be accepted.
pub fn accept(requests: [Str]) {
  for request in requests { expect (request, send("ann", request)) == (request, "OK") }
}

// Returns what arrives within two seconds.
pub fn receive(connection: Str) -> Text {
  write_bytes(connection, "", 2s).bytes().utf8_lossy().trim_end()
}

// ## Restarts

// Starts a server that has stopped, and signs "ann" in again.
pub fn start_again() {
  start([])
  close("ann")
  sign_in("ann")
}

// Runs the test twice: with a shutdown, which leaves a snapshot, and with a power failure, which
// leaves only a log.
pub fn restart(down_for: Duration = 0s) {
  if each(true, false) { send_sigterm() } else { power_loss() }
  move_clock(down_for)
  start_again()
}

// ## The clock

pub fn now() -> Moment { Moment.from_ms(checkpoint().at) }

// Returns that time of day on 1 March.
pub fn at(clock_time: Str) -> Moment {
  time.parse("2027-03-01T{clock_time}Z") else panic("it's a time of day")
}

pub fn wait_until(moment: Moment) { wait(moment - now()) }

// Returns all that arrives from now until then.
pub fn receive_until(connection: Str, moment: Moment) -> Text {
  write_bytes_until(connection, "", moment - now(), _ => false).bytes().utf8_lossy()
}

// A hen's tray that was set then reaches its lockdown as the scene begins.
pub const lockdown_ago = "2027-02-11T09:00:00Z"

// A hen's tray that was set then is due to hatch half an hour into the scene.
pub const nearly_hatched = "2027-02-08T09:30:00Z"

// ## Workers and watchers

// Signs a worker in, and leaves it waiting for a task.
pub fn join_line(worker: Str, kind: Str) {
  sign_in(worker)
  expect write_bytes(worker, "NEXT {kind} 3600\n", 100ms).bytes().is_empty()
}

pub fn alert_for(tray: Str, lockdown: Str) -> Text {
  "ALERT no_hatcher tray={tray} lot=a setter=s1 lockdown={lockdown}"
}

// Signs a watcher in, and returns the alerts that it's sent at once, sorted.
pub fn alerts_for_new_watcher(watcher: Str) -> List<Text> {
  sign_in(watcher)
  lines: List<Text> = send(watcher, "WATCH").lines().map(line => "{line}")
  expect lines[0] == "OK"
  lines[1..].sorted()
}

// Signs a watcher in, while no alert stands.
pub fn watch_as(watcher: Str) { expect alerts_for_new_watcher(watcher) == [] }

// t1 and t2 are in h1, and t3 is ordered to it.
pub fn fill_hatcher() {
  accept(["SETTER s1 48", "HATCHER h1 3"])
  for tray in ["t1", "t2"] { accept(["SET {tray} a hen 150 {nearly_hatched} s1"]) }
  accept(["SET t3 a hen 150 2027-02-09T09:00:00Z s1", "MOVED t1 h1", "MOVED t2 h1"])
}
