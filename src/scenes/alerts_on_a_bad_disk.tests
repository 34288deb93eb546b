// When trays are reported while the disk is full, failing or slow.
import server/scenarios {
  checkpoint, day, move_clock, send_sigterm, set_disk_fault, wait, write_bytes, write_bytes_until,
}
import ../helpers { Bench, morning }
import ../minutes
import ./setup {
  accept, alert_for, alerts_for_new_watcher, at, fill_hatcher, lockdown_ago, nearly_hatched, now,
  receive, receive_until, send, sign_in, start_again, wait_until, watch_as, with_server,
}

with scenarios

// ## A disk that has failed by the lockdown

test "a tray is reported if the disk is too full to order it, and ordered once there's room" {
  with_server(() => {
    accept(["SETTER s1 8", "HATCHER h1 8", "SET t1 a hen 9 now s1"])
    watch_as("watcher")
    set_disk_fault(:full)
    move_clock(day * 18)
    expect write_bytes("watcher", "", 10s).bytes() == alert_for("t1", "2027-03-19T09:00:00Z") + "\n"
    set_disk_fault(:ok)
    wait(1m)
    expect send("ann", "MACHINE s1") == "OK 1\nt1 ordered s1 h1"
  })
}

test "a tray that falls due with no hatcher free is reported while the disk's syncs are failing" {
  with_server(() => {
    accept(["SETTER s1 8", "SET t1 a hen 9 now s1"])
    watch_as("watcher")
    set_disk_fault(:error)
    move_clock(day * 18)
    expect write_bytes("watcher", "", 10s).bytes() == alert_for("t1", "2027-03-19T09:00:00Z") + "\n"
  })
}

test "while the disk is full, failing or slow, each tray that falls due is reported once, and no other" {
  fault = each<scenarios.DiskFault>(:full, :error, :slow(8s), :slow(20s), :slow(29s))
  (has_hatcher, is_report_unsaved) = (each(false, true), each(false, true))
  with_server(() => {
    accept(["SETTER s1 8", "SET later a duck 9 now s1"])
    accept(["SET t1 a hen 9 2027-02-11T09:01:00Z s1", "SET t2 a hen 9 2027-02-11T09:02:00Z s1"])
    if has_hatcher { accept(["HATCHER h1 8"]) }
    since = checkpoint()
    watch_as("watcher")

    set_disk_fault(fault)
    if is_report_unsaved {
      sign_in("bo")
      _ = write_bytes("bo", "TURNED s1\n", 100ms)
    }

    for (tray, lockdown) in [("t1", "09:01:00"), ("t2", "09:02:00")] {
      expect write_bytes("watcher", "", 70s).bytes()
        == alert_for(tray, "2027-03-01T{lockdown}Z") + "\n"
      expect at(lockdown) <= now() < at(lockdown) + 10s
      expect since.was_logged("tray={tray}")
    }

    set_disk_fault(:ok)
    expect write_bytes("watcher", "", 2m).bytes().is_empty()
    sign_in("cy")
    expect send("cy", "TRAY t2").contains(if has_hatcher { "=ordered " } else { "=stranded " })
  })
}

// Once a sync has taken 30 seconds, the engine's log makes another, and no task runs until that
// ends.
test "a tray that falls due while the disk hangs is reported as soon as it answers" {
  with_server(() => {
    accept(["SETTER s1 8", "SET t1 a hen 9 2027-02-11T09:05:00Z s1"])
    watch_as("watcher")
    sign_in("bo")
    hung_at = now()
    set_disk_fault(:slow(10m))
    expect send("bo", "TURNED s1") == ""
    expect write_bytes("watcher", "", 11m).bytes() == alert_for("t1", "2027-03-01T09:05:00Z") + "\n"
    expect now() < hung_at + 30s + 10m + 2s
  })
}

test "a tray that fell due while the server was down is reported, even if the disk fails as it starts" {
  with_server(() => {
    accept(["SETTER s1 48", "SET t1 a hen 150 2027-02-11T09:01:00Z s1"])
    send_sigterm()
    move_clock(1m)
    set_disk_fault(:slow(1s))  // The first tick is still being saved when the server has started.
    start_again()
    set_disk_fault(:error)
    expect send("ann", "TURNED s1") == "ERR maybe_saved"
    wait(8s)
    expect send("ann", "WATCH") == "OK\n" + alert_for("t1", "2027-03-01T09:01:00Z")
  })
}

// ## A disk that fails straight after a change

// Sends the requests back to back, and has every later sync fail. A report follows at once, so the
// timer can't read the schedule again. Returns the replies to the requests.
fn send_as_disk_fails(requests: [Text]) -> List<Text> {
  set_disk_fault(:error_after(requests.size))
  lines = "{requests.join("\n")}\nTURNED s1\n"
  sent = write_bytes_until(
    "ann",
    lines,
    1m,
    so_far => so_far.bytes().count(c => c == '\n') >= requests.size,
  )
  sent.bytes().utf8_lossy().lines().map(line => "{line}")
}

test "trays are reported if the disk fails straight after their registrations are confirmed" {
  with_server(() => {
    accept(["SETTER s1 48"])
    watch_as("bo")
    expect send_as_disk_fails([
      "SET t2 a hen 150 2027-02-11T09:05:00Z s1",
      "SET t1 a hen 150 2027-02-11T08:00:00Z s1",
    ]) == ["OK", "OK"]
    expect receive("bo") == alert_for("t1", "2027-03-01T08:00:00Z")

    expect write_bytes("bo", "", 6m).bytes() == alert_for("t2", "2027-03-01T09:05:00Z") + "\n"
    expect at("09:05:00") <= now() < at("09:05:10")
    set_disk_fault(:ok)
    expect write_bytes("bo", "", 2m).bytes().is_empty()
  })
}

test "a tray whose order can't be saved is reported at once, if the disk has been failing" {
  with_server(() => {
    accept(["SETTER s1 48", "HATCHER h1 8"])
    watch_as("bo")
    expect send_as_disk_fails(["SET t1 a hen 150 2027-02-11T09:01:00Z s1"]) == ["OK"]
    expect receive_until("bo", at("09:01:01.2")) == alert_for("t1", "2027-03-01T09:01:00Z") + "\n"
  })
}

test "a tray is reported once, at its lockdown, if its hatcher was removed just before the disk failed" {
  with_server(() => {
    accept(["SETTER s1 48", "HATCHER h1 8", "SET t1 a hen 150 2027-02-11T09:01:00Z s1"])
    watch_as("bo")
    expect send_as_disk_fails(["REMOVE h1"]) == ["OK"]
    expect receive_until("bo", at("09:00:59.9")) == ""
    expect receive_until("bo", at("09:01:02")) == alert_for("t1", "2027-03-01T09:01:00Z") + "\n"
    set_disk_fault(:ok)
    expect write_bytes("bo", "", 2m).bytes().is_empty()
  })
}

test "a tray that loses its place is reported once, even if the disk fails straight afterwards" {
  lasting_fault = each<scenarios.DiskFault>(:full, :error, :slow(20s))
  with_server(() => {
    fill_hatcher()
    watch_as("bo")
    since = checkpoint()
    expect send_as_disk_fails(["HATCHED t1 120"]) == ["OK"]
    set_disk_fault(lasting_fault)

    alert = alert_for("t3", "2027-02-27T09:00:00Z")
    expect receive("bo") == alert and since.was_logged("tray=t3")
    wait(10s)
    expect alerts_for_new_watcher("cy") == [alert]
    set_disk_fault(:ok)
    expect write_bytes("bo", "", 2m).bytes().is_empty()
  })
}

test "however a stranded tray gets a place, its alert is dropped, even if the disk fails straight afterwards" {
  (earlier, request) = each(
    ("MOVED t1 h1", "HATCHER h2 1"),
    ("HATCHED t1 9", "CLEANED h1"),
    ("MOVED t1 h1", "DISCARD t1"),
    ("MOVED t1 h1", "CORRECT t1 hen {lockdown_ago}"),
  )
  with_server(() => {
    accept(["SETTER s1 48", "HATCHER h1 2", "SET t1 a hen 9 {nearly_hatched} s1", "MOVED t1 h1"])
    accept([earlier, "SET t2 a hen 9 {lockdown_ago} s1"])
    expect alerts_for_new_watcher("bo") == [alert_for("t2", "2027-03-01T09:00:00Z")]
    expect send_as_disk_fails([request]) == ["OK"]
    watch_as("cy")
    expect write_bytes("cy", "", 20s).bytes().is_empty()
  })
}

test "alerts go by the corrected lockdown, even if the disk fails straight afterwards" {
  lasting_fault = each<scenarios.DiskFault>(:full, :error, :slow(20s))
  set_at = each("2027-02-21T09:00:00Z", "2027-02-11T09:01:00Z", lockdown_ago)
  with_server(() => {
    accept(["SETTER s1 48", "SET t1 a hen 150 {set_at} s1"])
    wait(2s)
    accept(["TURNED s1"])  // This sets off the timer, which then rests as the correction is saved.
    expect send_as_disk_fails(["CORRECT t1 hen 2027-02-11T09:02:00Z"]) == ["OK"]
    set_disk_fault(lasting_fault)

    watch_as("bo")
    expect write_bytes("bo", "", 3m).bytes() == alert_for("t1", "2027-03-01T09:02:00Z") + "\n"
    expect at("09:02:00") <= now() < at("09:02:10")
  })
}

test "a tray that has gone back is reported at its lockdown, even if the disk failed as it went" {
  with_server(() => {
    accept(["SETTER s1 48", "HATCHER h1 1", "SET t1 a hen 150 {lockdown_ago} s1", "MOVED t1 h1"])
    accept(["SET t2 a hen 150 {lockdown_ago} s1", "CORRECT t1 duck {lockdown_ago}"])
    expect send_as_disk_fails(["MOVED t1 s1"]) == ["OK"]
    watch_as("bo")
    move_clock(day * 7)
    expect write_bytes("bo", "", 10s).bytes() == alert_for("t1", "2027-03-08T09:00:00Z") + "\n"
  })
}

// ## A disk that fails after random changes

// A hen's tray that was set then is far from its lockdown, a minute from it, just past it, or too
// far past it to share a hatcher with one of those.
table Age  | set_at: Str {
  young    | "2027-02-21T09:00:00Z"
  due_next | "2027-02-11T09:01:00Z"
  overdue  | "2027-02-11T08:00:00Z"
  oldest   | "2027-02-09T08:00:00Z"
}

type Label = t1 | t2 | t3 | t4
type Unit = s1 | s2 | h1 | h2

type Change =
  | set(Label, Age)
  | correct(Label, Age)
  | move(Label, Unit)
  | candle_all_eggs(Label)
  | hatch(Label)
  | discard(Label)
  | add_hatcher
  | clean_hatcher

fn Change.request(self) -> Text {
  match self {
    :set(tray, age) => "SET {tray.name} a hen 9 {age.set_at} s1"
    :correct(tray, age) => "CORRECT {tray.name} hen {age.set_at}"
    :move(tray, to) => "MOVED {tray.name} {to.name}"
    :candle_all_eggs(tray) => "CANDLED {tray.name} 7 9"
    :hatch(tray) => "HATCHED {tray.name} 9"
    :discard(tray) => "DISCARD {tray.name}"
    :add_hatcher => "HATCHER h2 1"
    :clean_hatcher => "CLEANED h1"
  }
}

// Returns the alerts for the trays that have no place and whose lockdowns have come.
fn alerts_due(bench: Bench) -> List<Text> {
  bench.state.floor.trays.filter_map((name, tray) => {
    lockdown = tray.setting.lockdown()
    if tray.stage is :ordered(_) | :hatching or lockdown > bench.now { return none }
    "ALERT no_hatcher tray={name} lot=a setter={tray.machine} lockdown={minutes.format(lockdown)}"
  })
}

// The bench gets the same requests, and has no disk and no timer.
test "alerts go by every change that was confirmed before the disk failed" (
  first: Change,
  rest: List<Change>,
) {
  setup: List<Text> = ["SETTER s1 9", "SETTER s2 9", "HATCHER h1 1"]
    + [Change.set(:t1, :oldest), :set(:t2, :overdue), :set(:t3, :due_next)].map(
      set => set.request()
    )
  requests = ([first] + rest).map(change => change.request())
  with_server(() => {
    var bench = Bench { now: morning }
    for request in setup { expect send("ann", request) == bench.send(request) }
    wait(1s)
    expect send_as_disk_fails(requests) == requests.map(request => bench.send(request))
    expect alerts_for_new_watcher("bo") == alerts_due(bench).sorted()

    move_clock(1m)
    bench.now += 1
    wait(8s)
    expect alerts_for_new_watcher("cy") == alerts_due(bench).sorted()
  })
}

// ## A slow disk

// From now on, each sync takes that long, and another worker keeps the disk busy.
fn keep_disk_busy(sync_time: Duration, request: Str) {
  sign_in("busy")
  set_disk_fault(:slow(sync_time))
  _ = write_bytes("busy", "{request}\n".repeat(300), 10ms)
}

test "a tray that gets a hatcher isn't reported, even if the disk takes a few seconds to save that" {
  with_server(() => {
    accept(["SETTER s1 8", "HATCHER h1 8", "SET t1 a hen 9 2027-02-11T09:01:00Z s1"])
    watch_as("watcher")
    set_disk_fault(:slow(3s))
    expect write_bytes("watcher", "", 2m).bytes().is_empty()
    expect send("ann", "MACHINE s1") == "OK 1\nt1 ordered s1 h1"
  })
}

test "a tray isn't reported if a hatcher that was added just before its lockdown is soon saved" {
  with_server(() => {
    accept(["SETTER s1 48", "SET t1 a hen 150 2027-02-11T09:01:00Z s1"])
    watch_as("bo")
    wait_until(at("09:00:59"))
    set_disk_fault(:slow(1.5s))
    accept(["HATCHER h1 8"])
    expect receive_until("bo", at("09:01:20")) == ""
  })
}

test "a late registration is reported as it's confirmed, while syncs are slow and another reports" {
  with_server(() => {
    accept(["SETTER s1 48"])
    watch_as("bo")
    sign_in("turner")
    set_disk_fault(:slow(20s))
    _ = write_bytes("turner", "TURNED s1\n".repeat(20), 10ms)
    expect write_bytes("ann", "SET t1 a hen 150 2027-02-11T08:00:00Z s1\n", 1m).bytes() == "OK\n"
    expect receive("bo") == alert_for("t1", "2027-03-01T08:00:00Z")
  })
}

test "a tray with a free hatcher isn't reported while syncs take two seconds and another reports" {
  with_server(() => {
    accept(["SETTER s1 48", "HATCHER h1 8", "SET t1 a hen 150 2027-02-11T09:01:00Z s1"])
    watch_as("bo")
    wait_until(at("09:00:30") + each(0s, 1s, 2s, 3s))
    keep_disk_busy(2s, "TURNED s1")
    expect receive_until("bo", at("09:02:00")) == ""
    expect send("ann", "TRAY t1").contains(" stage=ordered ")
  })
}

test "on a busy disk, a tray that's too far from a hatcher's lot is reported, and one that fits isn't" {
  with_server(() => {
    accept(["SETTER s1 48", "HATCHER h1 8", "SET t0 a hen 150 2027-02-11T08:00:00Z s1"])
    accept(["MOVED t0 h1", "SET t1 a hen 150 2027-02-11T09:01:00Z s1"])
    accept(["SET q1 a quail 150 2027-02-15T09:01:00Z s1"])
    watch_as("bo")
    wait_until(at("09:00:30"))
    keep_disk_busy(2s, "TURNED s1")
    expect receive_until("bo", at("09:00:59.9")) == ""
    expect receive_until("bo", at("09:01:06")) == alert_for("q1", "2027-03-01T09:01:00Z") + "\n"
    expect receive_until("bo", at("09:02:00")) == ""
    expect send("ann", "TRAY t1").contains(" stage=ordered machine=s1 to=h1 ")
  })
}

type SyncTenths = Int where 1 <= it <= 250
type StartTenths = Int where 300 <= it <= 500

// Two trays fall due at 09:01, and there are places for none, one or both. A report begins their
// lockdowns, but one that's refused only keeps the disk busy.
test "however slow the disk, a tray with a place gets five seconds, and one with none doesn't wait" (
  sync_tenths: SyncTenths,
  start_tenths: StartTenths,
  first_has_place: Bool,
  both_have_places: Bool,
  is_refused: Bool,
) {
  places = if both_have_places { 2 } else if first_has_place { 1 } else { 0 }
  sync_time = 100ms * sync_tenths
  with_server(() => {
    accept(["SETTER s1 48"])
    for i in 0..2 { accept(["SET t{i} a hen 150 2027-02-11T09:01:00Z s1"]) }
    if places > 0 { accept(["HATCHER h1 {places}"]) }
    watch_as("bo")
    wait_until(at("09:00:00") + 100ms * start_tenths)
    keep_disk_busy(sync_time, if is_refused { "TURNED s9" } else { "TURNED s1" })

    alerts = [0, 1].map(i => alert_for("t{i}", "2027-03-01T09:01:00Z") + "\n")
    (placed, unplaced) = (alerts[..places].join(""), alerts[places..].join(""))
    expect receive_until("bo", at("09:00:59.7")) == ""
    var sent = receive_until("bo", at("09:01:01.2"))

    // One sync has spanned the last ten seconds.
    is_long_held_up = start_tenths + sync_tenths > 600
    if is_long_held_up { expect sent == unplaced }
    sent.add(receive_until("bo", at("09:01:04.7")))
    expect sent == "" or sent == unplaced

    // An order waits for the sync that's under way, and then for its own.
    sent.add(receive_until("bo", at("09:01:06.2")))
    if sync_time * 2 < 5s { expect sent == unplaced }
    if sync_time > 6.2s {
      expect sent == unplaced + placed or sent == placed + unplaced
    }

    expect sent.contains(unplaced)
    if sync_time * 2 < 5s { expect receive_until("bo", at("09:01:20")) == "" }
  })
}
