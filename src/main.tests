// These tests run the real main on a simulated network, disk and clock.
import tasks
import time
import server/scenarios {
  checkpoint, close, day, kill, move_clock, power_loss, send_sigterm, set_disk_fault, start, wait,
  write_bytes, write_bytes_until,
}
import ./helpers { Bench, march_1 }
import ./minutes

with scenarios

const token = "0123456789abcdef0123456789abcdef"

// Starts the server, with the connection "ann" signed in.
fn with_server(scene: fn()) {
  scenarios.run(main, settings: ["--listen", "127.0.0.1:8090", "STAFF=crew:{token}"], () => {
    sign_in("ann")
    scene()
  })
}

fn sign_in(connection: Str) { expect send(connection, "HELLO {token}") == "OK crew" }

fn start_again() {
  start([])
  close("ann")
  sign_in("ann")
}

// Sends a request on the named connection, which stays open. Returns the reply, which is empty if
// there wasn't one.
fn send(connection: Str, request: Str) -> Text {
  write_bytes(connection, "{request}\n", 10s).bytes().utf8_lossy().trim_end()
}

// Returns what arrives within two seconds.
fn receive(connection: Str) -> Text {
  write_bytes(connection, "", 2s).bytes().utf8_lossy().trim_end()
}

// Signs a worker in, and leaves it waiting for a task.
fn join_line(worker: Str, kind: Str) {
  sign_in(worker)
  expect write_bytes(worker, "NEXT {kind} 3600\n", 100ms).bytes().is_empty()
}

fn accept(requests: [Str]) {
  for request in requests { expect (request, send("ann", request)) == (request, "OK") }
}

test "machines survive a power failure and a shutdown" {
  with_server(() => {
    expect send("ann", "SETTER s1 8") == "OK"
    expect send("ann", "HATCHER s1 4") == "ERR name_taken"
    power_loss()
    start_again()
    expect send("ann", "HATCHER h1 4") == "OK"
    send_sigterm()
    start_again()
    expect send("ann", "MACHINES") == "OK 2\ns1 setter 0/8\nh1 hatcher 0/4"
  })
}

test "bad arguments are refused, and a line that isn't a request closes the connection" {
  with_server(() => {
    expect send("ann", "SETTER s1 0") == "ERR bad_arguments"
    reply = write_bytes("ann", "EHLO\nSETTER s1 8\n", 1s)
    expect reply.bytes() == "ERR unknown_command\n" and reply.is_closed()
    expect send("bo", "x".repeat(600)) == "ERR line_too_long"
    sign_in("cy")
    expect send("cy", "MACHINES") == "OK 0"
  })
}

test "a change that can't be saved isn't made" {
  with_server(() => {
    set_disk_fault(:full)
    expect send("ann", "SETTER s1 8") == "ERR try_later"
    expect send("ann", "MACHINES") == "OK 0"
  })
}

test "a change whose sync fails is in doubt, and sending it again registers the tray once" {
  with_server(() => {
    accept(["SETTER s1 8"])
    set_disk_fault(:error)
    expect send("ann", "SET t1 a hen 9 now s1") == "ERR maybe_saved"
    set_disk_fault(:ok)
    kill()
    start_again()
    expect ["OK", "ERR name_taken"].has(send("ann", "SET t1 a hen 9 now s1"))
    expect send("ann", "MACHINE s1") == "OK 1\nt1 incubating"
  })
}

test "nothing is run for a client that hasn't signed in" {
  with_server(() => {
    for (first, refusal) in [("MACHINES", "sign_in_first"), ("HELLO guess", "bad_token")] {
      reply = write_bytes(refusal, "{first}\nSETTER s1 8\n", 1s)
      expect reply.bytes() == "ERR {refusal}\n" and reply.is_closed()
    }

    expect send("ann", "MACHINES") == "OK 0"
  })
}

test "a guess that's close to a token is told no more than any other, and no token is logged" {
  guess = each<Text>(token[..31], token[..31] + "0", token + "0", token.upper_ascii(), "crew")
  with_server(() => {
    since = checkpoint()
    accept(["SETTER s1 8", "SET t1 a hen 9 {lockdown_ago} s1"])
    reply = write_bytes("stranger", "HELLO {guess}\nWATCH\n", 1s)
    expect reply.bytes() == "ERR bad_token\n" and reply.is_closed()

    sign_in("bo")
    expect send("bo", "HELLO {token}") == "ERR unknown_command"
    expect send("cy", "HELO {token}") == "ERR sign_in_first"
    expect not since.was_logged(token[..31])
  })
}

test "a lockdown is acted on with nobody asking, even one that fell due while the server was down" {
  with_server(() => {
    accept(["SETTER s1 8", "HATCHER h1 8", "SET t1 a quail 9 now s1", "SET t2 a hen 9 now s1"])
    move_clock(day * 14)
    wait(2s)
    expect send("ann", "MACHINE s1") == "OK 2\nt1 ordered s1 h1\nt2 incubating"

    kill()
    move_clock(day * 4)
    start_again()
    expect send("ann", "MACHINE s1") == "OK 2\nt1 ordered s1 h1\nt2 ordered s1 h1"
  })
}

// ## Waiting for tasks

// A scene begins just after 09:00 on 1 March, so a hen's tray that was set then is due to be moved.
const lockdown_ago = "2027-02-11T09:00:00Z"

test "workers who wait are served in turn, and one who has left is passed over" {
  with_server(() => {
    accept(["SETTER s1 8", "HATCHER h1 8"])
    for worker in ["gone", "first", "second"] { join_line(worker, "move") }
    close("gone")

    accept(["SET t1 a hen 9 {lockdown_ago} s1"])
    expect receive("first") == "OK move tray=t1 from=s1 to=h1 until=2027-03-01T09:15:00Z"
    expect receive("second") == ""
    accept(["SET t2 a hen 9 {lockdown_ago} s1"])
    expect receive("second") == "OK move tray=t2 from=s1 to=h1 until=2027-03-01T09:15:00Z"
  })
}

test "a waiting worker gets a task when the clock makes it due, or when another's runs out" {
  with_server(() => {
    accept(["SETTER s1 8", "SET t1 a hen 9 now s1"])
    join_line("candler", "candle")
    join_line("first", "any")
    join_line("second", "turn")
    move_clock(1h)
    expect receive("first") == "OK turn setter=s1 trays=t1 until=2027-03-01T10:15:00Z"
    expect receive("second") == ""
    move_clock(15m)
    expect receive("second") == "OK turn setter=s1 trays=t1 until=2027-03-01T10:30:00Z"
    expect receive("candler") == ""
  })
}

test "workers wait in line to pull a hatch" {
  with_server(() => {
    accept(["SETTER s1 8", "HATCHER h1 8", "SET t1 a hen 9 2027-02-08T09:30:00Z s1", "MOVED t1 h1"])
    for worker in ["first", "second"] { join_line(worker, "hatch") }
    move_clock(29m)
    expect receive("first") == ""
    move_clock(1m)
    expect receive("first") == "OK hatch tray=t1 machine=h1 until=2027-03-01T09:45:00Z"
    expect receive("second") == ""
  })
}

test "a worker who takes any task gets moves, then turns, then candlings" {
  with_server(() => {
    accept(["SETTER s1 8", "HATCHER h1 8", "SET young a hen 9 2027-02-20T00:00:00Z s1"])
    accept(["SET due b hen 9 {lockdown_ago} s1"])
    for reply in ["move tray=due ", "turn setter=s1 trays=young ", "candle tray=young ", "none"] {
      expect send("ann", "NEXT any").starts_with("OK {reply}")
    }
  })
}

test "a wait holds back no earlier reply, and ends when its time is up or the server stops" {
  with_server(() => {
    expect send("ann", "NEXT any 3601") == "ERR bad_arguments"
    expect send("ann", "SETTER s1 8\nNEXT any 3") == "OK"
    expect receive("ann") == ""
    expect receive("ann") == "OK none"

    join_line("bo", "any")
    since = checkpoint()
    send_sigterm()
    expect since.exit_codes() == [0] and receive("bo") == "OK none"
  })
}

test "a shutdown answers the requests for tasks that have arrived" {
  with_server(() => {
    accept(["SETTER s1 8", "SET t1 a hen 9 2027-02-20T00:00:00Z s1"])
    expect write_bytes("ann", "NEXT move 3600\nNEXT turn 3600\nNEXT turn 3600\n", 1s)
      .bytes()
      .is_empty()
    since = checkpoint()
    send_sigterm()
    expect since.exit_codes() == [0]
    expect receive("ann")
      == "OK none\nOK turn setter=s1 trays=t1 until=2027-03-01T09:15:00Z\nOK none"
  })
}

test "workers who ask at once never get the same task" {
  with_server(() => {
    accept(["SETTER s1 8", "HATCHER h1 8"])
    accept(["SET t1 a hen 9 {lockdown_ago} s1", "SET t2 a hen 9 {lockdown_ago} s1"])
    for i in 0..3 { sign_in("worker-{i}") }
    replies = simulate(only: [], () => tasks.map_index(3, i => send("worker-{i}", "NEXT any 1")))
    expect replies.sorted() == [
      "OK move tray=t1 from=s1 to=h1 until=2027-03-01T09:15:00Z",
      "OK move tray=t2 from=s1 to=h1 until=2027-03-01T09:15:00Z",
      "OK none",
    ]
  })
}

test "a worker who loses one task to another is given the next kind" {
  with_server(() => {
    accept(["SETTER s1 8", "HATCHER h1 8", "SET young a hen 9 2027-02-20T00:00:00Z s1"])
    accept(["SET due b hen 9 {lockdown_ago} s1"])
    for i in 0..3 { sign_in("worker-{i}") }
    replies = simulate(only: [], () => tasks.map_index(3, i => send("worker-{i}", "NEXT any")))
    expect replies.map(reply => "{reply.words().list()[1]}").sorted() == ["candle", "move", "turn"]
  })
}

test "however workers ask at once, nobody is told there's no task while one of theirs is free" {
  kinds = ["move", "turn", "candle"]
  wanted = [each("any", "move", "turn"), each("any", "turn", "candle"), each("any", "candle")]
  (seconds, is_disk_slow) = (each(0, 1), each(false, true))
  with_server(() => {
    // One task of each kind is due.
    accept(["SETTER s1 8", "HATCHER h1 8", "SET young a hen 9 2027-02-20T00:00:00Z s1"])
    accept(["SET due b hen 9 {lockdown_ago} s1"])
    for i in 0..3 { sign_in("worker-{i}") }
    if is_disk_slow { set_disk_fault(:slow(3s)) }
    replies = tasks.map_index(3, i => {
      write_bytes("worker-{i}", "NEXT {wanted[i]} {seconds}\n", 1m).bytes().utf8_lossy()
    })

    given: List<Text> = replies.map(reply => "{reply.words().list()[1]}")
    for kind in kinds { expect given.count(each => each == kind) <= 1 }
    for i in 0..3 {
      suitable = kinds.filter(kind => wanted[i] == "any" or wanted[i] == kind)
      if replies[i] == "OK none\n" {
        expect suitable.all(kind => given.has(kind))
      } else {
        expect suitable.has(given[i])
      }
    }
  })
}

test "a worker who has waited into a tray's last quarter of an hour isn't told to turn it" {
  with_server(() => {
    accept(["SETTER s1 8", "SET hen a hen 9 2027-02-11T10:14:00Z s1"])
    accept(["SET duck b duck 9 2027-02-11T10:14:00Z s1", "TURNED s1"])
    move_clock(30m)
    join_line("turner", "turn")
    move_clock(30m)
    expect receive("turner") == "OK turn setter=s1 trays=duck until=2027-03-01T10:15:00Z"
  })
}

test "a turning task that the disk holds up past the tray's lockdown isn't sent" {
  with_server(() => {
    accept(["SETTER s1 8", "SET t1 a hen 9 2027-02-11T09:15:00Z s1"])
    set_disk_fault(:slow(16m))
    expect write_bytes("ann", "NEXT turn\n", 20m).bytes() == "ERR try_later\n"
  })
}

test "whatever holds up its reply, a task reaches its worker before it runs out, or not at all" {
  (kind, set_at) = each(
    ("move", lockdown_ago),
    ("turn", "2027-02-11T09:15:00Z"),
    ("candle", "2027-02-11T09:15:00Z"),
  )
  (fault, leap, is_in_time) = each<(scenarios.DiskFault, Duration, Bool)>(
    (:slow(8m), 0s, true),
    (:slow(15m), 0s, false),
    (:slow(5s), 14m, true),
    (:slow(5s), 15m, false),
    (:slow(5s), day, false),
  )
  next_request = each("", "TURNED s1\n")
  with_server(() => {
    accept(["SETTER s1 8", "HATCHER h1 8", "SET t1 a hen 9 {set_at} s1"])
    set_disk_fault(fault)
    expect write_bytes("ann", "NEXT {kind}\n{next_request}", 1s).bytes().is_empty()
    move_clock(leap)
    reply = write_bytes("ann", "", 1h).bytes().utf8_lossy().lines()[0]
    if is_in_time {
      expect reply.starts_with("OK {kind} ") and reply.ends_with(" until=2027-03-01T09:15:00Z")
      expect now() < at("09:15:00")
    } else {
      expect reply == "ERR try_later"
    }
  })
}

test "a task that can't be saved is refused, and is handed out once there's room" {
  with_server(() => {
    accept(["SETTER s1 8", "HATCHER h1 8", "SET t1 a hen 9 {lockdown_ago} s1"])
    set_disk_fault(:full)
    expect send("ann", "NEXT move") == "ERR try_later"
    set_disk_fault(:ok)
    wait(1m)
    expect send("ann", "NEXT move") == "OK move tray=t1 from=s1 to=h1 until=2027-03-01T09:16:00Z"
  })
}

// ## Alerts

fn alert_for(tray: Str, lockdown: Str) -> Text {
  "ALERT no_hatcher tray={tray} lot=a setter=s1 lockdown={lockdown}"
}

test "a tray that falls due with no hatcher free is reported at once, and only once" {
  with_server(() => {
    accept(["SETTER s1 8", "HATCHER h1 1"])
    for tray in ["t1", "t2"] { accept(["SET {tray} a hen 9 2027-02-11T09:01:00Z s1"]) }
    since = checkpoint()
    expect send("ann", "WATCH") == "OK"
    wait(50s)
    expect receive("ann") == ""

    pushed = write_bytes("ann", "", 10s).bytes().utf8_lossy()
    expect pushed == alert_for("t2", "2027-03-01T09:01:00Z") + "\n"
    expect at("09:01:00") <= now() < at("09:01:01.2")
    expect since.was_logged("tray=t2") and not since.was_logged("tray=t1")

    wait(2h)
    expect receive("ann") == ""
    accept(["DISCARD t1"])
    expect send("ann", "NEXT move").starts_with("OK move tray=t2 from=s1 to=h1 ")
  })
}

test "each watcher gets each alert once, while earlier alerts stand and after they're dropped" {
  with_server(() => {
    accept(["SETTER s1 8"])
    watchers = ["first", "second"]
    for watcher in watchers { watch_as(watcher) }

    for tray in ["t1", "t2", "t3"] {
      if tray == "t3" { accept(["DISCARD t1"]) }
      accept(["SET {tray} a hen 9 {lockdown_ago} s1"])
      for watcher in watchers {
        expect receive(watcher) == alert_for(tray, "2027-03-01T09:00:00Z")
      }
    }
  })
}

test "a tray that a wrong clock stranded is turned again, and reported again at its real lockdown" {
  with_server(() => {
    accept(["SETTER s7 8", "SET t1 lot-7 hen 9 now s7"])
    watch_as("watcher")
    alert = "ALERT no_hatcher tray=t1 lot=lot-7 setter=s7 lockdown=2027-03-19T09:00:00Z"
    move_clock(day * 365)
    expect receive("watcher") == alert

    move_clock(day * -364)
    sign_in("bo")
    expect send("bo", "NEXT any 5") == "OK turn setter=s7 trays=t1 until=2027-03-02T09:15:00Z"
    expect receive("watcher") == ""
    move_clock(day * 17)
    expect receive("watcher") == alert
  })
}

test "a silent connection is closed after an hour, once it has stopped watching" {
  with_server(() => {
    accept(["WATCH", "SETTER s1 8"])
    wait(59m)
    expect not write_bytes("ann", "", 1s).is_closed()
    wait(1m)
    expect write_bytes("ann", "", 1s).is_closed()
  })
}

test "a new watcher gets the alerts that still stand, even after a restart" {
  with_server(() => {
    accept(["SETTER s1 8", "SET t1 a hen 9 {lockdown_ago} s1", "SET t2 a hen 9 {lockdown_ago} s1"])
    accept(["HATCHER h1 1"])
    if each(false, true) {
      kill()
      start_again()
    }

    expect send("ann", "WATCH") == "OK\n" + alert_for("t2", "2027-03-01T09:00:00Z")
  })
}

test "a new watcher is sent no alert for a tray that has just hatched in its setter" {
  with_server(() => {
    accept(["SETTER s1 48", "SET t1 a hen 150 2027-02-08T09:02:00Z s1"])
    move_clock(2m)
    wait(2s)
    expect write_bytes("ann", "HATCHED t1 120\nWATCH\n", 1s).bytes() == "OK\nOK\n"
    expect receive("ann") == ""
  })
}

test "however workers end trays at once, each is then sent the alerts that stand, and not its own" {
  (verb, count) = each(("HATCHED", " 9"), ("DISCARD", ""))
  is_disk_slow = each(false, true)
  with_server(() => {
    accept(["SETTER s1 8", "SET left a hen 9 {lockdown_ago} s1"])
    for i in 0..3 {
      accept(["SET t{i} a hen 9 2027-02-08T09:01:00Z s1"])
      sign_in("worker-{i}")
    }

    move_clock(1m)
    if is_disk_slow { set_disk_fault(:slow(300ms)) }
    replies = simulate(only: [], () => tasks.map_index(3, i => {
      // The turns stagger the endings, so that the timer reads the schedule among them.
      var reply = send("worker-{i}", "TURNED s1\n".repeat(i) + "{verb} t{i}{count}\nWATCH")
      for _ in 0..4 { reply.add(receive("worker-{i}")) }
      reply
    }))

    for i, reply in replies {
      expect reply.count("OK") == i + 2
      expect reply.count("tray=left") == 1 and not reply.contains("tray=t{i}")
    }
  })
}

test "a tray is reported if the disk is too full to order it, and ordered once there's room" {
  with_server(() => {
    accept(["SETTER s1 8", "HATCHER h1 8", "SET t1 a hen 9 now s1"])
    watch_as("watcher")
    set_disk_fault(:full)
    move_clock(day * 18)
    expect write_bytes("watcher", "", 10s).bytes() == alert_for("t1", "2027-03-19T09:00:00Z") + "\n"
    set_disk_fault(:ok)
    wait(1m)
    expect send("ann", "MACHINE s1") == "OK 1\nt1 ordered s1 h1"
  })
}

test "a tray that falls due with no hatcher free is reported while the disk's syncs are failing" {
  with_server(() => {
    accept(["SETTER s1 8", "SET t1 a hen 9 now s1"])
    watch_as("watcher")
    set_disk_fault(:error)
    move_clock(day * 18)
    expect write_bytes("watcher", "", 10s).bytes() == alert_for("t1", "2027-03-19T09:00:00Z") + "\n"
  })
}

test "while the disk is full, failing or slow, each tray that falls due is reported once, and no other" {
  fault = each<scenarios.DiskFault>(:full, :error, :slow(8s), :slow(20s), :slow(29s))
  (has_hatcher, is_report_unsaved) = (each(false, true), each(false, true))
  with_server(() => {
    accept(["SETTER s1 8", "SET later a duck 9 now s1"])
    accept(["SET t1 a hen 9 2027-02-11T09:01:00Z s1", "SET t2 a hen 9 2027-02-11T09:02:00Z s1"])
    if has_hatcher { accept(["HATCHER h1 8"]) }
    since = checkpoint()
    watch_as("watcher")

    set_disk_fault(fault)
    if is_report_unsaved {
      sign_in("bo")
      _ = write_bytes("bo", "TURNED s1\n", 100ms)
    }

    for (tray, lockdown) in [("t1", "09:01:00"), ("t2", "09:02:00")] {
      expect write_bytes("watcher", "", 70s).bytes()
        == alert_for(tray, "2027-03-01T{lockdown}Z") + "\n"
      expect at(lockdown) <= now() < at(lockdown) + 10s
      expect since.was_logged("tray={tray}")
    }

    set_disk_fault(:ok)
    expect write_bytes("watcher", "", 2m).bytes().is_empty()
    sign_in("cy")
    expect send("cy", "TRAY t2").contains(if has_hatcher { "=ordered " } else { "=stranded " })
  })
}

// Once a sync has taken 30 seconds, the engine's log makes another, and no task runs until that
// ends.
test "a tray that falls due while the disk hangs is reported as soon as it answers" {
  with_server(() => {
    accept(["SETTER s1 8", "SET t1 a hen 9 2027-02-11T09:05:00Z s1"])
    watch_as("watcher")
    sign_in("bo")
    hung_at = now()
    set_disk_fault(:slow(10m))
    expect send("bo", "TURNED s1") == ""
    expect write_bytes("watcher", "", 11m).bytes() == alert_for("t1", "2027-03-01T09:05:00Z") + "\n"
    expect now() < hung_at + 30s + 10m + 2s
  })
}

test "a tray that gets a hatcher isn't reported, even if the disk takes a few seconds to save that" {
  with_server(() => {
    accept(["SETTER s1 8", "HATCHER h1 8", "SET t1 a hen 9 2027-02-11T09:01:00Z s1"])
    watch_as("watcher")
    set_disk_fault(:slow(3s))
    expect write_bytes("watcher", "", 2m).bytes().is_empty()
    expect send("ann", "MACHINE s1") == "OK 1\nt1 ordered s1 h1"
  })
}

// ## Restarts

fn whole_schedule() -> List<Text> {
  requests = ["MACHINES", "MACHINE s1", "MACHINE h1"]
  requests.map(request => send("ann", request))
    + ["candled", "moved", "ordered", "stranded", "dropped"].map(tray => send("ann", "TRAY {tray}"))
}

test "the schedule comes back intact, with the turns that were made and the tasks that are held" {
  with_server(() => {
    accept(["SETTER s1 8", "HATCHER h1 2", "SET candled a hen 9 2027-02-20T00:00:00Z s1"])
    for tray in ["moved", "ordered", "stranded", "dropped"] {
      accept(["SET {tray} b hen 9 {lockdown_ago} s1"])
    }

    accept(["CANDLED candled 7 2", "MOVED moved h1", "DISCARD dropped", "TURNED s1"])
    expect send("ann", "NEXT any").starts_with("OK move tray=ordered ")
    before = whole_schedule()

    restart()
    expect whole_schedule() == before
    expect send("ann", "NEXT any") == "OK none"
    move_clock(1h)
    expect send("ann", "NEXT any").starts_with("OK move tray=ordered ")
    expect send("ann", "NEXT any").starts_with("OK turn setter=s1 trays=candled ")
  })
}

test "a candling report that's sent again after the next has fallen due counts once" {
  with_server(() => {
    accept(["SETTER s1 48", "SET t3 a hen 150 2027-02-15T09:01:00Z s1", "CANDLED t3 7 10"])
    move_clock(1m)
    expect send("ann", "CANDLED t3 7 10") == "ERR nothing_due"
    expect send("ann", "TRAY t3").contains(" eggs=140 candle=2027-03-01T09:01:00Z ")
  })
}

test "a candling report that's sent again after a restart counts once, and leaves the next due" {
  with_server(() => {
    accept(["SETTER s1 48", "SET t1 a hen 8 2027-02-15T09:01:00Z s1", "CANDLED t1 7 4"])
    restart(down_for: 1m)
    expect send("ann", "CANDLED t1 7 4") == "ERR nothing_due"
    expect send("ann", "TRAY t1").contains(" eggs=4 ")
    expect send("ann", "NEXT candle")
      == "OK candle tray=t1 setter=s1 day=14 until=2027-03-01T09:16:00Z"
    accept(["CANDLED t1 14 1"])
    expect send("ann", "TRAY t1").contains(" eggs=3 ")
  })
}

test "whatever fails as two workers report one candling, it counts once when it's sent again" {
  with_server(() => {
    accept(["SETTER s1 8", "SET t1 a hen 8 2027-02-15T09:01:00Z s1"])
    for i in 0..2 { sign_in("worker-{i}") }
    replies = simulate(() => tasks.map_index(2, i => send("worker-{i}", "CANDLED t1 7 4")))

    move_clock(1m)
    sign_in("bo")
    expect (replies + [send("bo", "CANDLED t1 7 4")]).count(reply => reply == "OK") <= 1
    expect send("bo", "TRAY t1").contains(" eggs=4 candle=2027-03-01T09:01:00Z ")
  })
}

test "whatever fails during a move, the tray is in exactly one machine, and a confirmed move is kept" {
  with_server(() => {
    accept(["SETTER s1 8", "HATCHER h1 8", "SET t1 a hen 9 {lockdown_ago} s1"])
    reply = simulate(() => send("ann", "MOVED t1 h1"))

    sign_in("bo")
    listing = send("bo", "MACHINES")
    was_saved = listing == "OK 2\ns1 setter 0/8\nh1 hatcher 1/8"
    was_dropped = send("bo", "MACHINE s1") == "OK 1\nt1 ordered s1 h1"
    expect send("bo", "TRAY t1").contains("stage=hatching machine=h1 ") == was_saved
    expect was_saved != was_dropped
    if reply == "OK" { expect was_saved }
    if reply == "ERR try_later" { expect was_dropped }
  })
}

test "whatever fails as workers ask at once, a task that one was given goes to nobody else" {
  with_server(() => {
    accept(["SETTER s1 8", "HATCHER h1 8", "SET t1 a hen 9 {lockdown_ago} s1"])
    for i in 0..2 { sign_in("worker-{i}") }
    replies = simulate(() => tasks.map_index(2, i => send("worker-{i}", "NEXT move")))

    sign_in("bo")
    expect (replies + [send("bo", "NEXT move")]).count(reply => reply.starts_with("OK move ")) <= 1
    move_clock(15m)
    expect send("bo", "NEXT move").starts_with("OK move tray=t1 from=s1 to=h1 ")
  })
}

test "whatever fails as a lockdown falls due, the tray is ordered and its move is handed out" {
  with_server(() => {
    accept(["SETTER s1 8", "HATCHER h1 8", "SET t1 a hen 9 now s1"])
    simulate(() => {
      move_clock(day * 18)
      wait(2s)
    })

    sign_in("bo")
    expect send("bo", "NEXT any 9").starts_with("OK move tray=t1 from=s1 to=h1 ")
  })
}

test "when lots too far apart are moved to one hatcher at once, only one gets in" {
  with_server(() => {
    accept(["SETTER s1 8", "HATCHER h1 8", "HATCHER h2 8", "HATCHER spare 8"])
    accept(["SET t0 a hen 9 {lockdown_ago} s1", "SET t1 b hen 9 2027-02-10T08:59:00Z s1"])
    expect send("ann", "MACHINE spare") == "OK 0"
    for i in 0..2 { sign_in("worker-{i}") }
    replies =
      simulate(only: [], () => tasks.map_index(2, i => send("worker-{i}", "MOVED t{i} spare")))
    expect replies.sorted() == ["ERR lots_too_far_apart", "OK"]
  })
}

// ## Dirty hatchers

// A hen's tray that was set then is due to hatch half an hour into the scene.
const nearly_hatched = "2027-02-08T09:30:00Z"

// Runs the test twice: with a shutdown, which leaves a snapshot, and with a power failure, which
// leaves only a log.
fn restart(down_for: Duration = 0s) {
  if each(true, false) { send_sigterm() } else { power_loss() }
  move_clock(down_for)
  start_again()
}

test "a hatch is pulled, and its hatcher's cleaning is held for two hours, even across a restart" {
  with_server(() => {
    accept(["SETTER s1 48", "HATCHER h1 2", "SET t1 a hen 150 {nearly_hatched} s1", "MOVED t1 h1"])
    move_clock(29m)
    expect send("ann", "NEXT hatch") == "OK none"
    move_clock(1m)
    expect send("ann", "NEXT hatch") == "OK hatch tray=t1 machine=h1 until=2027-03-01T09:45:00Z"
    expect send("ann", "NEXT hatch") == "OK none"
    accept(["HATCHED t1 120"])
    expect send("ann", "MACHINES") == "OK 2\ns1 setter 0/48\nh1 hatcher 0/2 dirty"
    expect send("ann", "NEXT any") == "OK clean hatcher=h1 until=2027-03-01T11:30:00Z"

    move_clock(119m)
    restart()
    expect send("ann", "NEXT clean") == "OK none"
    move_clock(1m)
    expect send("ann", "NEXT clean") == "OK clean hatcher=h1 until=2027-03-01T13:30:00Z"
    accept(["CLEANED h1"])
    expect send("ann", "MACHINES") == "OK 2\ns1 setter 0/48\nh1 hatcher 0/2"
    expect send("ann", "CLEANED h1") == "ERR nothing_due"
  })
}

test "workers wait in line to clean a hatcher, until its last tray has left" {
  with_server(() => {
    accept(["SETTER s1 8", "HATCHER h1 8"])
    for tray in ["t1", "t2"] {
      accept(["SET {tray} a hen 9 {lockdown_ago} s1", "MOVED {tray} h1"])
    }

    for worker in ["first", "second"] { join_line(worker, "clean") }
    accept(["HATCHED t1 9"])
    expect receive("first") == ""
    accept(["HATCHED t2 9"])
    expect receive("first") == "OK clean hatcher=h1 until=2027-03-01T11:00:00Z"
    expect receive("second") == ""
  })
}

test "only a hatcher can be reported as cleaned" {
  with_server(() => {
    accept(["SETTER s1 48"])
    expect send("ann", "CLEANED h9") == "ERR no_such_machine"
    expect send("ann", "CLEANED s1") == "ERR not_a_hatcher"
  })
}

// Leaves a turn, a hatch, a cleaning and a candling due, at 09:01.
fn begin_busy_minute() {
  accept([
    "SETTER s1 48",
    "HATCHER h1 1",
    "SET t1 a hen 150 2027-02-08T09:01:00Z s1",
    "MOVED t1 h1",
  ])
  accept(["HATCHED t1 120", "SET t2 a hen 150 2027-02-08T09:01:00Z s1"])
  accept(["SET t3 b hen 150 2027-02-22T09:00:00Z s1"])
  move_clock(1m)
}

const busy_minute_replies: List<Text> = [
  "OK turn setter=s1 trays=t3 until=2027-03-01T09:16:00Z",
  "OK hatch tray=t2 machine=s1 until=2027-03-01T09:16:00Z",
  "OK clean hatcher=h1 until=2027-03-01T11:01:00Z",
  "OK candle tray=t3 setter=s1 day=7 until=2027-03-01T09:16:00Z",
  "OK none",
]

test "a worker who takes any task gets hatches and then cleanings, between turns and candlings" {
  with_server(() => {
    begin_busy_minute()
    for reply in busy_minute_replies { expect send("ann", "NEXT any") == reply }
  })
}

test "workers who ask at once never get the same hatch or cleaning" {
  with_server(() => {
    begin_busy_minute()
    for i in 0..5 { sign_in("worker-{i}") }
    replies = simulate(only: [], () => tasks.map_index(5, i => send("worker-{i}", "NEXT any")))
    expect replies.sorted() == busy_minute_replies.sorted()
  })
}

test "a hatcher is still dirty after a restart, and a waiting worker gets a move once it's cleaned" {
  with_server(() => {
    accept(["SETTER s1 48", "HATCHER h1 2", "SET t1 a hen 150 {nearly_hatched} s1", "MOVED t1 h1"])
    accept(["SET t2 b hen 150 {lockdown_ago} s1", "HATCHED t1 120"])
    restart()
    expect send("ann", "TRAY t2").contains(" stage=stranded ")
    expect send("ann", "MOVED t2 h1") == "ERR needs_cleaning"
    expect send("ann", "REMOVE h1") == "ERR needs_cleaning"

    join_line("bo", "move")
    accept(["CLEANED h1"])
    expect receive("bo") == "OK move tray=t2 from=s1 to=h1 until=2027-03-01T09:15:00Z"
  })
}

test "whatever fails as one worker pulls a hatch and another moves a tray in, no place is kept" {
  with_server(() => {
    accept(["SETTER s1 8", "HATCHER h1 8", "SET t1 a hen 9 {nearly_hatched} s1", "MOVED t1 h1"])
    accept(["SET t2 a hen 9 {nearly_hatched} s1"])
    requests = ["HATCHED t1 9", "MOVED t2 h1"]
    for i in 0..2 { sign_in("worker-{i}") }
    replies = simulate(() => tasks.map_index(2, i => send("worker-{i}", requests[i])))

    sign_in("bo")
    was_pulled = send("bo", "TRAY t1").contains(" stage=hatched ")
    tray = send("bo", "TRAY t2")
    expect send("bo", "MACHINES").ends_with(" dirty") == was_pulled
    expect tray.contains(" stage=hatching ")
      or tray.contains(if was_pulled { " stage=stranded " } else { " stage=ordered " })
    if replies[0] == "OK" { expect was_pulled }
    if replies[1] == "OK" { expect tray.contains(" stage=hatching ") }
    if replies[1] == "ERR needs_cleaning" { expect tray.contains(" stage=stranded ") }
  })
}

// t1 and t2 are in h1, and t3 is ordered to it.
fn fill_hatcher() {
  accept(["SETTER s1 48", "HATCHER h1 3"])
  for tray in ["t1", "t2"] { accept(["SET {tray} a hen 150 {nearly_hatched} s1"]) }
  accept(["SET t3 a hen 150 2027-02-09T09:00:00Z s1", "MOVED t1 h1", "MOVED t2 h1"])
}

// Signs a watcher in, while no alert stands.
fn watch_as(watcher: Str) { expect alerts_for_new_watcher(watcher) == [] }

test "a tray that loses its place is reported, and its move stays held when it gets another" {
  with_server(() => {
    fill_hatcher()
    watch_as("bo")
    expect send("ann", "NEXT move") == "OK move tray=t3 from=s1 to=h1 until=2027-03-01T09:15:00Z"
    accept(["HATCHED t1 120"])
    expect receive("bo") == alert_for("t3", "2027-02-27T09:00:00Z")
    expect send("ann", "MACHINES") == "OK 2\ns1 setter 1/48\nh1 hatcher 1/3 dirty"
    expect send("ann", "MOVED t3 h1") == "ERR needs_cleaning"
    expect send("ann", "MOVED t2 h1") == "OK"
    expect send("ann", "NEXT clean") == "OK none"
    expect send("ann", "CLEANED h1") == "ERR machine_in_use"

    accept(["HATCHER h2 3"])
    expect send("ann", "MACHINE s1") == "OK 1\nt3 ordered s1 h2"
    expect send("ann", "NEXT move") == "OK none"
    move_clock(15m)
    expect send("ann", "NEXT move") == "OK move tray=t3 from=s1 to=h2 until=2027-03-01T09:30:00Z"
    expect receive("bo") == ""
  })
}

test "a tray that loses its place isn't reported if another hatcher can take it" {
  with_server(() => {
    fill_hatcher()
    watch_as("bo")
    accept(["HATCHER h2 3", "HATCHED t1 120"])
    expect receive("bo") == ""
  })
}

test "a stranded tray is reported again if it loses a place, however briefly it had it" {
  with_server(() => {
    fill_hatcher()
    watch_as("bo")
    alert = alert_for("t3", "2027-02-27T09:00:00Z")
    accept(["HATCHED t1 120"])
    expect receive("bo") == alert

    requests = "HATCHER h2 3\nMOVED t2 h2\nHATCHED t2 120\n"
    expect write_bytes("ann", requests, 1s).bytes() == "OK\nOK\nOK\n"
    expect receive("bo") == alert
    expect write_bytes("bo", "", 1m).bytes().is_empty()
  })
}

test "a tray that loses its place is reported once, even if the disk fails straight afterwards" {
  lasting_fault = each<scenarios.DiskFault>(:full, :error, :slow(20s))
  with_server(() => {
    fill_hatcher()
    watch_as("bo")
    since = checkpoint()
    expect send_as_disk_fails(["HATCHED t1 120"]) == ["OK"]
    set_disk_fault(lasting_fault)

    alert = alert_for("t3", "2027-02-27T09:00:00Z")
    expect receive("bo") == alert and since.was_logged("tray=t3")
    wait(10s)
    expect alerts_for_new_watcher("cy") == [alert]
    set_disk_fault(:ok)
    expect write_bytes("bo", "", 2m).bytes().is_empty()
  })
}

test "however workers empty a hatcher at once, a tray that loses its place is reported once" {
  is_disk_slow = each(false, true)
  with_server(() => {
    fill_hatcher()
    watch_as("bo")
    for i in 1..=2 { sign_in("worker-{i}") }
    if is_disk_slow { set_disk_fault(:slow(300ms)) }
    _ = simulate(only: [], () => tasks.map([1, 2], i => {
      // The turns stagger the hatches, so that the timer reads the schedule among them.
      send("worker-{i}", "TURNED s1\n".repeat(i) + "HATCHED t{i} 120")
    }))

    wait(5s)
    expect receive("bo") == alert_for("t3", "2027-02-27T09:00:00Z")
  })
}

// ## Corrections

test "a correction survives a restart, and the candling that was reported stays reported" {
  with_server(() => {
    accept(["SETTER s1 48", "SET t1 a duck 150 2027-02-15T09:00:00Z s1", "CANDLED t1 7 10"])
    expect send("ann", "NEXT candle") == "OK none"
    for _ in 0..2 { accept(["CORRECT t1 hen 2027-02-15T09:00:00Z"]) }
    restart()
    expect send("ann", "TRAY t1")
      == "OK t1 lot=a species=hen set=2027-02-15T09:00:00Z stage=incubating machine=s1 eggs=140"
        + " candle=2027-03-01T09:00:00Z lockdown=2027-03-05T09:00:00Z hatch=2027-03-08T09:00:00Z"
    expect send("ann", "NEXT candle")
      == "OK candle tray=t1 setter=s1 day=14 until=2027-03-01T09:15:00Z"
  })
}

test "a waiting worker gets the hatch that a correction makes due" {
  with_server(() => {
    accept(["SETTER s1 48", "HATCHER h1 2"])
    for tray in ["t1", "t2"] { accept(["SET {tray} a hen 150 2027-02-08T12:00:00Z s1"]) }
    accept(["MOVED t1 h1", "MOVED t2 h1"])
    expect send("ann", "NEXT hatch") == "OK none"
    sign_in("bo")
    expect send("bo", "NEXT hatch 60") == ""
    accept(["CORRECT t2 hen 2027-02-08T09:00:00Z"])
    expect receive("bo") == "OK hatch tray=t2 machine=h1 until=2027-03-01T09:15:00Z"
  })
}

test "whatever fails as two trays in a hatcher are corrected apart at once, it never mixes lots" {
  with_server(() => {
    accept(["SETTER s1 8", "HATCHER h1 8"])
    for i in 0..2 {
      accept(["SET t{i} a hen 9 2027-02-10T00:00:00Z s1", "MOVED t{i} h1"])
      sign_in("worker-{i}")
    }

    times = ["2027-02-09T11:00:00Z", "2027-02-10T13:00:00Z"]
    replies =
      simulate(() => tasks.map_index(2, i => send("worker-{i}", "CORRECT t{i} hen {times[i]}")))

    sign_in("bo")
    was_saved = [0, 1].map(i => send("bo", "TRAY t{i}").contains(" set={times[i]} "))
    expect not (was_saved[0] and was_saved[1])
    for i, reply in replies {
      if reply == "OK" { expect was_saved[i] }
      if reply == "ERR try_later" { expect not was_saved[i] }
    }
  })
}

// Watches straight after the correction, before the timer's next round. Returns the alerts.
fn correct_and_watch(worker: Str, correction: Str) -> Text {
  sign_in(worker)
  reply = send(worker, "CORRECT {correction}\nWATCH") + "\n" + receive(worker)
  expect reply.starts_with("OK\nOK\n")
  reply.trim_prefix("OK\nOK\n").trim()
}

test "a correction raises a tray's alert, rewords it, and drops it" {
  with_server(() => {
    accept(["SETTER s1 48", "SET t1 a hen 150 2027-02-21T09:00:00Z s1"])
    watch_as("bo")
    accept(["CORRECT t1 hen 2027-02-11T09:00:00Z"])
    expect receive("bo") == alert_for("t1", "2027-03-01T09:00:00Z")
    expect send("ann", "NEXT any") == "OK none"

    expect correct_and_watch("cy", "t1 hen 2027-02-11T08:00:00Z")
      == alert_for("t1", "2027-03-01T08:00:00Z")
    expect correct_and_watch("di", "t1 hen 2027-02-21T09:00:00Z") == ""
    expect send("ann", "NEXT any") == "OK turn setter=s1 trays=t1 until=2027-03-01T09:15:00Z"
    expect receive("bo") == ""
  })
}

test "a stranded tray gives up its alert if a correction finds it a hatcher" {
  with_server(() => {
    fill_hatcher()
    accept(["DISCARD t3", "SET t4 a hen 9 {lockdown_ago} s1"])
    wait(2s)
    expect correct_and_watch("bo", "t4 hen {nearly_hatched}") == ""
    expect send("ann", "TRAY t4").contains(" stage=ordered ")
  })
}

test "a tray that a correction returns to incubation is reported again, however briefly that lasts" {
  with_server(() => {
    accept(["SETTER s1 48", "SET t1 a hen 150 {lockdown_ago} s1"])
    wait(2s)
    alert = alert_for("t1", "2027-03-01T09:00:00Z")
    expect alerts_for_new_watcher("bo") == [alert]
    requests = "CORRECT t1 duck {lockdown_ago}\nCORRECT t1 hen {lockdown_ago}\n"
    expect write_bytes("ann", requests, 1s).bytes() == "OK\nOK\n"
    expect receive("bo") == alert
  })
}

test "a tray that loses its place to a correction is reported once, with its own lockdown" {
  (tray, lockdown) = each(("t3", "2027-02-25T08:59:00Z"), ("t1", "2027-02-27T09:00:00Z"))
  with_server(() => {
    fill_hatcher()
    accept(["DISCARD t2"])
    watch_as("bo")
    alert = alert_for("t3", lockdown)
    expect correct_and_watch("cy", "{tray} hen 2027-02-07T08:59:00Z") == alert
    expect receive("bo") == alert
    expect write_bytes("bo", "", 1m).bytes().is_empty()
  })
}

test "alerts go by the corrected lockdown, even if the disk fails straight afterwards" {
  lasting_fault = each<scenarios.DiskFault>(:full, :error, :slow(20s))
  set_at = each("2027-02-21T09:00:00Z", "2027-02-11T09:01:00Z", lockdown_ago)
  with_server(() => {
    accept(["SETTER s1 48", "SET t1 a hen 150 {set_at} s1"])
    wait(2s)
    accept(["TURNED s1"])  // This sets off the timer, which then rests as the correction is saved.
    expect send_as_disk_fails(["CORRECT t1 hen 2027-02-11T09:02:00Z"]) == ["OK"]
    set_disk_fault(lasting_fault)

    watch_as("bo")
    expect write_bytes("bo", "", 3m).bytes() == alert_for("t1", "2027-03-01T09:02:00Z") + "\n"
    expect at("09:02:00") <= now() < at("09:02:10")
  })
}

test "whatever happens to a tray as it's corrected, a watcher is then sent the alert that it has" {
  (is_stranded, other) = each(
    (true, "CORRECT t3 hen 2027-02-09T01:00:00Z"),
    (true, "CORRECT t3 hen now"),
    (true, "DISCARD t3"),
    (false, "HATCHED t1 9"),
  )
  requests: List<Text> = ["CORRECT t3 hen 2027-02-09T00:00:00Z", other]
  is_disk_slow = each(false, true)
  with_server(() => {
    fill_hatcher()
    if is_stranded { accept(["HATCHED t1 9"]) }
    for worker in ["worker-0", "worker-1", "bo"] { sign_in(worker) }
    wait(2s)
    if is_disk_slow { set_disk_fault(:slow(300ms)) }
    sent = simulate(only: [], () => {
      _ = tasks.map_index(2, i => send("worker-{i}", requests[i]))
      send("bo", "WATCH") + "\n" + receive("bo")
    })

    tray = send("ann", "TRAY t3")
    lockdown = tray.cut_text("lockdown=").1?.cut(' ').0 else ""
    alert = if tray.contains(" stage=stranded ") { alert_for("t3", lockdown) } else { "" }
    expect sent.trim_prefix("OK").trim() == alert
  })
}

// ## Alerts straight after a change

// Sends the requests back to back, and has every later sync fail. A report follows at once, so the
// timer can't read the schedule again. Returns the replies to the requests.
fn send_as_disk_fails(requests: [Text]) -> List<Text> {
  set_disk_fault(:error_after(requests.size))
  lines = "{requests.join("\n")}\nTURNED s1\n"
  sent = write_bytes_until(
    "ann",
    lines,
    1m,
    so_far => so_far.bytes().count(c => c == '\n') >= requests.size,
  )
  sent.bytes().utf8_lossy().lines().map(line => "{line}")
}

test "trays are reported if the disk fails straight after their registrations are confirmed" {
  with_server(() => {
    accept(["SETTER s1 48"])
    watch_as("bo")
    expect send_as_disk_fails([
      "SET t2 a hen 150 2027-02-11T09:05:00Z s1",
      "SET t1 a hen 150 2027-02-11T08:00:00Z s1",
    ]) == ["OK", "OK"]
    expect receive("bo") == alert_for("t1", "2027-03-01T08:00:00Z")

    expect write_bytes("bo", "", 6m).bytes() == alert_for("t2", "2027-03-01T09:05:00Z") + "\n"
    expect at("09:05:00") <= now() < at("09:05:10")
    set_disk_fault(:ok)
    expect write_bytes("bo", "", 2m).bytes().is_empty()
  })
}

test "a late registration is reported as it's confirmed, while syncs are slow and another reports" {
  with_server(() => {
    accept(["SETTER s1 48"])
    watch_as("bo")
    sign_in("turner")
    set_disk_fault(:slow(20s))
    _ = write_bytes("turner", "TURNED s1\n".repeat(20), 10ms)
    expect write_bytes("ann", "SET t1 a hen 150 2027-02-11T08:00:00Z s1\n", 1m).bytes() == "OK\n"
    expect receive("bo") == alert_for("t1", "2027-03-01T08:00:00Z")
  })
}

test "a watch that begins as a stranded tray is given a place is sent no alert for it" {
  with_server(() => {
    accept(["SETTER s1 48", "SET t1 a hen 150 2027-02-11T08:00:00Z s1"])
    accept(["SET t2 a hen 150 2027-02-11T08:30:00Z s1"])
    wait(1s)
    expect send("ann", "HATCHER h1 1\nWATCH")
      == "OK\nOK\n" + alert_for("t2", "2027-03-01T08:30:00Z")
    expect send("ann", "DISCARD t1\nWATCH") == "OK\nOK"
    expect receive("ann") == ""
  })
}

test "it's sent none however the tray got its place, even if the disk fails straight afterwards" {
  (earlier, request) = each(
    ("MOVED t1 h1", "HATCHER h2 1"),
    ("HATCHED t1 9", "CLEANED h1"),
    ("MOVED t1 h1", "DISCARD t1"),
    ("MOVED t1 h1", "CORRECT t1 hen {lockdown_ago}"),
  )
  with_server(() => {
    accept(["SETTER s1 48", "HATCHER h1 2", "SET t1 a hen 9 {nearly_hatched} s1", "MOVED t1 h1"])
    accept([earlier, "SET t2 a hen 9 {lockdown_ago} s1"])
    expect alerts_for_new_watcher("bo") == [alert_for("t2", "2027-03-01T09:00:00Z")]
    expect send_as_disk_fails([request]) == ["OK"]
    watch_as("cy")
    expect write_bytes("cy", "", 20s).bytes().is_empty()
  })
}

// A hen's tray that was set then is far from its lockdown, a minute from it, just past it, or too
// far past it to share a hatcher with one of those.
table Age  | set_at: Str {
  young    | "2027-02-21T09:00:00Z"
  due_next | "2027-02-11T09:01:00Z"
  overdue  | "2027-02-11T08:00:00Z"
  oldest   | "2027-02-09T08:00:00Z"
}

type Label = t1 | t2 | t3 | t4
type Unit = s1 | s2 | h1 | h2

type Change =
  | set(Label, Age)
  | correct(Label, Age)
  | move(Label, Unit)
  | candle_all_eggs(Label)
  | hatch(Label)
  | discard(Label)
  | add_hatcher
  | clean_hatcher

fn Change.request(self) -> Text {
  match self {
    :set(tray, age) => "SET {tray.name} a hen 9 {age.set_at} s1"
    :correct(tray, age) => "CORRECT {tray.name} hen {age.set_at}"
    :move(tray, to) => "MOVED {tray.name} {to.name}"
    :candle_all_eggs(tray) => "CANDLED {tray.name} 7 9"
    :hatch(tray) => "HATCHED {tray.name} 9"
    :discard(tray) => "DISCARD {tray.name}"
    :add_hatcher => "HATCHER h2 1"
    :clean_hatcher => "CLEANED h1"
  }
}

// Returns the alerts for the trays that have no place and whose lockdowns have come.
fn alerts_due(bench: Bench) -> List<Text> {
  bench.state.floor.trays.filter_map((name, tray) => {
    lockdown = tray.setting.lockdown()
    if tray.stage is :ordered(_) | :hatching or lockdown > bench.now { return none }
    "ALERT no_hatcher tray={name} lot=a setter={tray.machine} lockdown={minutes.format(lockdown)}"
  })
}

// Signs a watcher in, and returns the alerts that it's sent at once, sorted.
fn alerts_for_new_watcher(watcher: Str) -> List<Text> {
  sign_in(watcher)
  lines: List<Text> = send(watcher, "WATCH").lines().map(line => "{line}")
  expect lines[0] == "OK"
  lines[1..].sorted()
}

// The bench gets the same requests, and has no disk and no timer.
test "alerts go by every change that was confirmed before the disk failed" (
  first: Change,
  rest: List<Change>,
) {
  setup: List<Text> = ["SETTER s1 9", "SETTER s2 9", "HATCHER h1 1"]
    + [Change.set(:t1, :oldest), :set(:t2, :overdue), :set(:t3, :due_next)].map(
      set => set.request()
    )
  requests = ([first] + rest).map(change => change.request())
  with_server(() => {
    var bench = Bench { now: march_1 + 9 * 60 }
    for request in setup { expect send("ann", request) == bench.send(request) }
    wait(1s)
    expect send_as_disk_fails(requests) == requests.map(request => bench.send(request))
    expect alerts_for_new_watcher("bo") == alerts_due(bench).sorted()

    move_clock(1m)
    bench.now += 1
    wait(8s)
    expect alerts_for_new_watcher("cy") == alerts_due(bench).sorted()
  })
}

test "they do after a restart too, if the disk fails as soon as the server is up" {
  with_server(() => {
    accept(["SETTER s1 48", "SET t1 a hen 150 2027-02-11T09:01:00Z s1"])
    send_sigterm()
    move_clock(1m)
    set_disk_fault(:slow(1s))  // The first tick is still being saved when the server has started.
    start_again()
    set_disk_fault(:error)
    expect send("ann", "TURNED s1") == "ERR maybe_saved"
    wait(8s)
    expect send("ann", "WATCH") == "OK\n" + alert_for("t1", "2027-03-01T09:01:00Z")
  })
}

// ## Hatchers with chicks in them

test "eggs aren't sent in among chicks, and go to a clean hatcher once those are pulled" {
  with_server(() => {
    accept(["SETTER s1 48", "HATCHER h1 8", "HATCHER h2 8"])
    accept([
      "SET q1 a quail 150 2027-02-15T09:00:00Z s1",
      "SET t1 b hen 150 2027-02-15T09:00:00Z s1",
    ])
    accept(["MOVED q1 h1"])
    watch_as("bo")
    move_clock(day * 4)
    wait(2s)
    expect send("ann", "TRAY t1").contains(" stage=ordered machine=s1 to=h1 ")
    expect send("ann", "NEXT move") == "OK none"
    expect send("ann", "NEXT any") == "OK hatch tray=q1 machine=h1 until=2027-03-05T09:15:00Z"
    accept(["HATCHED q1 100"])
    expect send("ann", "NEXT any") == "OK move tray=t1 from=s1 to=h2 until=2027-03-05T09:15:00Z"
    expect receive("bo") == ""
  })
}

// ## Trays that go back to a setter

test "a tray that went to a hatcher too soon goes back, and is never candled, even after a restart" {
  with_server(() => {
    accept(["SETTER s1 48", "HATCHER h1 1", "SET t1 a hen 150 {lockdown_ago} s1", "MOVED t1 h1"])
    accept(["SET t2 a hen 150 {lockdown_ago} s1", "CORRECT t1 duck {lockdown_ago}", "MOVED t1 s1"])
    expect send("ann", "NEXT any") == "OK move tray=t2 from=s1 to=h1 until=2027-03-01T09:15:00Z"
    expect send("ann", "NEXT any") == "OK turn setter=s1 trays=t1 until=2027-03-01T09:15:00Z"
    expect send("ann", "NEXT any") == "OK none"

    restart()
    expect send("ann", "TRAY t1")
      == "OK t1 lot=a species=duck set=2027-02-11T09:00:00Z stage=incubating machine=s1 eggs=150"
        + " lockdown=2027-03-08T09:00:00Z hatch=2027-03-11T09:00:00Z"
    expect send("ann", "CANDLED t1 7 5") == "ERR nothing_due"
    accept(["CORRECT t1 duck 2027-02-22T09:00:00Z"])
    expect send("ann", "NEXT candle") == "OK none"
  })
}

test "a tray that has gone back is reported at its lockdown, even if the disk failed as it went" {
  with_server(() => {
    accept(["SETTER s1 48", "HATCHER h1 1", "SET t1 a hen 150 {lockdown_ago} s1", "MOVED t1 h1"])
    accept(["SET t2 a hen 150 {lockdown_ago} s1", "CORRECT t1 duck {lockdown_ago}"])
    expect send_as_disk_fails(["MOVED t1 s1"]) == ["OK"]
    watch_as("bo")
    move_clock(day * 7)
    expect write_bytes("bo", "", 10s).bytes() == alert_for("t1", "2027-03-08T09:00:00Z") + "\n"
  })
}

// ## Lockdowns on a busy server

fn now() -> Moment { Moment.from_ms(checkpoint().at) }

// Returns that time of day on 1 March.
fn at(clock_time: Str) -> Moment {
  time.parse("2027-03-01T{clock_time}Z") else panic("it's a time of day")
}

fn wait_until(moment: Moment) { wait(moment - now()) }

// Returns all that arrives from now until then.
fn receive_until(connection: Str, moment: Moment) -> Text {
  write_bytes_until(connection, "", moment - now(), _ => false).bytes().utf8_lossy()
}

// From now on, each sync takes that long, and another worker keeps the disk busy.
fn keep_disk_busy(sync_time: Duration, request: Str) {
  sign_in("busy")
  set_disk_fault(:slow(sync_time))
  _ = write_bytes("busy", "{request}\n".repeat(300), 10ms)
}

test "a tray with a free hatcher isn't reported while syncs take two seconds and another reports" {
  with_server(() => {
    accept(["SETTER s1 48", "HATCHER h1 8", "SET t1 a hen 150 2027-02-11T09:01:00Z s1"])
    watch_as("bo")
    wait_until(at("09:00:30") + each(0s, 1s, 2s, 3s))
    keep_disk_busy(2s, "TURNED s1")
    expect receive_until("bo", at("09:02:00")) == ""
    expect send("ann", "TRAY t1").contains(" stage=ordered ")
  })
}

type SyncTenths = Int where 1 <= it <= 250
type StartTenths = Int where 300 <= it <= 500

// Two trays fall due at 09:01, and there are places for none, one or both. A report begins their
// lockdowns, but one that's refused only keeps the disk busy.
test "however slow the disk, a tray with a place gets five seconds, and one with none doesn't wait" (
  sync_tenths: SyncTenths,
  start_tenths: StartTenths,
  first_has_place: Bool,
  both_have_places: Bool,
  is_refused: Bool,
) {
  places = if both_have_places { 2 } else if first_has_place { 1 } else { 0 }
  sync_time = 100ms * sync_tenths
  with_server(() => {
    accept(["SETTER s1 48"])
    for i in 0..2 { accept(["SET t{i} a hen 150 2027-02-11T09:01:00Z s1"]) }
    if places > 0 { accept(["HATCHER h1 {places}"]) }
    watch_as("bo")
    wait_until(at("09:00:00") + 100ms * start_tenths)
    keep_disk_busy(sync_time, if is_refused { "TURNED s9" } else { "TURNED s1" })

    alerts = [0, 1].map(i => alert_for("t{i}", "2027-03-01T09:01:00Z") + "\n")
    (placed, unplaced) = (alerts[..places].join(""), alerts[places..].join(""))
    expect receive_until("bo", at("09:00:59.7")) == ""
    var sent = receive_until("bo", at("09:01:01.2"))

    // One sync has spanned the last ten seconds.
    is_long_held_up = start_tenths + sync_tenths > 600
    if is_long_held_up { expect sent == unplaced }
    sent.add(receive_until("bo", at("09:01:04.7")))
    expect sent == "" or sent == unplaced

    // An order waits for the sync that's under way, and then for its own.
    sent.add(receive_until("bo", at("09:01:06.2")))
    if sync_time * 2 < 5s { expect sent == unplaced }
    if sync_time > 6.2s {
      expect sent == unplaced + placed or sent == placed + unplaced
    }

    expect sent.contains(unplaced)
    if sync_time * 2 < 5s { expect receive_until("bo", at("09:01:20")) == "" }
  })
}

test "a tray whose order can't be saved is reported at once, if the disk has been failing" {
  with_server(() => {
    accept(["SETTER s1 48", "HATCHER h1 8"])
    watch_as("bo")
    expect send_as_disk_fails(["SET t1 a hen 150 2027-02-11T09:01:00Z s1"]) == ["OK"]
    expect receive_until("bo", at("09:01:01.2")) == alert_for("t1", "2027-03-01T09:01:00Z") + "\n"
  })
}

test "a tray isn't reported if a hatcher that was added just before its lockdown is soon saved" {
  with_server(() => {
    accept(["SETTER s1 48", "SET t1 a hen 150 2027-02-11T09:01:00Z s1"])
    watch_as("bo")
    wait_until(at("09:00:59"))
    set_disk_fault(:slow(1.5s))
    accept(["HATCHER h1 8"])
    expect receive_until("bo", at("09:01:20")) == ""
  })
}

test "a tray that goes back to a setter leaves its place to a stranded tray, whose alert is dropped" {
  with_server(() => {
    accept(["SETTER s1 48", "HATCHER h1 1", "SET t1 a hen 150 {lockdown_ago} s1", "MOVED t1 h1"])
    accept(["SET t2 b hen 150 {lockdown_ago} s1", "CORRECT t1 duck {lockdown_ago}"])
    expect send("ann", "WATCH")
      == "OK\nALERT no_hatcher tray=t2 lot=b setter=s1 lockdown=2027-03-01T09:00:00Z"
    accept(["MOVED t1 s1"])
    watch_as("bo")
    expect receive("bo") == ""
    expect send("ann", "MACHINE h1") == "OK 1\nt2 ordered s1 h1"
  })
}

test "a tray that goes back to a setter twice is moved at its new lockdown, and is never candled" {
  with_server(() => {
    accept(["SETTER s1 48", "HATCHER h1 1", "SET t1 a hen 150 {lockdown_ago} s1", "MOVED t1 h1"])
    accept(["CORRECT t1 duck {lockdown_ago}", "MOVED t1 s1"])
    move_clock(day * 7)
    wait(2s)
    expect send("ann", "NEXT any") == "OK move tray=t1 from=s1 to=h1 until=2027-03-08T09:15:00Z"
    accept(["MOVED t1 h1", "CORRECT t1 goose {lockdown_ago}", "MOVED t1 s1"])
    expect send("ann", "NEXT any") == "OK turn setter=s1 trays=t1 until=2027-03-08T09:15:00Z"
    expect send("ann", "NEXT any") == "OK none"
    expect send("ann", "CANDLED t1 21 5") == "ERR nothing_due"
  })
}

test "a waiting worker gets a move once a correction puts the hatcher's chicks 15 minutes away" {
  with_server(() => {
    accept(["SETTER s1 48", "HATCHER h1 8", "SET t1 a hen 150 2027-02-08T09:10:00Z s1"])
    accept(["MOVED t1 h1", "SET t2 a hen 150 2027-02-09T09:00:00Z s1"])
    sign_in("bo")
    expect send("bo", "NEXT move 60") == ""
    accept(["CORRECT t1 hen 2027-02-08T09:14:00Z"])
    expect receive("bo") == ""
    accept(["CORRECT t1 hen 2027-02-08T09:15:00Z"])
    expect receive("bo") == "OK move tray=t2 from=s1 to=h1 until=2027-03-01T09:15:00Z"
  })
}

test "a request ends a watch, and the next watch is sent every alert that stands, in order" {
  with_server(() => {
    accept(["SETTER s1 48", "SET t1 a hen 150 2027-02-11T08:00:00Z s1"])
    first = alert_for("t1", "2027-03-01T08:00:00Z")
    expect alerts_for_new_watcher("bo") == [first]
    expect send("bo", "NEXT move") == "OK none"
    accept(["SET t2 a hen 150 2027-02-11T08:30:00Z s1"])
    expect receive("bo") == ""
    expect send("bo", "WATCH") == "OK\n{first}\n" + alert_for("t2", "2027-03-01T08:30:00Z")
  })
}

test "a stranded tray's hatch task is still held after a restart, and its alert still stands" {
  with_server(() => {
    accept(["SETTER s1 48", "SET t1 a hen 150 2027-02-08T09:01:00Z s1"])
    move_clock(1m)
    expect send("ann", "NEXT any") == "OK hatch tray=t1 machine=s1 until=2027-03-01T09:16:00Z"
    restart()
    expect send("ann", "NEXT any") == "OK none"
    expect send("ann", "WATCH") == "OK\n" + alert_for("t1", "2027-02-26T09:01:00Z")
    move_clock(15m)
    expect send("ann", "NEXT any") == "OK hatch tray=t1 machine=s1 until=2027-03-01T09:31:00Z"
  })
}

test "a tray is reported once, at its lockdown, if its hatcher was removed just before the disk failed" {
  with_server(() => {
    accept(["SETTER s1 48", "HATCHER h1 8", "SET t1 a hen 150 2027-02-11T09:01:00Z s1"])
    watch_as("bo")
    expect send_as_disk_fails(["REMOVE h1"]) == ["OK"]
    expect receive_until("bo", at("09:00:59.9")) == ""
    expect receive_until("bo", at("09:01:02")) == alert_for("t1", "2027-03-01T09:01:00Z") + "\n"
    set_disk_fault(:ok)
    expect write_bytes("bo", "", 2m).bytes().is_empty()
  })
}

test "on a busy disk, a tray that's too far from a hatcher's lot is reported, and one that fits isn't" {
  with_server(() => {
    accept(["SETTER s1 48", "HATCHER h1 8", "SET t0 a hen 150 2027-02-11T08:00:00Z s1"])
    accept(["MOVED t0 h1", "SET t1 a hen 150 2027-02-11T09:01:00Z s1"])
    accept(["SET q1 a quail 150 2027-02-15T09:01:00Z s1"])
    watch_as("bo")
    wait_until(at("09:00:30"))
    keep_disk_busy(2s, "TURNED s1")
    expect receive_until("bo", at("09:00:59.9")) == ""
    expect receive_until("bo", at("09:01:06")) == alert_for("q1", "2027-03-01T09:01:00Z") + "\n"
    expect receive_until("bo", at("09:02:00")) == ""
    expect send("ann", "TRAY t1").contains(" stage=ordered machine=s1 to=h1 ")
  })
}
