// How tasks are handed out to the workers who ask for them.
import tasks
import server/scenarios {
  checkpoint, close, day, move_clock, send_sigterm, set_disk_fault, wait, write_bytes,
}
import ./setup {
  accept, at, join_line, lockdown_ago, now, receive, send, sign_in, watch_as, with_server,
}

with scenarios

// ## Which task comes first

test "a worker who takes any task gets moves, then turns, then candlings" {
  with_server(() => {
    accept(["SETTER s1 8", "HATCHER h1 8", "SET young a hen 9 2027-02-20T00:00:00Z s1"])
    accept(["SET due b hen 9 {lockdown_ago} s1"])
    for reply in ["move tray=due ", "turn setter=s1 trays=young ", "candle tray=young ", "none"] {
      expect send("ann", "NEXT any").starts_with("OK {reply}")
    }
  })
}

// Leaves a turn, a hatch, a cleaning and a candling due, at 09:01.
fn begin_busy_minute() {
  accept([
    "SETTER s1 48",
    "HATCHER h1 1",
    "SET t1 a hen 150 2027-02-08T09:01:00Z s1",
    "MOVED t1 h1",
  ])
  accept(["HATCHED t1 120", "SET t2 a hen 150 2027-02-08T09:01:00Z s1"])
  accept(["SET t3 b hen 150 2027-02-22T09:00:00Z s1"])
  move_clock(1m)
}

const busy_minute_replies: List<Text> = [
  "OK turn setter=s1 trays=t3 until=2027-03-01T09:16:00Z",
  "OK hatch tray=t2 machine=s1 until=2027-03-01T09:16:00Z",
  "OK clean hatcher=h1 until=2027-03-01T11:01:00Z",
  "OK candle tray=t3 setter=s1 day=7 until=2027-03-01T09:16:00Z",
  "OK none",
]

test "a worker who takes any task gets hatches and then cleanings, between turns and candlings" {
  with_server(() => {
    begin_busy_minute()
    for reply in busy_minute_replies { expect send("ann", "NEXT any") == reply }
  })
}

test "eggs aren't sent in among chicks, and go to a clean hatcher once those are pulled" {
  with_server(() => {
    accept(["SETTER s1 48", "HATCHER h1 8", "HATCHER h2 8"])
    accept([
      "SET q1 a quail 150 2027-02-15T09:00:00Z s1",
      "SET t1 b hen 150 2027-02-15T09:00:00Z s1",
    ])
    accept(["MOVED q1 h1"])
    watch_as("bo")
    move_clock(day * 4)
    wait(2s)
    expect send("ann", "TRAY t1").contains(" stage=ordered machine=s1 to=h1 ")
    expect send("ann", "NEXT move") == "OK none"
    expect send("ann", "NEXT any") == "OK hatch tray=q1 machine=h1 until=2027-03-05T09:15:00Z"
    accept(["HATCHED q1 100"])
    expect send("ann", "NEXT any") == "OK move tray=t1 from=s1 to=h2 until=2027-03-05T09:15:00Z"
    expect receive("bo") == ""
  })
}

test "a tray that goes back to a setter twice is moved at its new lockdown, and is never candled" {
  with_server(() => {
    accept(["SETTER s1 48", "HATCHER h1 1", "SET t1 a hen 150 {lockdown_ago} s1", "MOVED t1 h1"])
    accept(["CORRECT t1 duck {lockdown_ago}", "MOVED t1 s1"])
    move_clock(day * 7)
    wait(2s)
    expect send("ann", "NEXT any") == "OK move tray=t1 from=s1 to=h1 until=2027-03-08T09:15:00Z"
    accept(["MOVED t1 h1", "CORRECT t1 goose {lockdown_ago}", "MOVED t1 s1"])
    expect send("ann", "NEXT any") == "OK turn setter=s1 trays=t1 until=2027-03-08T09:15:00Z"
    expect send("ann", "NEXT any") == "OK none"
    expect send("ann", "CANDLED t1 21 5") == "ERR nothing_due"
  })
}

// ## Waiting in line

test "workers who wait are served in turn, and one who has left is passed over" {
  with_server(() => {
    accept(["SETTER s1 8", "HATCHER h1 8"])
    for worker in ["gone", "first", "second"] { join_line(worker, "move") }
    close("gone")

    accept(["SET t1 a hen 9 {lockdown_ago} s1"])
    expect receive("first") == "OK move tray=t1 from=s1 to=h1 until=2027-03-01T09:15:00Z"
    expect receive("second") == ""
    accept(["SET t2 a hen 9 {lockdown_ago} s1"])
    expect receive("second") == "OK move tray=t2 from=s1 to=h1 until=2027-03-01T09:15:00Z"
  })
}

test "a waiting worker gets a task when the clock makes it due, or when another's runs out" {
  with_server(() => {
    accept(["SETTER s1 8", "SET t1 a hen 9 now s1"])
    join_line("candler", "candle")
    join_line("first", "any")
    join_line("second", "turn")
    move_clock(1h)
    expect receive("first") == "OK turn setter=s1 trays=t1 until=2027-03-01T10:15:00Z"
    expect receive("second") == ""
    move_clock(15m)
    expect receive("second") == "OK turn setter=s1 trays=t1 until=2027-03-01T10:30:00Z"
    expect receive("candler") == ""
  })
}

test "workers wait in line to pull a hatch" {
  with_server(() => {
    accept(["SETTER s1 8", "HATCHER h1 8", "SET t1 a hen 9 2027-02-08T09:30:00Z s1", "MOVED t1 h1"])
    for worker in ["first", "second"] { join_line(worker, "hatch") }
    move_clock(29m)
    expect receive("first") == ""
    move_clock(1m)
    expect receive("first") == "OK hatch tray=t1 machine=h1 until=2027-03-01T09:45:00Z"
    expect receive("second") == ""
  })
}

test "workers wait in line to clean a hatcher, until its last tray has left" {
  with_server(() => {
    accept(["SETTER s1 8", "HATCHER h1 8"])
    for tray in ["t1", "t2"] {
      accept(["SET {tray} a hen 9 {lockdown_ago} s1", "MOVED {tray} h1"])
    }

    for worker in ["first", "second"] { join_line(worker, "clean") }
    accept(["HATCHED t1 9"])
    expect receive("first") == ""
    accept(["HATCHED t2 9"])
    expect receive("first") == "OK clean hatcher=h1 until=2027-03-01T11:00:00Z"
    expect receive("second") == ""
  })
}

test "a waiting worker gets the hatch that a correction makes due" {
  with_server(() => {
    accept(["SETTER s1 48", "HATCHER h1 2"])
    for tray in ["t1", "t2"] { accept(["SET {tray} a hen 150 2027-02-08T12:00:00Z s1"]) }
    accept(["MOVED t1 h1", "MOVED t2 h1"])
    expect send("ann", "NEXT hatch") == "OK none"
    sign_in("bo")
    expect send("bo", "NEXT hatch 60") == ""
    accept(["CORRECT t2 hen 2027-02-08T09:00:00Z"])
    expect receive("bo") == "OK hatch tray=t2 machine=h1 until=2027-03-01T09:15:00Z"
  })
}

test "a waiting worker gets a move once a correction puts the hatcher's chicks 15 minutes away" {
  with_server(() => {
    accept(["SETTER s1 48", "HATCHER h1 8", "SET t1 a hen 150 2027-02-08T09:10:00Z s1"])
    accept(["MOVED t1 h1", "SET t2 a hen 150 2027-02-09T09:00:00Z s1"])
    sign_in("bo")
    expect send("bo", "NEXT move 60") == ""
    accept(["CORRECT t1 hen 2027-02-08T09:14:00Z"])
    expect receive("bo") == ""
    accept(["CORRECT t1 hen 2027-02-08T09:15:00Z"])
    expect receive("bo") == "OK move tray=t2 from=s1 to=h1 until=2027-03-01T09:15:00Z"
  })
}

test "a worker who has waited into a tray's last quarter of an hour isn't told to turn it" {
  with_server(() => {
    accept(["SETTER s1 8", "SET hen a hen 9 2027-02-11T10:14:00Z s1"])
    accept(["SET duck b duck 9 2027-02-11T10:14:00Z s1", "TURNED s1"])
    move_clock(30m)
    join_line("turner", "turn")
    move_clock(30m)
    expect receive("turner") == "OK turn setter=s1 trays=duck until=2027-03-01T10:15:00Z"
  })
}

test "a wait holds back no earlier reply, and ends when its time is up or the server stops" {
  with_server(() => {
    expect send("ann", "NEXT any 3601") == "ERR bad_arguments"
    expect send("ann", "SETTER s1 8\nNEXT any 3") == "OK"
    expect receive("ann") == ""
    expect receive("ann") == "OK none"

    join_line("bo", "any")
    since = checkpoint()
    send_sigterm()
    expect since.exit_codes() == [0] and receive("bo") == "OK none"
  })
}

test "a shutdown answers the requests for tasks that have arrived" {
  with_server(() => {
    accept(["SETTER s1 8", "SET t1 a hen 9 2027-02-20T00:00:00Z s1"])
    expect write_bytes("ann", "NEXT move 3600\nNEXT turn 3600\nNEXT turn 3600\n", 1s)
      .bytes()
      .is_empty()
    since = checkpoint()
    send_sigterm()
    expect since.exit_codes() == [0]
    expect receive("ann")
      == "OK none\nOK turn setter=s1 trays=t1 until=2027-03-01T09:15:00Z\nOK none"
  })
}

// ## Workers who ask at once

test "workers who ask at once never get the same task" {
  with_server(() => {
    accept(["SETTER s1 8", "HATCHER h1 8"])
    accept(["SET t1 a hen 9 {lockdown_ago} s1", "SET t2 a hen 9 {lockdown_ago} s1"])
    for i in 0..3 { sign_in("worker-{i}") }
    replies = simulate(only: [], () => tasks.map_index(3, i => send("worker-{i}", "NEXT any 1")))
    expect replies.sorted() == [
      "OK move tray=t1 from=s1 to=h1 until=2027-03-01T09:15:00Z",
      "OK move tray=t2 from=s1 to=h1 until=2027-03-01T09:15:00Z",
      "OK none",
    ]
  })
}

test "workers who ask at once never get the same hatch or cleaning" {
  with_server(() => {
    begin_busy_minute()
    for i in 0..5 { sign_in("worker-{i}") }
    replies = simulate(only: [], () => tasks.map_index(5, i => send("worker-{i}", "NEXT any")))
    expect replies.sorted() == busy_minute_replies.sorted()
  })
}

test "a worker who loses one task to another is given the next kind" {
  with_server(() => {
    accept(["SETTER s1 8", "HATCHER h1 8", "SET young a hen 9 2027-02-20T00:00:00Z s1"])
    accept(["SET due b hen 9 {lockdown_ago} s1"])
    for i in 0..3 { sign_in("worker-{i}") }
    replies = simulate(only: [], () => tasks.map_index(3, i => send("worker-{i}", "NEXT any")))
    expect replies.map(reply => "{reply.words().list()[1]}").sorted() == ["candle", "move", "turn"]
  })
}

test "however workers ask at once, nobody is told there's no task while one of theirs is free" {
  kinds = ["move", "turn", "candle"]
  wanted = [each("any", "move", "turn"), each("any", "turn", "candle"), each("any", "candle")]
  (seconds, is_disk_slow) = (each(0, 1), each(false, true))
  with_server(() => {
    // One task of each kind is due.
    accept(["SETTER s1 8", "HATCHER h1 8", "SET young a hen 9 2027-02-20T00:00:00Z s1"])
    accept(["SET due b hen 9 {lockdown_ago} s1"])
    for i in 0..3 { sign_in("worker-{i}") }
    if is_disk_slow { set_disk_fault(:slow(3s)) }
    replies = tasks.map_index(3, i => {
      write_bytes("worker-{i}", "NEXT {wanted[i]} {seconds}\n", 1m).bytes().utf8_lossy()
    })

    given: List<Text> = replies.map(reply => "{reply.words().list()[1]}")
    for kind in kinds { expect given.count(each => each == kind) <= 1 }
    for i in 0..3 {
      suitable = kinds.filter(kind => wanted[i] == "any" or wanted[i] == kind)
      if replies[i] == "OK none\n" {
        expect suitable.all(kind => given.has(kind))
      } else {
        expect suitable.has(given[i])
      }
    }
  })
}

test "whatever fails as workers ask at once, a task that one was given goes to nobody else" {
  with_server(() => {
    accept(["SETTER s1 8", "HATCHER h1 8", "SET t1 a hen 9 {lockdown_ago} s1"])
    for i in 0..2 { sign_in("worker-{i}") }
    replies = simulate(() => tasks.map_index(2, i => send("worker-{i}", "NEXT move")))

    sign_in("bo")
    expect (replies + [send("bo", "NEXT move")]).count(reply => reply.starts_with("OK move ")) <= 1
    move_clock(15m)
    expect send("bo", "NEXT move").starts_with("OK move tray=t1 from=s1 to=h1 ")
  })
}

// ## Tasks that the disk holds up

test "a turning task that the disk holds up past the tray's lockdown isn't sent" {
  with_server(() => {
    accept(["SETTER s1 8", "SET t1 a hen 9 2027-02-11T09:15:00Z s1"])
    set_disk_fault(:slow(16m))
    expect write_bytes("ann", "NEXT turn\n", 20m).bytes() == "ERR try_later\n"
  })
}

test "whatever holds up its reply, a task reaches its worker before it runs out, or not at all" {
  (kind, set_at) = each(
    ("move", lockdown_ago),
    ("turn", "2027-02-11T09:15:00Z"),
    ("candle", "2027-02-11T09:15:00Z"),
  )
  (fault, leap, is_in_time) = each<(scenarios.DiskFault, Duration, Bool)>(
    (:slow(8m), 0s, true),
    (:slow(15m), 0s, false),
    (:slow(5s), 14m, true),
    (:slow(5s), 15m, false),
    (:slow(5s), day, false),
  )
  next_request = each("", "TURNED s1\n")
  with_server(() => {
    accept(["SETTER s1 8", "HATCHER h1 8", "SET t1 a hen 9 {set_at} s1"])
    set_disk_fault(fault)
    expect write_bytes("ann", "NEXT {kind}\n{next_request}", 1s).bytes().is_empty()
    move_clock(leap)
    reply = write_bytes("ann", "", 1h).bytes().utf8_lossy().lines()[0]
    if is_in_time {
      expect reply.starts_with("OK {kind} ") and reply.ends_with(" until=2027-03-01T09:15:00Z")
      expect now() < at("09:15:00")
    } else {
      expect reply == "ERR try_later"
    }
  })
}

test "a task that can't be saved is refused, and is handed out once there's room" {
  with_server(() => {
    accept(["SETTER s1 8", "HATCHER h1 8", "SET t1 a hen 9 {lockdown_ago} s1"])
    set_disk_fault(:full)
    expect send("ann", "NEXT move") == "ERR try_later"
    set_disk_fault(:ok)
    wait(1m)
    expect send("ann", "NEXT move") == "OK move tray=t1 from=s1 to=h1 until=2027-03-01T09:16:00Z"
  })
}
