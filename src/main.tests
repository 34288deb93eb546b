// These tests run the real main on a simulated network, disk and clock.
import tasks
import server/scenarios {
  checkpoint, close, day, kill, move_clock, power_loss, send_sigterm, set_disk_fault, wait,
  write_bytes,
}
import ./scenes/setup {
  accept, alert_for, at, join_line, lockdown_ago, nearly_hatched, now, receive, restart, send,
  sign_in, start_again, token, watch_as, with_server,
}

with scenarios

test "machines survive a power failure and a shutdown" {
  with_server(() => {
    expect send("ann", "SETTER s1 8") == "OK"
    expect send("ann", "HATCHER s1 4") == "ERR name_taken"
    power_loss()
    start_again()
    expect send("ann", "HATCHER h1 4") == "OK"
    send_sigterm()
    start_again()
    expect send("ann", "MACHINES") == "OK 2\ns1 setter 0/8\nh1 hatcher 0/4"
  })
}

test "bad arguments are refused, and a line that isn't a request closes the connection" {
  with_server(() => {
    expect send("ann", "SETTER s1 0") == "ERR bad_arguments"
    reply = write_bytes("ann", "EHLO\nSETTER s1 8\n", 1s)
    expect reply.bytes() == "ERR unknown_command\n" and reply.is_closed()
    expect send("bo", "x".repeat(600)) == "ERR line_too_long"
    sign_in("cy")
    expect send("cy", "MACHINES") == "OK 0"
  })
}

test "a change that can't be saved isn't made" {
  with_server(() => {
    set_disk_fault(:full)
    expect send("ann", "SETTER s1 8") == "ERR try_later"
    expect send("ann", "MACHINES") == "OK 0"
  })
}

test "a change whose sync fails is in doubt, and sending it again registers the tray once" {
  with_server(() => {
    accept(["SETTER s1 8"])
    set_disk_fault(:error)
    expect send("ann", "SET t1 a hen 9 now s1") == "ERR maybe_saved"
    set_disk_fault(:ok)
    kill()
    start_again()
    expect ["OK", "ERR name_taken"].has(send("ann", "SET t1 a hen 9 now s1"))
    expect send("ann", "MACHINE s1") == "OK 1\nt1 incubating"
  })
}

test "nothing is run for a client that hasn't signed in" {
  with_server(() => {
    for (first, refusal) in [("MACHINES", "sign_in_first"), ("HELLO guess", "bad_token")] {
      reply = write_bytes(refusal, "{first}\nSETTER s1 8\n", 1s)
      expect reply.bytes() == "ERR {refusal}\n" and reply.is_closed()
    }

    expect send("ann", "MACHINES") == "OK 0"
  })
}

test "a guess that's close to a token is told no more than any other, and no token is logged" {
  guess = each<Text>(token[..31], token[..31] + "0", token + "0", token.upper_ascii(), "crew")
  with_server(() => {
    since = checkpoint()
    accept(["SETTER s1 8", "SET t1 a hen 9 {lockdown_ago} s1"])
    reply = write_bytes("stranger", "HELLO {guess}\nWATCH\n", 1s)
    expect reply.bytes() == "ERR bad_token\n" and reply.is_closed()

    sign_in("bo")
    expect send("bo", "HELLO {token}") == "ERR unknown_command"
    expect send("cy", "HELO {token}") == "ERR sign_in_first"
    expect not since.was_logged(token[..31])
  })
}

test "a lockdown is acted on with nobody asking, even one that fell due while the server was down" {
  with_server(() => {
    accept(["SETTER s1 8", "HATCHER h1 8", "SET t1 a quail 9 now s1", "SET t2 a hen 9 now s1"])
    move_clock(day * 14)
    wait(2s)
    expect send("ann", "MACHINE s1") == "OK 2\nt1 ordered s1 h1\nt2 incubating"

    kill()
    move_clock(day * 4)
    start_again()
    expect send("ann", "MACHINE s1") == "OK 2\nt1 ordered s1 h1\nt2 ordered s1 h1"
  })
}

test "workers who wait are served in turn, and one who has left is passed over" {
  with_server(() => {
    accept(["SETTER s1 8", "HATCHER h1 8"])
    for worker in ["gone", "first", "second"] { join_line(worker, "move") }
    close("gone")

    accept(["SET t1 a hen 9 {lockdown_ago} s1"])
    expect receive("first") == "OK move tray=t1 from=s1 to=h1 until=2027-03-01T09:15:00Z"
    expect receive("second") == ""
    accept(["SET t2 a hen 9 {lockdown_ago} s1"])
    expect receive("second") == "OK move tray=t2 from=s1 to=h1 until=2027-03-01T09:15:00Z"
  })
}

test "a waiting worker gets a task when the clock makes it due, or when another's runs out" {
  with_server(() => {
    accept(["SETTER s1 8", "SET t1 a hen 9 now s1"])
    join_line("candler", "candle")
    join_line("first", "any")
    join_line("second", "turn")
    move_clock(1h)
    expect receive("first") == "OK turn setter=s1 trays=t1 until=2027-03-01T10:15:00Z"
    expect receive("second") == ""
    move_clock(15m)
    expect receive("second") == "OK turn setter=s1 trays=t1 until=2027-03-01T10:30:00Z"
    expect receive("candler") == ""
  })
}

test "workers wait in line to pull a hatch" {
  with_server(() => {
    accept(["SETTER s1 8", "HATCHER h1 8", "SET t1 a hen 9 2027-02-08T09:30:00Z s1", "MOVED t1 h1"])
    for worker in ["first", "second"] { join_line(worker, "hatch") }
    move_clock(29m)
    expect receive("first") == ""
    move_clock(1m)
    expect receive("first") == "OK hatch tray=t1 machine=h1 until=2027-03-01T09:45:00Z"
    expect receive("second") == ""
  })
}

test "a worker who takes any task gets moves, then turns, then candlings" {
  with_server(() => {
    accept(["SETTER s1 8", "HATCHER h1 8", "SET young a hen 9 2027-02-20T00:00:00Z s1"])
    accept(["SET due b hen 9 {lockdown_ago} s1"])
    for reply in ["move tray=due ", "turn setter=s1 trays=young ", "candle tray=young ", "none"] {
      expect send("ann", "NEXT any").starts_with("OK {reply}")
    }
  })
}

test "a wait holds back no earlier reply, and ends when its time is up or the server stops" {
  with_server(() => {
    expect send("ann", "NEXT any 3601") == "ERR bad_arguments"
    expect send("ann", "SETTER s1 8\nNEXT any 3") == "OK"
    expect receive("ann") == ""
    expect receive("ann") == "OK none"

    join_line("bo", "any")
    since = checkpoint()
    send_sigterm()
    expect since.exit_codes() == [0] and receive("bo") == "OK none"
  })
}

test "a shutdown answers the requests for tasks that have arrived" {
  with_server(() => {
    accept(["SETTER s1 8", "SET t1 a hen 9 2027-02-20T00:00:00Z s1"])
    expect write_bytes("ann", "NEXT move 3600\nNEXT turn 3600\nNEXT turn 3600\n", 1s)
      .bytes()
      .is_empty()
    since = checkpoint()
    send_sigterm()
    expect since.exit_codes() == [0]
    expect receive("ann")
      == "OK none\nOK turn setter=s1 trays=t1 until=2027-03-01T09:15:00Z\nOK none"
  })
}

test "workers who ask at once never get the same task" {
  with_server(() => {
    accept(["SETTER s1 8", "HATCHER h1 8"])
    accept(["SET t1 a hen 9 {lockdown_ago} s1", "SET t2 a hen 9 {lockdown_ago} s1"])
    for i in 0..3 { sign_in("worker-{i}") }
    replies = simulate(only: [], () => tasks.map_index(3, i => send("worker-{i}", "NEXT any 1")))
    expect replies.sorted() == [
      "OK move tray=t1 from=s1 to=h1 until=2027-03-01T09:15:00Z",
      "OK move tray=t2 from=s1 to=h1 until=2027-03-01T09:15:00Z",
      "OK none",
    ]
  })
}

test "a worker who loses one task to another is given the next kind" {
  with_server(() => {
    accept(["SETTER s1 8", "HATCHER h1 8", "SET young a hen 9 2027-02-20T00:00:00Z s1"])
    accept(["SET due b hen 9 {lockdown_ago} s1"])
    for i in 0..3 { sign_in("worker-{i}") }
    replies = simulate(only: [], () => tasks.map_index(3, i => send("worker-{i}", "NEXT any")))
    expect replies.map(reply => "{reply.words().list()[1]}").sorted() == ["candle", "move", "turn"]
  })
}

test "however workers ask at once, nobody is told there's no task while one of theirs is free" {
  kinds = ["move", "turn", "candle"]
  wanted = [each("any", "move", "turn"), each("any", "turn", "candle"), each("any", "candle")]
  (seconds, is_disk_slow) = (each(0, 1), each(false, true))
  with_server(() => {
    // One task of each kind is due.
    accept(["SETTER s1 8", "HATCHER h1 8", "SET young a hen 9 2027-02-20T00:00:00Z s1"])
    accept(["SET due b hen 9 {lockdown_ago} s1"])
    for i in 0..3 { sign_in("worker-{i}") }
    if is_disk_slow { set_disk_fault(:slow(3s)) }
    replies = tasks.map_index(3, i => {
      write_bytes("worker-{i}", "NEXT {wanted[i]} {seconds}\n", 1m).bytes().utf8_lossy()
    })

    given: List<Text> = replies.map(reply => "{reply.words().list()[1]}")
    for kind in kinds { expect given.count(each => each == kind) <= 1 }
    for i in 0..3 {
      suitable = kinds.filter(kind => wanted[i] == "any" or wanted[i] == kind)
      if replies[i] == "OK none\n" {
        expect suitable.all(kind => given.has(kind))
      } else {
        expect suitable.has(given[i])
      }
    }
  })
}

test "a worker who has waited into a tray's last quarter of an hour isn't told to turn it" {
  with_server(() => {
    accept(["SETTER s1 8", "SET hen a hen 9 2027-02-11T10:14:00Z s1"])
    accept(["SET duck b duck 9 2027-02-11T10:14:00Z s1", "TURNED s1"])
    move_clock(30m)
    join_line("turner", "turn")
    move_clock(30m)
    expect receive("turner") == "OK turn setter=s1 trays=duck until=2027-03-01T10:15:00Z"
  })
}

test "a turning task that the disk holds up past the tray's lockdown isn't sent" {
  with_server(() => {
    accept(["SETTER s1 8", "SET t1 a hen 9 2027-02-11T09:15:00Z s1"])
    set_disk_fault(:slow(16m))
    expect write_bytes("ann", "NEXT turn\n", 20m).bytes() == "ERR try_later\n"
  })
}

test "whatever holds up its reply, a task reaches its worker before it runs out, or not at all" {
  (kind, set_at) = each(
    ("move", lockdown_ago),
    ("turn", "2027-02-11T09:15:00Z"),
    ("candle", "2027-02-11T09:15:00Z"),
  )
  (fault, leap, is_in_time) = each<(scenarios.DiskFault, Duration, Bool)>(
    (:slow(8m), 0s, true),
    (:slow(15m), 0s, false),
    (:slow(5s), 14m, true),
    (:slow(5s), 15m, false),
    (:slow(5s), day, false),
  )
  next_request = each("", "TURNED s1\n")
  with_server(() => {
    accept(["SETTER s1 8", "HATCHER h1 8", "SET t1 a hen 9 {set_at} s1"])
    set_disk_fault(fault)
    expect write_bytes("ann", "NEXT {kind}\n{next_request}", 1s).bytes().is_empty()
    move_clock(leap)
    reply = write_bytes("ann", "", 1h).bytes().utf8_lossy().lines()[0]
    if is_in_time {
      expect reply.starts_with("OK {kind} ") and reply.ends_with(" until=2027-03-01T09:15:00Z")
      expect now() < at("09:15:00")
    } else {
      expect reply == "ERR try_later"
    }
  })
}

test "a task that can't be saved is refused, and is handed out once there's room" {
  with_server(() => {
    accept(["SETTER s1 8", "HATCHER h1 8", "SET t1 a hen 9 {lockdown_ago} s1"])
    set_disk_fault(:full)
    expect send("ann", "NEXT move") == "ERR try_later"
    set_disk_fault(:ok)
    wait(1m)
    expect send("ann", "NEXT move") == "OK move tray=t1 from=s1 to=h1 until=2027-03-01T09:16:00Z"
  })
}

test "a silent connection is closed after an hour, once it has stopped watching" {
  with_server(() => {
    accept(["WATCH", "SETTER s1 8"])
    wait(59m)
    expect not write_bytes("ann", "", 1s).is_closed()
    wait(1m)
    expect write_bytes("ann", "", 1s).is_closed()
  })
}

fn whole_schedule() -> List<Text> {
  requests = ["MACHINES", "MACHINE s1", "MACHINE h1"]
  requests.map(request => send("ann", request))
    + ["candled", "moved", "ordered", "stranded", "dropped"].map(tray => send("ann", "TRAY {tray}"))
}

test "the schedule comes back intact, with the turns that were made and the tasks that are held" {
  with_server(() => {
    accept(["SETTER s1 8", "HATCHER h1 2", "SET candled a hen 9 2027-02-20T00:00:00Z s1"])
    for tray in ["moved", "ordered", "stranded", "dropped"] {
      accept(["SET {tray} b hen 9 {lockdown_ago} s1"])
    }

    accept(["CANDLED candled 7 2", "MOVED moved h1", "DISCARD dropped", "TURNED s1"])
    expect send("ann", "NEXT any").starts_with("OK move tray=ordered ")
    before = whole_schedule()

    restart()
    expect whole_schedule() == before
    expect send("ann", "NEXT any") == "OK none"
    move_clock(1h)
    expect send("ann", "NEXT any").starts_with("OK move tray=ordered ")
    expect send("ann", "NEXT any").starts_with("OK turn setter=s1 trays=candled ")
  })
}

test "a candling report that's sent again after the next has fallen due counts once" {
  with_server(() => {
    accept(["SETTER s1 48", "SET t3 a hen 150 2027-02-15T09:01:00Z s1", "CANDLED t3 7 10"])
    move_clock(1m)
    expect send("ann", "CANDLED t3 7 10") == "ERR nothing_due"
    expect send("ann", "TRAY t3").contains(" eggs=140 candle=2027-03-01T09:01:00Z ")
  })
}

test "a candling report that's sent again after a restart counts once, and leaves the next due" {
  with_server(() => {
    accept(["SETTER s1 48", "SET t1 a hen 8 2027-02-15T09:01:00Z s1", "CANDLED t1 7 4"])
    restart(down_for: 1m)
    expect send("ann", "CANDLED t1 7 4") == "ERR nothing_due"
    expect send("ann", "TRAY t1").contains(" eggs=4 ")
    expect send("ann", "NEXT candle")
      == "OK candle tray=t1 setter=s1 day=14 until=2027-03-01T09:16:00Z"
    accept(["CANDLED t1 14 1"])
    expect send("ann", "TRAY t1").contains(" eggs=3 ")
  })
}

test "whatever fails as two workers report one candling, it counts once when it's sent again" {
  with_server(() => {
    accept(["SETTER s1 8", "SET t1 a hen 8 2027-02-15T09:01:00Z s1"])
    for i in 0..2 { sign_in("worker-{i}") }
    replies = simulate(() => tasks.map_index(2, i => send("worker-{i}", "CANDLED t1 7 4")))

    move_clock(1m)
    sign_in("bo")
    expect (replies + [send("bo", "CANDLED t1 7 4")]).count(reply => reply == "OK") <= 1
    expect send("bo", "TRAY t1").contains(" eggs=4 candle=2027-03-01T09:01:00Z ")
  })
}

test "whatever fails during a move, the tray is in exactly one machine, and a confirmed move is kept" {
  with_server(() => {
    accept(["SETTER s1 8", "HATCHER h1 8", "SET t1 a hen 9 {lockdown_ago} s1"])
    reply = simulate(() => send("ann", "MOVED t1 h1"))

    sign_in("bo")
    listing = send("bo", "MACHINES")
    was_saved = listing == "OK 2\ns1 setter 0/8\nh1 hatcher 1/8"
    was_dropped = send("bo", "MACHINE s1") == "OK 1\nt1 ordered s1 h1"
    expect send("bo", "TRAY t1").contains("stage=hatching machine=h1 ") == was_saved
    expect was_saved != was_dropped
    if reply == "OK" { expect was_saved }
    if reply == "ERR try_later" { expect was_dropped }
  })
}

test "whatever fails as workers ask at once, a task that one was given goes to nobody else" {
  with_server(() => {
    accept(["SETTER s1 8", "HATCHER h1 8", "SET t1 a hen 9 {lockdown_ago} s1"])
    for i in 0..2 { sign_in("worker-{i}") }
    replies = simulate(() => tasks.map_index(2, i => send("worker-{i}", "NEXT move")))

    sign_in("bo")
    expect (replies + [send("bo", "NEXT move")]).count(reply => reply.starts_with("OK move ")) <= 1
    move_clock(15m)
    expect send("bo", "NEXT move").starts_with("OK move tray=t1 from=s1 to=h1 ")
  })
}

test "whatever fails as a lockdown falls due, the tray is ordered and its move is handed out" {
  with_server(() => {
    accept(["SETTER s1 8", "HATCHER h1 8", "SET t1 a hen 9 now s1"])
    simulate(() => {
      move_clock(day * 18)
      wait(2s)
    })

    sign_in("bo")
    expect send("bo", "NEXT any 9").starts_with("OK move tray=t1 from=s1 to=h1 ")
  })
}

test "when lots too far apart are moved to one hatcher at once, only one gets in" {
  with_server(() => {
    accept(["SETTER s1 8", "HATCHER h1 8", "HATCHER h2 8", "HATCHER spare 8"])
    accept(["SET t0 a hen 9 {lockdown_ago} s1", "SET t1 b hen 9 2027-02-10T08:59:00Z s1"])
    expect send("ann", "MACHINE spare") == "OK 0"
    for i in 0..2 { sign_in("worker-{i}") }
    replies =
      simulate(only: [], () => tasks.map_index(2, i => send("worker-{i}", "MOVED t{i} spare")))
    expect replies.sorted() == ["ERR lots_too_far_apart", "OK"]
  })
}

test "a hatch is pulled, and its hatcher's cleaning is held for two hours, even across a restart" {
  with_server(() => {
    accept(["SETTER s1 48", "HATCHER h1 2", "SET t1 a hen 150 {nearly_hatched} s1", "MOVED t1 h1"])
    move_clock(29m)
    expect send("ann", "NEXT hatch") == "OK none"
    move_clock(1m)
    expect send("ann", "NEXT hatch") == "OK hatch tray=t1 machine=h1 until=2027-03-01T09:45:00Z"
    expect send("ann", "NEXT hatch") == "OK none"
    accept(["HATCHED t1 120"])
    expect send("ann", "MACHINES") == "OK 2\ns1 setter 0/48\nh1 hatcher 0/2 dirty"
    expect send("ann", "NEXT any") == "OK clean hatcher=h1 until=2027-03-01T11:30:00Z"

    move_clock(119m)
    restart()
    expect send("ann", "NEXT clean") == "OK none"
    move_clock(1m)
    expect send("ann", "NEXT clean") == "OK clean hatcher=h1 until=2027-03-01T13:30:00Z"
    accept(["CLEANED h1"])
    expect send("ann", "MACHINES") == "OK 2\ns1 setter 0/48\nh1 hatcher 0/2"
    expect send("ann", "CLEANED h1") == "ERR nothing_due"
  })
}

test "workers wait in line to clean a hatcher, until its last tray has left" {
  with_server(() => {
    accept(["SETTER s1 8", "HATCHER h1 8"])
    for tray in ["t1", "t2"] {
      accept(["SET {tray} a hen 9 {lockdown_ago} s1", "MOVED {tray} h1"])
    }

    for worker in ["first", "second"] { join_line(worker, "clean") }
    accept(["HATCHED t1 9"])
    expect receive("first") == ""
    accept(["HATCHED t2 9"])
    expect receive("first") == "OK clean hatcher=h1 until=2027-03-01T11:00:00Z"
    expect receive("second") == ""
  })
}

test "only a hatcher can be reported as cleaned" {
  with_server(() => {
    accept(["SETTER s1 48"])
    expect send("ann", "CLEANED h9") == "ERR no_such_machine"
    expect send("ann", "CLEANED s1") == "ERR not_a_hatcher"
  })
}

// Leaves a turn, a hatch, a cleaning and a candling due, at 09:01.
fn begin_busy_minute() {
  accept([
    "SETTER s1 48",
    "HATCHER h1 1",
    "SET t1 a hen 150 2027-02-08T09:01:00Z s1",
    "MOVED t1 h1",
  ])
  accept(["HATCHED t1 120", "SET t2 a hen 150 2027-02-08T09:01:00Z s1"])
  accept(["SET t3 b hen 150 2027-02-22T09:00:00Z s1"])
  move_clock(1m)
}

const busy_minute_replies: List<Text> = [
  "OK turn setter=s1 trays=t3 until=2027-03-01T09:16:00Z",
  "OK hatch tray=t2 machine=s1 until=2027-03-01T09:16:00Z",
  "OK clean hatcher=h1 until=2027-03-01T11:01:00Z",
  "OK candle tray=t3 setter=s1 day=7 until=2027-03-01T09:16:00Z",
  "OK none",
]

test "a worker who takes any task gets hatches and then cleanings, between turns and candlings" {
  with_server(() => {
    begin_busy_minute()
    for reply in busy_minute_replies { expect send("ann", "NEXT any") == reply }
  })
}

test "workers who ask at once never get the same hatch or cleaning" {
  with_server(() => {
    begin_busy_minute()
    for i in 0..5 { sign_in("worker-{i}") }
    replies = simulate(only: [], () => tasks.map_index(5, i => send("worker-{i}", "NEXT any")))
    expect replies.sorted() == busy_minute_replies.sorted()
  })
}

test "a hatcher is still dirty after a restart, and a waiting worker gets a move once it's cleaned" {
  with_server(() => {
    accept(["SETTER s1 48", "HATCHER h1 2", "SET t1 a hen 150 {nearly_hatched} s1", "MOVED t1 h1"])
    accept(["SET t2 b hen 150 {lockdown_ago} s1", "HATCHED t1 120"])
    restart()
    expect send("ann", "TRAY t2").contains(" stage=stranded ")
    expect send("ann", "MOVED t2 h1") == "ERR needs_cleaning"
    expect send("ann", "REMOVE h1") == "ERR needs_cleaning"

    join_line("bo", "move")
    accept(["CLEANED h1"])
    expect receive("bo") == "OK move tray=t2 from=s1 to=h1 until=2027-03-01T09:15:00Z"
  })
}

test "whatever fails as one worker pulls a hatch and another moves a tray in, no place is kept" {
  with_server(() => {
    accept(["SETTER s1 8", "HATCHER h1 8", "SET t1 a hen 9 {nearly_hatched} s1", "MOVED t1 h1"])
    accept(["SET t2 a hen 9 {nearly_hatched} s1"])
    requests = ["HATCHED t1 9", "MOVED t2 h1"]
    for i in 0..2 { sign_in("worker-{i}") }
    replies = simulate(() => tasks.map_index(2, i => send("worker-{i}", requests[i])))

    sign_in("bo")
    was_pulled = send("bo", "TRAY t1").contains(" stage=hatched ")
    tray = send("bo", "TRAY t2")
    expect send("bo", "MACHINES").ends_with(" dirty") == was_pulled
    expect tray.contains(" stage=hatching ")
      or tray.contains(if was_pulled { " stage=stranded " } else { " stage=ordered " })
    if replies[0] == "OK" { expect was_pulled }
    if replies[1] == "OK" { expect tray.contains(" stage=hatching ") }
    if replies[1] == "ERR needs_cleaning" { expect tray.contains(" stage=stranded ") }
  })
}

test "a correction survives a restart, and the candling that was reported stays reported" {
  with_server(() => {
    accept(["SETTER s1 48", "SET t1 a duck 150 2027-02-15T09:00:00Z s1", "CANDLED t1 7 10"])
    expect send("ann", "NEXT candle") == "OK none"
    for _ in 0..2 { accept(["CORRECT t1 hen 2027-02-15T09:00:00Z"]) }
    restart()
    expect send("ann", "TRAY t1")
      == "OK t1 lot=a species=hen set=2027-02-15T09:00:00Z stage=incubating machine=s1 eggs=140"
        + " candle=2027-03-01T09:00:00Z lockdown=2027-03-05T09:00:00Z hatch=2027-03-08T09:00:00Z"
    expect send("ann", "NEXT candle")
      == "OK candle tray=t1 setter=s1 day=14 until=2027-03-01T09:15:00Z"
  })
}

test "a waiting worker gets the hatch that a correction makes due" {
  with_server(() => {
    accept(["SETTER s1 48", "HATCHER h1 2"])
    for tray in ["t1", "t2"] { accept(["SET {tray} a hen 150 2027-02-08T12:00:00Z s1"]) }
    accept(["MOVED t1 h1", "MOVED t2 h1"])
    expect send("ann", "NEXT hatch") == "OK none"
    sign_in("bo")
    expect send("bo", "NEXT hatch 60") == ""
    accept(["CORRECT t2 hen 2027-02-08T09:00:00Z"])
    expect receive("bo") == "OK hatch tray=t2 machine=h1 until=2027-03-01T09:15:00Z"
  })
}

test "whatever fails as two trays in a hatcher are corrected apart at once, it never mixes lots" {
  with_server(() => {
    accept(["SETTER s1 8", "HATCHER h1 8"])
    for i in 0..2 {
      accept(["SET t{i} a hen 9 2027-02-10T00:00:00Z s1", "MOVED t{i} h1"])
      sign_in("worker-{i}")
    }

    times = ["2027-02-09T11:00:00Z", "2027-02-10T13:00:00Z"]
    replies =
      simulate(() => tasks.map_index(2, i => send("worker-{i}", "CORRECT t{i} hen {times[i]}")))

    sign_in("bo")
    was_saved = [0, 1].map(i => send("bo", "TRAY t{i}").contains(" set={times[i]} "))
    expect not (was_saved[0] and was_saved[1])
    for i, reply in replies {
      if reply == "OK" { expect was_saved[i] }
      if reply == "ERR try_later" { expect not was_saved[i] }
    }
  })
}

test "eggs aren't sent in among chicks, and go to a clean hatcher once those are pulled" {
  with_server(() => {
    accept(["SETTER s1 48", "HATCHER h1 8", "HATCHER h2 8"])
    accept([
      "SET q1 a quail 150 2027-02-15T09:00:00Z s1",
      "SET t1 b hen 150 2027-02-15T09:00:00Z s1",
    ])
    accept(["MOVED q1 h1"])
    watch_as("bo")
    move_clock(day * 4)
    wait(2s)
    expect send("ann", "TRAY t1").contains(" stage=ordered machine=s1 to=h1 ")
    expect send("ann", "NEXT move") == "OK none"
    expect send("ann", "NEXT any") == "OK hatch tray=q1 machine=h1 until=2027-03-05T09:15:00Z"
    accept(["HATCHED q1 100"])
    expect send("ann", "NEXT any") == "OK move tray=t1 from=s1 to=h2 until=2027-03-05T09:15:00Z"
    expect receive("bo") == ""
  })
}

test "a tray that went to a hatcher too soon goes back, and is never candled, even after a restart" {
  with_server(() => {
    accept(["SETTER s1 48", "HATCHER h1 1", "SET t1 a hen 150 {lockdown_ago} s1", "MOVED t1 h1"])
    accept(["SET t2 a hen 150 {lockdown_ago} s1", "CORRECT t1 duck {lockdown_ago}", "MOVED t1 s1"])
    expect send("ann", "NEXT any") == "OK move tray=t2 from=s1 to=h1 until=2027-03-01T09:15:00Z"
    expect send("ann", "NEXT any") == "OK turn setter=s1 trays=t1 until=2027-03-01T09:15:00Z"
    expect send("ann", "NEXT any") == "OK none"

    restart()
    expect send("ann", "TRAY t1")
      == "OK t1 lot=a species=duck set=2027-02-11T09:00:00Z stage=incubating machine=s1 eggs=150"
        + " lockdown=2027-03-08T09:00:00Z hatch=2027-03-11T09:00:00Z"
    expect send("ann", "CANDLED t1 7 5") == "ERR nothing_due"
    accept(["CORRECT t1 duck 2027-02-22T09:00:00Z"])
    expect send("ann", "NEXT candle") == "OK none"
  })
}

test "a tray that goes back to a setter twice is moved at its new lockdown, and is never candled" {
  with_server(() => {
    accept(["SETTER s1 48", "HATCHER h1 1", "SET t1 a hen 150 {lockdown_ago} s1", "MOVED t1 h1"])
    accept(["CORRECT t1 duck {lockdown_ago}", "MOVED t1 s1"])
    move_clock(day * 7)
    wait(2s)
    expect send("ann", "NEXT any") == "OK move tray=t1 from=s1 to=h1 until=2027-03-08T09:15:00Z"
    accept(["MOVED t1 h1", "CORRECT t1 goose {lockdown_ago}", "MOVED t1 s1"])
    expect send("ann", "NEXT any") == "OK turn setter=s1 trays=t1 until=2027-03-08T09:15:00Z"
    expect send("ann", "NEXT any") == "OK none"
    expect send("ann", "CANDLED t1 21 5") == "ERR nothing_due"
  })
}

test "a waiting worker gets a move once a correction puts the hatcher's chicks 15 minutes away" {
  with_server(() => {
    accept(["SETTER s1 48", "HATCHER h1 8", "SET t1 a hen 150 2027-02-08T09:10:00Z s1"])
    accept(["MOVED t1 h1", "SET t2 a hen 150 2027-02-09T09:00:00Z s1"])
    sign_in("bo")
    expect send("bo", "NEXT move 60") == ""
    accept(["CORRECT t1 hen 2027-02-08T09:14:00Z"])
    expect receive("bo") == ""
    accept(["CORRECT t1 hen 2027-02-08T09:15:00Z"])
    expect receive("bo") == "OK move tray=t2 from=s1 to=h1 until=2027-03-01T09:15:00Z"
  })
}

test "a stranded tray's hatch task is still held after a restart, and its alert still stands" {
  with_server(() => {
    accept(["SETTER s1 48", "SET t1 a hen 150 2027-02-08T09:01:00Z s1"])
    move_clock(1m)
    expect send("ann", "NEXT any") == "OK hatch tray=t1 machine=s1 until=2027-03-01T09:16:00Z"
    restart()
    expect send("ann", "NEXT any") == "OK none"
    expect send("ann", "WATCH") == "OK\n" + alert_for("t1", "2027-02-26T09:01:00Z")
    move_clock(15m)
    expect send("ann", "NEXT any") == "OK hatch tray=t1 machine=s1 until=2027-03-01T09:31:00Z"
  })
}
