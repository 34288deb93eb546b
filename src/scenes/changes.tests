// Changes to trays and machines that are repeated, race with each other or meet a fault.
import tasks
import server/scenarios { day, kill, move_clock, set_disk_fault, wait }
import ./setup { accept, lockdown_ago, nearly_hatched, send, sign_in, start_again, with_server }

with scenarios

// ## Reports that are refused

test "only a hatcher can be reported as cleaned" {
  with_server(() => {
    accept(["SETTER s1 48"])
    expect send("ann", "CLEANED h9") == "ERR no_such_machine"
    expect send("ann", "CLEANED s1") == "ERR not_a_hatcher"
  })
}

test "a candling report that's sent again after the next has fallen due counts once" {
  with_server(() => {
    accept(["SETTER s1 48", "SET t3 a hen 150 2027-02-15T09:01:00Z s1", "CANDLED t3 7 10"])
    move_clock(1m)
    expect send("ann", "CANDLED t3 7 10") == "ERR nothing_due"
    expect send("ann", "TRAY t3").contains(" eggs=140 candle=2027-03-01T09:01:00Z ")
  })
}

// ## Changes that can't be saved

test "a change that can't be saved isn't made" {
  with_server(() => {
    set_disk_fault(:full)
    expect send("ann", "SETTER s1 8") == "ERR try_later"
    expect send("ann", "MACHINES") == "OK 0"
  })
}

test "a change whose sync fails is in doubt, and sending it again registers the tray once" {
  with_server(() => {
    accept(["SETTER s1 8"])
    set_disk_fault(:error)
    expect send("ann", "SET t1 a hen 9 now s1") == "ERR maybe_saved"
    set_disk_fault(:ok)
    kill()
    start_again()
    expect ["OK", "ERR name_taken"].has(send("ann", "SET t1 a hen 9 now s1"))
    expect send("ann", "MACHINE s1") == "OK 1\nt1 incubating"
  })
}

// ## Races and faults

test "when lots too far apart are moved to one hatcher at once, only one gets in" {
  with_server(() => {
    accept(["SETTER s1 8", "HATCHER h1 8", "HATCHER h2 8", "HATCHER spare 8"])
    accept(["SET t0 a hen 9 {lockdown_ago} s1", "SET t1 b hen 9 2027-02-10T08:59:00Z s1"])
    expect send("ann", "MACHINE spare") == "OK 0"
    for i in 0..2 { sign_in("worker-{i}") }
    replies =
      simulate(only: [], () => tasks.map_index(2, i => send("worker-{i}", "MOVED t{i} spare")))
    expect replies.sorted() == ["ERR lots_too_far_apart", "OK"]
  })
}

test "whatever fails as two workers report one candling, it counts once when it's sent again" {
  with_server(() => {
    accept(["SETTER s1 8", "SET t1 a hen 8 2027-02-15T09:01:00Z s1"])
    for i in 0..2 { sign_in("worker-{i}") }
    replies = simulate(() => tasks.map_index(2, i => send("worker-{i}", "CANDLED t1 7 4")))

    move_clock(1m)
    sign_in("bo")
    expect (replies + [send("bo", "CANDLED t1 7 4")]).count(reply => reply == "OK") <= 1
    expect send("bo", "TRAY t1").contains(" eggs=4 candle=2027-03-01T09:01:00Z ")
  })
}

test "whatever fails during a move, the tray is in exactly one machine, and a confirmed move is kept" {
  with_server(() => {
    accept(["SETTER s1 8", "HATCHER h1 8", "SET t1 a hen 9 {lockdown_ago} s1"])
    reply = simulate(() => send("ann", "MOVED t1 h1"))

    sign_in("bo")
    listing = send("bo", "MACHINES")
    was_saved = listing == "OK 2\ns1 setter 0/8\nh1 hatcher 1/8"
    was_dropped = send("bo", "MACHINE s1") == "OK 1\nt1 ordered s1 h1"
    expect send("bo", "TRAY t1").contains("stage=hatching machine=h1 ") == was_saved
    expect was_saved != was_dropped
    if reply == "OK" { expect was_saved }
    if reply == "ERR try_later" { expect was_dropped }
  })
}

test "whatever fails as a lockdown falls due, the tray is ordered and its move is handed out" {
  with_server(() => {
    accept(["SETTER s1 8", "HATCHER h1 8", "SET t1 a hen 9 now s1"])
    simulate(() => {
      move_clock(day * 18)
      wait(2s)
    })

    sign_in("bo")
    expect send("bo", "NEXT any 9").starts_with("OK move tray=t1 from=s1 to=h1 ")
  })
}

test "whatever fails as one worker pulls a hatch and another moves a tray in, no place is kept" {
  with_server(() => {
    accept(["SETTER s1 8", "HATCHER h1 8", "SET t1 a hen 9 {nearly_hatched} s1", "MOVED t1 h1"])
    accept(["SET t2 a hen 9 {nearly_hatched} s1"])
    requests = ["HATCHED t1 9", "MOVED t2 h1"]
    for i in 0..2 { sign_in("worker-{i}") }
    replies = simulate(() => tasks.map_index(2, i => send("worker-{i}", requests[i])))

    sign_in("bo")
    was_pulled = send("bo", "TRAY t1").contains(" stage=hatched ")
    tray = send("bo", "TRAY t2")
    expect send("bo", "MACHINES").ends_with(" dirty") == was_pulled
    expect tray.contains(" stage=hatching ")
      or tray.contains(if was_pulled { " stage=stranded " } else { " stage=ordered " })
    if replies[0] == "OK" { expect was_pulled }
    if replies[1] == "OK" { expect tray.contains(" stage=hatching ") }
    if replies[1] == "ERR needs_cleaning" { expect tray.contains(" stage=stranded ") }
  })
}

test "whatever fails as two trays in a hatcher are corrected apart at once, it never mixes lots" {
  with_server(() => {
    accept(["SETTER s1 8", "HATCHER h1 8"])
    for i in 0..2 {
      accept(["SET t{i} a hen 9 2027-02-10T00:00:00Z s1", "MOVED t{i} h1"])
      sign_in("worker-{i}")
    }

    times = ["2027-02-09T11:00:00Z", "2027-02-10T13:00:00Z"]
    replies =
      simulate(() => tasks.map_index(2, i => send("worker-{i}", "CORRECT t{i} hen {times[i]}")))

    sign_in("bo")
    was_saved = [0, 1].map(i => send("bo", "TRAY t{i}").contains(" set={times[i]} "))
    expect not (was_saved[0] and was_saved[1])
    for i, reply in replies {
      if reply == "OK" { expect was_saved[i] }
      if reply == "ERR try_later" { expect not was_saved[i] }
    }
  })
}
