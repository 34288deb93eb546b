// Which trays are reported, and to whom, while the disk is sound.
import tasks
import server/scenarios { checkpoint, day, kill, move_clock, set_disk_fault, wait, write_bytes }
import ./setup {
  accept, alert_for, alerts_for_new_watcher, at, fill_hatcher, lockdown_ago, nearly_hatched, now,
  receive, send, sign_in, start_again, watch_as, with_server,
}

with scenarios

// ## Lockdowns

test "a tray that falls due with no hatcher free is reported at once, and only once" {
  with_server(() => {
    accept(["SETTER s1 8", "HATCHER h1 1"])
    for tray in ["t1", "t2"] { accept(["SET {tray} a hen 9 2027-02-11T09:01:00Z s1"]) }
    since = checkpoint()
    expect send("ann", "WATCH") == "OK"
    wait(50s)
    expect receive("ann") == ""

    pushed = write_bytes("ann", "", 10s).bytes().utf8_lossy()
    expect pushed == alert_for("t2", "2027-03-01T09:01:00Z") + "\n"
    expect at("09:01:00") <= now() < at("09:01:01.2")
    expect since.was_logged("tray=t2") and not since.was_logged("tray=t1")

    wait(2h)
    expect receive("ann") == ""
    accept(["DISCARD t1"])
    expect send("ann", "NEXT move").starts_with("OK move tray=t2 from=s1 to=h1 ")
  })
}

test "a tray that a wrong clock stranded is turned again, and reported again at its real lockdown" {
  with_server(() => {
    accept(["SETTER s7 8", "SET t1 lot-7 hen 9 now s7"])
    watch_as("watcher")
    alert = "ALERT no_hatcher tray=t1 lot=lot-7 setter=s7 lockdown=2027-03-19T09:00:00Z"
    move_clock(day * 365)
    expect receive("watcher") == alert

    move_clock(day * -364)
    sign_in("bo")
    expect send("bo", "NEXT any 5") == "OK turn setter=s7 trays=t1 until=2027-03-02T09:15:00Z"
    expect receive("watcher") == ""
    move_clock(day * 17)
    expect receive("watcher") == alert
  })
}

// ## Watchers

test "each watcher gets each alert once, while earlier alerts stand and after they're dropped" {
  with_server(() => {
    accept(["SETTER s1 8"])
    watchers = ["first", "second"]
    for watcher in watchers { watch_as(watcher) }

    for tray in ["t1", "t2", "t3"] {
      if tray == "t3" { accept(["DISCARD t1"]) }
      accept(["SET {tray} a hen 9 {lockdown_ago} s1"])
      for watcher in watchers {
        expect receive(watcher) == alert_for(tray, "2027-03-01T09:00:00Z")
      }
    }
  })
}

test "a request ends a watch, and the next watch is sent every alert that stands, in order" {
  with_server(() => {
    accept(["SETTER s1 48", "SET t1 a hen 150 2027-02-11T08:00:00Z s1"])
    first = alert_for("t1", "2027-03-01T08:00:00Z")
    expect alerts_for_new_watcher("bo") == [first]
    expect send("bo", "NEXT move") == "OK none"
    accept(["SET t2 a hen 150 2027-02-11T08:30:00Z s1"])
    expect receive("bo") == ""
    expect send("bo", "WATCH") == "OK\n{first}\n" + alert_for("t2", "2027-03-01T08:30:00Z")
  })
}

test "a new watcher gets the alerts that still stand, even after a restart" {
  with_server(() => {
    accept(["SETTER s1 8", "SET t1 a hen 9 {lockdown_ago} s1", "SET t2 a hen 9 {lockdown_ago} s1"])
    accept(["HATCHER h1 1"])
    if each(false, true) {
      kill()
      start_again()
    }

    expect send("ann", "WATCH") == "OK\n" + alert_for("t2", "2027-03-01T09:00:00Z")
  })
}

// ## Trays that get a place, or end

test "a watch that begins as a stranded tray is given a place is sent no alert for it" {
  with_server(() => {
    accept(["SETTER s1 48", "SET t1 a hen 150 2027-02-11T08:00:00Z s1"])
    accept(["SET t2 a hen 150 2027-02-11T08:30:00Z s1"])
    wait(1s)
    expect send("ann", "HATCHER h1 1\nWATCH")
      == "OK\nOK\n" + alert_for("t2", "2027-03-01T08:30:00Z")
    expect send("ann", "DISCARD t1\nWATCH") == "OK\nOK"
    expect receive("ann") == ""
  })
}

test "a tray that goes back to a setter leaves its place to a stranded tray, whose alert is dropped" {
  with_server(() => {
    accept(["SETTER s1 48", "HATCHER h1 1", "SET t1 a hen 150 {lockdown_ago} s1", "MOVED t1 h1"])
    accept(["SET t2 b hen 150 {lockdown_ago} s1", "CORRECT t1 duck {lockdown_ago}"])
    expect send("ann", "WATCH")
      == "OK\nALERT no_hatcher tray=t2 lot=b setter=s1 lockdown=2027-03-01T09:00:00Z"
    accept(["MOVED t1 s1"])
    watch_as("bo")
    expect receive("bo") == ""
    expect send("ann", "MACHINE h1") == "OK 1\nt2 ordered s1 h1"
  })
}

test "a new watcher is sent no alert for a tray that has just hatched in its setter" {
  with_server(() => {
    accept(["SETTER s1 48", "SET t1 a hen 150 2027-02-08T09:02:00Z s1"])
    move_clock(2m)
    wait(2s)
    expect write_bytes("ann", "HATCHED t1 120\nWATCH\n", 1s).bytes() == "OK\nOK\n"
    expect receive("ann") == ""
  })
}

test "however workers end trays at once, each is then sent the alerts that stand, and not its own" {
  (verb, count) = each(("HATCHED", " 9"), ("DISCARD", ""))
  is_disk_slow = each(false, true)
  with_server(() => {
    accept(["SETTER s1 8", "SET left a hen 9 {lockdown_ago} s1"])
    for i in 0..3 {
      accept(["SET t{i} a hen 9 2027-02-08T09:01:00Z s1"])
      sign_in("worker-{i}")
    }

    move_clock(1m)
    if is_disk_slow { set_disk_fault(:slow(300ms)) }
    replies = simulate(only: [], () => tasks.map_index(3, i => {
      // The turns stagger the endings, so that the timer reads the schedule among them.
      var reply = send("worker-{i}", "TURNED s1\n".repeat(i) + "{verb} t{i}{count}\nWATCH")
      for _ in 0..4 { reply.add(receive("worker-{i}")) }
      reply
    }))

    for i, reply in replies {
      expect reply.count("OK") == i + 2
      expect reply.count("tray=left") == 1 and not reply.contains("tray=t{i}")
    }
  })
}

// ## Trays that lose their places

test "a tray that loses its place is reported, and its move stays held when it gets another" {
  with_server(() => {
    fill_hatcher()
    watch_as("bo")
    expect send("ann", "NEXT move") == "OK move tray=t3 from=s1 to=h1 until=2027-03-01T09:15:00Z"
    accept(["HATCHED t1 120"])
    expect receive("bo") == alert_for("t3", "2027-02-27T09:00:00Z")
    expect send("ann", "MACHINES") == "OK 2\ns1 setter 1/48\nh1 hatcher 1/3 dirty"
    expect send("ann", "MOVED t3 h1") == "ERR needs_cleaning"
    expect send("ann", "MOVED t2 h1") == "OK"
    expect send("ann", "NEXT clean") == "OK none"
    expect send("ann", "CLEANED h1") == "ERR machine_in_use"

    accept(["HATCHER h2 3"])
    expect send("ann", "MACHINE s1") == "OK 1\nt3 ordered s1 h2"
    expect send("ann", "NEXT move") == "OK none"
    move_clock(15m)
    expect send("ann", "NEXT move") == "OK move tray=t3 from=s1 to=h2 until=2027-03-01T09:30:00Z"
    expect receive("bo") == ""
  })
}

test "a tray that loses its place isn't reported if another hatcher can take it" {
  with_server(() => {
    fill_hatcher()
    watch_as("bo")
    accept(["HATCHER h2 3", "HATCHED t1 120"])
    expect receive("bo") == ""
  })
}

test "a stranded tray is reported again if it loses a place, however briefly it had it" {
  with_server(() => {
    fill_hatcher()
    watch_as("bo")
    alert = alert_for("t3", "2027-02-27T09:00:00Z")
    accept(["HATCHED t1 120"])
    expect receive("bo") == alert

    requests = "HATCHER h2 3\nMOVED t2 h2\nHATCHED t2 120\n"
    expect write_bytes("ann", requests, 1s).bytes() == "OK\nOK\nOK\n"
    expect receive("bo") == alert
    expect write_bytes("bo", "", 1m).bytes().is_empty()
  })
}

test "however workers empty a hatcher at once, a tray that loses its place is reported once" {
  is_disk_slow = each(false, true)
  with_server(() => {
    fill_hatcher()
    watch_as("bo")
    for i in 1..=2 { sign_in("worker-{i}") }
    if is_disk_slow { set_disk_fault(:slow(300ms)) }
    _ = simulate(only: [], () => tasks.map([1, 2], i => {
      // The turns stagger the hatches, so that the timer reads the schedule among them.
      send("worker-{i}", "TURNED s1\n".repeat(i) + "HATCHED t{i} 120")
    }))

    wait(5s)
    expect receive("bo") == alert_for("t3", "2027-02-27T09:00:00Z")
  })
}

// ## Corrections

// Watches straight after the correction, before the timer's next round. Returns the alerts.
fn correct_and_watch(worker: Str, correction: Str) -> Text {
  sign_in(worker)
  reply = send(worker, "CORRECT {correction}\nWATCH") + "\n" + receive(worker)
  expect reply.starts_with("OK\nOK\n")
  reply.trim_prefix("OK\nOK\n").trim()
}

test "a correction raises a tray's alert, rewords it, and drops it" {
  with_server(() => {
    accept(["SETTER s1 48", "SET t1 a hen 150 2027-02-21T09:00:00Z s1"])
    watch_as("bo")
    accept(["CORRECT t1 hen 2027-02-11T09:00:00Z"])
    expect receive("bo") == alert_for("t1", "2027-03-01T09:00:00Z")
    expect send("ann", "NEXT any") == "OK none"

    expect correct_and_watch("cy", "t1 hen 2027-02-11T08:00:00Z")
      == alert_for("t1", "2027-03-01T08:00:00Z")
    expect correct_and_watch("di", "t1 hen 2027-02-21T09:00:00Z") == ""
    expect send("ann", "NEXT any") == "OK turn setter=s1 trays=t1 until=2027-03-01T09:15:00Z"
    expect receive("bo") == ""
  })
}

test "a stranded tray gives up its alert if a correction finds it a hatcher" {
  with_server(() => {
    fill_hatcher()
    accept(["DISCARD t3", "SET t4 a hen 9 {lockdown_ago} s1"])
    wait(2s)
    expect correct_and_watch("bo", "t4 hen {nearly_hatched}") == ""
    expect send("ann", "TRAY t4").contains(" stage=ordered ")
  })
}

test "a tray that a correction returns to incubation is reported again, however briefly that lasts" {
  with_server(() => {
    accept(["SETTER s1 48", "SET t1 a hen 150 {lockdown_ago} s1"])
    wait(2s)
    alert = alert_for("t1", "2027-03-01T09:00:00Z")
    expect alerts_for_new_watcher("bo") == [alert]
    requests = "CORRECT t1 duck {lockdown_ago}\nCORRECT t1 hen {lockdown_ago}\n"
    expect write_bytes("ann", requests, 1s).bytes() == "OK\nOK\n"
    expect receive("bo") == alert
  })
}

test "a tray that loses its place to a correction is reported once, with its own lockdown" {
  (tray, lockdown) = each(("t3", "2027-02-25T08:59:00Z"), ("t1", "2027-02-27T09:00:00Z"))
  with_server(() => {
    fill_hatcher()
    accept(["DISCARD t2"])
    watch_as("bo")
    alert = alert_for("t3", lockdown)
    expect correct_and_watch("cy", "{tray} hen 2027-02-07T08:59:00Z") == alert
    expect receive("bo") == alert
    expect write_bytes("bo", "", 1m).bytes().is_empty()
  })
}

test "whatever happens to a tray as it's corrected, a watcher is then sent the alert that it has" {
  (is_stranded, other) = each(
    (true, "CORRECT t3 hen 2027-02-09T01:00:00Z"),
    (true, "CORRECT t3 hen now"),
    (true, "DISCARD t3"),
    (false, "HATCHED t1 9"),
  )
  requests: List<Text> = ["CORRECT t3 hen 2027-02-09T00:00:00Z", other]
  is_disk_slow = each(false, true)
  with_server(() => {
    fill_hatcher()
    if is_stranded { accept(["HATCHED t1 9"]) }
    for worker in ["worker-0", "worker-1", "bo"] { sign_in(worker) }
    wait(2s)
    if is_disk_slow { set_disk_fault(:slow(300ms)) }
    sent = simulate(only: [], () => {
      _ = tasks.map_index(2, i => send("worker-{i}", requests[i]))
      send("bo", "WATCH") + "\n" + receive("bo")
    })

    tray = send("ann", "TRAY t3")
    lockdown = tray.cut_text("lockdown=").1?.cut(' ').0 else ""
    alert = if tray.contains(" stage=stranded ") { alert_for("t3", lockdown) } else { "" }
    expect sent.trim_prefix("OK").trim() == alert
  })
}
