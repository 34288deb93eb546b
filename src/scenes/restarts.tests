// What comes back after a shutdown, a kill or a power failure.
import server/scenarios { day, kill, move_clock, power_loss, send_sigterm, wait }
import ./setup {
  accept, alert_for, join_line, lockdown_ago, nearly_hatched, receive, restart, send, start_again,
  with_server,
}

with scenarios

test "machines survive a power failure and a shutdown" {
  with_server(() => {
    expect send("ann", "SETTER s1 8") == "OK"
    expect send("ann", "HATCHER s1 4") == "ERR name_taken"
    power_loss()
    start_again()
    expect send("ann", "HATCHER h1 4") == "OK"
    send_sigterm()
    start_again()
    expect send("ann", "MACHINES") == "OK 2\ns1 setter 0/8\nh1 hatcher 0/4"
  })
}

fn whole_schedule() -> List<Text> {
  requests = ["MACHINES", "MACHINE s1", "MACHINE h1"]
  requests.map(request => send("ann", request))
    + ["candled", "moved", "ordered", "stranded", "dropped"].map(tray => send("ann", "TRAY {tray}"))
}

test "the schedule comes back intact, with the turns that were made and the tasks that are held" {
  with_server(() => {
    accept(["SETTER s1 8", "HATCHER h1 2", "SET candled a hen 9 2027-02-20T00:00:00Z s1"])
    for tray in ["moved", "ordered", "stranded", "dropped"] {
      accept(["SET {tray} b hen 9 {lockdown_ago} s1"])
    }

    accept(["CANDLED candled 7 2", "MOVED moved h1", "DISCARD dropped", "TURNED s1"])
    expect send("ann", "NEXT any").starts_with("OK move tray=ordered ")
    before = whole_schedule()

    restart()
    expect whole_schedule() == before
    expect send("ann", "NEXT any") == "OK none"
    move_clock(1h)
    expect send("ann", "NEXT any").starts_with("OK move tray=ordered ")
    expect send("ann", "NEXT any").starts_with("OK turn setter=s1 trays=candled ")
  })
}

test "a lockdown is acted on with nobody asking, even one that fell due while the server was down" {
  with_server(() => {
    accept(["SETTER s1 8", "HATCHER h1 8", "SET t1 a quail 9 now s1", "SET t2 a hen 9 now s1"])
    move_clock(day * 14)
    wait(2s)
    expect send("ann", "MACHINE s1") == "OK 2\nt1 ordered s1 h1\nt2 incubating"

    kill()
    move_clock(day * 4)
    start_again()
    expect send("ann", "MACHINE s1") == "OK 2\nt1 ordered s1 h1\nt2 ordered s1 h1"
  })
}

test "a stranded tray's hatch task is still held after a restart, and its alert still stands" {
  with_server(() => {
    accept(["SETTER s1 48", "SET t1 a hen 150 2027-02-08T09:01:00Z s1"])
    move_clock(1m)
    expect send("ann", "NEXT any") == "OK hatch tray=t1 machine=s1 until=2027-03-01T09:16:00Z"
    restart()
    expect send("ann", "NEXT any") == "OK none"
    expect send("ann", "WATCH") == "OK\n" + alert_for("t1", "2027-02-26T09:01:00Z")
    move_clock(15m)
    expect send("ann", "NEXT any") == "OK hatch tray=t1 machine=s1 until=2027-03-01T09:31:00Z"
  })
}

test "a hatch is pulled, and its hatcher's cleaning is held for two hours, even across a restart" {
  with_server(() => {
    accept(["SETTER s1 48", "HATCHER h1 2", "SET t1 a hen 150 {nearly_hatched} s1", "MOVED t1 h1"])
    move_clock(29m)
    expect send("ann", "NEXT hatch") == "OK none"
    move_clock(1m)
    expect send("ann", "NEXT hatch") == "OK hatch tray=t1 machine=h1 until=2027-03-01T09:45:00Z"
    expect send("ann", "NEXT hatch") == "OK none"
    accept(["HATCHED t1 120"])
    expect send("ann", "MACHINES") == "OK 2\ns1 setter 0/48\nh1 hatcher 0/2 dirty"
    expect send("ann", "NEXT any") == "OK clean hatcher=h1 until=2027-03-01T11:30:00Z"

    move_clock(119m)
    restart()
    expect send("ann", "NEXT clean") == "OK none"
    move_clock(1m)
    expect send("ann", "NEXT clean") == "OK clean hatcher=h1 until=2027-03-01T13:30:00Z"
    accept(["CLEANED h1"])
    expect send("ann", "MACHINES") == "OK 2\ns1 setter 0/48\nh1 hatcher 0/2"
    expect send("ann", "CLEANED h1") == "ERR nothing_due"
  })
}

test "a hatcher is still dirty after a restart, and a waiting worker gets a move once it's cleaned" {
  with_server(() => {
    accept(["SETTER s1 48", "HATCHER h1 2", "SET t1 a hen 150 {nearly_hatched} s1", "MOVED t1 h1"])
    accept(["SET t2 b hen 150 {lockdown_ago} s1", "HATCHED t1 120"])
    restart()
    expect send("ann", "TRAY t2").contains(" stage=stranded ")
    expect send("ann", "MOVED t2 h1") == "ERR needs_cleaning"
    expect send("ann", "REMOVE h1") == "ERR needs_cleaning"

    join_line("bo", "move")
    accept(["CLEANED h1"])
    expect receive("bo") == "OK move tray=t2 from=s1 to=h1 until=2027-03-01T09:15:00Z"
  })
}

test "a candling report that's sent again after a restart counts once, and leaves the next due" {
  with_server(() => {
    accept(["SETTER s1 48", "SET t1 a hen 8 2027-02-15T09:01:00Z s1", "CANDLED t1 7 4"])
    restart(down_for: 1m)
    expect send("ann", "CANDLED t1 7 4") == "ERR nothing_due"
    expect send("ann", "TRAY t1").contains(" eggs=4 ")
    expect send("ann", "NEXT candle")
      == "OK candle tray=t1 setter=s1 day=14 until=2027-03-01T09:16:00Z"
    accept(["CANDLED t1 14 1"])
    expect send("ann", "TRAY t1").contains(" eggs=3 ")
  })
}

test "a correction survives a restart, and the candling that was reported stays reported" {
  with_server(() => {
    accept(["SETTER s1 48", "SET t1 a duck 150 2027-02-15T09:00:00Z s1", "CANDLED t1 7 10"])
    expect send("ann", "NEXT candle") == "OK none"
    for _ in 0..2 { accept(["CORRECT t1 hen 2027-02-15T09:00:00Z"]) }
    restart()
    expect send("ann", "TRAY t1")
      == "OK t1 lot=a species=hen set=2027-02-15T09:00:00Z stage=incubating machine=s1 eggs=140"
        + " candle=2027-03-01T09:00:00Z lockdown=2027-03-05T09:00:00Z hatch=2027-03-08T09:00:00Z"
    expect send("ann", "NEXT candle")
      == "OK candle tray=t1 setter=s1 day=14 until=2027-03-01T09:15:00Z"
  })
}

test "a tray that went to a hatcher too soon goes back, and is never candled, even after a restart" {
  with_server(() => {
    accept(["SETTER s1 48", "HATCHER h1 1", "SET t1 a hen 150 {lockdown_ago} s1", "MOVED t1 h1"])
    accept(["SET t2 a hen 150 {lockdown_ago} s1", "CORRECT t1 duck {lockdown_ago}", "MOVED t1 s1"])
    expect send("ann", "NEXT any") == "OK move tray=t2 from=s1 to=h1 until=2027-03-01T09:15:00Z"
    expect send("ann", "NEXT any") == "OK turn setter=s1 trays=t1 until=2027-03-01T09:15:00Z"
    expect send("ann", "NEXT any") == "OK none"

    restart()
    expect send("ann", "TRAY t1")
      == "OK t1 lot=a species=duck set=2027-02-11T09:00:00Z stage=incubating machine=s1 eggs=150"
        + " lockdown=2027-03-08T09:00:00Z hatch=2027-03-11T09:00:00Z"
    expect send("ann", "CANDLED t1 7 5") == "ERR nothing_due"
    accept(["CORRECT t1 duck 2027-02-22T09:00:00Z"])
    expect send("ann", "NEXT candle") == "OK none"
  })
}
