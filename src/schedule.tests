import ./helpers { Bench, bench_with, march_1, morning_with }
import ./minutes { day, hour }

test "a setter is turned an hour after it's loaded, and an hour after each turn" {
  var bench = bench_with(["SETTER s1 9", "SETTER empty 9", "SET t1 a hen 9 now s1"])
  bench.wait(hour - 1)
  expect bench.send("NEXT turn") == "OK none"
  bench.wait(1)
  bench.accept(["SET t2 a hen 9 now s1"])
  expect bench.send("NEXT turn") == "OK turn setter=s1 trays=t1,t2 until=2027-03-01T01:15:00Z"

  bench.wait(5)
  bench.accept(["TURNED s1"])
  bench.wait(hour - 1)
  expect bench.send("NEXT turn") == "OK none"
  bench.wait(1)
  expect bench.send("NEXT turn") == "OK turn setter=s1 trays=t1,t2 until=2027-03-01T02:20:00Z"
}

test "a task that isn't reported is offered again when it runs out" {
  var bench = bench_with(["SETTER s1 9", "SET t1 a hen 9 2027-02-28T00:00:00Z s1"])
  expect bench.send("NEXT turn") == "OK turn setter=s1 trays=t1 until=2027-03-01T00:15:00Z"
  bench.wait(14)
  expect bench.send("NEXT turn") == "OK none"
  bench.wait(1)
  expect bench.send("NEXT turn") == "OK turn setter=s1 trays=t1 until=2027-03-01T00:30:00Z"
}

test "no turning task outlasts a tray's lockdown, even before the timer has noticed it" {
  var bench = bench_with(["SETTER s1 9", "SET hen a hen 9 now s1", "SET duck b duck 9 now s1"])
  (after_lockdown, listed) = each((-15, "duck,hen"), (-14, "duck"), (0, "duck"), (day, "duck"))
  bench.now += 18 * day + after_lockdown
  expect bench.send("NEXT turn").starts_with("OK turn setter=s1 trays={listed} ")
}

test "a setter with only locked-down trays isn't turned, and nor is a hatcher" {
  var bench =
    bench_with(["SETTER s1 9", "HATCHER h1 1", "SET t1 a hen 9 now s1", "SET t2 a hen 9 now s1"])
  bench.wait(18 * day)
  bench.accept(["MOVED t1 h1"])
  expect bench.send("NEXT turn") == "OK none"
  expect bench.send("TURNED h1") == "ERR not_a_setter"
  expect bench.send("TURNED s2") == "ERR no_such_machine"
}

test "each order is a move task, longest overdue first, until the move is reported" {
  var bench = bench_with([
    "SETTER s1 9",
    "HATCHER h1 9",
    "SET t1 a hen 9 2027-02-11T00:00:00Z s1",
    "SET t2 a hen 9 2027-02-10T23:00:00Z s1",
  ])
  expect bench.send("NEXT move") == "OK move tray=t2 from=s1 to=h1 until=2027-03-01T00:15:00Z"
  expect bench.send("NEXT move") == "OK move tray=t1 from=s1 to=h1 until=2027-03-01T00:15:00Z"
  expect bench.send("NEXT move") == "OK none"

  bench.accept(["MOVED t2 h1"])
  bench.wait(15)
  expect bench.send("NEXT move") == "OK move tray=t1 from=s1 to=h1 until=2027-03-01T00:30:00Z"
  expect bench.send("NEXT move") == "OK none"
}

test "a tray is pulled from the minute of its hatch time, wherever it is, until that's reported" {
  (kind, days) = each(("hen", 21), ("duck", 28), ("turkey", 28), ("goose", 30), ("quail", 17))
  (machine, report) = (each("s1", "h1"), each("HATCHED t1 9", "DISCARD t1"))
  var bench = bench_with(["SETTER s1 1", "HATCHER h1 1", "SET t1 a {kind} 9 now s1"])
  bench.now += days * day - 1
  bench.accept(["MOVED t1 {machine}"])
  expect bench.send("NEXT hatch") == "OK none"

  for wait in [1, 15] {
    bench.wait(wait)
    expect bench.send("NEXT hatch")
      == "OK hatch tray=t1 machine={machine} until={minutes.format(bench.now + 15)}"
    expect bench.send("NEXT hatch") == "OK none"
  }

  bench.accept([report])
  bench.wait(15)
  expect bench.send("NEXT hatch") == "OK none"
}

test "no move task outlasts a tray's hatch time, and the longest overdue hatch is pulled first" {
  var bench = morning_with([
    "HATCHER h1 2",
    "SET t1 a hen 150 2027-02-08T09:15:00Z s1",
    "SET t2 a hen 150 2027-02-08T09:14:00Z s1",
  ])
  expect bench.send("MACHINE h1") == "OK 2\nt1 ordered s1 h1\nt2 ordered s1 h1"
  expect bench.send("NEXT move") == "OK move tray=t1 from=s1 to=h1 until=2027-03-01T09:15:00Z"
  expect bench.send("NEXT move") == "OK none"

  bench.wait(15)
  expect bench.send("NEXT any") == "OK hatch tray=t2 machine=s1 until=2027-03-01T09:30:00Z"
  expect bench.send("NEXT any") == "OK hatch tray=t1 machine=s1 until=2027-03-01T09:30:00Z"
  bench.accept(["HATCHED t1 100", "HATCHED t2 100"])
  expect bench.send("MACHINES") == "OK 2\ns1 setter 0/48\nh1 hatcher 0/2"
  expect bench.send("NEXT any") == "OK none"
}

test "moves to a hatcher stop 15 minutes before a tray in it hatches, and its orders stand" {
  var bench =
    morning_with(["HATCHER h1 8", "SET t1 a hen 150 2027-02-08T09:15:00Z s1", "MOVED t1 h1"])
  for tray in ["t2", "t3"] {
    bench.accept(["SET {tray} a hen 150 2027-02-09T09:00:00Z s1"])
  }

  expect bench.send("NEXT move") == "OK move tray=t2 from=s1 to=h1 until=2027-03-01T09:15:00Z"

  bench.wait(1)
  expect bench.send("NEXT move") == "OK none"
  expect bench.send("MACHINE s1") == "OK 2\nt2 ordered s1 h1\nt3 ordered s1 h1"
  bench.accept(["MOVED t3 h1"])

  // Once t1 has gone, the hatcher is safe again, and t2's move is still held.
  bench.accept(["DISCARD t1"])
  expect bench.send("NEXT move") == "OK none"
  bench.wait(14)
  expect bench.send("NEXT move") == "OK move tray=t2 from=s1 to=h1 until=2027-03-01T09:30:00Z"
}

test "a tray is candled on each of its species' days, and the discarded eggs are taken off" {
  (kind, first, second) =
    each(("hen", 7, 14), ("duck", 7, 21), ("turkey", 10, 21), ("goose", 10, 21), ("quail", 6, 11))
  var bench = bench_with(["SETTER s1 9", "SET t1 a {kind} 9 now s1"])
  for due in [first, second] {
    bench.wait(march_1 + due * day - 1 - bench.now)
    expect bench.send("NEXT candle") == "OK none"
    expect bench.send("CANDLED t1 {due} 2") == "ERR nothing_due"
    bench.wait(1)
    expect bench.send("NEXT candle").starts_with("OK candle tray=t1 setter=s1 day={due} ")
    bench.accept(["CANDLED t1 {due} 2"])

    // A report that's sent twice counts once.
    expect bench.send("CANDLED t1 {due} 2") == "ERR nothing_due"
  }

  expect bench.send("TRAY t1").contains(" eggs=5 lockdown=")
}

test "a candling that was missed gives way to the next, and one that leaves no eggs ends the tray" {
  var bench = bench_with(["SETTER s1 9", "SET t1 a hen 9 2027-02-14T00:00:00Z s1"])
  expect bench.send("NEXT candle")
    == "OK candle tray=t1 setter=s1 day=14 until=2027-03-01T00:15:00Z"
  expect bench.send("CANDLED t1 14 10") == "ERR more_than_eggs"
  bench.accept(["CANDLED t1 14 9"])
  expect bench.send("TRAY t1").contains(" stage=discarded ")
  expect bench.send("MACHINE s1") == "OK 0"
}

test "a candling that's reported after the next has come counts as its own day" {
  var bench = morning_with(["SET t1 a hen 150 2027-02-15T09:01:00Z s1"])
  expect bench.send("NEXT candle").contains(" day=7 ")
  bench.wait(5)
  expect bench.send("TRAY t1").contains(" candle=2027-02-22T09:01:00Z,2027-03-01T09:01:00Z ")
  bench.accept(["CANDLED t1 7 10"])
  expect bench.send("TRAY t1").contains(" eggs=140 candle=2027-03-01T09:01:00Z ")
  bench.wait(10)
  expect bench.send("NEXT candle").contains(" day=14 ")
}

test "a missed candling can't be reported once a later one has been" {
  var bench = morning_with(["SET t1 a hen 150 2027-02-15T09:00:00Z s1"])
  bench.accept(["CANDLED t1 14 10"])
  expect bench.send("CANDLED t1 7 10") == "ERR nothing_due"
  expect bench.send("TRAY t1").contains(" eggs=140 lockdown=")
}

test "a candling report is checked for its form, its tray, its day and then its eggs" {
  var bench = morning_with(["SET t1 a hen 150 2027-02-22T09:00:00Z s1"])
  for (request, reply) in [
    ("CANDLED t1 10", "ERR bad_arguments"),
    ("CANDLED t1 seven 10", "ERR bad_arguments"),
    ("CANDLED t2 999 10", "ERR no_such_tray"),
    ("CANDLED t1 14 10", "ERR nothing_due"),
    ("CANDLED t1 6 10", "ERR nothing_due"),
    ("CANDLED t1 0 10", "ERR nothing_due"),
    ("CANDLED t1 9223372036854775807 10", "ERR nothing_due"),
    ("CANDLED t1 14 151", "ERR nothing_due"),
    ("CANDLED t1 7 151", "ERR more_than_eggs"),
    ("CANDLED t1 7 150", "OK"),
    ("CANDLED t1 7 150", "ERR tray_finished"),
    ("CANDLED t1 999 1", "ERR tray_finished"),
  ] {
    expect (request, bench.send(request)) == (request, reply)
  }

  expect bench.send("TRAY t1").contains(" stage=discarded ")
}

test "the candlings that a tray missed are dropped at its lockdown" {
  var bench = bench_with(["SETTER s1 9", "HATCHER h1 9", "SET t1 a hen 9 now s1"])
  bench.wait(18 * day)
  expect bench.send("NEXT candle") == "OK none"
  bench.accept(["MOVED t1 h1"])
  expect bench.send("NEXT candle") == "OK none"
  expect bench.send("CANDLED t1 14 1") == "ERR nothing_due"
  expect not bench.send("TRAY t1").contains("candle=")
}

test "a missed candling can't be reported at lockdown, even before the timer has noticed it" {
  var bench = bench_with(["SETTER s1 9", "SET t1 a hen 9 now s1"])
  (after_lockdown, reply) = each((-1, "OK"), (0, "ERR nothing_due"))
  bench.now += 18 * day + after_lockdown
  expect bench.send("CANDLED t1 {each(7, 14)} 1") == reply
}

// ## Cleaning

test "a hatcher that a tray leaves from its hatch time is cleaned, and ties go by name" {
  var bench = morning_with(["HATCHER h1 2"])
  bench.accept(["SET t1 a hen 150 2027-02-08T09:30:00Z s1", "MOVED t1 h1"])
  bench.wait(29)
  bench.accept(["DISCARD t1"])
  expect bench.send("MACHINES") == "OK 2\ns1 setter 0/48\nh1 hatcher 0/2"

  bench.accept(["SET t2 a hen 150 2027-02-08T09:30:00Z s1", "MOVED t2 h1", "HATCHER h2 2"])
  bench.wait(1)
  bench.accept(["MOVED t2 h2"])
  expect bench.send("MACHINES").ends_with("\nh1 hatcher 0/2 dirty\nh2 hatcher 1/2")
  bench.accept(["DISCARD t2"])
  expect bench.send("MACHINES").ends_with("\nh1 hatcher 0/2 dirty\nh2 hatcher 0/2 dirty")
  expect bench.send("NEXT clean") == "OK clean hatcher=h1 until=2027-03-01T11:30:00Z"
  expect bench.send("NEXT clean") == "OK clean hatcher=h2 until=2027-03-01T11:30:00Z"
}

test "a cleaning is due from when the last tray left, however it left, even if the clock goes back" {
  var bench = bench_with(["SETTER s1 9", "HATCHER h1 2", "HATCHER h2 1", "HATCHER spare 1"])
  for (tray, hatcher) in [("t1", "h1"), ("t2", "h1"), ("t3", "h2")] {
    bench.accept(["SET {tray} a hen 9 2027-02-10T00:00:00Z s1", "MOVED {tray} {hatcher}"])
  }

  bench.accept(["HATCHED t1 9"])
  expect bench.send("NEXT clean") == "OK none"
  for request in ["HATCHED t3 9", each("HATCHED t2 9", "DISCARD t2", "MOVED t2 spare")] {
    bench.wait(1)
    bench.accept([request])
  }

  bench.wait(each(0, -400 * day))
  expect bench.send("NEXT clean").starts_with("OK clean hatcher=h2 ")
  expect bench.send("NEXT clean").starts_with("OK clean hatcher=h1 ")
}

test "a cleaning is held for two hours, while other tasks come and go and if it's reported sooner" {
  var bench = bench_with(["SETTER s1 9", "HATCHER h1 1"])
  for tray in ["t1", "t2"] { bench.accept(["SET {tray} a hen 9 2027-02-10T00:00:00Z s1"]) }
  bench.accept(["MOVED t1 h1", "HATCHED t1 9"])
  expect bench.send("NEXT clean") == "OK clean hatcher=h1 until=2027-03-01T02:00:00Z"

  bench.wait(hour)
  bench.accept(["CLEANED h1"])
  expect bench.send("NEXT any").starts_with("OK move tray=t2 ")
  bench.accept(["MOVED t2 h1", "HATCHED t2 9"])
  bench.wait(hour - 1)
  expect bench.send("NEXT clean") == "OK none"
  bench.wait(1)
  expect bench.send("NEXT clean") == "OK clean hatcher=h1 until=2027-03-01T04:00:00Z"
}

// Does each task that's on offer, and returns the trays that were pulled.
fn do_every_task(edit bench: Bench) -> List<Text> {
  var pulled = List<Text>()
  loop {
    reply = bench.send("NEXT any")
    report = match reply.words().map(word => word.cut('=').1 else word) {
      ["OK", "move", tray, _, to, _] => "MOVED {tray} {to}"
      ["OK", "turn", setter, _, _] => "TURNED {setter}"
      ["OK", "candle", tray, _, days, _] => "CANDLED {tray} {days} 1"
      ["OK", "clean", hatcher, _] => "CLEANED {hatcher}"
      ["OK", "hatch", tray, _, _] => {
        pulled.push(tray)
        "HATCHED {tray} 100"
      }
      else => return pulled
    }

    bench.accept([report])
  }
}

fn lot_set_at(hours: Int) -> List<Text> { List.filled_by(4, i => "t{hours}-{i}") }

test "over six weeks with every task done, each tray hatches on its day and none is stranded" {
  var bench = bench_with(["SETTER s1 48", "HATCHER h1 4", "HATCHER h2 4"])
  for hours in 0..42 * 24 {
    // A lot of four trays is set every other day.
    if hours % 48 == 0 {
      for tray in lot_set_at(hours) { bench.accept(["SET {tray} a hen 150 now s1"]) }
    }

    set_at = hours - 21 * 24
    is_hatch = set_at >= 0 and set_at % 48 == 0
    expect do_every_task(edit bench) == if is_hatch { lot_set_at(set_at) } else { [] }
    expect not bench.send("MACHINE s1").contains("stranded")
    bench.wait(hour)
  }
}
