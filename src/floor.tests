import ./helpers { Bench, bench_with, morning_with }
import ./minutes { day }

test "a tray is registered with its lot, species and setting time" {
  var bench = bench_with(["SETTER s1 2", "SET t1 lot-a hen 150 2027-02-28T10:30:00+01:00 s1"])
  expect bench.send("TRAY t1")
    == "OK t1 lot=lot-a species=hen set=2027-02-28T09:30:00Z stage=incubating machine=s1 eggs=150"
      + " candle=2027-03-07T09:30:00Z,2027-03-14T09:30:00Z"
      + " lockdown=2027-03-18T09:30:00Z hatch=2027-03-21T09:30:00Z"
  expect bench.send("MACHINE s1") == "OK 1\nt1 incubating"
  expect bench.send("MACHINES") == "OK 1\ns1 setter 1/2"
  expect bench.send("TRAY t2") == "ERR no_such_tray"
  expect bench.send("MACHINE s2") == "ERR no_such_machine"
}

test "a setting that's refused changes nothing" {
  var bench = bench_with(["SETTER s1 1", "SETTER s2 1", "HATCHER h1 1", "SET t1 a hen 9 now s1"])
  (request, reason) = each(
    ("SET t1 a hen 9 now s2", "name_taken"),
    ("SET t2 a hen 9 now s1", "machine_full"),
    ("SET t2 a hen 9 now s3", "no_such_machine"),
    ("SET t2 a hen 9 now h1", "not_a_setter"),
    ("SET t2 a hen 9 2027-03-01T00:01:00Z s2", "set_in_future"),
    ("SET t2 a hen 9 2027-02-08T00:00:00Z s2", "set_too_long_ago"),
    ("SET t2 a hen 9 2027-02-28T00:00:30Z s2", "bad_arguments"),
    ("SET t2 a hen 0 now s2", "bad_arguments"),
    ("SET t2 a emu 9 now s2", "bad_arguments"),
    ("SET t,2 a hen 9 now s2", "bad_arguments"),
  )
  before = bench.state
  expect bench.send(request) == "ERR {reason}"
  expect bench.state.floor.trays == before.floor.trays
  expect bench.send("MACHINES") == "OK 3\ns1 setter 1/1\ns2 setter 0/1\nh1 hatcher 0/1"
}

test "a tray moves between setters until its lockdown, and between hatchers from then on" {
  var bench = bench_with(["SETTER s1 1", "SETTER s2 1", "HATCHER h1 1", "HATCHER h2 1"])
  bench.accept(["SET t1 a hen 9 now s1"])
  bench.now += 18 * day - 1
  expect bench.send("MOVED t1 h1") == "ERR before_lockdown"
  bench.accept(["MOVED t1 s2"])

  bench.now += 1
  expect bench.send("MOVED t1 s1") == "ERR locked_down"
  bench.accept(["MOVED t1 h1", "MOVED t1 h2", "MOVED t1 h2"])
  expect bench.send("MACHINES")
    == "OK 4\ns1 setter 0/1\ns2 setter 0/1\nh1 hatcher 0/1\nh2 hatcher 1/1"
}

test "a hatcher takes trays that were set 24 hours apart, and not a minute more" {
  var bench = bench_with([
    "SETTER s1 9",
    "SET first a hen 9 2027-02-09T00:00:00Z s1",
    "SET middle b hen 9 2027-02-10T00:00:00Z s1",
    "SET last c hen 9 2027-02-10T00:01:00Z s1",
    "HATCHER h1 9",
    "MOVED middle h1",
    "MOVED first h1",
  ])
  expect bench.send("MOVED last h1") == "ERR lots_too_far_apart"
  bench.accept(["DISCARD first", "MOVED last h1"])
}

test "a tray ends as hatched or discarded, and its name is never used again" {
  var bench =
    bench_with(["SETTER s1 2", "HATCHER h1 1", "SET t1 a hen 9 now s1", "SET t2 a hen 9 now s1"])
  bench.now += 21 * day - 1
  expect bench.send("HATCHED t1 8") == "ERR not_in_hatcher"
  bench.now += 1
  bench.accept(["MOVED t1 h1"])
  expect bench.send("HATCHED t1 10") == "ERR more_than_eggs"
  bench.accept(["HATCHED t1 8", "DISCARD t2"])

  setting = "lot=a species=hen set=2027-03-01T00:00:00Z"
  expect bench.send("TRAY t1")
    == "OK t1 {setting} stage=hatched chicks=8 ended=2027-03-22T00:00:00Z"
  expect bench.send("TRAY t2") == "OK t2 {setting} stage=discarded ended=2027-03-22T00:00:00Z"
  expect bench.send("MACHINES") == "OK 2\ns1 setter 0/2\nh1 hatcher 0/1 dirty"
  expect bench.send("DISCARD t1") == "ERR tray_finished"
  expect bench.send("SET t1 b hen 9 now s1") == "ERR name_taken"
}

test "a stranded tray can be recorded as hatched from the minute of its hatch time" {
  var bench = morning_with(["SET t1 a hen 150 2027-02-08T09:02:00Z s1"])
  bench.wait(1)
  expect bench.send("HATCHED t1 120") == "ERR not_in_hatcher"
  bench.wait(1)
  expect bench.send("HATCHED t1 151") == "ERR more_than_eggs"
  bench.accept(["HATCHED t1 120"])
  expect bench.send("TRAY t1")
    == "OK t1 lot=a species=hen set=2027-02-08T09:02:00Z stage=hatched chicks=120"
      + " ended=2027-03-01T09:02:00Z"
  expect bench.send("MACHINE s1") == "OK 0"
}

test "a tray hatches in its setter on its species' day, even before the timer has locked it down" {
  (kind, days) = each(("hen", 21), ("duck", 28), ("turkey", 28), ("goose", 30), ("quail", 17))
  var bench = bench_with(["SETTER s1 1", "SET t1 a {kind} 9 now s1"])
  bench.now += days * day - 1
  expect bench.send("HATCHED t1 10") == "ERR not_in_hatcher"
  bench.now += 1
  bench.accept(["HATCHED t1 9"])
}

test "only an empty machine can be removed" {
  var bench = bench_with(["SETTER s1 1", "SET t1 a hen 9 now s1"])
  expect bench.send("REMOVE s1") == "ERR machine_in_use"
  bench.accept(["DISCARD t1", "REMOVE s1"])
  expect bench.send("REMOVE s1") == "ERR no_such_machine"
}

// ## Dirty hatchers

test "a hatcher is dirty after any hatch, and after a discard or a move from the tray's hatch time" {
  (request, is_always_dirty) =
    each(("HATCHED t1 0", true), ("DISCARD t1", false), ("MOVED t1 h2", false))
  after_hatch = each(-3 * day, -1, 0)
  var bench = bench_with(["SETTER s1 1", "HATCHER h1 1", "HATCHER h2 1", "SET t1 a hen 9 now s1"])
  bench.wait(21 * day + after_hatch)
  bench.accept(["MOVED t1 h1", "MOVED t1 h1", request])
  bench.wait(each(0, -400 * day, 400 * day))

  flag = if is_always_dirty or after_hatch == 0 { " dirty" } else { "" }
  listing = bench.send("MACHINES")
  expect listing.starts_with("OK 3\ns1 setter 0/1\nh1 hatcher 0/1{flag}\nh2 ")
  expect not listing.ends_with("dirty")
}

test "a dirty hatcher keeps its trays and takes no others, until it's emptied and cleaned" {
  var bench = bench_with([
    "SETTER s1 9",
    "HATCHER h1 2",
    "SET t1 a hen 9 2027-02-08T01:00:00Z s1",
    "SET t2 a hen 9 2027-02-08T01:00:00Z s1",
    "SET far b hen 9 2027-02-11T00:00:00Z s1",
    "SET young c hen 9 now s1",
    "MOVED t1 h1",
    "MOVED t2 h1",
  ])
  for (request, reply) in [
    ("CLEANED h9", "ERR no_such_machine"),
    ("CLEANED s1", "ERR not_a_hatcher"),
    ("CLEANED h1", "ERR nothing_due"),
    ("HATCHED t1 9", "OK"),
    ("MOVED young h1", "ERR before_lockdown"),
    ("MOVED far h1", "ERR needs_cleaning"),
    ("MOVED t2 h1", "OK"),
    ("REMOVE h1", "ERR machine_in_use"),
    ("CLEANED h1", "ERR machine_in_use"),
    ("DISCARD t2", "OK"),
    ("REMOVE h1", "ERR needs_cleaning"),
    ("MACHINE h1", "OK 0"),
    ("CLEANED h1", "OK"),
    ("MACHINE h1", "OK 1\nfar ordered s1 h1"),
    ("CLEANED h1", "ERR nothing_due"),
    ("DISCARD far", "OK"),
    ("REMOVE h1", "OK"),
  ] {
    expect (request, bench.send(request)) == (request, reply)
  }
}

// ## Corrections

test "a correction is checked for its form, its tray and then its time" {
  var bench = morning_with(["SET t1 a hen 150 2027-02-28T09:00:00Z s1"])
  before = bench.send("TRAY t1")
  for (request, reason) in [
    ("CORRECT t1 hen", "bad_arguments"),
    ("CORRECT t9 emu now", "bad_arguments"),
    ("CORRECT t1 hen 2027-02-28T09:00:30Z", "bad_arguments"),
    ("CORRECT t9 hen 2027-03-01T09:01:00Z", "no_such_tray"),
    ("CORRECT t1 quail 2027-03-01T09:01:00Z", "set_in_future"),
  ] {
    expect (request, bench.send(request)) == (request, "ERR {reason}")
    expect bench.send("TRAY t1") == before
  }

  bench.accept(["CORRECT t1 quail now"])
  expect bench.send("TRAY t1")
    == "OK t1 lot=a species=quail set=2027-03-01T09:00:00Z stage=incubating machine=s1 eggs=150"
      + " candle=2027-03-07T09:00:00Z,2027-03-12T09:00:00Z"
      + " lockdown=2027-03-15T09:00:00Z hatch=2027-03-18T09:00:00Z"
}

test "a tray whose corrected hatch time has passed is pulled, and then can't be corrected" {
  var bench = morning_with(["SET t1 a duck 150 2027-02-08T08:00:00Z s1"])
  expect bench.send("HATCHED t1 120") == "ERR not_in_hatcher"
  bench.accept(["CORRECT t1 hen 2027-02-08T08:00:00Z"])
  expect bench.send("NEXT any") == "OK hatch tray=t1 machine=s1 until=2027-03-01T09:15:00Z"
  bench.accept(["HATCHED t1 120"])
  expect bench.send("TRAY t1")
    == "OK t1 lot=a species=hen set=2027-02-08T08:00:00Z stage=hatched chicks=120"
      + " ended=2027-03-01T09:00:00Z"
  expect bench.send("CORRECT t1 duck 2027-03-01T09:01:00Z") == "ERR tray_finished"
}

test "a corrected tray keeps its place, unless its lockdown is ahead again" {
  var bench = morning_with([
    "HATCHER h1 1",
    "SET t1 a hen 150 2027-02-11T08:00:00Z s1",
    "SET t2 a hen 150 2027-02-11T08:30:00Z s1",
  ])
  for time in ["08:45", "09:00"] {
    bench.accept(["CORRECT t1 hen 2027-02-11T{time}:00Z"])
    expect bench.send("MACHINE s1") == "OK 2\nt1 ordered s1 h1\nt2 stranded"
  }

  bench.accept(["CORRECT t1 hen 2027-02-11T09:20:00Z"])
  expect bench.send("NEXT any") == "OK move tray=t2 from=s1 to=h1 until=2027-03-01T09:15:00Z"
  expect bench.send("NEXT any") == "OK turn setter=s1 trays=t1 until=2027-03-01T09:15:00Z"
  expect bench.send("MOVED t1 h1") == "ERR before_lockdown"
  bench.wait(19)
  expect bench.send("TRAY t1").contains(" stage=incubating ")
  bench.wait(1)
  expect bench.send("TRAY t1").contains(" stage=stranded ")
}

test "giving a tray the setting that it has doesn't lift a lockdown that the clock went back over" {
  var bench = morning_with(["SET t1 a duck 9 2027-02-04T09:00:00Z s1"])
  bench.wait(-1)
  (kind, stage) = each(("duck", "stranded"), ("turkey", "incubating"))
  bench.accept(["CORRECT t1 {kind} 2027-02-04T09:00:00Z"])
  expect bench.send("MACHINE s1") == "OK 1\nt1 {stage}"
}

test "the candlings that are booked after a correction are those later than the last reported" {
  var bench = morning_with(["SET t1 a turkey 9 2027-02-17T09:00:00Z s1", "CANDLED t1 10 1"])
  (kind, booked) = each(("hen", "2027-03-03"), ("quail", "2027-02-28"), ("goose", "2027-03-10"))
  bench.accept(["CORRECT t1 {kind} 2027-02-17T09:00:00Z"])
  expect bench.send("CANDLED t1 {each(6, 7, 10)} 1") == "ERR nothing_due"
  expect bench.send("TRAY t1").contains(" eggs=8 candle={booked}T09:00:00Z lockdown=")
}

test "a task that was handed out before a correction stays held until it runs out" {
  var bench = morning_with(["SET t1 a hen 9 2027-02-15T09:00:00Z s1"])
  expect bench.send("NEXT candle").contains(" day=14 ")
  bench.accept(["CORRECT t1 duck 2027-02-15T09:00:00Z"])
  bench.wait(14)
  expect bench.send("NEXT candle") == "OK none"
  bench.wait(1)
  expect bench.send("NEXT candle").contains(" day=7 ")
}

// t1 and t2 were set at the same time, and both have places in h1, which is full.
fn pair_with(requests: [Str]) -> Bench {
  var bench = morning_with(["HATCHER h1 2"])
  for tray in ["t1", "t2"] { bench.accept(["SET {tray} a hen 9 2027-02-09T12:00:00Z s1"]) }
  bench.accept(requests)
  bench
}

test "a tray in a hatcher stays there with no task, even a dirty one and before its lockdown" {
  var bench = pair_with(["MOVED t1 h1", "MOVED t2 h1", each("MOVED t2 h1", "HATCHED t2 9")])
  machines = bench.send("MACHINES")
  bench.accept(["CORRECT t1 goose 2027-02-10T12:00:00Z"])
  expect bench.send("TRAY t1")
    == "OK t1 lot=a species=goose set=2027-02-10T12:00:00Z stage=hatching machine=h1 eggs=9"
      + " lockdown=2027-03-09T12:00:00Z hatch=2027-03-12T12:00:00Z"
  expect bench.send("MACHINES") == machines
  expect bench.send("NEXT any") == "OK none"
}

test "a correction can't leave two trays in a hatcher that were set over 24 hours apart" {
  var bench = pair_with(["MOVED t1 h1", "MOVED t2 h1"])
  (furthest, too_far) = each(
    ("2027-02-08T12:00:00Z", "2027-02-08T11:59:00Z"),
    ("2027-02-10T12:00:00Z", "2027-02-10T12:01:00Z"),
  )
  before = bench.send("TRAY t1")
  expect bench.send("CORRECT t1 hen 2027-03-01T09:01:00Z") == "ERR set_in_future"
  expect bench.send("CORRECT t1 duck {too_far}") == "ERR lots_too_far_apart"
  expect bench.send("TRAY t1") == before

  // The pair can get there in steps, and a tray that's alone can go to any time.
  bench.accept([
    "CORRECT t1 hen {furthest}",
    "CORRECT t2 hen {too_far}",
    "CORRECT t1 hen {too_far}",
  ])
  bench.accept(["DISCARD t2", "CORRECT t1 hen 1970-01-01T00:00:00Z"])
}

test "when a correction would mix lots, a tray that's only ordered gives up its place" {
  (moves, kept, loser) = each<(List<Text>, Text, Text)>(
    ([], "t2 ordered s1 h1", "t1"),
    (["MOVED t2 h1"], "t2 hatching", "t1"),
    (["MOVED t1 h1"], "t1 hatching", "t2"),
  )
  var bench = pair_with([])
  for request in moves { bench.accept([request]) }
  has_spare = each(false, true)
  if has_spare { bench.accept(["HATCHER h2 2"]) }

  bench.accept(["CORRECT t1 hen 2027-02-10T12:00:00Z"])
  expect bench.send("MACHINE h1").starts_with("OK 2\n")
  bench.accept(["CORRECT t1 hen 2027-02-10T12:01:00Z"])
  expect bench.send("MACHINE h1") == "OK 1\n{kept}"
  expect bench.send("TRAY {loser}").contains(if has_spare { " to=h2 " } else { " stage=stranded " })
  expect bench.send("MOVED {loser} h1") == "ERR lots_too_far_apart"

  bench.accept(["CORRECT t2 hen 2027-02-10T12:01:00Z"])
  expect not bench.send("MACHINE s1").contains("stranded")
}

// ## Trays that go back to a setter

test "a tray goes back to a setter that has room if its lockdown is over 24 hours ahead" {
  var bench = morning_with(["HATCHER h1 1", "SETTER s2 1", "SET t2 a hen 150 now s2"])
  bench.accept(["SET t1 a hen 150 2027-02-11T09:00:00Z s1", "MOVED t1 h1"])
  for (request, reply) in [
    ("CORRECT t1 hen 2027-02-12T09:00:00Z", "OK"),
    ("MOVED t1 s1", "ERR locked_down"),
    ("MOVED t1 s2", "ERR locked_down"),
    ("CORRECT t1 hen 2027-02-12T09:01:00Z", "OK"),
    ("MOVED t1 s2", "ERR machine_full"),
    ("MOVED t1 s1", "OK"),
    ("MOVED t1 h1", "ERR before_lockdown"),
    ("MACHINES", "OK 3\ns1 setter 1/48\nh1 hatcher 0/1\ns2 setter 1/1"),
  ] {
    expect (request, bench.send(request)) == (request, reply)
  }

  bench.wait(day + 1)
  expect bench.send("NEXT move") == "OK move tray=t1 from=s1 to=h1 until=2027-03-02T09:16:00Z"
}

test "a tray that goes back from a dirty hatcher leaves it to be cleaned" {
  var bench = pair_with(["MOVED t1 h1", "MOVED t2 h1", "HATCHED t2 9"])
  bench.accept(["CORRECT t1 duck 2027-02-09T12:00:00Z", "MOVED t1 s1"])
  expect bench.send("MACHINES") == "OK 2\ns1 setter 1/48\nh1 hatcher 0/2 dirty"
  expect bench.send("NEXT clean") == "OK clean hatcher=h1 until=2027-03-01T11:00:00Z"
}
