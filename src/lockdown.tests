import ./helpers { bench_with, morning_with }
import ./minutes { day, hour }

test "a tray is ordered to a hatcher at its species' lockdown, to the minute" {
  (kind, days) = each(("hen", 18), ("duck", 25), ("turkey", 25), ("goose", 27), ("quail", 14))
  var bench = bench_with(["SETTER s1 1", "HATCHER h1 1", "SET t1 a {kind} 9 now s1"])
  bench.wait(days * day - 1)
  expect bench.send("MACHINE s1") == "OK 1\nt1 incubating"
  bench.wait(1)
  expect bench.send("MACHINE s1") == "OK 1\nt1 ordered s1 h1"
  expect bench.send("MACHINE h1") == "OK 1\nt1 ordered s1 h1"
  bench.accept(["MOVED t1 h1"])
  expect bench.send("MACHINE s1") == "OK 0"
  expect bench.send("MACHINE h1") == "OK 1\nt1 hatching"
}

test "an order keeps its place against a lot that's too far from it" {
  var bench = bench_with(["SETTER s1 9", "HATCHER h1 9", "SET t1 a hen 9 now s1"])
  bench.wait(day + 1)
  bench.accept(["SET t2 b hen 9 now s1"])
  bench.wait(18 * day)
  expect bench.send("MACHINE s1") == "OK 2\nt1 ordered s1 h1\nt2 stranded"
  expect bench.send("MOVED t2 h1") == "ERR lots_too_far_apart"
  expect bench.send("REMOVE h1") == "ERR machine_in_use"
}

test "a stranded tray is ordered as soon as a place comes free" {
  var bench = bench_with(["SETTER s1 9", "HATCHER h1 1"])
  bench.accept(["SET t1 a hen 9 now s1", "SET t2 a hen 9 now s1"])
  bench.wait(18 * day)
  expect bench.send("TRAY t2").contains("stage=stranded machine=s1 eggs")

  (requests, hatcher) = each<(List<Text>, Text)>(
    (["HATCHER h2 1"], "h2"),
    (["DISCARD t1"], "h1"),
    (["MOVED t1 h1", "HATCHED t1 9", "CLEANED h1"], "h1"),
  )
  for request in requests { bench.accept([request]) }
  expect bench.send("TRAY t2").contains("stage=ordered machine=s1 to={hatcher} ")
}

test "a tray that's moved to another hatcher gives up the place that it was ordered to" {
  var bench = bench_with(["SETTER s1 1", "HATCHER h1 1", "HATCHER h2 1", "SET t1 a hen 9 now s1"])
  bench.wait(18 * day)
  bench.accept(["MOVED t1 h2"])
  expect bench.send("MACHINES") == "OK 3\ns1 setter 0/1\nh1 hatcher 0/1\nh2 hatcher 1/1"
}

test "a tray that hatches in its setter gives up its move, and its place goes to the next" {
  var bench = morning_with([
    "HATCHER h1 1",
    "SET t1 a hen 150 2027-02-08T09:02:00Z s1",
    "SET t2 b hen 150 2027-02-11T09:00:00Z s1",
  ])
  expect bench.send("MACHINE s1") == "OK 2\nt1 ordered s1 h1\nt2 stranded"
  bench.wait(2)
  bench.accept(["HATCHED t1 100"])
  expect bench.send("NEXT move") == "OK move tray=t2 from=s1 to=h1 until=2027-03-01T09:17:00Z"
  expect bench.send("NEXT move") == "OK none"
  expect bench.send("HATCHED t2 100") == "ERR not_in_hatcher"
}

test "the longest overdue tray goes first, and a hatcher is filled before another is begun" {
  var bench = bench_with([
    "SETTER s1 9",
    "SET later a hen 9 2027-02-10T06:00:00Z s1",
    "SET sooner b hen 9 2027-02-10T05:00:00Z s1",
    "HATCHER h1 1",
    "HATCHER h2 9",
    "HATCHER h3 9",
    "DISCARD sooner",
    "SET third c hen 9 2027-02-10T07:00:00Z s1",
  ])
  expect bench.send("MACHINE h2") == "OK 2\nlater ordered s1 h2\nthird ordered s1 h2"
}

test "trays that lose their places queue with the stranded, longest overdue first" {
  var bench = bench_with([
    "SETTER s1 9",
    "HATCHER h1 3",
    "SET inside a hen 9 2027-02-10T00:00:00Z s1",
    "MOVED inside h1",
    "SET third a hen 9 2027-02-10T03:00:00Z s1",
    "SET first a hen 9 2027-02-10T01:00:00Z s1",
    "SET second a hen 9 2027-02-10T02:00:00Z s1",
    "HATCHED inside 9",
  ])
  for tray in ["first", "second", "third"] {
    expect bench.send("TRAY {tray}").contains(" stage=stranded ")
    bench.accept(["HATCHER for-{tray} 1"])
    expect bench.send("MACHINE for-{tray}") == "OK 1\n{tray} ordered s1 for-{tray}"
  }
}

test "a tray that loses its place is ordered to another hatcher at once, and its move stays held" {
  var bench = bench_with(["SETTER s1 9", "HATCHER h1 2", "SET t1 a hen 9 2027-02-10T00:00:00Z s1"])
  bench.accept(["MOVED t1 h1", "SET t2 a hen 9 2027-02-10T00:00:00Z s1", "HATCHER h2 2"])
  expect bench.send("NEXT move") == "OK move tray=t2 from=s1 to=h1 until=2027-03-01T00:15:00Z"
  bench.accept(["HATCHED t1 9"])
  expect bench.send("MACHINE s1") == "OK 1\nt2 ordered s1 h2"
  expect bench.send("NEXT move") == "OK none"
}

test "a lockdown stands if the clock is set back by up to a day" {
  var bench = bench_with(["SETTER s1 1", "SET t1 a hen 9 now s1"])
  bench.wait(18 * day)
  bench.wait(-day)
  expect bench.send("NEXT any") == "OK none"
  expect bench.send("MACHINE s1") == "OK 1\nt1 stranded"
}

test "incubation goes on after a clock that leapt years ahead is put right" {
  var bench =
    bench_with(["SETTER s1 9", "HATCHER h1 1", "SET t1 a hen 9 now s1", "SET t2 a hen 9 now s1"])
  bench.wait(9_000 * day)
  expect bench.send("MACHINE s1") == "OK 2\nt1 ordered s1 h1\nt2 stranded"
  bench.accept(["SET t3 a hen 9 now s1"])
  bench.wait(hour)
  expect bench.send("NEXT turn").starts_with("OK turn setter=s1 trays=t3 ")
  bench.accept(["TURNED s1", "DISCARD t3"])

  bench.wait(-9_000 * day)
  expect bench.send("MACHINE h1") == "OK 0"
  expect bench.send("NEXT any") == "OK turn setter=s1 trays=t1,t2 until=2027-03-01T01:15:00Z"
}

test "a tray that was ordered by a wrong clock isn't moved, even before the timer has noticed" {
  var bench = bench_with(["SETTER s1 1", "SETTER s2 1", "HATCHER h1 1", "SET t1 a hen 9 now s1"])
  bench.wait(18 * day)
  bench.now -= day + 1
  expect bench.send("NEXT move") == "OK none"
  expect bench.send("MOVED t1 h1") == "ERR before_lockdown"
  bench.accept(["MOVED t1 s2"])
  expect bench.send("MACHINES") == "OK 3\ns1 setter 0/1\ns2 setter 1/1\nh1 hatcher 0/1"
}
