import ./helpers { bench_with }

test "a tray is registered with its lot, species and setting time" {
  var bench = bench_with(["SETTER s1 2", "SET t1 lot-a hen 150 2027-02-28T10:30:00+01:00 s1"])
  expect bench.send("TRAY t1")
    == "OK t1 lot=lot-a species=hen set=2027-02-28T09:30:00Z machine=s1 eggs=150"
      + " lockdown=2027-03-18T09:30:00Z hatch=2027-03-21T09:30:00Z"
  expect bench.send("MACHINE s1") == "OK 1\nt1"
  expect bench.send("MACHINES") == "OK 1\ns1 setter 1/2"
  expect bench.send("TRAY t2") == "ERR no_such_tray"
  expect bench.send("MACHINE s2") == "ERR no_such_machine"
}

test "a setting that's refused changes nothing" {
  var bench = bench_with(["SETTER s1 1", "SETTER s2 1", "HATCHER h1 1", "SET t1 a hen 9 now s1"])
  (request, reason) = each(
    ("SET t1 a hen 9 now s2", "name_taken"),
    ("SET t2 a hen 9 now s1", "machine_full"),
    ("SET t2 a hen 9 now s3", "no_such_machine"),
    ("SET t2 a hen 9 now h1", "not_a_setter"),
    ("SET t2 a hen 9 2027-03-01T00:01:00Z s2", "set_in_future"),
    ("SET t2 a hen 9 2027-02-08T00:00:00Z s2", "set_too_long_ago"),
    ("SET t2 a hen 9 2027-02-28T00:00:30Z s2", "bad_arguments"),
    ("SET t2 a hen 0 now s2", "bad_arguments"),
    ("SET t2 a emu 9 now s2", "bad_arguments"),
    ("SET t,2 a hen 9 now s2", "bad_arguments"),
  )
  before = bench.state
  expect bench.send(request) == "ERR {reason}"
  expect bench.state.floor.trays == before.floor.trays
  expect bench.send("MACHINES") == "OK 3\ns1 setter 1/1\ns2 setter 0/1\nh1 hatcher 0/1"
}
