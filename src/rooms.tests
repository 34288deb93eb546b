import ./helpers { Bench, bench_with, march_1 }

type Bird = hen | quail
type HalfDays = Int where 0 <= it <= 5
type Places = Int where 1 <= it <= 3

// The lockdowns are up to three days ahead, and some come early enough to have places already.
test "the trays that are foreseen to find no hatcher are those that a tick then strands" (
  hatchers: List<Places>,
  trays: List<(Bird, HalfDays)>,
  early: HalfDays,
) {
  var bench = bench_with(["SETTER s1 2000"])
  for i, places in hatchers { bench.accept(["HATCHER h{i} {places}"]) }
  for i, (bird, half_days) in trays {
    age = (if bird is :hen { 18 } else { 14 }) * day - (half_days + 1) * day / 2 + i % 2
    bench.accept(["SET t{i} a {bird.name} 9 {minutes.format(march_1 - age)} s1"])
  }

  bench.wait(early * day / 2)
  due = forecast.of_floor(bench.state.floor).filter(warning => warning.is_incubating)
  foreseen = left_out(bench.rooms, due).map(about => about.tray)

  bench.wait(4 * day)
  stranded = due
    .map(warning => warning.about.tray)
    .filter(name => bench.state.floor.trays[name].stage is :stranded)
  expect foreseen.sorted() == stranded.sorted()
}
