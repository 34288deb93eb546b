// Runs random shifts through the hatchery's protocol, beside a plain list of trays that's written
// from SPEC.md and README.md. The list doesn't choose hatchers or tasks. It judges the choices.
import bytes
import ./hatchery { Hatchery }
import ./helpers { Bench }

const day = 24 * 60

table Bird | candlings: [Int; 2] | lockdown: Int | hatch: Int {
  hen      | [7, 14]             | 18            | 21
  quail    | [6, 11]             | 14            | 17
}

table Unit | is_hatcher: Bool | capacity: Int {
  s1       | false            | 4
  s2       | false            | 2
  h1       | true             | 3
  h2       | true             | 1
  h3       | true             | 2
}

table Span | minutes: Int {
  instant  | 0
  minute   | 1
  quarter  | 15
  hour     | 60
  one_day  | 1_440
  week     | 10_080
}

// How far a tray is past its lockdown when it's registered. Most are at the edge of some rule.
table Age      | overdue: Int {
  young        | -14_400
  last_turn    | -15
  too_late     | -14
  due          | 0
  day_over     | 1_440
  over_a_day   | 1_441
  due_to_hatch | 4_320
}

type Pick = Int where 0 <= it < 6

type Step =
  | add(Unit)
  | remove(Unit)
  | set(Bird, Age, Unit)
  | wait(Span)
  | move(Pick, Unit)
  | candle(Pick)
  | hatch(Pick)
  | discard(Pick)
  | turn(Unit)
  | take_all_tasks
  | restart

// `place` is none once the tray has hatched or been discarded.
data Entry { name: Text, bird: Bird, set_at: Int, place: Unit?, eggs: Int = 2, candled: Int = 0 }

data Model {
  bench: Bench = Bench {},
  units: Set<Unit> = Set(),  // Those that are on the floor.
  trays: List<Entry> = [],
  turned_at: Map<Unit, Int> = Map(),
  held_until: Map<Text, Int> = Map(),
}

fn Unit.kind(self) -> Str {
  if @is_hatcher { "hatcher" } else { "setter" }
}

fn Entry.lockdown(self) -> Int { @set_at + @bird.lockdown * day }

fn Entry.is_in_setter(self) -> Bool { @place is some(unit) and not unit.is_hatcher }

fn Entry.candling_due(self, now: Int) -> Int? {
  if not @is_in_setter() or now >= @lockdown() { return none }
  @bird.candlings.filter(days => days > @candled and @set_at + days * day <= now).max()
}

// The hatcher that the server says it has ordered the tray to.
fn Model.order(self, tray: Entry) -> Unit? {
  :ordered(hatcher) = try @bench.state.floor.trays.get(tray.name)?.stage else return none
  Unit.from_name(hatcher)
}

// The trays that are in a machine, or ordered to it.
fn Model.occupants(self, unit: Unit) -> List<Entry> {
  @trays.filter(tray => tray.place == unit or @order(tray) == unit)
}

fn Model.has_place(self, unit: Unit, tray: Entry) -> Bool {
  others = @occupants(unit).filter(other => other.name != tray.name)
  @units.has(unit)
    and others.size < unit.capacity
    and (not unit.is_hatcher or others.all(other => (other.set_at - tray.set_at).abs() <= day))
}

// Sends a request, which has to be accepted exactly if it's allowed.
fn Model.try_request(edit self, request: Str, is_allowed: Bool) -> Bool {
  expect (request, @bench.send(request) == "OK") == (request, is_allowed)
  is_allowed
}

fn Model.take_step(edit self, step: Step) {
  now = @bench.now
  match step {
    :add(unit) => {
      request = "{unit.kind().upper_ascii()} {unit.name} {unit.capacity}"
      if @try_request(request, not @units.has(unit)) { @units.add(unit) }
    }
    :remove(unit) => {
      if @try_request("REMOVE {unit.name}", @units.has(unit) and @occupants(unit).is_empty()) {
        @units.swap_remove(unit)
        @turned_at.swap_remove(unit)
      }
    }
    :set(bird, age, unit) => {
      tray = Entry {
        name: "t{@trays.size}",
        bird,
        set_at: now - bird.lockdown * day - age.overdue,
        place: unit,
      }

      is_allowed =
        not unit.is_hatcher and @has_place(unit, tray) and now < tray.set_at + bird.hatch * day
      request =
        "SET {tray.name} lot {bird.name} 2 {Moment.from_seconds(tray.set_at * 60)} {unit.name}"
      if @try_request(request, is_allowed) { @trays.push(tray) }
    }
    :wait(span) => @bench.wait(span.minutes)
    :move(pick, _) | :candle(pick) | :hatch(pick) | :discard(pick) => {
      if not @trays.is_empty() { @handle_tray(@trays.size - 1 - pick % @trays.size, step) }
    }
    :turn(unit) => {
      is_allowed = @units.has(unit) and not unit.is_hatcher
      if @try_request("TURNED {unit.name}", is_allowed) { @turned_at[unit] = now }
    }
    :take_all_tasks => @take_all_tasks()
    :restart =>
      @bench.state = bytes.try_decode<Hatchery>(bytes.encode(@bench.state)) else panic("lost")
  }
}

fn Model.handle_tray(edit self, index: Int, step: Step) {
  var tray = @trays[index]
  now = @bench.now
  match step {
    :move(_, to) => {
      may_go = tray.place is not none
        and to.is_hatcher == (now >= tray.lockdown())
        and @has_place(to, tray)
      if @try_request("MOVED {tray.name} {to.name}", tray.place == to or may_go) { tray.place = to }
    }
    :candle(_) => {
      due = tray.candling_due(now)
      _ = @try_request("CANDLED {tray.name} 1", due is not none)
      tray.candled = due else return
      tray.eggs -= 1
      if tray.eggs == 0 { tray.place = none }
    }
    :hatch(_) => if @try_request("HATCHED {tray.name} 1", tray.place?.is_hatcher == true) {
      tray.place = none
    }
    else => if @try_request("DISCARD {tray.name}", tray.place is not none) { tray.place = none }
  }

  @trays[index] = tray
}

// Returns what each task that's due is about, and its wording.
fn Model.due_tasks(self) -> List<(Text, Text)> {
  now = @bench.now
  var due = List<(Text, Text)>()
  for unit in Unit.all {
    inside = @trays.filter(tray => tray.place == unit)
    loose = inside.filter(tray => now + 15 <= tray.lockdown())
    is_rested = now >= (@turned_at.get(unit) else 0) + 60
    if is_rested and loose.any(tray => now >= tray.set_at + 60) {
      due.push(
        (
          "turn {unit.name}",
          "turn setter={unit.name} trays={loose.map(tray => tray.name).sorted().join(",")}",
        )
      )
    }

    for tray in loose {
      days = tray.candling_due(now) else continue
      due.push(("candle {tray.name}", "candle tray={tray.name} setter={unit.name} day={days}"))
    }

    for tray in inside {
      to = @order(tray) else continue
      due.push(("move {tray.name}", "move tray={tray.name} from={unit.name} to={to.name}"))
    }
  }

  due
}

fn Model.take_all_tasks(edit self) {
  var expected = List<Text>(), given = List<Text>()
  for (subject, wording) in @due_tasks() {
    if @held_until.get(subject) is some(until) and @bench.now < until { continue }
    @held_until[subject] = @bench.now + 15
    expected.push("OK {wording}")
  }

  for _ in expected { given.push(@bench.send("NEXT any").cut_text(" until=").0) }
  expect given.sorted() == expected.sorted()
  expect @bench.send("NEXT any") == "OK none"
}

fn Model.check_every_tray(edit self) {
  for tray in copy @trays {
    report = @bench.send("TRAY {tray.name}")
    unit = tray.place else {
      expect report.contains(" ended=")
      continue
    }

    expect report.contains(" machine={unit.name} ") and report.contains(" eggs={tray.eggs} ")
    expect @has_place(unit, tray)
    needs_hatcher = tray.is_in_setter() and @bench.now >= tray.lockdown()
    expect report.contains("stage=stranded") == (needs_hatcher and @order(tray) is none)
    if @order(tray) is some(hatcher) {
      expect needs_hatcher and hatcher.is_hatcher and @has_place(hatcher, tray)
    } else if needs_hatcher {
      expect not Unit.all.any(hatcher => hatcher.is_hatcher and @has_place(hatcher, tray))
    }
  }
}

fn Model.check_every_machine(edit self) {
  rows = @units.map(unit => "{unit.name} {unit.kind()} {@occupants(unit).size}/{unit.capacity}")
  expect @bench.send("MACHINES").split('\n').map(row => "{row}").sorted()
    == (rows + ["OK {rows.size}"]).sorted()
}

test "the hatchery agrees with a plain list of trays" (steps: List<Step>) {
  var model = Model {}
  for unit in [Unit.s1, :s2, :h1, :h2] { model.take_step(:add(unit)) }

  for step in steps {
    model.take_step(step)
    model.check_every_tray()
    model.check_every_machine()
  }

  model.take_all_tasks()
}
