// Runs random shifts through the hatchery's protocol, beside a plain list of trays that's written
// from SPEC.md, README.md and NOTES.md. It leaves the server one choice, between hatchers that are
// equally full.
import bytes
import time
import ./forecast
import ./hatchery { Hatchery }
import ./helpers { Bench }
import ./rooms

const day = 24 * 60

table Bird | candlings: [Int; 2] | lockdown: Int | hatch: Int {
  hen      | [7, 14]             | 18            | 21
  quail    | [6, 11]             | 14            | 17
}

table Unit | is_hatcher: Bool | capacity: Int {
  s1       | false            | 4
  s2       | false            | 2
  h1       | true             | 3
  h2       | true             | 1
  h3       | true             | 2
}

table Span | minutes: Int {
  instant  | 0
  minute   | 1
  quarter  | 15
  hour     | 60
  one_day  | 1_440
  day_more | 1_441
  week     | 10_080
}

// How far a tray is past its lockdown when it's registered or corrected. Most are at the edge of
// some rule.
table Age        | overdue: Int {
  young          | -14_400
  may_go_back    | -1_441
  stays_in       | -1_440
  last_turn      | -15
  too_late       | -14
  due            | 0
  day_over       | 1_440
  over_a_day     | 1_441
  last_move      | 4_305
  past_moving    | 4_306
  nearly_hatched | 4_319
  due_to_hatch   | 4_320
}

// These are in order of urgency, with the minutes that each is held for.
table Job | hold: Int {
  move    | 15
  turn    | 15
  hatch   | 15
  clean   | 120
  candle  | 15
}

// The day that a candling report names. Each is a hen's or a quail's.
table ReportedDay | days: Int {
  sixth           | 6
  seventh         | 7
  eleventh        | 11
  fourteenth      | 14
}

type Pick = Int where 0 <= it < 6

type Step =
  | add(Unit)
  | remove(Unit)
  | set(Bird, Age, Unit)
  | correct(Pick, Bird, Age)
  | correct_species(Pick, Bird)
  | wait(Span)
  | set_clock_back(Span)
  | shift_clock_unnoticed(Span, is_back: Bool)  // The next request gets in before the timer does.
  | move(Pick, Unit)
  | candle(Pick, ReportedDay)
  | hatch(Pick)
  | discard(Pick)
  | turn(Unit)
  | clean(Unit)
  | take_task(Job)
  | take_all_tasks
  | restart

data Entry {
  name: Text,
  bird: Bird,
  set_at: Int,
  place: Unit?,  // This is none once the tray has hatched or been discarded.
  order: Unit? = none,
  has_begun_lockdown: Bool = false,
  has_been_in_hatcher: Bool = false,
  eggs: Int = 2,
  candled: List<Int> = [],  // The days that have been reported.
}

data DueTask { job: Job, since: Int, subject: Text, wording: Text }

data Model {
  bench: Bench = Bench {},
  should_settle: Bool = false,  // The timer has run, or a change was accepted, in this step.
  units: Set<Unit> = Set(),     // Those that are on the floor.
  trays: List<Entry> = [],
  turned_at: Map<Unit, Int> = Map(),
  dirty: Set<Unit> = Set(),
  left_at: Map<Unit, Int> = Map(),  // When a tray last left each hatcher.
  taken_at: Map<(Job, Text), Int> = Map(),
}

fn timestamp(minute: Int) -> Text { "{time.Timestamp.of(Moment.from_seconds(minute * 60))}" }

fn Unit.kind(self) -> Str {
  if @is_hatcher { "hatcher" } else { "setter" }
}

fn Entry.lockdown(self) -> Int { @set_at + @bird.lockdown * day }

fn Entry.hatch(self) -> Int { @set_at + @bird.hatch * day }

fn Entry.is_in_setter(self) -> Bool { @place is some(unit) and not unit.is_hatcher }

fn Entry.is_locked_down(self, now: Int) -> Bool {
  if not @is_in_setter() { return true }
  now >= @lockdown() - if @has_begun_lockdown { day } else { 0 }
}

// After a lockdown that was begun in error, turning and candling wait for the timer to lift it.
fn Entry.is_incubating(self, now: Int) -> Bool { not @has_begun_lockdown and now < @lockdown() }

fn Entry.may_report_candling(self, days: Int, now: Int) -> Bool {
  @place is not none
    and not @has_been_in_hatcher
    and @is_incubating(now)
    and @bird.candlings.has(days)
    and @set_at + days * day <= now
    and @candled.all(reported => reported < days)
}

fn Entry.needs_hatcher(self, now: Int) -> Bool {
  @is_in_setter() and @order is none and @is_locked_down(now)
}

// The trays that are in a machine, or ordered to it.
fn Model.occupants(self, unit: Unit) -> List<Entry> {
  @trays.filter(tray => tray.place == unit or tray.order == unit)
}

fn Model.has_place(self, unit: Unit, tray: Entry) -> Bool {
  others = @occupants(unit).filter(other => other.name != tray.name)
  @units.has(unit)
    and (tray.place == unit or not @dirty.has(unit))
    and others.size < unit.capacity
    and (not unit.is_hatcher or others.all(other => (other.set_at - tray.set_at).abs() <= day))
}

// Brings each lockdown up to date with the clock. Then orders the trays that need a hatcher,
// longest overdue first, each to the fullest that will do.
fn Model.settle(edit self) {
  now = @bench.now
  for edit tray in @trays {
    tray.has_begun_lockdown = tray.is_locked_down(now)
    if not tray.has_begun_lockdown { tray.order = none }
  }

  for tray in @trays.sorted_by(tray => (tray.lockdown(), tray.name[..])) {
    if not tray.needs_hatcher(now) { continue }
    free = Unit.all.filter(unit => unit.is_hatcher and @has_place(unit, tray))
    most = free.map(unit => @occupants(unit).size).max() else continue
    fullest = free.filter(unit => @occupants(unit).size == most)
    report = @bench.send("TRAY {tray.name}")
    edit entry = @trays.first_where(each => each.name == tray.name) else panic("it's in the list")
    entry.order = fullest.first_where(unit => report.contains(" to={unit.name} ")) else fullest[0]
  }
}

// Sends a request, which has to be accepted exactly if it's allowed, and otherwise change nothing.
fn Model.try_request(edit self, request: Str, is_allowed: Bool) -> Bool {
  before = bytes.encode(@bench.state)
  expect (request, @bench.send(request) == "OK") == (request, is_allowed)
  if not is_allowed { expect bytes.encode(@bench.state) == before }
  @should_settle = is_allowed
  is_allowed
}

fn Model.take_step(edit self, step: Step) {
  now = @bench.now
  match step {
    :add(unit) => {
      request = "{unit.kind().upper_ascii()} {unit.name} {unit.capacity}"
      if @try_request(request, not @units.has(unit)) { @units.add(unit) }
    }
    :remove(unit) => {
      is_allowed = @units.has(unit) and @occupants(unit).is_empty() and not @dirty.has(unit)
      if @try_request("REMOVE {unit.name}", is_allowed) {
        @units.swap_remove(unit)
        @turned_at.swap_remove(unit)
      }
    }
    :set(bird, age, unit) => {
      tray = Entry {
        name: "t{@trays.size}",
        bird,
        set_at: now - bird.lockdown * day - age.overdue,
        place: unit,
      }

      is_allowed = not unit.is_hatcher and @has_place(unit, tray) and now < tray.hatch()
      request = "SET {tray.name} lot {bird.name} 2 {timestamp(tray.set_at)} {unit.name}"
      if @try_request(request, is_allowed) { @trays.push(tray) }
    }
    :wait(span) | :set_clock_back(span) => {
      @bench.wait(if step is :wait(_) { span.minutes } else { -span.minutes })
      @should_settle = true
    }
    :shift_clock_unnoticed(span, is_back) => @bench.now += if is_back {
      -span.minutes
    } else {
      span.minutes
    }
    :correct(pick, bird, _) | :correct_species(pick, bird) => {
      if @trays.is_empty() { return }
      index = @trays.size - 1 - pick % @trays.size
      @correct(index, bird, match step {
        :correct(_, _, age) => now - bird.lockdown * day - age.overdue
        else => @trays[index].set_at
      })
    }
    :move(pick, _) | :candle(pick, _) | :hatch(pick) | :discard(pick) => {
      if not @trays.is_empty() { @handle_tray(@trays.size - 1 - pick % @trays.size, step) }
    }
    :turn(unit) => {
      is_allowed = @units.has(unit) and not unit.is_hatcher
      if @try_request("TURNED {unit.name}", is_allowed) { @turned_at[unit] = now }
    }
    :clean(unit) => {
      is_allowed = @dirty.has(unit) and @occupants(unit).is_empty()
      if @try_request("CLEANED {unit.name}", is_allowed) { @dirty.swap_remove(unit) }
    }
    :take_task(job) => _ = @take_task(job)
    :take_all_tasks => while @take_task(none) {}
    :restart =>
      @bench.state = bytes.try_decode<Hatchery>(bytes.encode(@bench.state)) else panic("lost")
  }

  if replace(edit @should_settle, false) { @settle() }
}

fn Model.correct(edit self, index: Int, bird: Bird, set_at: Int) {
  was = @trays[index]
  var tray = Entry { ..was, bird, set_at }
  now = @bench.now
  too_far = @trays.filter(other => other.name != tray.name and (other.set_at - set_at).abs() > day)
  mixes_lots = not tray.is_in_setter() and too_far.any(other => other.place == tray.place)
  is_allowed = tray.place is not none and set_at <= now and not mixes_lots
  request = "CORRECT {tray.name} {bird.name} {timestamp(set_at)}"
  if not @try_request(request, is_allowed) or tray == was { return }

  if tray.is_in_setter() and now < tray.lockdown() {
    tray.has_begun_lockdown = false
    tray.order = none
  }

  if tray.order is some(hatcher) and not @has_place(hatcher, tray) { tray.order = none }
  @trays[index] = tray
  for edit other in @trays {
    if other.order == tray.place and (other.set_at - set_at).abs() > day { other.order = none }
  }
}

fn Model.handle_tray(edit self, index: Int, step: Step) {
  var tray = @trays[index]
  now = @bench.now
  match step {
    :move(_, to) => {
      goes_back = not tray.is_in_setter() and not to.is_hatcher and tray.lockdown() - now > day
      may_go = tray.place is not none
        and (goes_back or to.is_hatcher == tray.is_locked_down(now))
        and @has_place(to, tray)
      if not @try_request("MOVED {tray.name} {to.name}", tray.place == to or may_go) { return }
      tray.place = to
      if to.is_hatcher { tray.has_been_in_hatcher = true }
      if goes_back { tray.has_begun_lockdown = false }
    }
    :candle(_, named) => {
      request = "CANDLED {tray.name} {named.days} 1"
      if not @try_request(request, tray.may_report_candling(named.days, now)) { return }
      tray.candled.push(named.days)
      tray.eggs -= 1
      if tray.eggs == 0 { tray.place = none }
    }
    :hatch(_) => {
      may_hatch = tray.place is some(unit) and (unit.is_hatcher or now >= tray.hatch())
      if @try_request("HATCHED {tray.name} 1", may_hatch) { tray.place = none }
    }
    else => if @try_request("DISCARD {tray.name}", tray.place is not none) { tray.place = none }
  }

  if not tray.is_in_setter() { tray.order = none }
  origin = replace(edit @trays[index], tray).place
  if origin is some(unit) and unit.is_hatcher and tray.place != unit {
    @left_at[unit] = now
    if step is :hatch(_) or now >= tray.hatch() { @dirty.add(unit) }
  }

  for edit other in @trays {
    if other.order is some(unit) and @dirty.has(unit) { other.order = none }
  }
}

fn Model.due_tasks(self) -> List<DueTask> {
  now = @bench.now
  var due = List<DueTask>()
  for unit in Unit.all {
    inside = @trays.filter(tray => tray.place == unit)
    loose = inside.filter(tray => tray.is_incubating(now) and now + 15 <= tray.lockdown())
    if loose.map(tray => tray.set_at).min() is some(first_set) {
      turned = if @turned_at.get(unit) is some(at) and at < now + 60 { at } else { 0 }
      names = loose.map(tray => tray.name).sorted().join(",")
      due.push(DueTask {
        job: :turn,
        since: max(first_set, turned) + 60,
        subject: unit.name,
        wording: "turn setter={unit.name} trays={names}",
      })
    }

    for tray in loose {
      days = tray.bird.candlings.filter(days => tray.set_at + days * day <= now).max() else continue
      if not tray.may_report_candling(days, now) { continue }
      due.push(DueTask {
        job: :candle,
        since: tray.set_at + days * day,
        subject: tray.name,
        wording: "candle tray={tray.name} setter={unit.name} day={days}",
      })
    }

    if @dirty.has(unit) and inside.is_empty() {
      due.push(DueTask {
        job: :clean,
        since: @left_at[unit],
        subject: unit.name,
        wording: "clean hatcher={unit.name}",
      })
    }

    for tray in inside.filter(tray => now >= tray.hatch()) {
      due.push(DueTask {
        job: :hatch,
        since: tray.hatch(),
        subject: tray.name,
        wording: "hatch tray={tray.name} machine={unit.name}",
      })
    }

    for tray in inside {
      to = tray.order else continue
      if not tray.is_locked_down(now) or tray.hatch() - now < 15 { continue }
      if @trays.any(other => other.place == to and other.hatch() - now < 15) { continue }
      due.push(DueTask {
        job: :move,
        since: tray.lockdown(),
        subject: tray.name,
        wording: "move tray={tray.name} from={unit.name} to={to.name}",
      })
    }
  }

  due.filter(task => task.job is not :turn or task.since <= now)
}

// Asks for a task of one kind or of any, and returns true if there was one.
fn Model.take_task(edit self, wanted: Job?) -> Bool {
  now = @bench.now
  reply = @bench.send("NEXT {wanted?.name else "any"}")
  var held = @taken_at
  held.retain(((job, _), taken) => taken - job.hold < now < taken + job.hold)
  on_offer = @due_tasks().filter(
    task => (wanted is none or wanted == task.job) and not held.has((task.job, task.subject))
  )

  first = on_offer.min_by(task => (Int(task.job), task.since, task.subject[..])) else {
    expect reply == "OK none"
    return false
  }

  expect reply == "OK {first.wording} until={timestamp(now + first.job.hold)}"
  @taken_at = held
  @taken_at[(first.job, first.subject)] = now
  true
}

fn Model.check_every_tray(edit self) {
  for tray in copy @trays {
    report = @bench.send("TRAY {tray.name}")
    unit = tray.place else {
      expect report.contains(" ended=")
      continue
    }

    standing = if tray.order is some(hatcher) {
      "stage=ordered machine={unit.name} to={hatcher.name}"
    } else if unit.is_hatcher {
      "stage=hatching machine={unit.name}"
    } else if tray.has_begun_lockdown {
      "stage=stranded machine={unit.name}"
    } else {
      "stage=incubating machine={unit.name}"
    }

    setting = "lot=lot species={tray.bird.name} set={timestamp(tray.set_at)}"
    expect report.contains(" {setting} {standing} eggs={tray.eggs} ")
    expect @has_place(unit, tray)
  }

  due = forecast.of_floor(@bench.state.floor).filter(warning => warning.from <= @bench.now)
  expect due.map(warning => "{warning.about.tray}").sorted()
    == @trays.filter(tray => tray.needs_hatcher(@bench.now)).map(tray => tray.name).sorted()
}

fn Model.check_every_machine(edit self) {
  rows = @units.map(unit => {
    row = "{unit.name} {unit.kind()} {@occupants(unit).size}/{unit.capacity}"
    if @dirty.has(unit) { "{row} dirty" } else { row }
  })

  expect @bench.send("MACHINES").split('\n').map(row => "{row}").sorted()
    == (rows + ["OK {rows.size}"]).sorted()
}

fn check_shift(steps: [Step]) {
  var model = Model {}
  for unit in [Unit.s1, :s2, :h1, :h2] { model.take_step(:add(unit)) }

  for step in steps {
    model.take_step(step)
    model.check_every_tray()
    model.check_every_machine()
    expect model.bench.rooms == rooms.of(model.bench.state.floor)
  }

  model.take_step(:take_all_tasks)
}

test "the hatchery agrees with a plain list of trays" (steps: List<Step>) { check_shift(steps) }

// Few random shifts get as far as a hatch, so this one begins with a tray in each hatcher, and two
// more that are ordered to the larger.
test "the hatchery agrees with a plain list from the eve of a hatch" (age: Age, steps: List<Step>) {
  check_shift(
    [
      Step.set(:hen, :nearly_hatched, :s1),
      :move(0, :h2),
      :set(:hen, :nearly_hatched, :s1),
      :move(0, :h1),
      :set(:hen, :last_move, :s1),
      :set(:hen, :past_moving, :s2),
      :set(:hen, age, :s2),
    ] + steps
  )
}

// Few corrections meet a hatcher that's shared, so this one has two trays in it and one ordered.
test "the hatchery agrees with a plain list when trays that share a hatcher are corrected" (
  first: Pick,
  bird: Bird,
  age: Age,
  steps: List<Step>,
) {
  check_shift(
    [
      Step.set(:hen, :due, :s1),
      :move(0, :h1),
      :set(:hen, :day_over, :s1),
      :move(0, :h1),
      :set(:hen, :day_over, :s1),
      :set(:hen, :due, :s2),
      :set(:hen, :due, :s2),
      :correct(first, bird, age),
    ] + steps
  )
}

// Few trays are moved to a hatcher and then corrected, so this one begins with that, and tries to
// take the tray back.
test "the hatchery agrees with a plain list when a tray has gone to a hatcher too soon" (
  bird: Bird,
  steps: List<Step>,
) {
  age = each(Age.young, :may_go_back, :stays_in)
  check_shift(
    [Step.set(:hen, :due, :s1), :move(0, :h2), :correct(0, bird, age), :move(0, :s2)] + steps
  )
}
