// Works out which tasks are due from what's on the floor, and remembers which have been handed out.
import bytes { Bytes }
import ./floor { Floor }
import ./minutes { Minute, hour }
import ./names { Name }
import ./rules
import ./species { Days }
import ./trays { Tray }

const turn_interval = hour

// These are in order of urgency. A worker has that many minutes for a task, and then it's offered
// again if it's still due.
pub table Kind | time_allowed: Int {
  move         | 15
  turn         | 15
  hatch        | 15
  clean        | 120
  candle       | 15
}

pub type Task =
  | move(tray: Name, from: Name, to: Name)
  | turn(setter: Name, trays: List<Name>)
  | hatch(tray: Name, machine: Name)
  | clean(hatcher: Name)
  | candle(tray: Name, setter: Name, day: Days)

// A task is known by its kind and its subject, which is a tray or a machine.
pub fn Task.key(self) -> (Kind, Name) {
  match self {
    :move(tray, _, _) => (:move, tray)
    :turn(setter, _) => (:turn, setter)
    :hatch(tray, _) => (:hatch, tray)
    :clean(hatcher) => (:clean, hatcher)
    :candle(tray, _, _) => (:candle, tray)
  }
}

pub type Schedule { pub readonly taken_at: Map<(Kind, Name), Minute> = Map() }

pub Schedule is Bytes

pub fn Schedule.new() -> Schedule { Schedule {} }

// Returns how many tasks of a kind could be handed out now.
pub fn Schedule.count(self, floor: Floor, kind: Kind, now: Minute) -> Size {
  claim (result > 0) == rules.has_offer(self, floor, kind, now)

  @offers(floor, kind, now).size
}

// Hands out the task of that kind that has been due the longest.
pub fn Schedule.take_task(edit self, floor: Floor, kind: Kind, now: Minute) -> Task? {
  claim (result is not none) == rules.has_offer(old self, floor, kind, now)
  claim if result is some(task) {
    task.key().0 == kind
      and rules.is_due(floor, kind, task.key().1, now)
      and rules.is_right_task(task, floor, now)
  }

  claim if result is some(task) { rules.takes_free_task(old self, self, task.key(), now) }
  claim rules.keeps_held_tasks(old self, self, now)

  (_, subject) = try @offers(floor, kind, now).min()
  task = describe(floor, kind, subject, now) else panic("a task that's on offer is due")
  @taken_at.retain((key, taken) => is_running(key.0, taken, now))
  @taken_at[(kind, subject)] = now
  task
}

// Returns the due time and the subject of each task that's due, and that nobody has.
fn Schedule.offers(self, floor: Floor, kind: Kind, now: Minute) -> List<(Int, Name)> {
  claim every offer in result { rules.is_on_offer(self, floor, kind, offer.1, now) }
  claim every subject: Name {
    if rules.is_on_offer(self, floor, kind, subject, now) {
      any offer in result { offer.1 == subject }
    }
  }

  var due: List<(Int, Name)> = match kind {
    :move => moves_due(floor, now)
    :turn => floor.machines.filter_map((name, _) => (try turn_due_since(floor, name, now), name))
    :hatch => floor.trays.filter_map((name, tray) => {
      if tray.setting.hatch() <= now { (tray.setting.hatch(), name) } else { none }
    })
    :clean => floor.machines.filter_map((name, _) => (try cleaning_due_since(floor, name), name))
    :candle => floor.trays.filter_map((name, tray) => {
      (tray.setting.start_of_day(try candling_to_offer(tray, now)), name)
    })
  }

  prove every subject: Name {
    if rules.is_due(floor, kind, subject, now) {
      any offer in due { offer.1 == subject }
    }
  } by {
    cases kind
  }

  due.retain(((_, subject)) => not @is_taken(kind, subject, now))
  due
}

fn Schedule.is_taken(self, kind: Kind, subject: Name, now: Minute) -> Bool {
  @taken_at.get((kind, subject)) is some(taken) and is_running(kind, taken, now)
}

// If the clock was set back, `taken` may be far ahead, and the task mustn't be held until then.
fn is_running(kind: Kind, taken: Minute, now: Minute) -> Bool {
  (now - taken).abs() < kind.time_allowed
}

fn describe(floor: Floor, kind: Kind, subject: Name, now: Minute) -> Task? {
  claim if rules.is_due(floor, kind, subject, now) {
    result is some(task) and task.key() == (kind, subject) and rules.is_right_task(task, floor, now)
  }

  match kind {
    :move => {
      tray = try floor.trays.get(subject)
      :ordered(hatcher) = tray.stage else return none
      :move(subject, tray.machine, hatcher)
    }
    :turn => :turn(subject, floor.trays.filter_map((name, tray) => {
      if tray.machine == subject and may_handle(tray, :turn, now) { name } else { none }
    }))
    :hatch => :hatch(subject, (try floor.trays.get(subject)).machine)
    :clean => :clean(subject)
    :candle => {
      tray = try floor.trays.get(subject)
      :candle(subject, tray.machine, try candling_to_offer(tray, now))
    }
  }
}

// A move has to be over before another worker may be sent to pull the tray, or one that it joins.
fn moves_due(floor: Floor, now: Minute) -> List<(Int, Name)> {
  claim every offer in result { rules.is_due(floor, :move, offer.1, now) }
  claim every name: Name {
    if rules.is_due(floor, :move, name, now) {
      any offer in result { offer.1 == name }
    }
  }

  var due = List<(Int, Name)>(), with_chicks = Set<Name>()
  for name, tray in floor.trays {
    invariant every offer in due { rules.is_ready_to_move(floor, offer.1, now) }
    invariant every seen, _ in floor.trays {
      if not _rest.has(seen) and rules.is_ready_to_move(floor, seen, now) {
        any offer in due { offer.1 == seen }
      }
    }

    invariant every hatcher in with_chicks {
      not rules.has_no_chicks_before(floor, hatcher, now + 15)
    }

    invariant every seen, inside in floor.trays {
      if not _rest.has(seen) and inside.stage is :hatching and rules.hatch_of(inside) < now + 15 {
        with_chicks.has(inside.machine)
      }
    }

    if tray.setting.hatch() < now + Kind.move.time_allowed {
      if tray.stage is :hatching and not with_chicks.has(tray.machine) {
        with_chicks.add(tray.machine)
      }
    } else if tray.stage is :ordered(_) and tray.is_locked_down(now) {
      due.push((tray.setting.lockdown(), name))
    }
  }

  if with_chicks.is_empty() { return due }
  due.retain(
    ((_, name)) => floor.trays.get(name)?.stage is some(:ordered(to)) and not with_chicks.has(to)
  )
  due
}

// A tray is left alone unless the worker would be done with it by its lockdown.
fn may_handle(tray: Tray, kind: Kind, now: Minute) -> Bool {
  tray.stage is :incubating and now + kind.time_allowed <= tray.setting.lockdown()
}

// If a candling was missed, the next takes its place.
fn candling_to_offer(tray: Tray, now: Minute) -> Days? {
  claim result == if rules.needs_care(tray, now) { rules.candling_day(tray, now) } else { none }

  if may_handle(tray, :candle, now) { tray.candlings_due(now).last() } else { none }
}

// A setter is due once one of its trays has lain for an hour, since it was set or last turned.
fn turn_due_since(floor: Floor, setter: Name, now: Minute) -> Int? {
  require floor.machines.has(setter)
  claim (result is not none) == rules.is_turn_due(floor, setter, now)

  machine = floor.machines[setter]
  first_set = try machine.places
    .filter_map((name, set_at) => {
      if may_handle(floor.trays[name], :turn, now) { set_at } else { none }
    })
    .min()
  lying_since = match machine.turned_at {
    // A turn that's further ahead was timed by a clock that has since been set back.
    some(turned) if turned < now + turn_interval => max(first_set, turned)
    else => first_set
  }

  due = lying_since + turn_interval
  if due <= now { due } else { none }
}

// This doesn't ask the clock, so that setting it back can't leave a hatcher idle.
fn cleaning_due_since(floor: Floor, hatcher: Name) -> Int? {
  require floor.machines.has(hatcher)
  claim (result is not none) == rules.awaits_cleaning(floor, hatcher)

  machine = floor.machines[hatcher]
  :dirty(last_exit) = machine.condition else return none
  if machine.places.is_empty() { last_exit } else { none }
}
