// What NOTES.md's rules ask of a whole command, for the claims in hatchery.stet. It's written from
// the spec, and calls none of the code that it judges.
import ./floor { Floor }
import ./names { Name }
import ./schedule { Schedule }
import ./trays { Tray }

// Each tray is still in a machine or has a record, with the same setting. No record has changed.
pub spec fn keeps_every_tray(before: Floor, after: Floor) -> Bool {
  (every name, tray in before.trays {
    after.trays.get(name)?.setting == tray.setting
      or after.records.get(name)?.setting == tray.setting
  }) and every name, record in before.records { after.records.get(name) == record }
}

pub spec fn lockdown_of(tray: Tray) -> Int {
  tray.setting.at + tray.setting.species.lockdown * 24 * 60
}

// The tray's lockdown has come, or it had begun and the clock has gone back by no more than a day.
pub spec fn is_past_lockdown(tray: Tray, now: Int) -> Bool {
  now >= lockdown_of(tray) or (tray.stage is not :incubating and now >= lockdown_of(tray) - 24 * 60)
}

pub spec fn is_in_hatcher(floor: Floor, name: Name) -> Bool {
  floor.trays.get(name) is some(tray) and floor.machines.get(tray.machine)?.kind == :hatcher
}

// A tray leaves the hatchers only by being hatched or discarded.
pub spec fn none_goes_back(before: Floor, after: Floor) -> Bool {
  every name, _ in before.trays {
    if is_in_hatcher(before, name) { is_in_hatcher(after, name) or after.records.has(name) }
  }
}

// A tray enters a hatcher only from a setter, and only past its lockdown.
pub spec fn none_enters_early(before: Floor, after: Floor, now: Int) -> Bool {
  every name, _ in after.trays {
    if is_in_hatcher(after, name) and not is_in_hatcher(before, name) {
      before.trays.get(name) is some(tray) and is_past_lockdown(tray, now)
    }
  }
}

// No lockdown begins before its minute.
pub spec fn none_locks_down_early(before: Floor, after: Floor, now: Int) -> Bool {
  every name, tray in after.trays {
    if tray.stage is not :incubating and now < lockdown_of(tray) {
      before.trays.get(name) is some(was) and was.stage is not :incubating
    }
  }
}

// Each tray whose lockdown has come has begun it, and none waits in a setter for one that's over a
// day away.
pub spec fn lockdowns_match_clock(floor: Floor, now: Int) -> Bool {
  every _, tray in floor.trays {
    tray.stage is :hatching or is_past_lockdown(tray, now) == (tray.stage is not :incubating)
  }
}

// The machine is a hatcher with a free place, and has no tray that was set over 24 hours away.
pub spec fn has_room(floor: Floor, hatcher: Name, set_at: Int) -> Bool {
  floor.machines.get(hatcher) is some(machine)
    and machine.kind is :hatcher
    and machine.places.size < machine.capacity
    and every _, other in machine.places { other - 24 * 60 <= set_at <= other + 24 * 60 }
}

pub spec fn has_no_room(floor: Floor, set_at: Int) -> Bool {
  every hatcher: Name { not has_room(floor, hatcher, set_at) }
}

pub spec fn strands_none_needlessly(floor: Floor) -> Bool {
  every _, tray in floor.trays {
    if tray.stage is :stranded { has_no_room(floor, tray.setting.at) }
  }
}

pub spec fn needs_alert(tray: Tray, now: Int) -> Bool {
  is_past_lockdown(tray, now) and tray.stage is not :ordered(_) | :hatching
}

// The floor has the same machines, with the same trays in them, and the same records.
pub spec fn moves_nothing(before: Floor, after: Floor) -> Bool {
  identical(after.records, before.records) and every name: Name {
    after.machines.get(name)?.kind == before.machines.get(name)?.kind
      and after.trays.get(name)?.setting == before.trays.get(name)?.setting
      and after.trays.get(name)?.machine == before.trays.get(name)?.machine
      and is_in_hatcher(after, name) == is_in_hatcher(before, name)
  }
}

// A task that was taken at `taken` is that worker's for 15 minutes, even if the clock has been set
// back by less than that.
pub spec fn is_held(taken: Int?, now: Int) -> Bool { taken is some(at) and at - 15 < now < at + 15 }

pub spec fn keeps_held_tasks(before: Schedule, after: Schedule, now: Int) -> Bool {
  every key, taken in before.taken_at {
    if is_held(taken, now) { after.taken_at.get(key) == taken }
  }
}
