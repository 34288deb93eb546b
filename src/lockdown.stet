// Orders each tray to a hatcher when its lockdown falls due.
import ./floor { Floor }
import ./minutes { Minute }
import ./names { Name }
import ./rooms { Room }
import ./rules

// Says whether the clock has left anything for `settle` to do.
pub fn is_due(floor: Floor, now: Minute) -> Bool {
  claim result != rules.lockdowns_match_clock(floor, now)

  floor.trays.any((_, tray) => {
    if tray.stage is :incubating {
      tray.is_locked_down(now)
    } else {
      tray.was_locked_down_in_error(now)
    }
  })
}

pub data Settlement {
  changed: List<Name>,  // The trays whose stages changed.
  rooms: List<Room>,    // The room that's left in the hatchers.
}

// Brings each lockdown up to date with the clock, and then finds hatchers.
pub fn settle(edit floor: Floor, now: Minute) -> Settlement {
  claim rules.lists_new_stages(old floor, floor, result.changed)
  claim rules.lockdowns_match_clock(floor, now)
  claim rules.strands_none_needlessly(floor)
  claim rules.moves_nothing(old floor, floor)
  claim rules.none_locks_down_early(old floor, floor, now)
  claim rules.lockdowns_stand(old floor, floor, now)
  claim every name: Name { not rules.is_displaced(old floor, floor, name) }

  lifted = lift_mistaken_lockdowns(edit floor, now)
  begun = floor.begin_lockdowns(now)
  var free = rooms.of(floor)
  ordered = order_stranded_trays(edit floor, edit free)
  if not ordered.is_empty() { free.retain(room => not room.is_full()) }
  Settlement { changed: lifted + begun + ordered, rooms: free }
}

fn lift_mistaken_lockdowns(edit floor: Floor, now: Minute) -> List<Name> {
  claim never panics
  claim rules.lists_new_stages(old floor, floor, result)
  claim rules.moves_nothing(old floor, floor)
  claim rules.none_locks_down_early(old floor, floor, now)
  claim rules.lockdowns_stand(old floor, floor, now)
  claim every _, tray in floor.trays { not tray.was_locked_down_in_error(now) }
  claim every name, was in (old floor).trays {
    floor.trays.get(name)?.stage
      == if was.was_locked_down_in_error(now) { :incubating } else { was.stage }
  }

  mistaken: List<Name> = floor.trays.filter_map((name, tray) => {
    if tray.was_locked_down_in_error(now) { name } else { none }
  })

  for index, name in mistaken {
    invariant every other, tray in floor.trays {
      if tray.was_locked_down_in_error(now) { mistaken[index..].has(other) }
    }

    invariant every other, was in (old floor).trays {
      floor.trays.get(other)?.stage
        == if mistaken[..index].has(other) { :incubating } else { was.stage }
    }

    floor.leave_unordered(name, :incubating)
  }

  mistaken
}

// Gives the free places to the stranded trays, and returns those that got one.
fn order_stranded_trays(edit floor: Floor, edit free: List<Room>) -> List<Name> {
  proved require rules.are_right_rooms(free, floor)
  claim never panics
  claim rules.lists_new_stages(old floor, floor, result)
  claim rules.strands_none_needlessly(floor)
  claim rules.moves_nothing(old floor, floor)
  claim every name: Name { not rules.is_displaced(old floor, floor, name) }
  claim every name: Name {
    (floor.trays.get(name)?.stage == :incubating)
      == ((old floor).trays.get(name)?.stage == :incubating)
  }

  var queue = floor.trays.filter_map((name, tray) => {
    if tray.stage is :stranded { (tray.setting.lockdown(), name, tray.setting.at) } else { none }
  })

  prove queue.all_distinct(entry => entry.1)
  queue.sort_by(entry => rooms.rank(entry.0, entry.1))
  prove queue.all_distinct(entry => entry.1)

  // Hatchers only fill up here, so a setting time that finds none needn't be tried again.
  var hopeless = Set<Minute>()
  var ordered = List<Name>()
  for index, (_, name, set_at) in queue {
    invariant every later in index..queue.size {
      floor.trays.get(queue[later].1) is some(tray)
        and tray.stage is :stranded
        and tray.setting.at == queue[later].2
    }

    invariant rules.are_right_rooms(free, floor)
    invariant every time in hopeless { rules.has_no_room(floor, time) }
    invariant every waiting, tray in floor.trays {
      if tray.stage is :stranded and not hopeless.has(tray.setting.at) {
        queue[index..].has((tray.setting.lockdown(), waiting, tray.setting.at))
      }
    }

    if hopeless.has(set_at) { continue }
    if try_to_order(edit floor, edit free, name, set_at) {
      ordered.push(name)
    } else {
      hopeless.add(set_at)
    }
  }

  ordered
}

// Returns false if no hatcher has room for the tray.
fn try_to_order(edit floor: Floor, edit free: List<Room>, name: Name, set_at: Minute) -> Bool {
  proved require rules.are_right_rooms(free, floor)
  proved require floor.trays.get(name) is some(tray)
    and tray.stage is :stranded
    and tray.setting.at == set_at
  claim never panics
  claim rules.are_right_rooms(free, floor)
  claim rules.moves_nothing(old floor, floor)
  claim every other: Name {
    other == name or floor.trays.get(other) == (old floor).trays.get(other)
  }

  claim if result {
    floor.trays.get(name)?.stage is some(:ordered(_))
  } else {
    rules.has_no_room(floor, set_at) and identical(floor, old floor)
  }

  position = rooms.take_place(edit free, set_at) else return false
  hatcher = floor.machines.key_at(position)
  prove rules.has_room(floor, hatcher, set_at)
  floor.order_tray(name, hatcher) catch _ { panic("the chosen hatcher has a place") }
  prove every other in 0..floor.machines.size {
    other == position
      or identical(floor.machines.value_at(other), (old floor).machines.value_at(other))
  }

  prove every room in free {
    if room.hatcher == position { rules.is_room_of(room, floor.machines.value_at(position)) }
  }

  true
}
