// NOTES.md's rules, as terms for claims to use. They call none of the code that they judge, so that
// one slip can't change both.
import ./floor { Floor }
import ./forecast { News, Warning }
import ./hatchery { Command }
import ./machines { Machine }
import ./minutes { Minute }
import ./names { Name }
import ./rooms { Room }
import ./schedule { Kind, Schedule, Task }
import ./species { Species }
import ./trays { Setting, Tray }

// ## Trays

// Each tray is still in a machine or has a record, with the same setting unless the command
// corrects it. No record has changed.
pub spec fn keeps_every_tray(before: Floor, after: Floor, command: Command) -> Bool {
  (every name, tray in before.trays {
    after.trays.get(name)?.setting == tray.setting
      or after.records.get(name)?.setting == tray.setting
      or (corrects(command, name) and after.trays.has(name))
  }) and every name, record in before.records { after.records.get(name) == record }
}

pub spec fn lockdown_of(tray: Tray) -> Int {
  tray.setting.at + tray.setting.species.lockdown * 24 * 60
}

pub spec fn hatch_of(tray: Tray) -> Int { tray.setting.at + tray.setting.species.hatch * 24 * 60 }

// The tray's lockdown has come, or it had begun and the clock has gone back by no more than a day.
pub spec fn is_past_lockdown(tray: Tray, now: Int) -> Bool {
  now >= lockdown_of(tray) or (tray.stage is not :incubating and now >= lockdown_of(tray) - 24 * 60)
}

pub spec fn is_in_hatcher(floor: Floor, name: Name) -> Bool {
  floor.trays.get(name) is some(tray) and floor.machines.get(tray.machine)?.kind == :hatcher
}

pub spec fn holds_no_tray(floor: Floor, machine: Name) -> Bool {
  every _, tray in floor.trays { tray.machine != machine }
}

// A tray leaves the hatchers only by being hatched or discarded, or over 24 hours before its
// lockdown.
pub spec fn none_goes_back_late(before: Floor, after: Floor, now: Int) -> Bool {
  every name, tray in before.trays {
    if is_in_hatcher(before, name) and lockdown_of(tray) <= now + 24 * 60 {
      is_in_hatcher(after, name) or after.records.has(name)
    }
  }
}

// The tray's lockdown is over 24 hours ahead, and the setter has room.
spec fn may_go_back(floor: Floor, name: Name, setter: Name, now: Int) -> Bool {
  floor.trays.get(name) is some(tray)
    and lockdown_of(tray) > now + 24 * 60
    and floor.machines.get(setter) is some(machine)
    and machine.places.size < machine.capacity
}

// Eggs that are in a hatcher too soon can be taken back to be turned, and no others.
pub spec fn goes_back_if_it_may(
  before: Floor,
  after: Floor,
  name: Name,
  to: Name,
  now: Int,
  is_accepted: Bool,
) -> Bool {
  if is_in_hatcher(before, name) and before.machines.get(to)?.kind == :setter {
    is_accepted == may_go_back(before, name, to, now)
      and if is_accepted { after.trays.get(name)?.stage == :incubating }
  }
}

// A worker who takes a tray to the hatcher that it was ordered to isn't turned away.
pub spec fn honors_order(floor: Floor, name: Name, to: Name, now: Int, is_accepted: Bool) -> Bool {
  if floor.trays.get(name) is some(tray) and tray.stage == :ordered(to) {
    if is_past_lockdown(tray, now) { is_accepted }
  }
}

// A tray enters a hatcher only from a setter, and only past its lockdown.
pub spec fn none_enters_early(before: Floor, after: Floor, now: Int) -> Bool {
  every name, _ in after.trays {
    if is_in_hatcher(after, name) and not is_in_hatcher(before, name) {
      before.trays.get(name) is some(tray) and is_past_lockdown(tray, now)
    }
  }
}

// Chicks that are due can be recorded, whichever machine their tray is in.
pub spec fn may_hatch(floor: Floor, name: Name, chicks: Int, now: Int) -> Bool {
  floor.trays.get(name) is some(tray)
    and (is_in_hatcher(floor, name) or now >= hatch_of(tray))
    and chicks <= tray.eggs
}

// A tray that's still in a setter isn't recorded as hatched before its hatch time.
pub spec fn none_hatches_early(before: Floor, after: Floor, now: Int) -> Bool {
  every name, tray in before.trays {
    if after.records.get(name) is some(record) and record.outcome is :hatched(_) {
      record.at == now and (is_in_hatcher(before, name) or now >= hatch_of(tray))
    }
  }
}

// No lockdown begins before its minute.
pub spec fn none_locks_down_early(before: Floor, after: Floor, now: Int) -> Bool {
  every name, tray in after.trays {
    if tray.stage is not :incubating and now < lockdown_of(tray) {
      before.trays.get(name) is some(was) and was.stage is not :incubating
    }
  }
}

// A tray that's past its lockdown isn't returned to incubation, unless its setting has changed.
pub spec fn lockdowns_stand(before: Floor, after: Floor, now: Int) -> Bool {
  every name, was in before.trays {
    if is_past_lockdown(was, now) and after.trays.get(name) is some(tray) {
      is_past_lockdown(tray, now) or tray.setting != was.setting
    }
  }
}

// A tray is registered, moved or ended only by a command that names it.
pub spec fn leaves_other_trays(before: Floor, after: Floor, command: Command) -> Bool {
  every name: Name {
    names_tray(command, name)
      or (after.trays.get(name)?.machine == before.trays.get(name)?.machine
        and after.records.get(name) == before.records.get(name))
  }
}

spec fn names_tray(command: Command, name: Name) -> Bool {
  match command {
    :set_tray(tray, _, _)
      | :move_tray(tray, _)
      | :hatch_tray(tray, _)
      | :discard_tray(tray)
      | :record_candling(tray, _, _) => tray == name
    else => false
  }
}

// The tray that an accepted command names is where it was reported to be, with the eggs that
// were left in it.
pub spec fn is_as_reported(before: Floor, after: Floor, command: Command) -> Bool {
  match command {
    :set_tray(name, setting, setter) =>
      after.trays.get(name)?.setting == setting and after.trays.get(name)?.machine == setter
    :move_tray(name, to) => after.trays.get(name)?.machine == to
    :hatch_tray(name, chicks) => after.records.get(name)?.outcome == :hatched(chicks)
    :discard_tray(name) => after.records.get(name)?.outcome == :discarded
    :record_candling(name, day, discarded) => before.trays.get(name) is some(tray)
      and if discarded < tray.eggs {
        after.trays.get(name)?.machine == tray.machine
          and after.trays.get(name)?.eggs == tray.eggs - discarded
          and after.trays.get(name)?.candled_day == day
      } else {
        after.records.get(name)?.outcome == :discarded
      }
    else => true
  }
}

// ## Corrections

spec fn corrects(command: Command, name: Name) -> Bool {
  command is :correct_tray(corrected, _, _) and corrected == name
}

pub spec fn may_correct(floor: Floor, name: Name, set_at: Int, now: Int) -> Bool {
  floor.trays.has(name) and set_at <= now and not would_mix_lots(floor, name, set_at)
}

// The tray is in a hatcher, with another that was set over 24 hours from that time.
pub spec fn would_mix_lots(floor: Floor, name: Name, set_at: Int) -> Bool {
  is_in_hatcher(floor, name) and any other_name, other in floor.trays {
    other_name != name
      and other.machine == floor.trays.get(name)?.machine
      and are_far_apart(other.setting.at, set_at)
  }
}

// No hatcher that has a place for the tray has one for another that's too far from that time.
pub spec fn fits_its_places(floor: Floor, name: Name, set_at: Int) -> Bool {
  every _, machine in floor.machines {
    if machine.kind is :hatcher and machine.places.has(name) {
      every other, at in machine.places { other == name or not are_far_apart(at, set_at) }
    }
  }
}

spec fn are_far_apart(first: Int, second: Int) -> Bool {
  first - second > 24 * 60 or second - first > 24 * 60
}

// Only the species, the setting time and the stage may differ.
pub spec fn is_same_tray(was: Tray, tray: Tray) -> Bool {
  tray.machine == was.machine
    and tray.setting.lot == was.setting.lot
    and tray.setting.eggs == was.setting.eggs
    and tray.eggs == was.eggs
    and tray.candled_day == was.candled_day
    and tray.has_gone_back == was.has_gone_back
}

// No tray has come, gone, moved, ended or lost eggs, and the machines are as clean as they were.
// That tray has that species and time, and the others have those that they had.
pub spec fn corrects_just(
  before: Floor,
  after: Floor,
  corrected: Name,
  species: Species,
  at: Int,
) -> Bool {
  identical(after.records, before.records) and every name: Name {
    after.machines.get(name)?.kind == before.machines.get(name)?.kind
      and is_dirty(after, name) == is_dirty(before, name)
      and if before.trays.get(name) is some(was) {
        after.trays.get(name) is some(tray)
          and is_same_tray(was, tray)
          and if name == corrected {
            tray.setting.species == species and tray.setting.at == at
          } else {
            tray.setting == was.setting
          }
      } else {
        not after.trays.has(name)
      }
  }
}

// Each tray's stage straight after a correction, before any lockdown begins or hatcher is chosen.
pub spec fn stages_follow_correction(
  before: Floor,
  after: Floor,
  corrected: Name,
  set_at: Int,
  now: Int,
) -> Bool {
  every name, was in before.trays {
    after.trays.get(name) is some(tray)
      and tray.stage
        == if is_unlocked(was, tray, now) {
          :incubating
        } else if gives_way(before, corrected, set_at, name) {
          :stranded
        } else {
          was.stage
        }
  }
}

// The tray is in a setter, and its setting has changed to one whose lockdown is still ahead.
spec fn is_unlocked(was: Tray, tray: Tray, now: Int) -> Bool {
  was.stage is not :hatching and tray.setting != was.setting and now < lockdown_of(tray)
}

// The tray was ordered to a hatcher, and is now too far from another that has a place there. Either
// it's the corrected tray, or that one is in the hatcher.
pub spec fn gives_way(before: Floor, corrected: Name, set_at: Int, name: Name) -> Bool {
  before.trays.get(name) is some(was)
    and was.stage is :ordered(hatcher)
    and before.machines.get(hatcher) is some(machine)
    and before.trays.get(corrected) is some(tray)
    and if name == corrected {
      any other, at in machine.places { other != name and are_far_apart(at, set_at) }
    } else {
      tray.machine == hatcher and are_far_apart(was.setting.at, set_at)
    }
}

// A corrected tray in a setter is incubating exactly if its new lockdown is ahead.
pub spec fn lockdown_follows_correction(before: Floor, after: Floor, now: Int) -> Bool {
  every name, was in before.trays {
    if after.trays.get(name) is some(tray)
        and tray.setting != was.setting
        and not is_in_hatcher(after, name) {
      (tray.stage is :incubating) == (now < lockdown_of(tray))
    }
  }
}

// ## Candlings

pub spec fn has_been_in_hatcher(tray: Tray) -> Bool {
  tray.stage is :hatching or tray.has_gone_back
}

// A tray counts as having been in a hatcher from when it enters one, for good, and not before.
pub spec fn remembers_hatchers(before: Floor, after: Floor) -> Bool {
  every name, tray in after.trays {
    has_been_in_hatcher(tray)
      == (is_in_hatcher(after, name)
        or (before.trays.get(name) is some(was) and has_been_in_hatcher(was)))
  }
}

// The tray is incubating and has never been in a hatcher, the day is one of its species' and has
// come, and neither that day nor a later one has been reported.
spec fn awaits_candling(tray: Tray, day: Int, now: Int) -> Bool {
  tray.stage is :incubating
    and not has_been_in_hatcher(tray)
    and (day == tray.setting.species.first_candling or day == tray.setting.species.second_candling)
    and tray.setting.at + day * 24 * 60 <= now < lockdown_of(tray)
    and day > tray.candled_day
}

pub spec fn may_candle(floor: Floor, name: Name, day: Int, discarded: Int, now: Int) -> Bool {
  floor.trays.get(name) is some(tray) and awaits_candling(tray, day, now) and discarded <= tray.eggs
}

// A tray's eggs and its latest candling change only when a candling of it is reported.
pub spec fn leaves_other_eggs(before: Floor, after: Floor, command: Command) -> Bool {
  every name, was in before.trays {
    (command is :record_candling(candled, _, _) and candled == name)
      or if after.trays.get(name) is some(tray) {
        tray.eggs == was.eggs and tray.candled_day == was.candled_day
      }
  }
}

// ## Lockdowns

// Each tray whose lockdown has come has begun it, and none waits in a setter for one that's over a
// day away.
pub spec fn lockdowns_match_clock(floor: Floor, now: Int) -> Bool {
  every _, tray in floor.trays {
    tray.stage is :hatching or is_past_lockdown(tray, now) == (tray.stage is not :incubating)
  }
}

// The machine is a clean hatcher with a free place, and has no tray that was set over 24 hours
// away.
pub spec fn has_room(floor: Floor, hatcher: Name, set_at: Int) -> Bool {
  floor.machines.get(hatcher) is some(machine)
    and machine.kind is :hatcher
    and machine.condition is :clean
    and machine.places.size < machine.capacity
    and every _, other in machine.places { other - 24 * 60 <= set_at <= other + 24 * 60 }
}

pub spec fn has_no_room(floor: Floor, set_at: Int) -> Bool {
  every hatcher: Name { not has_room(floor, hatcher, set_at) }
}

// Each hatcher that's clean and isn't full has one room in the list, and each room is right.
pub spec fn are_right_rooms(rooms: [Room], floor: Floor) -> Bool {
  rooms.all_distinct(room => room.hatcher)
    and (every room in rooms {
      room.hatcher < floor.machines.size
        and is_clean_hatcher(floor.machines.value_at(room.hatcher))
        and is_room_of(room, floor.machines.value_at(room.hatcher))
    })
    and every position in 0..floor.machines.size {
      machine = floor.machines.value_at(position)
      if is_clean_hatcher(machine) and machine.places.size < machine.capacity {
        any room in rooms { room.hatcher == position }
      }
    }
}

spec fn is_clean_hatcher(machine: Machine) -> Bool {
  machine.kind is :hatcher and machine.condition is :clean
}

// The room has the machine's counts, and allows just the times within 24 hours of all its trays.
pub spec fn is_room_of(room: Room, machine: Machine) -> Bool {
  room.tray_count == machine.places.size
    and room.capacity == machine.capacity
    and every set_at: Minute {
      (room.earliest <= set_at <= room.latest)
        == every _, other in machine.places { other - 24 * 60 <= set_at <= other + 24 * 60 }
    }
}

pub spec fn strands_none_needlessly(floor: Floor) -> Bool {
  every _, tray in floor.trays {
    if tray.stage is :stranded { has_no_room(floor, tray.setting.at) }
  }
}

// A new hatchery strands none needlessly, and this keeps it so. That isn't a claim on the floor's
// type, since it would be tested as a snapshot loads, for each pair of trays.
pub spec fn adds_no_needless_stranding(before: Floor, after: Floor) -> Bool {
  if strands_none_needlessly(before) { strands_none_needlessly(after) }
}

pub spec fn needs_alert(tray: Tray, now: Int) -> Bool {
  is_past_lockdown(tray, now) and tray.stage is not :ordered(_) | :hatching
}

// Each tray whose stage has changed is among those names.
pub spec fn lists_new_stages(before: Floor, after: Floor, names: [Name]) -> Bool {
  every name: Name {
    names.has(name) or after.trays.get(name)?.stage == before.trays.get(name)?.stage
  }
}

// The floor has the same machines, as clean as they were, with the same trays and eggs in them, and
// the same records.
pub spec fn moves_nothing(before: Floor, after: Floor) -> Bool {
  identical(after.records, before.records) and every name: Name {
    after.machines.get(name)?.kind == before.machines.get(name)?.kind
      and is_dirty(after, name) == is_dirty(before, name)
      and after.trays.get(name)?.setting == before.trays.get(name)?.setting
      and after.trays.get(name)?.machine == before.trays.get(name)?.machine
      and after.trays.get(name)?.eggs == before.trays.get(name)?.eggs
      and after.trays.get(name)?.candled_day == before.trays.get(name)?.candled_day
      and after.trays.get(name)?.has_gone_back == before.trays.get(name)?.has_gone_back
      and is_in_hatcher(after, name) == is_in_hatcher(before, name)
  }
}

// ## Alerts

// The warning has the tray's details, and is due at just the times when the tray needs an alert.
spec fn is_right_warning(warning: Warning, name: Name, tray: Tray) -> Bool {
  warning.about.tray == name
    and warning.about.lot == tray.setting.lot
    and warning.about.setter == tray.machine
    and warning.about.lockdown == lockdown_of(tray)
    and warning.set_at == tray.setting.at
    and warning.is_incubating == (tray.stage is :incubating)
    and every now: Int { (warning.from <= now) == needs_alert(tray, now) }
}

// Each tray that has no hatcher has a warning, and each warning is right.
pub spec fn is_right_forecast(warnings: [Warning], floor: Floor) -> Bool {
  (every name, tray in floor.trays {
    if tray.stage is :incubating | :stranded {
      any warning in warnings { warning.about.tray == name }
    }
  })
    and every warning in warnings {
      floor.trays.get(warning.about.tray) is some(tray)
        and is_right_warning(warning, warning.about.tray, tray)
    }
}

// Each of those trays has the right warning, or none if it has a hatcher or has ended.
pub spec fn are_right_warnings(warnings: Map<Name, Warning?>, floor: Floor) -> Bool {
  every name, given in warnings {
    if floor.trays.get(name) is some(tray) and tray.stage is :incubating | :stranded {
      given is some(warning) and is_right_warning(warning, name, tray)
    } else {
      given is none
    }
  }
}

// A command's news is right, and covers the tray that it corrected and each whose alert may have
// changed.
pub spec fn is_right_news(news: News, before: Floor, after: Floor, command: Command) -> Bool {
  are_right_warnings(news.warnings, after)
    and (every name: Name { news.warnings.has(name) or is_no_news(before, after, name) })
    and if command is :correct_tray(name, _, _) { news.warnings.has(name) }
}

// Each tray that's left without its place is in the news, with an alert that's due now.
pub spec fn warns_of_displaced(news: News, before: Floor, after: Floor, now: Int) -> Bool {
  every name: Name {
    if is_displaced(before, after, name) {
      news.displaced.has(name)
        and news.warnings.get(name) is some(some(warning))
        and warning.from <= now
    }
  }
}

// The tray has the setting, the machine and the stage that it had, so its warning is the same.
pub spec fn is_no_news(before: Floor, after: Floor, name: Name) -> Bool {
  after.trays.get(name)?.setting == before.trays.get(name)?.setting
    and after.trays.get(name)?.machine == before.trays.get(name)?.machine
    and after.trays.get(name)?.stage == before.trays.get(name)?.stage
}

// ## Dirty hatchers

pub spec fn is_dirty(floor: Floor, name: Name) -> Bool {
  floor.machines.get(name) is some(machine) and machine.condition is :dirty(_)
}

pub spec fn awaits_cleaning(floor: Floor, name: Name) -> Bool {
  is_dirty(floor, name) and holds_no_tray(floor, name)
}

// After an accepted command, the dirty machines are those that were, unless it cleaned them, and
// any hatcher that it dirtied.
pub spec fn dirt_is_as_reported(before: Floor, after: Floor, command: Command, now: Int) -> Bool {
  every name: Name {
    is_dirty(after, name)
      == (dirties(before, command, name, now)
        or (is_dirty(before, name) and command != :record_cleaning(name)))
  }
}

spec fn dirties(floor: Floor, command: Command, hatcher: Name, now: Int) -> Bool {
  floor.machines.get(hatcher)?.kind == :hatcher and match command {
    :hatch_tray(name, _) => floor.trays.get(name)?.machine == hatcher
    :discard_tray(name) => is_hatching_in(floor, name, hatcher, now)
    :move_tray(name, to) => to != hatcher and is_hatching_in(floor, name, hatcher, now)
    else => false
  }
}

spec fn is_hatching_in(floor: Floor, name: Name, machine: Name, now: Int) -> Bool {
  floor.trays.get(name) is some(tray) and tray.machine == machine and now >= hatch_of(tray)
}

// A dirty hatcher can't be removed or forgotten. Only a report that finds it empty makes it clean.
pub spec fn dirt_stays_until_cleaned(before: Floor, after: Floor, command: Command) -> Bool {
  every name: Name {
    if is_dirty(before, name) and not is_dirty(after, name) {
      command == :record_cleaning(name) and holds_no_tray(before, name)
    }
  }
}

// No tray has entered a hatcher that was dirty, and none is ordered to one that is.
pub spec fn none_is_sent_into_dirt(before: Floor, after: Floor) -> Bool {
  every name, tray in after.trays {
    (if is_dirty(before, tray.machine) { before.trays.get(name)?.machine == tray.machine })
      and if tray.stage is :ordered(hatcher) { not is_dirty(after, hatcher) }
  }
}

// The tray had a place kept for it, and is now stranded.
pub spec fn is_displaced(before: Floor, after: Floor, name: Name) -> Bool {
  before.trays.get(name) is some(was)
    and was.stage is :ordered(_)
    and after.trays.get(name)?.stage == :stranded
}

// Those trays have lost their places, and nothing else has happened to any tray but `moved`.
pub spec fn strands_just(before: Floor, after: Floor, names: [Name], moved: Name?) -> Bool {
  every name: Name {
    if names.has(name) {
      name != moved
        and before.trays.get(name) is some(was)
        and was.stage is :ordered(_)
        and after.trays.get(name) == Tray { ..was, stage: :stranded }
    } else {
      name == moved or after.trays.get(name) == before.trays.get(name)
    }
  }
}

// The machines are as they were, except that `from` is dirty if it's a hatcher and `has_hatched`.
pub spec fn dirties_just(before: Floor, after: Floor, from: Name, has_hatched: Bool) -> Bool {
  every name: Name {
    after.machines.get(name)?.kind == before.machines.get(name)?.kind
      and is_dirty(after, name)
        == (is_dirty(before, name)
          or (name == from and has_hatched and before.machines.get(name)?.kind == :hatcher))
  }
}

// ## Tasks

// The tray is incubating, and a worker who is given it now would be done by its lockdown.
pub spec fn needs_care(tray: Tray, now: Int) -> Bool {
  tray.stage is :incubating and now + 15 <= lockdown_of(tray)
}

// The day of the latest candling that has come, unless it has been reported or the tray has been in
// a hatcher.
pub spec fn candling_day(tray: Tray, now: Int) -> Int? {
  (first, second) = (tray.setting.species.first_candling, tray.setting.species.second_candling)
  age = now - tray.setting.at
  latest = if age >= second * 24 * 60 { second } else if age >= first * 24 * 60 { first } else { 0 }
  if latest > tray.candled_day and not has_been_in_hatcher(tray) { latest } else { none }
}

// A tray in the setter is an hour old, and no turn has been reported within an hour of now.
pub spec fn is_turn_due(floor: Floor, setter: Name, now: Int) -> Bool {
  floor.machines.get(setter) is some(machine)
    and not (machine.turned_at is some(turned) and turned - 60 < now < turned + 60)
    and any name, _ in machine.places {
      floor.trays.get(name) is some(tray) and needs_care(tray, now) and tray.setting.at + 60 <= now
    }
}

pub spec fn is_ready_to_move(floor: Floor, name: Name, now: Int) -> Bool {
  floor.trays.get(name) is some(tray)
    and tray.stage is :ordered(_)
    and is_past_lockdown(tray, now)
    and now + 15 <= hatch_of(tray)
}

// No tray in the machine reaches its hatch time before that minute.
pub spec fn has_no_chicks_before(floor: Floor, machine: Name, minute: Int) -> Bool {
  every _, tray in floor.trays {
    if tray.machine == machine { minute <= hatch_of(tray) }
  }
}

pub spec fn is_due(floor: Floor, kind: Kind, subject: Name, now: Int) -> Bool {
  match kind {
    :move => is_ready_to_move(floor, subject, now)
      and floor.trays.get(subject)?.stage is some(:ordered(hatcher))
      and has_no_chicks_before(floor, hatcher, now + 15)
    :turn => is_turn_due(floor, subject, now)
    :hatch => floor.trays.get(subject) is some(tray) and now >= hatch_of(tray)
    :clean => awaits_cleaning(floor, subject)
    :candle => floor.trays.get(subject) is some(tray)
      and needs_care(tray, now)
      and candling_day(tray, now) is not none
  }
}

// What a task has to say if it's handed out at `now`, and may be done until it runs out.
pub spec fn is_right_task(task: Task, floor: Floor, now: Int) -> Bool {
  match task {
    :move(name, from, to) => floor.trays.get(name) is some(tray)
      and tray.machine == from
      and is_past_lockdown(tray, now)
      and now + 15 <= hatch_of(tray)
      and floor.machines.get(to) is some(hatcher)
      and hatcher.kind is :hatcher
      and hatcher.places.has(name)
    :turn(setter, names) => names.size > 0 and lists_trays_to_turn(names, floor, setter, now)
    :hatch(name, machine) =>
      floor.trays.get(name) is some(tray) and tray.machine == machine and now >= hatch_of(tray)
    :clean(hatcher) =>
      floor.machines.get(hatcher)?.kind == :hatcher and holds_no_tray(floor, hatcher)
    :candle(name, setter, day) => floor.trays.get(name) is some(tray)
      and tray.machine == setter
      and floor.machines.get(setter)?.kind == :setter
      and needs_care(tray, now)
      and candling_day(tray, now) == day
  }
}

spec fn lists_trays_to_turn(names: [Name], floor: Floor, setter: Name, now: Int) -> Bool {
  every name: Name {
    names.has(name)
      == (floor.trays.get(name) is some(tray) and tray.machine == setter and needs_care(tray, now))
  }
}

// The task is due, says what it should, and runs out when it should.
pub spec fn is_right_assignment(
  task: Task,
  key: (Kind, Name),
  until: Int,
  floor: Floor,
  now: Int,
) -> Bool {
  is_due(floor, key.0, key.1, now)
    and is_right_task(task, floor, now)
    and until == now + hold_of(key.0)
}

// Nobody is sent to a hatcher where chicks are out, or will be while the task is theirs.
pub spec fn keeps_clear_of_chicks(task: Task, until: Int, floor: Floor, now: Int) -> Bool {
  if task is :move(_, _, to) { now < until and has_no_chicks_before(floor, to, until) }
}

spec fn hold_of(kind: Kind) -> Int {
  if kind is :clean { 2 * 60 } else { 15 }
}

// A task that was taken at `taken` is that worker's for its whole hold, even if the clock has been
// set back by less than that.
pub spec fn is_held(kind: Kind, taken: Int?, now: Int) -> Bool {
  taken is some(at) and at - hold_of(kind) < now < at + hold_of(kind)
}

// Nobody else had the task, and it's now recorded as taken.
pub spec fn takes_free_task(
  before: Schedule,
  after: Schedule,
  key: (Kind, Name),
  now: Int,
) -> Bool {
  after.taken_at.get(key) == now and not is_held(key.0, before.taken_at.get(key), now)
}

// The tasks that workers have stay theirs.
pub spec fn keeps_held_tasks(before: Schedule, after: Schedule, now: Int) -> Bool {
  every key, taken in before.taken_at {
    if is_held(key.0, taken, now) { after.taken_at.get(key) == taken }
  }
}

pub spec fn is_on_offer(
  schedule: Schedule,
  floor: Floor,
  kind: Kind,
  subject: Name,
  now: Int,
) -> Bool {
  is_due(floor, kind, subject, now)
    and not is_held(kind, schedule.taken_at.get((kind, subject)), now)
}

pub spec fn has_offer(schedule: Schedule, floor: Floor, kind: Kind, now: Int) -> Bool {
  any subject: Name { is_on_offer(schedule, floor, kind, subject, now) }
}
