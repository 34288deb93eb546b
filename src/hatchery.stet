// All that's saved, and the commands that change it. A restart runs the logged commands again, so
// nothing here reads the clock or waits.
import bytes { Bytes }
import ./floor { Floor }
import ./forecast { News }
import ./lockdown { Settlement }
import ./machines { Capacity, Kind }
import ./minutes { Minute }
import ./names { Name }
import ./refusal { Refusal }
import ./rooms { Room }
import ./rules
import ./schedule { Schedule, Task }
import ./species { Species }
import ./trays { Eggs, Setting }

pub data Hatchery is Bytes {
  floor: Floor = Floor.new(),
  schedule: Schedule = Schedule.new(),
  revision: Int = 0,  // The engine adds one for each command that's accepted.
}

pub fn new() -> Hatchery {
  claim rules.strands_none_needlessly(result.floor)

  Hatchery {}
}

pub type Command =
  | add_machine(name: Name, kind: Kind, capacity: Capacity)
  | remove_machine(name: Name)
  | set_tray(name: Name, setting: Setting, setter: Name)
  | correct_tray(name: Name, species: Species, set_at: Minute)
  | move_tray(name: Name, to: Name)
  | hatch_tray(name: Name, chicks: Eggs)
  | discard_tray(name: Name)
  | record_turn(setter: Name)
  | record_candling(name: Name, day: Int, discarded: Eggs)
  | record_cleaning(hatcher: Name)
  | take_task(schedule.Kind)
  | tick  // Time has passed.

// Returns the tray that the command is about, if there is one.
fn Command.tray(self) -> Name? {
  match self {
    :set_tray(name, _, _)
      | :correct_tray(name, _, _)
      | :move_tray(name, _)
      | :hatch_tray(name, _)
      | :discard_tray(name)
      | :record_candling(name, _, _) => name
    :add_machine(..)
      | :remove_machine(_)
      | :record_turn(_)
      | :record_cleaning(_)
      | :take_task(_)
      | :tick => none
  }
}

pub type Answer = done(News) | assigned(task: Task, until: Int)

// Refuses a command that has nothing to do, which keeps it out of the log.
pub fn precheck(state: Hatchery, command: Command, now: Minute) {
  claim if command is :tick { fails == rules.lockdowns_match_clock(state.floor, now) }
  claim if command is :take_task(kind) {
    succeeds == rules.has_offer(state.schedule, state.floor, kind, now)
  }

  claim if command is not :tick | :take_task(_) { succeeds }

  if command is :tick and not lockdown.is_due(state.floor, now) { fail Refusal.nothing_due }
  if command is :take_task(kind) and state.schedule.count(state.floor, kind, now) == 0 {
    fail Refusal.nothing_due
  }
}

// Nothing is rolled back after a refusal, so each command makes all of its checks before it edits.
pub fn execute(edit state: Hatchery, command: Command, now: Minute) -> Answer {
  // A panic here would end the server, for every handheld.
  claim never panics
  claim if fails { identical(state, old state) }

  // Trays
  claim rules.keeps_every_tray(old state.floor, state.floor, command)
  claim rules.leaves_other_trays(old state.floor, state.floor, command)
  claim if succeeds { rules.is_as_reported(old state.floor, state.floor, command) }
  claim rules.none_hatches_early(old state.floor, state.floor, now)
  claim if command is :hatch_tray(name, chicks) {
    succeeds == rules.may_hatch(old state.floor, name, chicks, now)
  }

  // Moves
  claim rules.none_enters_early(old state.floor, state.floor, now)
  claim rules.none_goes_back_late(old state.floor, state.floor, now)
  claim if command is :move_tray(name, to) {
    rules.honors_order(old state.floor, name, to, now, succeeds)
      and rules.goes_back_if_it_may(old state.floor, state.floor, name, to, now, succeeds)
  }

  // Corrections
  claim rules.lockdown_follows_correction(old state.floor, state.floor, now)
  claim if command is :correct_tray(name, species, set_at) {
    succeeds == rules.may_correct(old state.floor, name, set_at, now)
      and if succeeds {
        rules.corrects_just(old state.floor, state.floor, name, species, set_at)
      }
  }

  // Candlings
  claim rules.leaves_other_eggs(old state.floor, state.floor, command)
  claim rules.remembers_hatchers(old state.floor, state.floor)
  claim if command is :record_candling(name, day, discarded) {
    succeeds == rules.may_candle(old state.floor, name, day, discarded, now)
  }

  // Lockdowns
  claim rules.none_locks_down_early(old state.floor, state.floor, now)
  claim rules.lockdowns_stand(old state.floor, state.floor, now)
  claim rules.adds_no_needless_stranding(old state.floor, state.floor)
  claim if succeeds and command is not :take_task(_) {
    rules.lockdowns_match_clock(state.floor, now)
  }

  // Alerts
  claim if succeeds and result is :done(news) {
    rules.is_right_news(news, old state.floor, state.floor, command)
      and rules.warns_of_displaced(news, old state.floor, state.floor, now)
  }

  // Dirty hatchers
  claim rules.dirt_stays_until_cleaned(old state.floor, state.floor, command)
  claim rules.none_is_sent_into_dirt(old state.floor, state.floor)
  claim if succeeds {
    rules.dirt_is_as_reported(old state.floor, state.floor, command, now)
  }

  claim if command is :record_cleaning(hatcher) {
    succeeds == rules.awaits_cleaning(old state.floor, hatcher)
  }

  // Tasks
  claim rules.keeps_held_tasks(old state.schedule, state.schedule, now)
  claim if command is :take_task(kind)
      and rules.has_offer(old state.schedule, old state.floor, kind, now) {
    succeeds and result is :assigned(..)
  }

  claim if succeeds and result is :assigned(task, until) {
    command == :take_task(task.key().0)
      and identical(state.floor, old state.floor)
      and rules.is_right_assignment(task, task.key(), until, state.floor, now)
      and rules.keeps_clear_of_chicks(task, until, state.floor, now)
      and rules.takes_free_task(old state.schedule, state.schedule, task.key(), now)
  }

  if command is :take_task(kind) {
    task = state.schedule.take_task(state.floor, kind, now) else fail Refusal.nothing_due
    return :assigned(task, now + kind.time_allowed)
  }

  displaced = apply(edit state.floor, command, now)
  settlement = settle_after(edit state.floor, command, now)
  prove every name: Name {
    if rules.is_displaced(old state.floor, state.floor, name) { displaced.has(name) }
  }

  :done(news_of(state.floor, command, displaced, settlement))
}

// ## The steps of a command

// Does what the command says to the floor, and returns the trays that lost their places.
fn apply(edit floor: Floor, command: Command, now: Minute) -> List<Name> {
  // Settling keeps these rules too, and `execute` is far quicker to prove in two halves.
  claim rules.keeps_every_tray(old floor, floor, command)
  claim rules.leaves_other_trays(old floor, floor, command)
  claim rules.leaves_other_eggs(old floor, floor, command)
  claim rules.none_enters_early(old floor, floor, now)
  claim rules.none_goes_back_late(old floor, floor, now)
  claim if command is :move_tray(name, to) {
    rules.goes_back_if_it_may(old floor, floor, name, to, now, succeeds)
  }

  claim rules.remembers_hatchers(old floor, floor)
  claim rules.none_locks_down_early(old floor, floor, now)
  claim rules.lockdowns_stand(old floor, floor, now)
  claim rules.dirt_stays_until_cleaned(old floor, floor, command)
  claim rules.none_is_sent_into_dirt(old floor, floor)
  claim if succeeds { rules.dirt_is_as_reported(old floor, floor, command, now) }
  claim if not may_free_a_hatcher(command) { rules.adds_no_needless_stranding(old floor, floor) }

  // The news can leave out every tray but these and the command's own.
  claim if succeeds {
    (every name in result { floor.trays.has(name) }) and every name: Name {
      (if rules.is_displaced(old floor, floor, name) { result.has(name) })
        and (result.has(name) or command.tray() == name or rules.is_no_news(old floor, floor, name))
    }
  }

  // Settling can't get a corrected tray's lockdown wrong.
  claim every name, was in (old floor).trays {
    if floor.trays.get(name) is some(tray) and tray.setting != was.setting {
      tray.stage is :incubating | :hatching or now >= rules.lockdown_of(tray)
    }
  }

  // Settling can't strand a tray that this has returned to incubation.
  claim every name, was in (old floor).trays {
    if was.stage is :ordered(_) and floor.trays.get(name)?.stage == :incubating {
      now < rules.lockdown_of(floor.trays[name])
    }
  }

  match command {
    :add_machine(name, kind, capacity) => floor.add_machine(name, kind, capacity)
    :remove_machine(name) => floor.remove_machine(name)
    :set_tray(name, setting, setter) => floor.set_tray(name, setting, setter, now)
    :correct_tray(name, species, set_at) => return floor.correct_tray(name, species, set_at, now)
    :move_tray(name, to) => return floor.move_tray(name, to, now)
    :hatch_tray(name, chicks) => return floor.hatch_tray(name, chicks, now)
    :discard_tray(name) => return floor.discard_tray(name, now)
    :record_turn(setter) => floor.record_turn(setter, now)
    :record_candling(name, day, discarded) => floor.record_candling(name, day, discarded, now)
    :record_cleaning(hatcher) => floor.record_cleaning(hatcher)
    :take_task(_) | :tick => {}
  }

  []
}

// Looking for hatchers is slow, so this returns none if it would change nothing.
fn settle_after(edit floor: Floor, command: Command, now: Minute) -> Settlement? {
  claim rules.moves_nothing(old floor, floor)
  claim rules.lockdowns_match_clock(floor, now)
  claim every _, tray in floor.trays {
    if tray.stage is :stranded { rules.needs_alert(tray, now) }
  }

  claim rules.none_locks_down_early(old floor, floor, now)
  claim every name: Name { not rules.is_displaced(old floor, floor, name) }

  if not may_free_a_hatcher(command) and not lockdown.is_due(floor, now) { return none }
  lockdown.settle(edit floor, now)
}

fn news_of(
  floor: Floor,
  command: Command,
  take displaced: List<Name>,
  take settlement: Settlement?,
) -> News {
  claim result.displaced == old displaced
  claim rules.are_right_warnings(result.warnings, floor)
  claim every name: Name {
    result.warnings.has(name)
      == ((old displaced).has(name)
        or command.tray() == name
        or (old settlement is some(settled) and settled.changed.has(name)))
  }

  var changed = copy displaced, free: List<Room>? = none
  if command.tray() is some(name) { changed.push(name) }
  if take settlement is some(settled) {
    changed.append(settled.changed)
    free = settled.rooms
  } else if command is :remove_machine(_) {
    free = rooms.of(floor)
  }

  News { warnings: forecast.of_changed_trays(floor, changed), displaced, rooms: free }
}

fn may_free_a_hatcher(command: Command) -> Bool {
  match command {
    :add_machine(..)
      | :correct_tray(..)
      | :move_tray(..)
      | :hatch_tray(..)
      | :discard_tray(_)
      | :record_cleaning(_) => true
    :remove_machine(_)
      | :set_tray(..)
      | :record_turn(_)
      | :record_candling(..)
      | :take_task(_)
      | :tick => false
  }
}

// ## What follows from the commands' claims

// Once a candling report has been accepted, it's never accepted again, whatever comes in between
// and whatever the clock says. This is only here to be proved.
pub fn counts_candling_once(
  take state: Hatchery,
  report: Command,
  now: Minute,
  later: [(Command, Minute)],
) -> Bool {
  require report is :record_candling(..)
  claim result

  _ = execute(edit state, report, now) catch _ { return true }
  for (command, at) in later {
    invariant report is :record_candling(name, day, _)
      and (state.floor.records.has(name)
        or (state.floor.trays.get(name) is some(tray) and tray.candled_day >= day))

    _ = execute(edit state, command, at) catch _ { continue }
    if command == report { return false }
  }

  true
}

// Once a tray has been in a hatcher, nobody is told to candle it and no candling of it is accepted,
// whatever commands follow and whatever the clock says. This is only here to be proved.
pub fn never_candles_after_hatcher(
  take state: Hatchery,
  name: Name,
  later: [(Command, Minute)],
) -> Bool {
  proved require rules.is_in_hatcher(state.floor, name)
  claim result

  for (command, at) in later {
    invariant state.floor.records.has(name)
      or (state.floor.trays.get(name) is some(tray) and rules.has_been_in_hatcher(tray))

    answer = execute(edit state, command, at) catch _ { continue }
    if command is :record_candling(candled, _, _) and candled == name { return false }
    if answer is :assigned(:candle(candled, _, _), _) and candled == name { return false }
  }

  true
}
