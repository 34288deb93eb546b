// One setter or hatcher, and the rule for what it may hold.
import bytes { Bytes }
import ./minutes { Minute, day }
import ./names { Name }
import ./refusal { Refusal }

pub type Kind = setter | hatcher
pub type Capacity = Int where 1 <= it <= 2_000  // In trays.

// A dirty hatcher keeps the time when a tray last left it, since its cleaning is due from then.
pub type Condition = clean | dirty(last_exit: Minute)

pub type Machine {
  pub readonly kind: Kind,
  pub readonly capacity: Capacity,
  // The setting time of each tray that's here, or that has been ordered here.
  pub readonly places: Map<Name, Minute> = Map(),
  pub readonly turned_at: Minute? = none,
  pub readonly condition: Condition = :clean,
}
  claim if @kind is :setter { @condition is :clean }
  claim @places.size <= @capacity
  // allow(slow-guard): a machine has at most 2,000 places.
  claim if @kind is :hatcher {
    every _, first in @places {
      every _, second in @places { first - second <= 24 * 60 }
    }
  }

pub Machine is Bytes

pub fn Machine.new(kind: Kind, capacity: Capacity) -> Machine { Machine { kind, capacity } }

// Says why there's no place for one more tray that was set at that time, if there isn't.
pub fn Machine.refusal(self, set_at: Minute) -> Refusal? {
  if @condition is :dirty(_) { return :needs_cleaning }
  if @places.size >= @capacity { return :machine_full }
  if @kind is :hatcher and @places.any((_, other) => (other - set_at).abs() > day) {
    return :lots_too_far_apart
  }

  none
}

// Gives the tray a place, unless it has one already.
pub fn Machine.admit(edit self, tray: Name, set_at: Minute) {
  if @places.get(tray) == set_at { return }
  if @refusal(set_at) is some(reason) { fail reason }
  @places[tray] = set_at
}

// Returns the other trays that couldn't share this machine with that one, if it was set then.
pub fn Machine.clashes(self, tray: Name, set_at: Minute) -> List<Name> {
  claim every name: Name {
    result.has(name)
      == (@kind is :hatcher
        and name != tray
        and @places.get(name) is some(other)
        and (other - set_at).abs() > 24 * 60)
  }

  if @kind is :setter { return [] }
  @places.filter_map((name, other) => {
    if name != tray and (other - set_at).abs() > day { name } else { none }
  })
}

pub fn Machine.correct_time(edit self, tray: Name, set_at: Minute) {
  proved require @places.has(tray)
  proved require if @kind is :hatcher {
    every name, other in @places { name == tray or (other - set_at).abs() <= 24 * 60 }
  }

  @places[tray] = set_at
}

pub fn Machine.release(edit self, tray: Name) { @places.swap_remove(tray) }

pub fn Machine.record_turn(edit self, now: Minute) {
  if @kind is not :setter { fail Refusal.not_a_setter }
  @turned_at = now
}

pub fn Machine.make_dirty(edit self, last_exit: Minute) {
  require @kind is :hatcher

  @condition = :dirty(last_exit)
}

pub fn Machine.record_cleaning(edit self) {
  if @kind is not :hatcher { fail Refusal.not_a_hatcher }
  if @condition is :clean { fail Refusal.nothing_due }
  if not @places.is_empty() { fail Refusal.machine_in_use }
  @condition = :clean
}
