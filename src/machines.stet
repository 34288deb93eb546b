// One setter or hatcher, and the rule for what it may hold.
import bytes { Bytes }
import ./minutes { Minute, day }
import ./names { Name }
import ./refusal { Refusal }

pub type Kind = setter | hatcher
pub type Capacity = Int where 1 <= it <= 2_000  // In trays.

pub type Machine {
  pub readonly kind: Kind,
  pub readonly capacity: Capacity,
  // The setting time of each tray that's here, or that has been ordered here.
  pub readonly places: Map<Name, Minute> = Map(),
  pub readonly turned_at: Minute? = none,
}
  claim @places.size <= @capacity
  // allow(slow-guard): a machine has at most 2,000 places.
  claim if @kind is :hatcher {
    every _, first in @places {
      every _, second in @places { first - second <= 24 * 60 }
    }
  }

pub Machine is Bytes

pub fn Machine.new(kind: Kind, capacity: Capacity) -> Machine { Machine { kind, capacity } }

// Says why there's no place for one more tray that was set at that time, if there isn't.
pub fn Machine.refusal(self, set_at: Minute) -> Refusal? {
  if @places.size >= @capacity { return :machine_full }
  if @kind is :hatcher and @places.any((_, other) => (other - set_at).abs() > day) {
    return :lots_too_far_apart
  }

  none
}

// Gives the tray a place, unless it has one already.
pub fn Machine.admit(edit self, tray: Name, set_at: Minute) {
  if @places.get(tray) == set_at { return }
  if @refusal(set_at) is some(reason) { fail reason }
  @places[tray] = set_at
}

pub fn Machine.release(edit self, tray: Name) { @places.swap_remove(tray) }

pub fn Machine.record_turn(edit self, now: Minute) {
  if @kind is not :setter { fail Refusal.not_a_setter }
  @turned_at = now
}
