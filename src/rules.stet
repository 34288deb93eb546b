// What NOTES.md's rules ask of a whole command, for the claims in hatchery.stet. It's written from
// the spec, and calls none of the code that it judges.
import ./floor { Floor }
import ./schedule { Schedule }

// Each tray is still in a machine or has a record, with the same setting. No record has changed.
pub spec fn keeps_every_tray(before: Floor, after: Floor) -> Bool {
  (every name, tray in before.trays {
    after.trays.get(name)?.setting == tray.setting
      or after.records.get(name)?.setting == tray.setting
  }) and every name, record in before.records { after.records.get(name) == record }
}

// A task that was taken at `taken` is that worker's for 15 minutes, even if the clock has been set
// back by less than that.
pub spec fn is_held(taken: Int?, now: Int) -> Bool { taken is some(at) and at - 15 < now < at + 15 }

pub spec fn keeps_held_tasks(before: Schedule, after: Schedule, now: Int) -> Bool {
  every key, taken in before.taken_at {
    if is_held(taken, now) { after.taken_at.get(key) == taken }
  }
}
