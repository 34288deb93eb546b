// One tray of eggs, and its calendar.
import ./minutes { Minute, day }
import ./names { Name }
import ./species { Days, Species }

pub type Eggs = Int where 0 <= it <= 10_000

// What staff register about a tray. Only its species and its time can be corrected.
pub data Setting { lot: Name, species: Species, eggs: Eggs, at: Minute }

pub fn Setting.start_of_day(self, days: Days) -> Int { @at + days * day }

pub fn Setting.lockdown(self) -> Int { @start_of_day(@species.lockdown) }

pub fn Setting.hatch(self) -> Int { @start_of_day(@species.hatch) }

// A lockdown that has begun stands if the clock is set back a little, as far as this minute. Any
// further back, the clock was wrong, and the eggs would suffer from lying unturned.
fn Setting.lockdown_stands_from(self) -> Int { @lockdown() - day }

// A tray that's in a hatcher before this minute went there too soon, and may go back to a setter.
fn Setting.stays_in_hatcher_from(self) -> Int { @lockdown() - day }

pub type Stage =
  | incubating              // It's in a setter, before its lockdown.
  | stranded                // It's locked down in a setter, with no hatcher free.
  | ordered(hatcher: Name)  // It's locked down in a setter, and a hatcher keeps a place for it.
  | hatching                // It's in a hatcher.

// A tray that's in a machine.
pub data Tray {
  setting: Setting,
  machine: Name,
  eggs: Eggs,  // Those that candling has left.
  stage: Stage = :incubating,
  // The day of the latest candling that was reported, or 0 before the first.
  candled_day: Days = 0,
  has_gone_back: Bool = false,  // It was once moved from a hatcher to a setter.
}

pub fn Tray.is_ordered_to(self, machine: Name) -> Bool {
  @stage is :ordered(hatcher) and hatcher == machine
}

// The stage lags behind the clock until the timer's next tick, so this goes by both.
pub fn Tray.is_locked_down(self, now: Minute) -> Bool {
  if @stage is :incubating {
    now >= @setting.lockdown()
  } else {
    not @was_locked_down_in_error(now)
  }
}

pub fn Tray.may_enter_setter(self, now: Minute) -> Bool {
  if @stage is :hatching {
    now < @setting.stays_in_hatcher_from()
  } else {
    not @is_locked_down(now)
  }
}

// Returns the first minute at which it counts as locked down, unless it has a hatcher already.
pub fn Tray.needs_hatcher_from(self) -> Int? {
  match @stage {
    :incubating => @setting.lockdown()
    :stranded => @setting.lockdown_stands_from()
    :ordered(_) | :hatching => none
  }
}

pub fn Tray.was_locked_down_in_error(self, now: Minute) -> Bool {
  @stage is :stranded | :ordered(_) and now < @setting.lockdown_stands_from()
}

// Returns the days of the candlings that are still booked, in order.
pub fn Tray.candlings(self) -> List<Days> {
  if @stage is not :incubating or @has_gone_back { return [] }
  [@setting.species.first_candling, @setting.species.second_candling].filter(
    days => days > @candled_day
  )
}

// Returns the days of the candlings that have come and can still be reported, in order.
pub fn Tray.candlings_due(self, now: Minute) -> List<Days> {
  if @is_locked_down(now) { return [] }
  @candlings().filter(days => @setting.start_of_day(days) <= now)
}

pub type Outcome = hatched(chicks: Eggs) | discarded

// A tray that has left the machines for good.
pub data Record { setting: Setting, outcome: Outcome, at: Minute }
