// One tray of eggs, and its calendar.
import ./minutes { Minute, day }
import ./names { Name }
import ./species { Species }

pub type Eggs = Int where 0 <= it <= 10_000

// What staff register about a tray. It never changes.
pub data Setting { lot: Name, species: Species, eggs: Eggs, at: Minute }

pub fn Setting.lockdown(self) -> Int { @at + @species.lockdown * day }

pub fn Setting.hatch(self) -> Int { @at + @species.hatch * day }

pub type Stage =
  | incubating              // It's in a setter, before its lockdown.
  | stranded                // It's locked down in a setter, with no hatcher free.
  | ordered(hatcher: Name)  // It's locked down in a setter, and a hatcher keeps a place for it.
  | hatching                // It's in a hatcher.

// A tray that's in a machine.
pub data Tray { setting: Setting, machine: Name, stage: Stage = :incubating }

pub fn Tray.is_locked_down(self, now: Minute) -> Bool {
  @stage is not :incubating or now >= @setting.lockdown()
}

pub fn Tray.needs_hatcher(self, now: Minute) -> Bool {
  @stage is :incubating | :stranded and @is_locked_down(now)
}

pub type Outcome = hatched(chicks: Eggs) | discarded

// A tray that has left the machines for good.
pub data Record { setting: Setting, outcome: Outcome, at: Minute }
