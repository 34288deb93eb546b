// Keeps each tray's latest warning, and the room in the hatchers, outside the engine. So they're
// known even while the engine is waiting for the disk.
import ./forecast { Details, News, Warning }
import ./minutes { Minute }
import ./names { Name }
import ./rooms { Room }

data Heard { warning: Warning?, revision: Int }

// The room in the hatchers. If it came in an answer, the trays that were due by `settled_at` have
// had their turn at it, though their own news may have yet to come.
data Vacancies { rooms: List<Room> = [], revision: Int = 0, settled_at: Minute = 0 }

// The engine's answers may come in any order, so each has its revision, and the latest counts.
pub type Outlook {
  forecast: List<Warning> = [],
  read_in: Int = 0,                 // The forecast's revision.
  heard: Map<Name, Heard> = Map(),  // The trays that have changed since then.
  vacancies: Vacancies = Vacancies {},
}

pub fn Outlook.new() -> Outlook { Outlook {} }

pub fn Outlook.set_forecast(
  edit self,
  take warnings: List<Warning>,
  take free: List<Room>,
  revision: Int,
) {
  if revision >= @vacancies.revision { @vacancies = Vacancies { rooms: free, revision } }
  @forecast = warnings
  @read_in = revision
  @heard.retain((_, heard) => heard.revision > revision)
}

// Takes in a command's news, and returns the part of it that no later news has overtaken.
pub fn Outlook.hear(
  edit self,
  news: News,
  revision: Int,
  settled_at: Minute,
) -> Map<Name, Warning?> {
  claim every tray: Name {
    result.get(tray)
      == if revision > (old self).revision_of(tray) { news.warnings.get(tray) } else { none }
  }

  if news.rooms is some(free) and revision > @vacancies.revision {
    @vacancies = Vacancies { rooms: free, revision, settled_at }
  }

  latest = news.warnings.filter((tray, _) => revision > @revision_of(tray))
  for tray, warning in latest { @heard[tray] = Heard { warning, revision } }
  latest
}

pub fn Outlook.revision_of(self, tray: Name) -> Int { @heard.get(tray)?.revision else @read_in }

pub spec fn Outlook.is_latest(self, warning: Warning) -> Bool {
  (@forecast.has(warning) and not @heard.has(warning.about.tray))
    or any _, heard in @heard { heard.warning == warning }
}

// A tray's latest warning has those details, and is due.
pub spec fn Outlook.is_due(self, about: Details, now: Minute) -> Bool {
  (any warning in @forecast {
    warning.about == about and warning.from <= now and not @heard.has(about.tray)
  })
    or any _, heard in @heard {
      heard.warning is some(warning) and warning.about == about and warning.from <= now
    }
}

// Returns the latest warning of each tray that's past its lockdown with no hatcher.
pub fn Outlook.warnings_due(self, now: Minute) -> List<Warning> {
  claim every warning: Warning {
    result.has(warning) == (warning.from <= now and @is_latest(warning))
  }

  @forecast.filter(warning => warning.from <= now and not @heard.has(warning.about.tray))
    + @heard.filter_map((_, heard) => if heard.warning is some(warning) and warning.from <= now {
      warning
    } else {
      none
    })
}

// Of those trays that have yet to try for a hatcher, returns the ones that will find none.
pub fn Outlook.left_out(self, due: [Warning]) -> List<Details> {
  claim every about in result {
    any warning in due { warning.about == about }
  }

  queue = due.filter(warning => warning.is_incubating and warning.from > @vacancies.settled_at)
  rooms.left_out(@vacancies.rooms, queue)
}
