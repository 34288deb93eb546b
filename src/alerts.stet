// Reports each tray that's due for a hatcher and has none, in the log and to whoever is watching.
// The alerts are worked out from the floor, so a restart raises those that still stand again.
import tasks
import ./lockdown { News, Stranded, Warning }
import ./minutes { Minute }
import ./names { Name }
import ./reports
import ./rooms { Room }

const batch_size = 100

// A tray that has a free hatcher isn't reported unless its order fails, or takes this long to save.
const time_to_order = 5s

pub const alert_raised = tasks.Notify.new()

pub shared port Alerts = Feed {
  set_forecast,
  hear,
  note_failed_tick,
  stranded_at,
  stranded_without_tick,
  update,
  last_number,
  batch_after,
}

pub data Alert { number: Int, about: Stranded }

data Heard { warning: Warning?, revision: Int }

// The room in the hatchers. If it came in an answer, the trays that were due by `settled_at` have
// had their turn at it, though their own news may have yet to come.
data Vacancies { rooms: List<Room> = [], revision: Int = 0, settled_at: Minute = 0 }

// The engine's answers may come in any order, so each has its revision, and the latest counts.
// Alerts are numbered in order, so a watcher only has to remember the last that it was sent.
pub type Feed {
  forecast: List<Warning> = [],
  read_in: Int = 0,                 // The forecast's revision.
  heard: Map<Name, Heard> = Map(),  // The trays that have changed since then.
  vacancies: Vacancies = Vacancies {},
  tick_failed_at: Minute? = none,
  standing: List<Alert> = [],
  // For each tray that has an alert standing, the revision that it was raised by.
  raised_in: Map<Name, Int> = Map(),
  raised_count: Int = 0,
}
  claim every name: Name {
    @raised_in.has(name) == any alert in @standing { alert.about.tray == name }
  }
  claim @raised_count >= 0
  claim every alert in @standing { 0 < alert.number <= @raised_count }
  claim every later in 0..@standing.size {
    every earlier in 0..later { @standing[earlier].number < @standing[later].number }
  }

pub fn new() -> Feed { Feed {} }

fn Feed.set_forecast(
  edit self,
  take forecast: List<Warning>,
  take free: List<Room>,
  revision: Int,
) {
  if revision >= @vacancies.revision { @vacancies = Vacancies { rooms: free, revision } }
  @forecast = forecast
  @read_in = revision
  @heard.retain((_, heard) => heard.revision > revision)
}

fn Feed.revision_of(self, tray: Name) -> Int { @heard.get(tray)?.revision else @read_in }

// Raises, rewords and drops alerts by the news of a command that was given at `given_at`. Returns
// the trays whose alerts are new.
fn Feed.hear(
  edit self,
  news: News,
  revision: Int,
  given_at: Minute,
  now: Minute,
) -> List<Stranded> {
  // Unless later news has come, a tray that's stranded has an alert, and one that isn't has none.
  claim every tray, given in news.warnings {
    if revision > (old self).revision_of(tray) and is_by_tray(news) {
      if given is some(warning) and warning.from <= now {
        (if warning.from <= given_at { @raised_in.has(tray) }) and every alert in @standing {
          if alert.about.tray == tray { alert.about == warning.about }
        }
      } else {
        not @raised_in.has(tray)
      }
    }
  }

  // A displaced tray has no alert from before it had its place.
  claim every alert in @standing {
    if news.displaced.has(alert.about.tray)
        and (old @raised_in).get(alert.about.tray) is some(at)
        and at < revision {
      alert.number > old @raised_count
    }
  }

  if news.rooms is some(free) and revision > @vacancies.revision {
    @vacancies = Vacancies { rooms: free, revision, settled_at: given_at }
  }

  // An alert from before a tray had the place that it has lost doesn't count.
  outdated =
    Set<Name>.of(news.displaced.filter(tray => @raised_in.get(tray) is some(at) and at < revision))
  latest = news.warnings.filter((tray, _) => revision > @revision_of(tray))
  for tray, warning in latest { @heard[tray] = Heard { warning, revision } }

  warnings: List<Warning> = latest.filter_map((_, warning) => warning)
  prove every warning in warnings {
    any _, given in latest { given == warning }
  }

  prove if is_by_tray(news) {
    every warning in warnings {
      latest.get(warning.about.tray) is some(some(given)) and given == warning
    }
  }

  stranded = @stranded_among(warnings, given_at, now)
  prove every _, given in latest {
    if given is some(warning) and warning.from <= min(given_at, now) { stranded.has(warning.about) }
  }

  current = trays_of(stranded)
  over = Set<Name>.of(latest.keys()).difference(current)
  prove every tray: Name {
    over.has(tray) == (latest.has(tray) and not current.has(tray))
  }

  @drop(over)
  @reword(stranded)
  renewed = @renew(outdated)
  renewed + @raise(stranded)
}

spec fn is_by_tray(news: News) -> Bool {
  every tray, given in news.warnings {
    if given is some(warning) { warning.about.tray == tray }
  }
}

fn trays_of(stranded: [Stranded]) -> Set<Name> {
  claim every tray: Name {
    result.has(tray) == stranded.any(about => about.tray == tray)
  }

  Set.of(stranded.map(about => about.tray))
}

spec fn Feed.is_latest(self, warning: Warning) -> Bool {
  (@forecast.has(warning) and not @heard.has(warning.about.tray))
    or any _, heard in @heard { heard.warning == warning }
}

// By their latest warnings, those trays are all due now, and include each that was due at
// `by_then`.
spec fn Feed.picks_rightly(self, stranded: [Stranded], by_then: Minute, now: Minute) -> Bool {
  (every warning: Warning {
    if @is_latest(warning) and warning.from <= min(by_then, now) { stranded.has(warning.about) }
  })
    and every about in stranded {
      any warning: Warning {
        @is_latest(warning) and warning.about == about and warning.from <= now
      }
    }
}

// Returns the latest warning of each tray that's past its lockdown with no hatcher.
fn Feed.warnings_due(self, now: Minute) -> List<Warning> {
  claim every warning: Warning {
    result.has(warning) == (warning.from <= now and @is_latest(warning))
  }

  @forecast.filter(warning => warning.from <= now and not @heard.has(warning.about.tray))
    + @heard.filter_map((_, heard) => if heard.warning is some(warning) and warning.from <= now {
      warning
    } else {
      none
    })
}

fn Feed.stranded_at(self, ticked_at: Minute, now: Minute) -> List<Stranded> {
  claim @picks_rightly(result, ticked_at, now)

  @stranded_among(@warnings_due(now), ticked_at, now)
}

fn Feed.note_failed_tick(edit self, now: Minute) { @tick_failed_at = now }

// The trays that fell due after `overdue` still have time to be ordered, so they only count if
// there'll be no place for them.
fn Feed.stranded_without_tick(self, overdue: Minute, now: Minute) -> List<Stranded> {
  claim @picks_rightly(result, overdue, now)

  if overdue >= now or @tick_failed_at == now { return @stranded_at(now, now) }
  due = @warnings_due(now)
  queue = due.filter(warning => warning.is_incubating() and warning.from > @vacancies.settled_at)
  @stranded_among(due, overdue, now) + rooms.left_out(@vacancies.rooms, queue)
}

// A tray that has fallen due since `ticked_at` may yet get a hatcher, so it only counts if it has
// been reported.
fn Feed.stranded_among(
  self,
  warnings: [Warning],
  ticked_at: Minute,
  now: Minute,
) -> List<Stranded> {
  claim every warning in warnings {
    if warning.from <= min(ticked_at, now) { result.has(warning.about) }
  }

  claim every about in result {
    any warning in warnings { warning.about == about and warning.from <= now }
  }

  warnings.filter_map(warning => {
    is_stranded =
      warning.from <= now and (warning.from <= ticked_at or @raised_in.has(warning.about.tray))
    if is_stranded { warning.about } else { none }
  })
}

// Drops the alerts of trays that are no longer stranded, and returns the trays that are new.
fn Feed.update(edit self, stranded: [Stranded]) -> List<Stranded> {
  claim every about in stranded {
    any alert in @standing { alert.about.tray == about.tray }
  }

  // A new alert's number is above any that a watcher has been sent.
  claim @raised_count >= old @raised_count
  claim every alert in @standing {
    alert.number > old @raised_count or any was in old @standing {
      was.number == alert.number and was.about.tray == alert.about.tray
    }
  }

  current = trays_of(stranded)
  @drop(Set.of(@raised_in.filter_map((tray, _) => if current.has(tray) { none } else { tray })))
  @reword(stranded)  // A correction may have been saved without being confirmed.
  @raise(stranded)
}

// Most commands touch no alert, so these three don't visit them all unless they have to.

fn Feed.drop(edit self, trays: Set<Name>) {
  claim @raised_count == old @raised_count
  claim every alert: Alert {
    @standing.has(alert) == ((old @standing).has(alert) and not trays.has(alert.about.tray))
  }

  claim every tray: Name {
    @raised_in.has(tray) == ((old @raised_in).has(tray) and not trays.has(tray))
  }

  if not trays.any(tray => @raised_in.has(tray)) { return }
  @standing.retain(alert => not trays.has(alert.about.tray))
  for tray in trays { @raised_in.swap_remove(tray) }
}

// Raises those trays' alerts again, so that each watcher gets them once more. Returns them.
fn Feed.renew(edit self, trays: Set<Name>) -> List<Stranded> {
  claim @raised_count >= old @raised_count
  claim every tray: Name { @raised_in.has(tray) == (old @raised_in).has(tray) }
  claim every alert in @standing {
    (any was in old @standing { was.about == alert.about })
      and if trays.has(alert.about.tray) { alert.number > old @raised_count }
  }

  if trays.is_empty() { return [] }
  stranded = @standing.filter(alert => trays.has(alert.about.tray)).map(alert => alert.about)
  @drop(trays)
  @raise(stranded)
}

// Brings those trays' alerts up to date. They keep their numbers, so no watcher gets one twice.
fn Feed.reword(edit self, stranded: [Stranded]) {
  claim @standing.size == (old @standing).size
  claim every at, alert in @standing {
    alert.number == (old @standing)[at].number
      and alert.about.tray == (old @standing)[at].about.tray
      and if stranded.any(about => about.tray == alert.about.tray) { stranded.has(alert.about) }
  }

  if not stranded.any(about => @raised_in.has(about.tray)) { return }
  latest = Map<Name, Stranded>.of(stranded, about => (about.tray, about))
  for edit alert in @standing {
    if latest.get(alert.about.tray) is some(about) { alert.about = about }
  }
}

// Gives an alert to each of those trays that has none standing, and returns them.
fn Feed.raise(edit self, stranded: [Stranded]) -> List<Stranded> {
  claim every about in stranded {
    any alert in @standing { alert.about.tray == about.tray }
  }

  claim @raised_count >= old @raised_count
  claim every alert in @standing {
    (old @standing).has(alert) or (alert.number > old @raised_count and stranded.has(alert.about))
  }

  var fresh = List<Stranded>()
  for about in stranded {
    if @raised_in.has(about.tray) { continue }
    @raised_in[about.tray] = @revision_of(about.tray)
    @raised_count += 1
    @standing.push(Alert { number: @raised_count, about })
    fresh.push(about)
  }

  if not fresh.is_empty() { alert_raised.wake_all() }
  fresh
}

fn Feed.last_number(self) -> Int { @standing.last()?.number else 0 }

fn Feed.batch_after(self, number: Int) -> List<Alert> {
  first = @standing.partition_point(alert => alert.number <= number)
  copy @standing[first..].first_items(batch_size)
}

pub fn set_forecast(take forecast: List<Warning>, take free: List<Room>, revision: Int) {
  Alerts.set_forecast(forecast, free, revision)
}

pub fn note_failed_tick(now: Minute) { Alerts.note_failed_tick(now) }

// Makes the alerts follow a command that has been saved, without waiting for the next forecast.
pub fn hear(news: News, revision: Int, given_at: Minute) {
  log(Alerts.hear(news, revision, given_at, minutes.now()))
}

// Reports the trays that a tick has left with no hatcher.
pub fn publish(ticked_at: Minute) {
  log(Alerts.update(Alerts.stranded_at(ticked_at, minutes.now())))
}

// Reports the trays that can't wait for a tick that's held up. It never waits for the engine.
pub fn publish_without_tick() {
  log(Alerts.update(Alerts.stranded_without_tick(minutes.ago(time_to_order), minutes.now())))
}

fn log(stranded: [Stranded]) {
  for about in stranded { Log.line("{reports.alert(about)}") }
}
