// Reports each tray that's due for a hatcher and has none, in the log and to whoever is watching.
// The alerts are worked out from the floor, so a restart raises those that still stand again.
import tasks
import server/listener
import ./lockdown { Stranded, Warning }
import ./minutes { Minute }
import ./names { Name }
import ./reports

const batch_size = 100
const alert_raised = tasks.Notify.new()

pub shared port Alerts = Feed {
  begin_reading,
  set_forecast,
  withdraw,
  count_raised,
  takes_news,
  renew,
  correct,
  stranded_at,
  update,
  last_number,
  batch_after,
}

data Alert { number: Int, about: Stranded }

// Alerts are numbered in order, so a watcher only has to remember the last that it was sent.
pub type Feed {
  forecast: List<Warning> = [],
  // The trays that have ended since the forecast was set. The next may have been read before then.
  just_ended: Set<Name> = Set(),
  // The trays that have lost their places or been corrected since the latest reading began, so it
  // may be wrong about them. One that needs no hatcher has no warning.
  just_changed: Map<Name, Warning?> = Map(),
  // The revision in which each tray was last displaced, corrected or ended. An ended tray stays
  // here, as it does in the floor's records, since there's no telling how late an answer may be.
  changed_in: Map<Name, Int> = Map(),
  standing: List<Alert> = [],
  raised_count: Int = 0,
}
  claim @raised_count >= 0
  claim every alert in @standing { 0 < alert.number <= @raised_count }
  claim every later in 0..@standing.size {
    every earlier in 0..later { @standing[earlier].number < @standing[later].number }
  }

pub fn new() -> Feed { Feed {} }

fn Feed.begin_reading(edit self) { @just_changed.clear() }

fn Feed.set_forecast(edit self, take forecast: List<Warning>) {
  @forecast = forecast
  @apply_changes_to_forecast()
  @forecast.retain(warning => not @just_ended.has(warning.about.tray))
  @just_ended.clear()
}

fn Feed.apply_changes_to_forecast(edit self) {
  if @just_changed.is_empty() { return }
  @forecast.retain(warning => not @just_changed.has(warning.about.tray))
  @forecast.append(@just_changed.filter_map((_, warning) => warning))
}

fn Feed.withdraw(edit self, tray: Name, revision: Int) {
  @just_ended.add(tray)
  @just_changed.swap_remove(tray)
  @changed_in[tray] = revision
  @standing.retain(alert => alert.about.tray != tray)
}

fn Feed.stranded_at(self, now: Minute) -> List<Stranded> { @stranded_among(@forecast, now) }

fn Feed.stranded_among(self, warnings: [Warning], now: Minute) -> List<Stranded> {
  lockdown.stranded_trays(warnings, now).filter(about => not @just_ended.has(about.tray))
}

fn Feed.count_raised(self) -> Int { @raised_count }

// Commands that are saved together may be answered in any order. This returns false if a later
// one's news of the tray has already come.
fn Feed.takes_news(edit self, tray: Name, revision: Int) -> Bool {
  edit latest = @changed_in.get_or_insert(tray, revision)
  latest = max(latest, revision)
  latest == revision
}

// Raises alerts for trays that a command has displaced, and returns those that are new. One of the
// first `raised_before` is from before its tray had the place, so it doesn't count.
fn Feed.renew(edit self, displaced: [Warning], raised_before: Int, now: Minute) -> List<Stranded> {
  claim every warning in displaced {
    if warning.from <= now
        and not @just_ended.has(warning.about.tray)
        and raised_before <= old @raised_count {
      any alert in @standing {
        alert.about.tray == warning.about.tray and alert.number > raised_before
      }
    }
  }

  for warning in displaced { @just_changed[warning.about.tray] = warning }
  @apply_changes_to_forecast()

  names = Set<Name>.of(displaced.map(warning => warning.about.tray))
  @standing.retain(alert => alert.number > raised_before or not names.has(alert.about.tray))
  stranded = @stranded_among(displaced, now)
  prove every warning in displaced { names.has(warning.about.tray) }
  prove every warning in displaced {
    if warning.from <= now and not @just_ended.has(warning.about.tray) {
      stranded.has(warning.about)
    }
  }

  prove every alert in @standing {
    if names.has(alert.about.tray) { alert.number > raised_before }
  }

  @raise(stranded)
}

// Raises, rewords or drops a corrected tray's alert. Returns the tray if its alert is new.
fn Feed.correct(edit self, tray: Name, warning: Warning?, now: Minute) -> List<Stranded> {
  claim if warning is some(due) and due.from <= now and not @just_ended.has(tray) {
    (any alert in @standing { alert.about == due.about }) and every alert in @standing {
      if alert.about.tray == due.about.tray { alert.about == due.about }
    }
  } else {
    every alert in @standing { alert.about.tray != tray }
  }

  @just_changed[tray] = warning
  @apply_changes_to_forecast()

  if warning is some(due) and due.from <= now and not @just_ended.has(tray) {
    @reword([due.about])
    @raise([due.about])
  } else {
    @standing.retain(alert => alert.about.tray != tray)
    []
  }
}

// Drops the alerts of trays that are no longer stranded, and returns the trays that are new.
fn Feed.update(edit self, stranded: [Stranded]) -> List<Stranded> {
  claim every about in stranded {
    any alert in @standing { alert.about.tray == about.tray }
  }

  // A new alert's number is above any that a watcher has been sent.
  claim @raised_count >= old @raised_count
  claim every alert in @standing {
    alert.number > old @raised_count or any was in old @standing {
      was.number == alert.number and was.about.tray == alert.about.tray
    }
  }

  current = Set<Name>.of(stranded.map(each => each.tray))
  @standing.retain(alert => current.has(alert.about.tray))
  @reword(stranded)  // A correction may have been saved without being confirmed.
  @raise(stranded)
}

// Brings those trays' alerts up to date. They keep their numbers, so no watcher gets one twice.
fn Feed.reword(edit self, stranded: [Stranded]) {
  claim @standing.size == (old @standing).size
  claim every at, alert in @standing {
    alert.number == (old @standing)[at].number
      and alert.about.tray == (old @standing)[at].about.tray
      and if stranded.any(about => about.tray == alert.about.tray) { stranded.has(alert.about) }
  }

  latest = Map<Name, Stranded>.of(stranded, about => (about.tray, about))
  for edit alert in @standing {
    if latest.get(alert.about.tray) is some(about) { alert.about = about }
  }
}

// Gives an alert to each of those trays that has none standing, and returns them.
fn Feed.raise(edit self, stranded: [Stranded]) -> List<Stranded> {
  claim every about in stranded {
    any alert in @standing { alert.about.tray == about.tray }
  }

  claim @raised_count >= old @raised_count
  claim every alert in @standing {
    (old @standing).has(alert) or (alert.number > old @raised_count and stranded.has(alert.about))
  }

  known = Set<Name>.of(@standing.map(alert => alert.about.tray))
  fresh = stranded.filter(each => not known.has(each.tray))
  for index, about in fresh {
    invariant every each in stranded {
      fresh[index..].has(each) or any alert in @standing { alert.about.tray == each.tray }
    }

    @raised_count += 1
    @standing.push(Alert { number: @raised_count, about })
  }

  if not fresh.is_empty() { alert_raised.wake_all() }
  fresh
}

fn Feed.last_number(self) -> Int { @standing.last()?.number else 0 }

fn Feed.batch_after(self, number: Int) -> List<Alert> {
  first = @standing.partition_point(alert => alert.number <= number)
  copy @standing[first..].first_items(batch_size)
}

// Call this before reading a forecast from the engine.
pub fn begin_reading() { Alerts.begin_reading() }

pub fn set_forecast(take forecast: List<Warning>) { Alerts.set_forecast(forecast) }

// Stops the alerts for a tray that has ended, without waiting for the next forecast.
pub fn withdraw(tray: Name, revision: Int) { Alerts.withdraw(tray, revision) }

// Call this before a command, to pass to `report_displaced` after it.
pub fn count_raised() -> Int { Alerts.count_raised() }

// Reports trays that have lost their places. The next forecast won't do for that: the disk may fail
// first, and it can't show that a tray that was stranded in the last has had a place in between.
pub fn report_displaced(displaced: [Warning], raised_before: Int, revision: Int, now: Minute) {
  news = displaced.filter(warning => Alerts.takes_news(warning.about.tray, revision))
  if not news.is_empty() { log(Alerts.renew(news, raised_before, now)) }
}

// Makes a tray's alerts follow its correction, without waiting for the next forecast.
pub fn report_corrected(tray: Name, warning: Warning?, revision: Int, now: Minute) {
  if Alerts.takes_news(tray, revision) { log(Alerts.correct(tray, warning, now)) }
}

// Reports the trays that are stranded by the latest forecast. It never waits for the engine.
pub fn publish(now: Minute) { log(Alerts.update(Alerts.stranded_at(now))) }

fn log(stranded: [Stranded]) {
  for about in stranded { Log.line("{reports.alert(about)}") }
}

// Sends the alerts that stand, and then each new one, until the client sends a line. Returns that.
pub fn watch(edit connection: listener.Connection, max_line_size: Int) -> List<u8> {
  usual_timeout = replace(edit connection.idle_timeout, forever)
  var last_sent = 0
  loop {
    for alert in Alerts.batch_after(last_sent) {
      connection.send("{reports.alert(alert.about)}\n")
      last_sent = alert.number
    }

    if Alerts.last_number() > last_sent { continue }
    connection.mark_idle()
    line = connection.read_line_or(
      max_line_size,
      alert_raised,
      () => Alerts.last_number() > last_sent,
    ) else continue
    connection.idle_timeout = usual_timeout
    return line
  }
}
