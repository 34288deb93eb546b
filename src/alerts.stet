// Decides when a tray is reported, in the log and to whoever is watching.
//
// A tray is reported once it's past its lockdown, has had its chance of a hatcher, and has none. An
// alert can't be taken back, so it mustn't come while the tray's order is still being saved. The
// *cutoff* is the latest lockdown that has had its chance. There are three occasions to look:
//
// - After a command, at the trays that it changed. The command gave out the free places, so the
//   cutoff is the minute that it was given. This can't be left to the timer, since the disk may
//   fail first.
// - After the timer's tick, at every tray. The cutoff is the minute of the tick.
// - While the disk or a busy engine holds the tick up, at every tray. The cutoff is `time_to_order`
//   ago, or now if the tick has failed. A tray that will find no place isn't kept waiting for it.
//
// Alerts aren't saved. They're worked out from the floor, so a restart raises them again.
import tasks
import ./board { Alert, Board, Scope }
import ./forecast { Details, News, Warning }
import ./minutes { Minute }
import ./names { Name }
import ./outlook { Outlook }
import ./reports
import ./rooms { Room }

// A tray that has a free hatcher isn't reported unless its order fails, or takes this long to save.
pub const time_to_order = 5s

pub const alert_raised = tasks.Notify.new()

pub shared port Alerts = Feed {
  set_forecast,
  note_failed_tick,
  after_command,
  after_tick,
  without_tick,
  last_number,
  batch_after,
}

pub type Feed {
  outlook: Outlook = Outlook.new(),
  board: Board = Board.new(),
  tick_failed_at: Minute? = none,
}

pub fn new() -> Feed { Feed {} }

// ## Calls from the engine and the timer

pub fn after_command(news: News, revision: Int, given_at: Minute) {
  announce(Alerts.after_command(news, revision, cutoff: given_at, now: minutes.now()))
}

pub fn after_tick(ticked_at: Minute) {
  announce(Alerts.after_tick(cutoff: ticked_at, now: minutes.now()))
}

// This never waits for the engine.
pub fn without_tick() {
  announce(Alerts.without_tick(cutoff: minutes.ago(time_to_order), now: minutes.now()))
}

pub fn set_forecast(take warnings: List<Warning>, take free: List<Room>, revision: Int) {
  Alerts.set_forecast(warnings, free, revision)
}

pub fn note_failed_tick(now: Minute) { Alerts.note_failed_tick(now) }

fn announce(raised: [Details]) {
  if not raised.is_empty() { alert_raised.wake_all() }
  for about in raised { Log.line("{reports.alert(about)}") }
}

// ## The rule

// A tray that has fallen due since the cutoff may yet get a hatcher, so it only counts if it has
// been reported already.
fn Feed.to_report(self, warnings: [Warning], cutoff: Minute, now: Minute) -> List<Details> {
  claim every warning in warnings {
    if warning.from <= min(cutoff, now) { result.has(warning.about) }
  }

  claim every about in result {
    any warning in warnings { warning.about == about and warning.from <= now }
  }

  warnings.filter_map(warning => {
    is_stranded =
      warning.from <= now and (warning.from <= cutoff or @board.raised_in.has(warning.about.tray))
    if is_stranded { warning.about } else { none }
  })
}

// ## The three occasions
// Each returns the alerts that are new.

fn Feed.after_command(
  edit self,
  news: News,
  revision: Int,
  cutoff: Minute,
  now: Minute,
) -> List<Details> {
  // Unless later news has come, a tray that's stranded has an alert, and one that isn't has none.
  claim every tray, given in news.warnings {
    if revision > (old @outlook).revision_of(tray) and is_by_tray(news) {
      if given is some(warning) and warning.from <= now {
        (if warning.from <= cutoff { @board.raised_in.has(tray) })
          and every alert in @board.standing {
            if alert.about.tray == tray { alert.about == warning.about }
          }
      } else {
        not @board.raised_in.has(tray)
      }
    }
  }

  // A displaced tray has no alert from before it had its place.
  claim every alert in @board.standing {
    if news.displaced.has(alert.about.tray)
        and (old @board).raised_in.get(alert.about.tray) is some(at)
        and at < revision {
      alert.number > (old @board).raised_count
    }
  }

  latest = @outlook.hear(news, revision, cutoff)
  warnings: List<Warning> = latest.filter_map((_, warning) => warning)
  prove every warning in warnings {
    any _, given in latest { given == warning }
  }

  prove if is_by_tray(news) {
    every warning in warnings {
      latest.get(warning.about.tray) is some(some(given)) and given == warning
    }
  }

  stranded = @to_report(warnings, cutoff, now)
  prove every _, given in latest {
    if given is some(warning) and warning.from <= min(cutoff, now) { stranded.has(warning.about) }
  }

  // An alert from before a tray had the place that it has lost doesn't count.
  outdated = news.displaced.filter(tray => @board.raised_in.get(tray) is some(at) and at < revision)
  @post(stranded, :just(latest.keys()), Set.of(outdated))
}

fn Feed.after_tick(edit self, cutoff: Minute, now: Minute) -> List<Details> {
  claim @reports_rightly(cutoff, now)

  @post(@to_report(@outlook.warnings_due(now), cutoff, now), :every_tray)
}

fn Feed.without_tick(edit self, cutoff: Minute, now: Minute) -> List<Details> {
  claim @reports_rightly(cutoff, now)

  if cutoff >= now or @tick_failed_at == now { return @after_tick(now, now) }
  due = @outlook.warnings_due(now)
  @post(@to_report(due, cutoff, now) + @outlook.left_out(due), :every_tray)
}

fn Feed.post(
  edit self,
  stranded: [Details],
  scope: Scope,
  outdated: Set<Name> = Set(),
) -> List<Details> {
  claim identical(@outlook, old @outlook)
  claim if scope is :every_tray {
    every alert in @board.standing { stranded.has(alert.about) }
  }

  known = @outlook
  @board.revise(stranded, scope, outdated, tray => known.revision_of(tray))
}

// ## The port's other calls

fn Feed.set_forecast(
  edit self,
  take warnings: List<Warning>,
  take free: List<Room>,
  revision: Int,
) {
  @outlook.set_forecast(warnings, free, revision)
}

fn Feed.note_failed_tick(edit self, now: Minute) { @tick_failed_at = now }

fn Feed.last_number(self) -> Int { @board.last_number() }

fn Feed.batch_after(self, number: Int) -> List<Alert> { @board.batch_after(number) }

// ## Terms for the claims

// By the latest warnings, each tray that was due at the cutoff has an alert, and each alert is for
// a tray that's due now, with its details.
spec fn Feed.reports_rightly(self, cutoff: Minute, now: Minute) -> Bool {
  (every warning: Warning {
    if @outlook.is_latest(warning) and warning.from <= min(cutoff, now) {
      @board.raised_in.has(warning.about.tray)
    }
  }) and every alert in @board.standing { @outlook.is_due(alert.about, now) }
}

spec fn is_by_tray(news: News) -> Bool {
  every tray, given in news.warnings {
    if given is some(warning) { warning.about.tray == tray }
  }
}
