// The alerts that stand. They're numbered in order, so a watcher only has to remember the last that
// it was sent. alerts.stet decides which trays have one.
import ./forecast { Details }
import ./names { Name }

const batch_size = 100

pub data Alert { number: Int, about: Details }

pub type Board {
  pub readonly standing: List<Alert> = [],
  // For each tray that has an alert standing, the revision that it was raised by.
  pub readonly raised_in: Map<Name, Int> = Map(),
  pub readonly raised_count: Int = 0,
}
  claim every name: Name {
    @raised_in.has(name) == any alert in @standing { alert.about.tray == name }
  }
  claim @raised_count >= 0
  claim every alert in @standing { 0 < alert.number <= @raised_count }
  claim every later in 0..@standing.size {
    every earlier in 0..later { @standing[earlier].number < @standing[later].number }
  }

pub fn Board.new() -> Board { Board {} }

pub fn Board.last_number(self) -> Int { @standing.last()?.number else 0 }

pub fn Board.batch_after(self, number: Int) -> List<Alert> {
  first = @standing.partition_point(alert => alert.number <= number)
  copy @standing[first..].first_items(batch_size)
}

// The trays that were looked at to find the stranded ones.
pub type Scope = every_tray | just(List<Name>)

pub spec fn Scope.covers(self, tray: Name) -> Bool { self is not :just(trays) or trays.has(tray) }

// Gives each stranded tray an alert with those details, and drops the alerts of the other trays in
// the scope. An outdated alert that still stands is raised again. Returns the alerts that are new.
pub fn Board.revise(
  edit self,
  stranded: [Details],
  scope: Scope,
  outdated: Set<Name>,
  revision_of: fn(Name) -> Int,
) -> List<Details> {
  claim every about in stranded { @raised_in.has(about.tray) }
  claim every alert in @standing {
    if scope.covers(alert.about.tray) { stranded.has(alert.about) }
  }

  // A new alert's number is above any that a watcher has been sent.
  claim @raised_count >= old @raised_count
  claim every alert in @standing {
    alert.number > old @raised_count
      or (not outdated.has(alert.about.tray) and any was in old @standing {
        was.number == alert.number and was.about.tray == alert.about.tray
      })
  }

  current = trays_of(stranded)
  over: List<Name> = match scope {
    :every_tray => @raised_in.filter_map((tray, _) => if current.has(tray) { none } else { tray })
    :just(trays) => trays.filter(tray => not current.has(tray))
  }

  @drop(Set.of(over))
  @reword(stranded)
  renewed = @renew(outdated, revision_of)
  renewed + @raise(stranded, revision_of)
}

fn trays_of(stranded: [Details]) -> Set<Name> {
  claim every tray: Name {
    result.has(tray) == stranded.any(about => about.tray == tray)
  }

  Set.of(stranded.map(about => about.tray))
}

// ## The steps of a revision
// Most commands touch no alert, so these don't visit them all unless they have to.

fn Board.drop(edit self, trays: Set<Name>) {
  claim @raised_count == old @raised_count
  claim every alert: Alert {
    @standing.has(alert) == ((old @standing).has(alert) and not trays.has(alert.about.tray))
  }

  claim every tray: Name {
    @raised_in.has(tray) == ((old @raised_in).has(tray) and not trays.has(tray))
  }

  if not trays.any(tray => @raised_in.has(tray)) { return }
  @standing.retain(alert => not trays.has(alert.about.tray))
  for tray in trays { @raised_in.swap_remove(tray) }
}

// Brings those trays' alerts up to date. They keep their numbers, so no watcher gets one twice.
fn Board.reword(edit self, stranded: [Details]) {
  claim @standing.size == (old @standing).size
  claim every at, alert in @standing {
    alert.number == (old @standing)[at].number
      and alert.about.tray == (old @standing)[at].about.tray
      and if stranded.any(about => about.tray == alert.about.tray) { stranded.has(alert.about) }
  }

  if not stranded.any(about => @raised_in.has(about.tray)) { return }
  latest = Map<Name, Details>.of(stranded, about => (about.tray, about))
  for edit alert in @standing {
    if latest.get(alert.about.tray) is some(about) { alert.about = about }
  }
}

// Raises those trays' alerts again, so that each watcher gets them once more. Returns them.
fn Board.renew(edit self, trays: Set<Name>, revision_of: fn(Name) -> Int) -> List<Details> {
  claim @raised_count >= old @raised_count
  claim every tray: Name { @raised_in.has(tray) == (old @raised_in).has(tray) }
  claim every alert in @standing {
    (any was in old @standing { was.about == alert.about })
      and if trays.has(alert.about.tray) {
        alert.number > old @raised_count
      } else {
        (old @standing).has(alert)
      }
  }

  if trays.is_empty() { return [] }
  stranded = @standing.filter(alert => trays.has(alert.about.tray)).map(alert => alert.about)
  @drop(trays)
  @raise(stranded, revision_of)
}

// Gives an alert to each of those trays that has none standing, and returns them.
fn Board.raise(edit self, stranded: [Details], revision_of: fn(Name) -> Int) -> List<Details> {
  claim every about in stranded {
    any alert in @standing { alert.about.tray == about.tray }
  }

  claim @raised_count >= old @raised_count
  claim every alert in @standing {
    (old @standing).has(alert) or (alert.number > old @raised_count and stranded.has(alert.about))
  }

  var fresh = List<Details>()
  for about in stranded {
    if @raised_in.has(about.tray) { continue }
    @raised_in[about.tray] = revision_of(about.tray)
    @raised_count += 1
    @standing.push(Alert { number: @raised_count, about })
    fresh.push(about)
  }

  fresh
}
