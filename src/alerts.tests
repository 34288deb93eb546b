fn warning_for(tray: Name) -> Warning {
  about = Details { tray, lot: "a", setter: "s1", lockdown: 0 }
  Warning { from: 0, about, set_at: 0, is_incubating: true }
}

// These two return the trays whose alerts are new. The clock stays at minute 0.
fn Feed.hear_of(
  edit self,
  tray: Name,
  warning: Warning?,
  revision: Int,
  is_displaced: Bool = false,
) -> List<Details> {
  displaced: List<Name> = if is_displaced { [tray] } else { [] }
  news = News { warnings: Map.of_pairs([(tray, warning)]), displaced, rooms: none }
  @after_command(news, revision, 0, 0)
}

fn Feed.publish(edit self, warnings: [Warning], revision: Int) -> List<Details> {
  @set_forecast(copy warnings, [], revision)
  @after_tick(0, 0)
}

fn Feed.alerts(self) -> List<Details> { @batch_after(0).map(alert => alert.about) }

test "a forecast that was read before a tray ended doesn't bring its alert back" {
  var feed = new()
  stale = [warning_for("ended"), warning_for("left")]
  _ = feed.publish(stale, 1)
  _ = feed.hear_of("ended", none, 2)
  expect feed.alerts() == [stale[1].about]
  _ = feed.publish(stale, 1)
  expect feed.alerts() == [stale[1].about]
}

test "a displaced tray's alert outlasts a forecast that was read earlier, and not a later one" {
  var feed = new()
  displaced = warning_for("t1")
  expect feed.hear_of("t1", displaced, 2, is_displaced: true) == [displaced.about]
  expect feed.publish(each<List<Warning>>([], [displaced]), 1) == []
  expect feed.alerts() == [displaced.about]

  _ = feed.publish([], 3)
  expect feed.alerts() == []
}

test "a displaced tray gets no second alert if the timer got there first, and none if it has ended" {
  var feed = new()
  (seen, ended) = (warning_for("seen"), warning_for("ended"))
  _ = feed.publish([seen, ended], 1)
  _ = feed.hear_of("ended", none, 2)
  for warning in [seen, ended] {
    expect feed.hear_of(warning.about.tray, warning, 1, is_displaced: true) == []
  }

  expect feed.alerts() == [seen.about]
}

test "a tray that gets a place and loses it is reported again once, in whatever order that's heard" {
  var feed = new()
  warning = warning_for("t1")
  _ = feed.publish([warning], 1)
  var raised = List<Details>()
  for event in each("123", "132", "213", "231", "312", "321", "23", "32").bytes {
    raised.append(match event {
      '1' => feed.hear_of("t1", none, 2)
      '2' => feed.hear_of("t1", warning, 3, is_displaced: true)
      else => feed.publish([warning], 3)
    })
  }

  expect raised == [warning.about] and feed.alerts() == raised
}

test "a forecast that was read before a correction doesn't undo it" {
  var feed = new()
  stale = warning_for("t1")
  about = Details { ..stale.about, lockdown: 9 }
  (corrected, standing) = each<(Warning?, List<Details>)>(
    (Warning { ..stale, about }, [about]),
    (Warning { ..stale, from: 9, about }, []),
    (none, []),
  )
  _ = feed.publish([stale], 1)
  expect feed.hear_of("t1", corrected, 2) == []
  expect feed.alerts() == standing

  expect feed.publish([stale], 1) == []
  expect feed.alerts() == standing
}

test "a correction that only the timer sees rewords the alert, and doesn't raise another" {
  var feed = new()
  was = warning_for("t1")
  _ = feed.publish([was], 1)
  corrected = Details { ..was.about, lockdown: 9 }
  expect feed.publish([Warning { ..was, about: corrected }], 2) == []
  expect feed.batch_after(0) == [Alert { number: 1, about: corrected }]
}

test "a command's news of a tray is dropped if a later command's has come" {
  var feed = new()
  (earlier, later) = (1, 2)
  _ = feed.hear_of("t1", warning_for("t1"), later)
  _ = feed.hear_of("t1", none, earlier)
  _ = feed.hear_of("t2", warning_for("t2"), earlier)
  _ = feed.hear_of("t2", none, later)
  expect feed.alerts() == [warning_for("t1").about]

  _ = feed.hear_of("ended", none, later)
  _ = feed.publish([], later)
  expect feed.hear_of("ended", warning_for("ended"), earlier) == []
}

test "a tray that was corrected and then ended isn't brought back by the next correction" {
  var feed = new()
  _ = feed.hear_of("ended", warning_for("ended"), 1)
  _ = feed.hear_of("ended", none, 2)
  _ = feed.publish([], each(0, 2))
  _ = feed.hear_of("other", none, 3)
  expect feed.after_tick(0, 0) == [] and feed.alerts() == []
}

test "a tray that fell due while its move was being saved keeps its alert, with its new setter" {
  var feed = new()
  was = Warning { ..warning_for("t1"), from: 1 }
  moved = Warning { ..was, about: Details { ..was.about, setter: "s2" } }
  feed.set_forecast([was], [], 0)
  _ = feed.after_tick(1, 1)
  news = News {
    warnings: Map.of_pairs([(was.about.tray, some(moved))]),
    displaced: [],
    rooms: none,
  }

  expect feed.after_command(news, 1, cutoff: 0, now: 1) == []
  expect feed.alerts() == [moved.about]
}

test "a tray whose order is saved isn't reported because a later answer, which came first, has no room" {
  var feed = new()
  about = Details { ..warning_for("t1").about, lockdown: 9 }
  warning = Warning { from: 9, about, set_at: 0, is_incubating: true }
  room = Room { hatcher: 0, tray_count: 0, capacity: 1, earliest: 0, latest: 0 }
  feed.set_forecast([warning], [room], 1)
  expect feed.without_tick(8, 9) == []

  // If the later command was from before the lockdown, the room has gone to another tray.
  (given_at, stranded) = each<(Minute, List<Details>)>((9, []), (8, [about]))
  _ = feed.after_command(News { warnings: Map(), displaced: [], rooms: some([]) }, 3, given_at, 9)
  _ = feed.after_command(News { warnings: Map(), displaced: [], rooms: some([room]) }, 2, 8, 9)
  feed.set_forecast([warning], [room], 1)
  (cutoff, reported) = each<(Minute, List<Details>)>((8, stranded), (9, [about]))
  expect feed.without_tick(cutoff, 9) == reported
}
