fn warning_for(tray: Name) -> Warning {
  Warning { from: 0, about: Stranded { tray, lot: "a", setter: "s1", lockdown: 0 } }
}

test "a forecast that was read before a tray ended doesn't bring its alert back" {
  var feed = new()
  stale = [warning_for("ended"), warning_for("left")]
  feed.set_forecast(copy stale[..])
  feed.withdraw("ended", 1)
  expect feed.stranded_at(0) == [stale[1].about]
  feed.set_forecast(copy stale[..])
  expect feed.stranded_at(0) == [stale[1].about]
}

test "a displaced tray's alert outlasts a forecast that was read earlier, and not a later one" {
  var feed = new()
  displaced = [warning_for("t1")]
  feed.begin_reading()
  expect feed.renew(displaced, 0, 0) == [displaced[0].about]
  feed.set_forecast(each<List<Warning>>([], [displaced[0]]))
  expect feed.stranded_at(0) == [displaced[0].about]

  feed.begin_reading()
  feed.set_forecast([])
  expect feed.stranded_at(0) == []
}

test "a displaced tray gets no second alert if the timer got there first, and none if it has ended" {
  var feed = new()
  displaced = [warning_for("seen"), warning_for("ended")]
  raised_before = feed.count_raised()
  _ = feed.update([displaced[0].about])
  feed.withdraw("ended", 1)
  expect feed.renew(displaced, raised_before, 0) == []
  feed.set_forecast([])
  expect feed.stranded_at(0) == [displaced[0].about]
}

test "a forecast that was read before a correction doesn't undo it" {
  var feed = new()
  stale = warning_for("t1")
  about = Stranded { ..stale.about, lockdown: 9 }
  (corrected, standing) = each<(Warning?, List<Stranded>)>(
    (Warning { from: 0, about }, [about]),
    (Warning { from: 9, about }, []),
    (none, []),
  )
  _ = feed.update([stale.about])
  feed.begin_reading()
  expect feed.correct("t1", corrected, 0) == []
  expect feed.batch_after(0).map(alert => alert.about) == standing

  feed.set_forecast([stale])
  expect feed.update(feed.stranded_at(0)) == []
  expect feed.batch_after(0).map(alert => alert.about) == standing
}

test "a correction that only the timer sees rewords the alert, and doesn't raise another" {
  var feed = new()
  about = warning_for("t1").about
  _ = feed.update([about])
  corrected = Stranded { ..about, lockdown: 9 }
  expect feed.update([corrected]) == []
  expect feed.batch_after(0) == [Alert { number: 1, about: corrected }]
}

test "a command's news of a tray is dropped if a later command's has come" {
  var feed = new()
  (earlier, later) = (1, 2)
  expect feed.takes_news("t1", later) and feed.takes_news("t1", later)
  expect not feed.takes_news("t1", earlier)
  expect feed.takes_news("t2", earlier) and feed.takes_news("t2", later)

  feed.withdraw("ended", later)
  feed.set_forecast([])
  expect not feed.takes_news("ended", earlier)
}

test "a tray that was corrected and then ended isn't brought back by the next correction" {
  var feed = new()
  _ = feed.correct("ended", warning_for("ended"), 0)
  feed.withdraw("ended", 1)
  feed.set_forecast([])
  _ = feed.correct("other", none, 0)
  expect feed.stranded_at(0) == []
}
