fn warning_for(tray: Name) -> Warning {
  Warning { from: 0, about: Stranded { tray, lot: "a", setter: "s1", lockdown: 0 } }
}

test "a forecast that was read before a tray ended doesn't bring its alert back" {
  var feed = new()
  stale = [warning_for("ended"), warning_for("left")]
  feed.set_forecast(copy stale[..])
  feed.withdraw("ended")
  expect feed.stranded_at(0) == [stale[1].about]
  feed.set_forecast(copy stale[..])
  expect feed.stranded_at(0) == [stale[1].about]
}

test "a displaced tray's alert outlasts a forecast that was read earlier, and not a later one" {
  var feed = new()
  displaced = [warning_for("t1")]
  feed.begin_reading()
  expect feed.renew(displaced, 0, 0) == [displaced[0].about]
  feed.set_forecast(each<List<Warning>>([], [displaced[0]]))
  expect feed.stranded_at(0) == [displaced[0].about]

  feed.begin_reading()
  feed.set_forecast([])
  expect feed.stranded_at(0) == []
}

test "a displaced tray gets no second alert if the timer got there first, and none if it has ended" {
  var feed = new()
  displaced = [warning_for("seen"), warning_for("ended")]
  raised_before = feed.count_raised()
  _ = feed.update([displaced[0].about])
  feed.withdraw("ended")
  expect feed.renew(displaced, raised_before, 0) == []
  feed.set_forecast([])
  expect feed.stranded_at(0) == [displaced[0].about]
}
