fn warning_for(tray: Name) -> Warning {
  Warning { from: 0, about: Stranded { tray, lot: "a", setter: "s1", lockdown: 0 } }
}

test "a forecast that was read before a tray ended doesn't bring its alert back" {
  var feed = new()
  stale = [warning_for("ended"), warning_for("left")]
  feed.set_forecast(copy stale[..])
  feed.withdraw("ended")
  expect feed.stranded_at(0) == [stale[1].about]
  feed.set_forecast(copy stale[..])
  expect feed.stranded_at(0) == [stale[1].about]
}
