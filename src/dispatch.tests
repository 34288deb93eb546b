test "a slow count of tasks doesn't replace one that began after it" {
  var lines = new()
  (slow, quick) = (lines.begin_count(), lines.begin_count())
  lines.finish_count(quick, Map.of_pairs([(Kind.move, 1)]))
  lines.finish_count(slow, Map.of_pairs([(Kind.move, 0)]))
  expect lines.on_offer.get(:move) == 1
}
