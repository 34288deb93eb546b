import ./helpers { march_1 }

test "a request with a word too many or too few is refused" {
  request = each(
    "SETTER s1 8",
    "HATCHER h1 8",
    "REMOVE s1",
    "SET t1 a hen 9 now s1",
    "CORRECT t1 hen now",
    "TURNED s1",
    "CANDLED t1 7 2",
    "MOVED t1 h1",
    "HATCHED t1 7",
    "DISCARD t1",
    "CLEANED h1",
    "TRAY t1",
    "MACHINE s1",
  )
  expect parse(request, march_1) succeeds
  expect parse("{request} t2", march_1) fails :bad_arguments
  expect parse(request.cut_last(' ').0, march_1) fails :bad_arguments
}

test "MACHINES, WATCH and NEXT are refused with words that they don't take" {
  request = each("MACHINES s1", "WATCH s1", "NEXT", "NEXT pull", "NEXT any 1 2")
  expect parse(request, march_1) fails :bad_arguments
}

test "each limit in README.md is accepted, and one more is refused" {
  (most, too_many) = each<(Text, Text)>(
    ("SETTER s1 2000", "SETTER s1 2001"),
    ("SET t1 a hen 10000 now s1", "SET t1 a hen 10001 now s1"),
    ("NEXT any 3600", "NEXT any 3601"),
    ("TRAY {"t".repeat(32)}", "TRAY {"t".repeat(33)}"),
  )
  expect parse(most, march_1) succeeds
  expect parse(too_many, march_1) fails :bad_arguments
}

expect parse("", march_1) fails :unknown_command
expect parse([0xff], march_1) fails :unknown_command
