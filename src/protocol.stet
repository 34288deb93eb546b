// Parses a line into a request. README.md lists them.
import ./hatchery { Command }
import ./machines { Capacity, Kind }
import ./minutes { Minute }
import ./names { Name }
import ./refusal { Refusal }
import ./reports { Report }
import ./schedule
import ./species { Species }
import ./trays { Eggs, Setting }

const max_wait_seconds = 3_600

pub type Request =
  | command(Command)
  | next_task(kinds: List<schedule.Kind>, patience: Duration)
  | report(Report)
  | watch

pub fn parse(line: [u8], now: Minute) -> Request {
  words = (line.utf8() else fail Refusal.unknown_command).words().list()
  verb = words.first() else fail Refusal.unknown_command
  arguments = words[1..]
  request: Request? = match verb {
    "SETTER" => parse_new_machine(:setter, arguments)
    "HATCHER" => parse_new_machine(:hatcher, arguments)
    "REMOVE" => parse_one_name(arguments).map(name => Request.command(:remove_machine(name)))
    "MACHINES" => if arguments.is_empty() { :report(:machines) } else { none }
    "MACHINE" => parse_one_name(arguments).map(name => Request.report(:machine(name)))
    "TRAY" => parse_one_name(arguments).map(name => Request.report(:tray(name)))
    "SET" => parse_setting(arguments, now)
    "CORRECT" => parse_correction(arguments, now)
    "WATCH" => if arguments.is_empty() { :watch } else { none }
    "NEXT" => parse_next(arguments)
    "TURNED" => parse_one_name(arguments).map(setter => Request.command(:record_turn(setter)))
    "CANDLED" => parse_candling(arguments)
    "MOVED" => parse_move(arguments)
    "HATCHED" => parse_hatch(arguments)
    "DISCARD" => parse_one_name(arguments).map(tray => Request.command(:discard_tray(tray)))
    "CLEANED" => parse_one_name(arguments).map(name => Request.command(:record_cleaning(name)))
    else => fail Refusal.unknown_command
  }

  request else fail Refusal.bad_arguments
}

fn parse_new_machine(kind: Kind, arguments: [Str]) -> Request? {
  [name, capacity] = arguments else return none
  :command(:add_machine(try Name.of(name), kind, try Capacity.of(try capacity.parse_digits(10))))
}

fn parse_setting(arguments: [Str], now: Minute) -> Request? {
  [tray, lot, kind, eggs, time, setter] = arguments else return none
  setting = Setting {
    lot: try Name.of(lot),
    species: try Species.from_name(kind),
    eggs: try parse_eggs(eggs),
    at: try parse_time(time, now),
  }

  if setting.eggs == 0 { return none }
  :command(:set_tray(try Name.of(tray), setting, try Name.of(setter)))
}

fn parse_correction(arguments: [Str], now: Minute) -> Request? {
  [tray, kind, time] = arguments else return none
  :command(:correct_tray(try Name.of(tray), try Species.from_name(kind), try parse_time(time, now)))
}

fn parse_next(arguments: [Str]) -> Request? {
  (kind, seconds) = match arguments {
    [word] => (word, 0)
    [word, digits] => (word, try digits.parse_digits(10))
    else => return none
  }

  if seconds > max_wait_seconds { return none }
  kinds: List<schedule.Kind> = if kind == "any" {
    copy schedule.Kind.all[..]
  } else {
    [try schedule.Kind.from_name(kind)]
  }

  :next_task(kinds, 1s * seconds)
}

// The day is any Int, since one that isn't a candling day gets `nothing_due` from the floor.
fn parse_candling(arguments: [Str]) -> Request? {
  [tray, day, discarded] = arguments else return none
  :command(:record_candling(try Name.of(tray), try day.parse_digits(10), try parse_eggs(discarded)))
}

fn parse_move(arguments: [Str]) -> Request? {
  [tray, to] = arguments else return none
  :command(:move_tray(try Name.of(tray), try Name.of(to)))
}

fn parse_hatch(arguments: [Str]) -> Request? {
  [tray, chicks] = arguments else return none
  :command(:hatch_tray(try Name.of(tray), try parse_eggs(chicks)))
}

fn parse_one_name(arguments: [Str]) -> Name? {
  [name] = arguments else return none
  Name.of(name)
}

fn parse_time(word: Str, now: Minute) -> Minute? {
  if word == "now" { now } else { minutes.parse(word) }
}

fn parse_eggs(word: Str) -> Eggs? { Eggs.of(try word.parse_digits(10)) }
