// Parses a line into a request. README.md lists them.
import ./hatchery { Command }
import ./machines { Capacity, Kind }
import ./names { Name }
import ./refusal { Refusal }
import ./reports { Report }

pub type Request = command(Command) | report(Report)

pub fn parse(line: [u8]) -> Request {
  words = (line.utf8() else fail Refusal.unknown_command).words().list()
  verb = words.first() else fail Refusal.unknown_command
  arguments = words[1..]
  request: Request? = match verb {
    "SETTER" => parse_new_machine(:setter, arguments)
    "HATCHER" => parse_new_machine(:hatcher, arguments)
    "MACHINES" => if arguments.is_empty() { :report(:machines) } else { none }
    else => fail Refusal.unknown_command
  }

  request else fail Refusal.bad_arguments
}

fn parse_new_machine(kind: Kind, arguments: [Str]) -> Request? {
  [name, capacity] = arguments else return none
  :command(:add_machine(try Name.of(name), kind, try Capacity.of(try capacity.parse_digits(10))))
}
