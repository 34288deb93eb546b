// Lets a test drive the hatchery by the protocol's lines, with no server around it.
import ./hatchery { Answer, Command, Hatchery }
import ./minutes { Minute, hour }
import ./protocol
import ./reports
import ./rooms { Room }

pub const march_1: Minute = 30_064_320  // 2027-03-01T00:00:00Z
pub const morning: Minute = march_1 + 9 * hour

pub data Bench {
  state: Hatchery = Hatchery {},
  now: Minute = march_1,
  rooms: List<Room> = [],  // As the answers have given them.
}

// Returns a bench that has accepted these requests.
pub fn bench_with(requests: [Str]) -> Bench {
  var bench = Bench {}
  bench.accept(requests)
  bench
}

// Returns a bench at 09:00 that has the setter s1, and has then accepted these requests.
pub fn morning_with(requests: [Str]) -> Bench {
  var bench = Bench { now: morning }
  bench.accept(["SETTER s1 48"])
  bench.accept(requests)
  bench
}

pub fn Bench.accept(edit self, requests: [Str]) {
  for request in requests { expect (request, @send(request)) == (request, "OK") }
}

pub fn Bench.send(edit self, line: Str) -> Text {
  @reply_to(line) catch reason { "ERR {reason.name}" }
}

fn Bench.reply_to(edit self, line: Str) -> Text {
  match protocol.parse(line, @now) {
    :command(command) => reports.answer(@execute(command))
    :next_task(kinds, _) => {
      for kind in kinds {
        return reports.answer(@execute(:take_task(kind)) catch :nothing_due { continue })
      }

      reports.no_task
    }
    :watch => panic("only a connection can watch")
    :report(report) => reports.write(@state.floor, report)
  }
}

// Moves the clock, and then does what the server's timer does.
pub fn Bench.wait(edit self, duration: Int) {
  @now += duration
  _ = @execute(:tick) catch reason { expect reason is :nothing_due }
}

fn Bench.execute(edit self, command: Command) -> Answer {
  hatchery.precheck(@state, command, @now)
  answer = hatchery.execute(edit @state, command, @now)
  if answer is :done(news) and news.rooms is some(free) { @rooms = free }
  answer
}
