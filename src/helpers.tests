// Lets a test drive the hatchery by the protocol's lines, with no server around it.
import ./hatchery { Hatchery }
import ./minutes { Minute }
import ./protocol
import ./reports

pub const march_1: Minute = 30_064_320  // 2027-03-01T00:00:00Z

pub data Bench { state: Hatchery = Hatchery {}, now: Minute = march_1 }

// Returns a bench that has accepted these requests.
pub fn bench_with(requests: [Str]) -> Bench {
  var bench = Bench {}
  bench.accept(requests)
  bench
}

pub fn Bench.accept(edit self, requests: [Str]) {
  for request in requests { expect (request, @send(request)) == (request, "OK") }
}

pub fn Bench.send(edit self, line: Str) -> Text {
  @reply_to(line) catch reason { "ERR {reason.name}" }
}

fn Bench.reply_to(edit self, line: Str) -> Text {
  match protocol.parse(line, @now) {
    :command(command) => {
      _ = hatchery.execute(edit @state, command, @now)
      "OK"
    }
    :report(report) => reports.write(@state.floor, report)
  }
}
