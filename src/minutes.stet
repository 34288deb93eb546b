// The schedule is measured in whole minutes.
import time

pub const hour = 60
pub const day = 24 * hour

// Minutes since the start of 1970, in UTC. The last one is in the year 9575.
pub type Minute = Int where 0 <= it <= 4_000_000_000

pub fn now() -> Minute { ago(0s) }

pub fn ago(span: Duration) -> Minute {
  containing(Clock.now() - span) else panic("the clock is between 1970 and 9575")
}

pub fn until_next() -> Duration {
  moment = Clock.now()
  moment.round_down(1m) + 1m - moment
}

fn containing(moment: Moment) -> Minute? { Minute.of(moment.micros().floor_div(60_000_000)) }

// Reads an RFC 3339 time. It has to be on the minute, since two settings that were rounded to 24
// hours apart could really be further.
pub fn parse(text: Str) -> Minute? {
  moment = try time.parse(text)
  if moment != moment.round_down(1m) { return none }
  containing(moment)
}

// Takes any minute that can be worked out from a Minute, such as a tray's lockdown.
pub fn format(minute: Int) -> Text { "{time.Timestamp.of(Moment.epoch() + 1m * minute)}" }

expect parse("1970-01-01T03:05:00+02:00") == 65
expect parse("2027-03-01T09:00:01Z") is none and parse("1969-12-31T23:59:00Z") is none
expect format(day + 1) == "1970-01-02T00:01:00Z"
