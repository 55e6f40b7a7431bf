// Converts between Swiss clock times and instants. Journeys are planned in instants, so a wait is
// measured correctly on the nights when the clocks change.
import time { Date }
import tzdata
import zone

// Minutes since 1970 began in UTC. The range covers every Date.
pub type Instant = Int where -10_000_000_000 <= it <= 10_000_000_000

// What a station clock shows, in minutes after 00:00.
pub type ClockTime = Int where 0 <= it < 24 * 60

const zurich: zone.Zone = tzdata.load("Europe/Zurich") else panic("tzdata has Zurich")

pub fn instant_of(moment: Moment) -> Instant {
  claim result * 60_000 <= moment.ms() < (result + 1) * 60_000

  moment.ms().floor_div(60_000)
}

fn local(instant: Int) -> zone.LocalTime { zurich.to_local(Moment.from_ms(instant * 60_000)) }

fn resolve(date: Date, clock: ClockTime) -> zone.LocalResult {
  wall = zone.LocalTime { date, time: time.TimeOfDay.from_ms_since_midnight(clock * 60_000) }
  zurich.to_moment(wall)
}

// Returns the instants at which the clocks show this time, in order. There are two when they go
// back. A time that they skip is taken as if they hadn't changed yet, so 02:30 becomes 03:30.
pub fn occurrences(date: Date, clock: ClockTime) -> List<Instant> {
  claim result.size > 0

  match resolve(date, clock) {
    :unique(moment) | :skipped(_, moment) => [instant_of(moment)]
    :ambiguous(first, second) => [instant_of(first), instant_of(second)]
  }
}

pub fn instant_at(date: Date, clock: ClockTime) -> Instant { occurrences(date, clock)[0] }

// Returns the first of this time's occurrences that isn't before `from`.
pub fn next_occurrence(clock: ClockTime, from: Int) -> Instant {
  claim result >= from and any day: Date { occurrences(day, clock).has(result) }

  for day in date_at(from).through(date_at(from + 48 * 60)) {
    if occurrences(day, clock).first_where(instant => instant >= from) is some(next) { return next }
  }

  panic("every day has each clock time")
}

// Like `instant_at`, but a time that the clocks skip becomes the last minute before they do, so
// 02:30 becomes 01:59.
pub fn deadline_at(date: Date, clock: ClockTime) -> Instant {
  :skipped(before_jump, _) = resolve(date, clock) else return instant_at(date, clock)
  jump = zurich.next_change(before_jump) else panic("the clocks skip a time only when they change")
  instant_of(jump) - 1
}

pub fn date_at(instant: Int) -> Date { local(instant).date }

pub fn clock_at(instant: Int) -> ClockTime { local(instant).time.ms_since_midnight() / 60_000 }

// Reads 08:05, 8:05, 8h05 or 8h.
pub fn parse_clock(text: Str) -> ClockTime? {
  (hours, minutes) = match (text.cut(':'), text.cut('h')) {
    ((before, some(after)), _) => (before, after)
    (_, (before, some(after))) => (before, if after == "" { "00" } else { after })
    else => return none
  }

  hour = try hours.parse_digits(10)
  minute = try minutes.parse_digits(10)
  if hours.size > 2 or minutes.size != 2 or hour > 23 or minute > 59 { return none }
  Int(hour) * 60 + Int(minute)
}

// Writes 08:05, followed by `mark`. In the hour that the clocks show twice, it adds which is meant.
pub fn clock_text(instant: Int, mark: Str = "") -> Text {
  moment = Moment.from_ms(instant * 60_000)
  clock = zurich.format("%H:%M", moment) + mark
  is_repeated = zurich.to_moment(local(instant)) is :ambiguous(..)
  if is_repeated { "{clock} {zurich.offset_at(moment).name}" } else { clock }
}
