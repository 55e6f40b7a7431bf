// Plans the rest of a journey after one of its trains was missed.
import ./journey { Arrival, Journey, Route }
import ./listing { Query }
import ./swiss_time { ClockTime }

// Returns the query for going on from where `journey.legs[missed]` was to be boarded. `clock` is
// when the traveler really arrives there. If they don't say, it's taken to be just as that train
// left.
pub fn query_after_miss(route: Route, journey: Journey, missed: Size, clock: ClockTime?) -> Query {
  require missed < journey.legs.size

  // The new plan starts where the traveler is stranded, with a change, after the missed train has
  // gone.
  claim result.route.origin == journey.legs[missed].from.station()
  claim result.route.destination == route.destination
  claim result.route.after is some(off)
    and (missed == 0 or off.hall == journey.legs[missed - 1].to.platform.hall)
  claim result.not_before > journey.legs[missed].departure()

  leg = journey.legs[missed]

  // A journey that was itself replanned begins with a change, from the train that was late.
  feeder: Arrival? = if missed > 0 { journey.legs[missed - 1].alighting() } else { route.after }
  due = feeder else Arrival { hall: leg.from.platform.hall, time: leg.departure() }
  time = if clock is some(told) { told_instant(told, due.time) } else { leg.departure() }
  Query {
    route: Route { ..route, origin: leg.from.station(), after: Arrival { hall: due.hall, time } },
    not_before: leg.departure() + 1,
  }
}

// Finds the day that a traveler means, who was due at `due` and gives only a clock time. They're
// late, by up to a day, unless they could be less than an hour early.
fn told_instant(clock: ClockTime, due: Int) -> Int {
  days = swiss_time.date_at(due - 60).through(swiss_time.date_at(due + 48 * 60))
  candidates = days.flat_map(day => swiss_time.occurrences(day, clock))

  // When the clocks go back, one time can mean both a little late and a little early. Late is
  // safer.
  a_little_late = candidates.first_where(instant => due <= instant < due + 60)
  next = candidates.first_where(instant => instant > due - 60)
    else panic("every day has each clock time")
  a_little_late else next
}
