// Plans the rest of a journey after one of its trains was missed.
import time { Date }
import ./journey { Journey, LateArrival, Route, meets_via }
import ./listing { Query, is_listed }
import ./swiss_time { ClockTime }
import ./timetable { Hall, Timetable }

// The clocks show `clock` at `instant`, and a traveler who was due at `due` isn't an hour early.
pub spec fn is_told(instant: Int, clock: ClockTime, due: Int) -> Bool {
  instant > due - 60 and any day: Date { swiss_time.occurrences(day, clock).has(instant) }
}

// The query starts where the traveler is stranded, and has every train that leaves after the missed
// one. It keeps the wishes, except for a via that the trains before the missed one have met.
pub spec fn goes_on_from(
  timetable: Timetable,
  query: Query,
  route: Route,
  journey: Journey,
  missed: Size,
  clock: ClockTime?,
) -> Bool {
  if missed >= journey.legs.size { return false }
  off = query.route.after else return false
  leg = journey.legs[missed]

  // The change is from the train before, or the one that was late for an earlier plan. A traveler
  // who came by no train has no change to make.
  (hall, due): (Hall?, Int) = if missed > 0 {
    (journey.legs[missed - 1].to.platform.hall, journey.legs[missed - 1].arrival())
  } else if route.after is some(late) {
    (late.hall, late.time)
  } else {
    (none, leg.departure())
  }

  query.route.origin == leg.from.station()
    and query.route.destination == route.destination
    and query.route.first_origin() == route.first_origin()
    and query.not_before == leg.departure() + 1
    and query.route.wishes.changes == route.wishes.changes
    and query.route.wishes.margin == route.wishes.margin
    and query.route.wishes.via
      == (if meets_via(timetable, route, journey.legs[..missed]) { none } else { route.wishes.via })
    and query.route.outward == (if missed > 0 { none } else { route.outward })
    and off.hall == hall
    and if clock is some(told) { is_told(off.time, told, due) } else { off.time == leg.departure() }
}

// Returns the query for going on from where `journey.legs[missed]` was to be boarded. `clock` is
// when the traveler really arrives there. If they don't say, it's taken to be just as that train
// left.
pub fn query_after_miss(
  timetable: Timetable,
  route: Route,
  journey: Journey,
  missed: Size,
  clock: ClockTime?,
) -> Query {
  require missed < journey.legs.size

  // The new plan starts where the traveler is stranded, after the missed train has gone.
  claim result.route.origin == journey.legs[missed].from.station()
  claim result.route.destination == route.destination
  claim result.route.after is some(off)
    and (missed == 0 or off.hall == journey.legs[missed - 1].to.platform.hall)
  claim result.not_before > journey.legs[missed].departure()

  // It counts from the time that they gave, and begins with a change just if a train brought them.
  claim goes_on_from(timetable, result, route, journey, missed, clock)

  // An arrival that was put a day too early would offer trains that have gone.
  claim result.route.after is some(off) and off.time > journey.legs[missed].departure() - 12 * 60

  leg = journey.legs[missed]

  // Missing a new plan's first train doesn't change how the traveler came to the station.
  due = if missed > 0 {
    feeder = journey.legs[missed - 1]
    LateArrival { time: feeder.arrival(), hall: feeder.to.platform.hall }
  } else {
    route.after else LateArrival { time: leg.departure(), hall: none }
  }

  // After a long wait, the traveler means a time within 12 hours of the train's.
  expected = max(due.time, leg.departure() - 11 * 60)
  time = if clock is some(told) { told_instant(told, expected) } else { leg.departure() }

  var wishes = route.wishes
  if wishes.via is some(via)
      and journey.legs[..missed].any(taken => taken.reaches(timetable, via)) {
    wishes.via = none
  }

  Query {
    route: Route {
      ..route,
      origin: leg.from.station(),
      after: LateArrival { ..due, time },
      began_at: route.first_origin(),
      outward: if missed > 0 { none } else { route.outward },
      wishes,
    },
    not_before: leg.departure() + 1,
  }
}

// Finds the day that a traveler means, who was due at `due` and gives only a clock time. They're
// late, by up to a day, unless they could be less than an hour early.
fn told_instant(clock: ClockTime, due: Int) -> Int {
  claim is_told(result, clock, due)

  // When the clocks go back, one time can mean both a little late and a little early. Late is
  // safer.
  late = swiss_time.next_occurrence(clock, due)
  if late < due + 60 { late } else { swiss_time.next_occurrence(clock, due - 59) }
}

// A traveler who came by no train is offered just what a search from their arrival would list after
// the missed train. They still came by no train, so that holds for their next miss too.
pub proof fn no_journey_is_hidden(
  timetable: Timetable,
  route: Route,
  journey: Journey,
  clock: ClockTime?,
  replanned: Query,
  other: Journey,
) {
  require route.after?.hall is none,
    query_after_miss(timetable, route, journey, 0, clock) == replanned
  claim replanned.route.after is some(late) and late.hall is none and {
    ordinary = Query {
      route: Route {
        origin: journey.origin(),
        destination: route.destination,
        outward: route.outward,
        wishes: route.wishes,
      },
      not_before: late.time,
    }

    is_listed(timetable, replanned, other)
      == (is_listed(timetable, ordinary, other) and other.departure() > journey.departure())
  }
}

// A traveler who got off a train in `hall` has the station's transfer time from there, and their
// margin. The new plan keeps that hall, so that holds for their next miss too.
pub proof fn no_first_change_is_too_short(
  timetable: Timetable,
  route: Route,
  journey: Journey,
  missed: Size,
  clock: ClockTime?,
  hall: Hall,
  replanned: Query,
  offered: Journey,
) {
  require missed < journey.legs.size,
    query_after_miss(timetable, route, journey, missed, clock) == replanned
  require if missed > 0 {
    journey.legs[missed - 1].to.platform.hall == hall
  } else {
    route.after?.hall == hall
  }

  require is_listed(timetable, replanned, offered)
  claim replanned.route.after is some(late) and late.hall == hall and {
    station = timetable.stations[hall.station]
    wait = offered.departure() - late.time - route.wishes.margin
    wait >= station.change
      and (offered.legs[0].from.platform.hall == hall or wait >= station.change + station.walk)
  }
}
