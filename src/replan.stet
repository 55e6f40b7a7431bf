// Plans the rest of a journey after one of its trains was missed.
import time { Date }
import ./journey { Feeder, Journey, NewPlan, Route, meets_via }
import ./listing { Query, is_listed }
import ./swiss_time { ClockTime }
import ./timetable { Hall, Timetable }

// The clocks show `clock` at `instant`, and a traveler who was due at `due` isn't an hour early.
pub spec fn is_told(instant: Int, clock: ClockTime, due: Int) -> Bool {
  instant > due - 60 and any day: Date { swiss_time.occurrences(day, clock).has(instant) }
}

// The query starts where the traveler is stranded, and has every train that leaves after the missed
// one. It keeps the wishes, except for a via that the trains before the missed one have met.
pub spec fn goes_on_from(
  timetable: Timetable,
  query: Query,
  route: Route,
  journey: Journey,
  missed: Size,
  clock: ClockTime?,
) -> Bool {
  if missed >= journey.legs.size { return false }
  :new_plan(plan) = query.route.approach else return false
  leg = journey.legs[missed]

  // The change is from the train before, or the one that was late for an earlier plan. A traveler
  // who came by no train has no change to make.
  (hall, due): (Hall?, Int) = if missed > 0 {
    (journey.legs[missed - 1].to.platform.hall, journey.legs[missed - 1].arrival())
  } else if route.approach is :new_plan(earlier) {
    (route.approach.late_hall(), earlier.arrival)
  } else {
    (none, leg.departure())
  }

  query.route.origin == leg.from.station()
    and query.route.destination == route.destination
    and query.route.first_origin() == route.first_origin()
    and query.not_before == leg.departure() + 1
    and query.route.wishes.changes == route.wishes.changes
    and query.route.wishes.margin == route.wishes.margin
    and query.route.wishes.via
      == (if meets_via(timetable, route, journey.legs[..missed]) { none } else { route.wishes.via })
    and query.route.approach.outward() == (if missed > 0 { none } else { route.approach.outward() })
    and query.route.approach.late_hall() == hall
    and match clock {
      some(told) => is_told(plan.arrival, told, due)
      none => plan.arrival == leg.departure()
    }
}

// Returns the query for going on from where `journey.legs[missed]` was to be boarded. `clock` is
// when the traveler really arrives there. If they don't say, it's taken to be just as that train
// left.
pub fn query_after_miss(
  timetable: Timetable,
  route: Route,
  journey: Journey,
  missed: Size,
  clock: ClockTime?,
) -> Query {
  require missed < journey.legs.size

  // The new plan starts where the traveler is stranded, after the missed train has gone. It counts
  // from the time that they gave, and begins with a change just if a train brought them.
  claim goes_on_from(timetable, result, route, journey, missed, clock)

  // An arrival that was put a day too early would offer trains that have gone.
  claim result.route.approach is :new_plan(plan)
    and plan.arrival > journey.legs[missed].departure() - 12 * 60

  leg = journey.legs[missed]

  // Missing a first train doesn't change how the traveler came to the station.
  (came_by, due): (Feeder, Int) = if missed > 0 {
    off = journey.legs[missed - 1].alighting()
    (:late_train(off.hall), off.time)
  } else {
    match route.approach {
      :fresh_start => (:no_train, leg.departure())
      :way_back(outward) => (:outward_train(outward), leg.departure())
      :new_plan(earlier) => (earlier.came_by, earlier.arrival)
    }
  }

  // After a long wait, the traveler means a time within 12 hours of the train's.
  expected = max(due, leg.departure() - 11 * 60)
  arrival = if clock is some(told) { told_instant(told, expected) } else { leg.departure() }

  var wishes = route.wishes
  if wishes.via is some(via)
      and journey.legs[..missed].any(taken => taken.reaches(timetable, via)) {
    wishes.via = none
  }

  Query {
    route: Route {
      origin: leg.from.station(),
      destination: route.destination,
      approach: :new_plan(NewPlan { arrival, came_by, began_at: route.first_origin() }),
      wishes,
    },
    not_before: leg.departure() + 1,
  }
}

// Finds the day that a traveler means, who was due at `due` and gives only a clock time. They're
// late, by up to a day, unless they could be less than an hour early.
fn told_instant(clock: ClockTime, due: Int) -> Int {
  claim is_told(result, clock, due)

  // When the clocks go back, one time can mean both a little late and a little early. Late is
  // safer.
  late = swiss_time.next_occurrence(clock, due)
  if late < due + 60 { late } else { swiss_time.next_occurrence(clock, due - 59) }
}

// A traveler who came by no train is offered just what a search from their arrival would list after
// the missed train. They still came by no train, so that holds for their next miss too.
pub proof fn no_journey_is_hidden(
  timetable: Timetable,
  route: Route,
  journey: Journey,
  clock: ClockTime?,
  replanned: Query,
  other: Journey,
) {
  require route.approach.late_hall() is none,
    query_after_miss(timetable, route, journey, 0, clock) == replanned
  claim replanned.route.approach is :new_plan(plan) and plan.came_by is not :late_train(_) and {
    ordinary = Query {
      route: Route {
        origin: journey.origin(),
        destination: route.destination,
        approach: if route.approach.outward() is some(off) { :way_back(off) } else { :fresh_start },
        wishes: route.wishes,
      },
      not_before: plan.arrival,
    }

    is_listed(timetable, replanned, other)
      == (is_listed(timetable, ordinary, other) and other.departure() > journey.departure())
  }
}

// A traveler who got off a train in `hall` has the station's transfer time from there, and their
// margin. The new plan keeps that hall, so that holds for their next miss too.
pub proof fn no_first_change_is_too_short(
  timetable: Timetable,
  route: Route,
  journey: Journey,
  missed: Size,
  clock: ClockTime?,
  hall: Hall,
  replanned: Query,
  offered: Journey,
) {
  require missed < journey.legs.size,
    query_after_miss(timetable, route, journey, missed, clock) == replanned
  require if missed > 0 {
    journey.legs[missed - 1].to.platform.hall == hall
  } else {
    route.approach.late_hall() == hall
  }

  require is_listed(timetable, replanned, offered)
  claim replanned.route.approach is :new_plan(plan) and plan.came_by == :late_train(hall) and {
    station = timetable.stations[hall.station]
    wait = offered.departure() - plan.arrival - route.wishes.margin
    wait >= station.change
      and (offered.legs[0].from.platform.hall == hall or wait >= station.change + station.walk)
  }
}
