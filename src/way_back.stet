// Plans the way back from where a journey ends.
import time { Date }
import ./journey { Arrival, Journey, Route }
import ./listing { Query }
import ./results { Anchor, Results }
import ./swiss_time { ClockTime }
import ./timetable { Timetable }

// `journey` is one of those that were listed for `route`.
pub fn query_after(route: Route, journey: Journey) -> Query {
  // It's a search of its own, from the end of the journey to where the first search began.
  claim result.route.origin == journey.destination()
  claim result.route.destination
    == (if route.approach is :new_plan(plan) { plan.began_at } else { route.origin })

  // The list reaches back just to the arrival.
  claim result.not_before == journey.arrival()
  claim result.route.approach
    == :way_back(Arrival { hall: journey.last_leg().to.platform.hall, time: journey.arrival() })

  // The wishes stay, except for a via that is now the destination.
  claim result.route.wishes.changes == route.wishes.changes
  claim result.route.wishes.margin == route.wishes.margin
  claim result.route.wishes.via
    == (if route.wishes.via == result.route.destination { none } else { route.wishes.via })

  destination = route.first_origin()
  var wishes = route.wishes
  if wishes.via == destination { wishes.via = none }

  Query {
    route: Route {
      origin: journey.destination(),
      destination,
      approach: :way_back(journey.last_leg().alighting()),
      wishes,
    },
    not_before: journey.arrival(),
  }
}

// `clock` is when the traveler wants to leave, if they have said.
pub fn anchor_after(journey: Journey, clock: ClockTime?) -> Anchor {
  claim result is :leave_from(start) and match clock {
    none => start == journey.arrival()
    some(told) => start >= journey.arrival()
      and any day: Date { swiss_time.occurrences(day, told).has(start) }
  }

  wanted = clock else return :leave_from(journey.arrival())
  :leave_from(swiss_time.next_occurrence(wanted, journey.arrival()))
}

// On any page, and whatever the wishes, the way back leaves after the traveler has arrived, and
// late enough for them to reach its platform with their margin to spare. A new plan keeps the
// outward arrival if its first train was missed, so that holds after any run of such misses too.
pub proof fn way_back_can_be_reached(
  timetable: Timetable,
  results: Results,
  off: Arrival,
  offered: Journey,
) {
  require results.is_sound(timetable), results.page.has(offered)
  require results.query.route.approach.outward() == off
  claim offered.departure() >= off.time and {
    station = timetable.stations[off.hall.station]
    hall = offered.legs[0].from.platform.hall
    wait = offered.departure() - off.time - results.query.route.wishes.margin
    hall.station == off.hall.station
      and wait >= station.change
      and (hall == off.hall or wait >= station.change + station.walk)
  }
}
