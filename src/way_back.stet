// Plans the way back from where a journey ends.
import ./journey { Journey, Route }
import ./listing { Query }
import ./results { Anchor }
import ./swiss_time { ClockTime }

// `journey` is one of those that were listed for `route`.
pub fn query_after(route: Route, journey: Journey) -> Query {
  destination = route.first_origin()
  var wishes = route.wishes
  if wishes.via == destination { wishes.via = none }

  Query {
    route: Route {
      origin: journey.destination(),
      destination,
      outward: journey.last_leg().alighting(),
      wishes,
    },
    not_before: journey.arrival(),
  }
}

// `clock` is when the traveler wants to leave, if they have said.
pub fn anchor_after(journey: Journey, clock: ClockTime?) -> Anchor {
  wanted = clock else return :leave_from(journey.arrival())
  :leave_from(swiss_time.next_occurrence(wanted, journey.arrival()))
}
