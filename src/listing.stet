// Defines the list that a traveler pages through, for the claims in results.stet.
//
// A query has one fixed list of journeys: those that no other beats by leaving later or arriving
// earlier. So it has the same order by departure as by arrival. Journeys with the same departure
// and arrival count as one entry.
import ./journey { Journey, Route, can_take }
import ./timetable { Timetable }

// The list has no journey that leaves before `not_before`, however far back the traveler pages.
pub data Query { route: Route, not_before: Int }

// The journey is possible, and any other that leaves later or arrives earlier is worse at its other
// end.
pub spec fn is_unbeaten(timetable: Timetable, route: Route, journey: Journey) -> Bool {
  can_take(timetable, route, journey.departure(), journey) and every other: Journey {
    if can_take(timetable, route, journey.departure(), other)
        and other.arrival() <= journey.arrival() {
      other.departure() == journey.departure() and other.arrival() == journey.arrival()
    }
  }
}

pub spec fn is_listed(timetable: Timetable, query: Query, journey: Journey) -> Bool {
  is_unbeaten(timetable, query.route, journey) and journey.departure() >= query.not_before
}

// `second` comes after `first`, and the list has nothing between them.
pub spec fn are_neighbors(
  timetable: Timetable,
  query: Query,
  first: Journey,
  second: Journey,
) -> Bool {
  first.departure() < second.departure() and every other: Journey {
    if is_listed(timetable, query, other) {
      not first.departure() < other.departure() < second.departure()
    }
  }
}

pub spec fn is_stretch(timetable: Timetable, query: Query, page: [Journey]) -> Bool {
  (every i in 0..page.size { is_listed(timetable, query, page[i]) })
    and every i in 1..page.size { are_neighbors(timetable, query, page[i - 1], page[i]) }
}

// The page begins with the list's first journey that leaves at `start` or later, if there is one.
pub spec fn begins_at(timetable: Timetable, query: Query, page: [Journey], start: Int) -> Bool {
  (page.size == 0 or page[0].departure() >= start) and every other: Journey {
    if is_listed(timetable, query, other) and other.departure() >= start {
      page.size > 0 and page[0].departure() <= other.departure()
    }
  }
}

// The page ends with the list's last journey that arrives by `deadline`, if there is one.
pub spec fn ends_at(timetable: Timetable, query: Query, page: [Journey], deadline: Int) -> Bool {
  (page.size == 0 or page[page.size - 1].arrival() <= deadline) and every other: Journey {
    if is_listed(timetable, query, other) and other.arrival() <= deadline {
      page.size > 0 and other.departure() <= page[page.size - 1].departure()
    }
  }
}

pub spec fn is_first(timetable: Timetable, query: Query, journey: Journey) -> Bool {
  every other: Journey {
    if is_listed(timetable, query, other) { other.departure() >= journey.departure() }
  }
}

pub spec fn is_last(timetable: Timetable, query: Query, journey: Journey) -> Bool {
  every other: Journey {
    if is_listed(timetable, query, other) { other.departure() <= journey.departure() }
  }
}

// The page has four journeys, unless the list ends first.
pub spec fn fills_forward(timetable: Timetable, query: Query, page: [Journey]) -> Bool {
  page.size <= 4 and (if 0 < page.size < 4 { is_last(timetable, query, page[page.size - 1]) })
}

pub spec fn fills_backward(timetable: Timetable, query: Query, page: [Journey]) -> Bool {
  page.size <= 4 and (if 0 < page.size < 4 { is_first(timetable, query, page[0]) })
}
