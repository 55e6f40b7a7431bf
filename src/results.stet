// Pages of results.
//
// A route has one fixed list of journeys: those that no other beats by leaving later or arriving
// earlier. They have the same order by departure as by arrival. A page is a stretch of that list,
// found from the edge of the page beside it, so the whole list is never worked out.
import ./journey { Journey, Route }
import ./search { earliest_arrival }
import ./timetable { Timetable }

const page_size = 4

// The list has no journey that leaves before `not_before`, however far back the traveler pages.
pub data Query { route: Route, not_before: Int }

pub type Anchor = leave_from(Int) | arrive_by(Int)

pub type Results { pub readonly query: Query, pub readonly page: List<Journey> } where page.size > 0

// Of the journeys between `start` and `deadline`, returns the one that leaves last.
fn last_between(timetable: Timetable, route: Route, start: Int, deadline: Int) -> Journey? {
  first = try earliest_arrival(timetable, route, start)
  if first.arrival() > deadline { return none }

  var in_time = first.departure(), too_late = deadline
  while in_time + 1 < too_late {
    middle = in_time + (too_late - in_time) / 2
    if earliest_arrival(timetable, route, middle) is some(found) and found.arrival() <= deadline {
      in_time = found.departure()
    } else {
      too_late = middle
    }
  }

  // Searching from the journey's own departure settles a tie between trains the same way, whichever
  // page the traveler comes from.
  earliest_arrival(timetable, route, in_time)
}

// Of the journeys from `start` on that arrive first, returns the one that leaves last.
fn first_from(timetable: Timetable, route: Route, start: Int) -> Journey? {
  last_between(timetable, route, start, (try earliest_arrival(timetable, route, start)).arrival())
}

fn page_from(timetable: Timetable, route: Route, start: Int) -> List<Journey> {
  var page = List<Journey>(), cursor = start
  while page.size < page_size {
    next = first_from(timetable, route, cursor) else break
    cursor = next.departure() + 1
    page.push(next)
  }

  page
}

fn page_until(timetable: Timetable, query: Query, deadline: Int) -> List<Journey> {
  var page = List<Journey>(), cursor = deadline
  while page.size < page_size {
    previous = last_between(timetable, query.route, query.not_before, cursor) else break
    cursor = previous.arrival() - 1
    page.insert(0, previous)
  }

  page
}

// Returns none if the list has nothing on that side of the anchor.
pub fn Results.find(timetable: Timetable, query: Query, anchor: Anchor) -> Results? {
  page = match anchor {
    :leave_from(start) => page_from(timetable, query.route, max(start, query.not_before))
    :arrive_by(deadline) => page_until(timetable, query, deadline)
  }

  if page.is_empty() { none } else { Results { query, page } }
}

pub fn Results.later(self, timetable: Timetable) -> Results? {
  Results.find(timetable, @query, :leave_from(@page[@page.size - 1].departure() + 1))
}

pub fn Results.earlier(self, timetable: Timetable) -> Results? {
  Results.find(timetable, @query, :arrive_by(@page[0].arrival() - 1))
}
