// Searches from the time that the caller gave, and finds the first page of any list.
part of dialogue

import ../listing { Query }
import ../travel_time

fn search(timetable: Timetable, route: Route, text: Str, now: Instant) -> Results {
  claim if succeeds { answers_time(timetable, route, text, now, result) }
  claim if fails problem { refuses_time(timetable, route, text, now, problem) }

  anchor = travel_time.parse(text, now) else fail Problem.unknown_time
  if swiss_time.date_at(anchor.time()) < timetable.period.first { fail Problem.outside_timetable }
  query = Query { route, not_before: swiss_time.instant_at(timetable.period.first, 0) }
  first_page(timetable, query, anchor)
}

fn first_page(timetable: Timetable, query: Query, anchor: Anchor) -> Results {
  claim if succeeds { result.is_page_at(timetable, query, anchor) }
  claim if fails problem { finds_nothing(timetable, query, anchor, problem) }

  results =
    Results.find(timetable, query, anchor) else fail Problem.no_connection(query.route.wishes)

  // The last day's night trains run on after the timetable ends. Without one of those, a search by
  // arrival would offer an earlier day's journeys as the last that arrive in time.
  day = swiss_time.date_at(anchor.time())
  if anchor is :arrive_by(_)
      and day > timetable.period.last
      and swiss_time.date_at(results.last().arrival()) != day {
    fail Problem.after_timetable(query.route.wishes)
  }

  results
}
