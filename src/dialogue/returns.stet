// Lists the open journey's way back.
part of dialogue

import ../way_back

fn Screen.after_return(self, timetable: Timetable, clock: ClockTime?) -> Screen {
  :results(search_back(timetable, @listed().query.route, @open_journey(), clock), :list)
}

fn search_back(timetable: Timetable, route: Route, journey: Journey, clock: ClockTime?) -> Results {
  claim if succeeds { answers_way_back(timetable, route, journey, clock, result) }
  claim if fails problem { refuses_way_back(timetable, route, journey, clock, problem) }

  query = way_back.query_after(route, journey)

  // A search can begin as a round trip, and lose its via in a new plan.
  if query.route.goes_nowhere() { fail Problem.same_station }

  first_page(timetable, query, way_back.anchor_after(journey, clock))
}
