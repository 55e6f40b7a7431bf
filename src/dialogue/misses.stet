// Settles which train of the open journey was missed, and lists the new plan.
part of dialogue

import ../replan

// While the server asks which train was missed, it keeps the last arrival time that was given.
fn Screen.after_missed(self, timetable: Timetable, said: Miss) -> Screen {
  miss = if self is :results(_, :which_missed(_, clock)) { said.or_at(clock) } else { said }
  after_miss(timetable, @listed(), @open_journey(), miss)
}

fn after_miss(timetable: Timetable, results: Results, journey: Journey, miss: Miss) -> Screen {
  claim if succeeds { answers_miss(timetable, results, journey, miss, result) }
  claim if fails problem { refuses_miss(timetable, results, journey, miss, problem) }

  // The server never guesses at which of several changes the traveler is stranded.
  claim if succeeds and miss.train is none and result is :results(found, :list) {
    every index, leg in journey.legs {
      is_change = index > 0 or results.query.route.approach is :new_plan(_)
      if is_change { found.query.route.origin == leg.from.station() }
    }
  }

  // With no number, the caller means a direct journey's train, or the only change. Boarding a new
  // plan's first train counts as one here, even if they came by no train.
  trains = journey.legs.size
  changes = if results.query.route.approach is :new_plan(_) { trains } else { trains - 1 }
  if miss.train is none and changes > 1 {
    return :results(results, :which_missed(journey, miss.clock))
  }

  missed = index_of(miss.train else trains, trains)
  query = replan.query_after_miss(timetable, results.query.route, journey, missed, miss.clock)
  :results(first_page(timetable, query, :leave_from(query.not_before)), :list)
}
