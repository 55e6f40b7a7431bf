// Changes the wishes, and repeats any search with them.
part of dialogue

fn Screen.after_wish(self, timetable: Timetable, wish: Wish) -> Stage {
  claim if succeeds { answers_wish(timetable, self, wish, result) }
  claim if fails problem { refuses_wish(timetable, self, wish, problem) }

  if self is :station(..) { fail Problem.no_stations_yet }
  wishes = match wish {
    :via(name) => return @after_station(timetable, [], name)
    :via_off => Wishes { ..@wishes(), via: none }
    :changes(changes) => Wishes { ..@wishes(), changes }
    :changes_off => Wishes { ..@wishes(), changes: none }
    :margin(margin) => Wishes { ..@wishes(), margin }
  }

  Stage { screen: @with_wishes(timetable, wishes) }
}

fn Screen.with_wishes(self, timetable: Timetable, wishes: Wishes) -> Screen {
  claim if succeeds { takes_wishes(timetable, self, wishes, result) }
  claim if fails problem { refuses_wishes(timetable, self, wishes, problem) }

  match self {
    :station(..) => fail Problem.no_stations_yet
    :time(route) => :time(wished_route(route, wishes))
    :results(results, _) => {
      query = Query { ..results.query, route: wished_route(results.query.route, wishes) }
      :results(first_page(timetable, query, results.anchor), :list)
    }
  }
}

fn wished_route(route: Route, wishes: Wishes) -> Route {
  if wishes.via == route.origin or wishes.via == route.destination { fail Problem.via_at_end }
  wished = Route { ..route, wishes }

  // A train can be missed at the destination, on the way to the via.
  if wished.goes_nowhere() { fail Problem.already_there }
  wished
}
