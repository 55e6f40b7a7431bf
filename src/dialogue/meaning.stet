// Defines what each request asks for and when it may be refused, for this module's claims.
// The two stand side by side: first for all requests, and then for stations, times, wishes, misses
// and the way back. Last come the things that no request may do.
part of dialogue

import ../listing { fills_backward, fills_forward, is_first, is_last }
import ../results { has_no_connection }

// `next` is what the caller asked for.
pub spec fn is_answer(
  timetable: Timetable,
  stage: Stage,
  request: Request,
  now: Instant,
  next: Stage,
) -> Bool {
  match request {
    :answer(text) if awaits_station(stage) => if text.size == 0 {
      next == stage
    } else {
      answers_station(timetable, stage.screen, stage.choices, text, next)
    }
    :back if stage.choices.size > 0 => next.choices.size == 0 and next.screen == stage.screen
    :wish(wish) => answers_wish(timetable, stage.screen, wish, next)
    else =>
      next.choices.size == 0 and answers_screen(timetable, stage.screen, request, now, next.screen)
  }
}

// This covers the requests that name no station and state no wish.
spec fn answers_screen(
  timetable: Timetable,
  screen: Screen,
  request: Request,
  now: Instant,
  next: Screen,
) -> Bool {
  match (screen, request) {
    (_, :restart) => asks_station(next, none, screen.wishes())
    (_, :back) => is_step_back(screen, next)
    (:time(route), :answer(text)) =>
      next is :results(found, :list) and answers_time(timetable, route, text, now, found)
    (:results(results, _), :later) => next is :results(found, :list)
      and found.follows(timetable, results)
      and fills_forward(timetable, found.query, found.page)
    (:results(results, _), :earlier) => next is :results(found, :list)
      and results.follows(timetable, found)
      and fills_backward(timetable, found.query, found.page)
    (:results(results, _), :details(number)) => opens(results, number, next)
    (:results(results, :list | :details(_)), :answer(text)) => if text.to_int() is some(number) {
      opens(results, number, next)
    } else {
      text.size == 0 and next == screen
    }
    (:results(results, :details(journey) | :which_missed(journey, _)), :way_back(clock)) => next
        is :results(found, :list)
      and answers_way_back(timetable, results.query.route, journey, clock, found)
    (:results(results, :details(journey) | :which_missed(journey, _)), _) => reported_miss(
      screen, request,
    ) is some(miss) and answers_miss(timetable, results, journey, miss, next)
    else => false
  }
}

// What the refusal tells the caller is true. So a request that can be met isn't refused.
pub spec fn is_reason(
  timetable: Timetable,
  stage: Stage,
  request: Request,
  now: Instant,
  problem: Problem,
) -> Bool {
  match (stage.screen, request) {
    (_, :restart | :back) => false
    (_, :answer(text)) if awaits_station(stage) =>
      text.size > 0 and refuses_station(timetable, stage.screen, stage.choices, text, problem)
    (:station(..), :bad_wish) => problem == :no_stations_yet
    (_, :bad_wish) => problem == :bad_wish
    (_, :wish(wish)) => refuses_wish(timetable, stage.screen, wish, problem)
    (:time(route), :answer(text)) => refuses_time(timetable, route, text, now, problem)
    (:station(..) | :time(_), _) => problem == :no_results_yet
    (:results(results, _), :later) =>
      problem == :no_later and is_last(timetable, results.query, results.last())
    (:results(results, _), :earlier) =>
      problem == :no_earlier and is_first(timetable, results.query, results.page[0])
    (:results(results, _), :details(number)) => refuses_number(number, results.page.size, problem)
    (:results(results, :list | :details(_)), :answer(text)) => match text.to_int() {
      some(number) => refuses_number(number, results.page.size, problem)
      none => problem == :unknown_command and text.size > 0
    }
    (:results(_, :list), :missed(_) | :way_back(_) | :bad_way_back) => problem == :no_open_journey
    (:results(..), :bad_way_back) => problem == :unknown_time
    (:results(results, :details(journey) | :which_missed(journey, _)), :way_back(clock)) =>
      refuses_way_back(timetable, results.query.route, journey, clock, problem)
    (:results(results, :details(journey) | :which_missed(journey, _)), _) => match reported_miss(
      stage.screen, request,
    ) {
      some(miss) => refuses_miss(timetable, results, journey, miss, problem)
      none => problem == :unknown_command
    }
  }
}

spec fn is_step_back(screen: Screen, next: Screen) -> Bool {
  match screen {
    :station(_, wishes) => asks_station(next, none, wishes)
    :time(route) => asks_station(next, route.origin, route.wishes)
    :results(results, :list) =>
      asks_time(next, results.query.route.origin, results.query.route.destination, screen.wishes())
    :results(results, :details(_)) => next == :results(results, :list)
    :results(results, :which_missed(journey, _)) => next == :results(results, :details(journey))
  }
}

// The limit and the margin last for the call, and the via is forgotten.
spec fn asks_station(screen: Screen, origin: StationId?, wishes: Wishes) -> Bool {
  screen is :station(known, kept)
    and known == origin
    and kept.changes == wishes.changes
    and kept.margin == wishes.margin
    and kept.via is none
}

spec fn asks_time(
  screen: Screen,
  origin: StationId,
  destination: StationId,
  wishes: Wishes,
) -> Bool {
  screen is :time(route)
    and route.origin == origin
    and route.destination == destination
    and route.approach is :fresh_start
    and route.wishes == wishes
}

spec fn opens(results: Results, number: Int, next: Screen) -> Bool {
  1 <= number <= results.page.size and next == :results(results, :details(results.page[number - 1]))
}

spec fn refuses_number(number: Int, count: Int, problem: Problem) -> Bool {
  problem == :no_such_number and (number < 1 or number > count)
}

// The server asks for an origin or a destination, or which station was meant.
spec fn awaits_station(stage: Stage) -> Bool {
  stage.screen is :station(..) or stage.choices.size > 0
}

// The caller gave the number of one of the choices, or words that pick one station.
spec fn picked_station(timetable: Timetable, choices: [StationId], text: Str) -> StationId? {
  if choices.size > 0 and text.to_int() is some(number) {
    return if 1 <= number <= choices.size { choices[number - 1] } else { none }
  }

  if names.look_up(timetable.stations, text, choices) is :found(station) { station } else { none }
}

spec fn means_no_station(
  timetable: Timetable,
  choices: [StationId],
  text: Str,
  problem: Problem,
) -> Bool {
  if choices.size > 0 and text.to_int() is some(number) {
    return refuses_number(number, choices.size, problem)
  }

  problem == :unknown_station and names.look_up(timetable.stations, text, choices) is :unknown
}

spec fn answers_station(
  timetable: Timetable,
  screen: Screen,
  choices: [StationId],
  text: Str,
  next: Stage,
) -> Bool {
  station = picked_station(timetable, choices, text)
    else return next.screen == screen
      and names.look_up(timetable.stations, text, choices) == :unsure(next.choices)

  next.choices.size == 0 and match screen {
    :station(none, wishes) => asks_station(next.screen, station, wishes)
    :station(some(origin), wishes) =>
      origin != station and asks_time(next.screen, origin, station, wishes)
    :time(_) | :results(..) =>
      takes_wishes(timetable, screen, Wishes { ..screen.wishes(), via: station }, next.screen)
  }
}

spec fn refuses_station(
  timetable: Timetable,
  screen: Screen,
  choices: [StationId],
  text: Str,
  problem: Problem,
) -> Bool {
  station = picked_station(timetable, choices, text)
    else return means_no_station(timetable, choices, text, problem)
  if screen is :station(origin, _) { return problem == :same_station and origin == station }
  refuses_wishes(timetable, screen, Wishes { ..screen.wishes(), via: station }, problem)
}

spec fn whole_list(timetable: Timetable, route: Route) -> Query {
  Query { route, not_before: swiss_time.instant_at(timetable.period.first, 0) }
}

spec fn answers_time(
  timetable: Timetable,
  route: Route,
  text: Str,
  now: Instant,
  found: Results,
) -> Bool {
  travel_time.parse(text, now) is some(anchor)
    and found.is_page_at(timetable, whole_list(timetable, route), anchor)
}

spec fn refuses_time(
  timetable: Timetable,
  route: Route,
  text: Str,
  now: Instant,
  problem: Problem,
) -> Bool {
  anchor = travel_time.parse(text, now) else return problem == :unknown_time
  if problem == :outside_timetable {
    return swiss_time.date_at(anchor.time()) < timetable.period.first
  }

  finds_nothing(timetable, whole_list(timetable, route), anchor, problem)
}

// The refusal names the wishes that were tried.
spec fn finds_nothing(
  timetable: Timetable,
  query: Query,
  anchor: Anchor,
  problem: Problem,
) -> Bool {
  match problem {
    :after_timetable(wishes) => wishes == query.route.wishes
      and anchor is :arrive_by(deadline)
      and swiss_time.date_at(deadline) > timetable.period.last
    :no_connection(wishes) =>
      wishes == query.route.wishes and has_no_connection(timetable, query, anchor)
    else => false
  }
}

// A wish replaces the earlier one of its kind, and leaves the others.
spec fn answers_wish(timetable: Timetable, screen: Screen, wish: Wish, next: Stage) -> Bool {
  if screen is :station(..) { return false }
  wishes = match wish {
    :via(name) => return answers_station(timetable, screen, [], name, next)
    :via_off => Wishes { ..screen.wishes(), via: none }
    :changes(changes) => Wishes { ..screen.wishes(), changes }
    :changes_off => Wishes { ..screen.wishes(), changes: none }
    :margin(margin) => Wishes { ..screen.wishes(), margin }
  }

  next.choices.size == 0 and takes_wishes(timetable, screen, wishes, next.screen)
}

spec fn refuses_wish(timetable: Timetable, screen: Screen, wish: Wish, problem: Problem) -> Bool {
  if screen is :station(..) { return problem == :no_stations_yet }
  wishes = match wish {
    :via(name) => return refuses_station(timetable, screen, [], name, problem)
    :via_off => Wishes { ..screen.wishes(), via: none }
    :changes(changes) => Wishes { ..screen.wishes(), changes }
    :changes_off => Wishes { ..screen.wishes(), changes: none }
    :margin(margin) => Wishes { ..screen.wishes(), margin }
  }

  refuses_wishes(timetable, screen, wishes, problem)
}

// The server asks when again, or repeats the search with nothing changed but the wishes.
spec fn takes_wishes(timetable: Timetable, screen: Screen, wishes: Wishes, next: Screen) -> Bool {
  known = route_of(screen) else return false
  route = Route { ..known, wishes }
  if wishes.via == route.origin or wishes.via == route.destination { return false }
  :results(results, _) = screen else return next == :time(route)
  next is :results(found, :list)
    and found.is_page_at(timetable, Query { ..results.query, route }, results.anchor)
}

spec fn refuses_wishes(
  timetable: Timetable,
  screen: Screen,
  wishes: Wishes,
  problem: Problem,
) -> Bool {
  known = route_of(screen) else return problem == :no_stations_yet
  route = Route { ..known, wishes }
  match problem {
    :via_at_end => wishes.via == route.origin or wishes.via == route.destination
    :already_there => wishes.via is none and route.origin == route.destination
    else => screen is :results(results, _)
      and finds_nothing(timetable, Query { ..results.query, route }, results.anchor, problem)
  }
}

// Returns none until both stations are known.
spec fn route_of(screen: Screen) -> Route? {
  match screen {
    :station(..) => none
    :time(route) => route
    :results(results, _) => results.query.route
  }
}

// What the caller has said about the open journey's missed train. The last time that they gave
// counts.
spec fn reported_miss(screen: Screen, request: Request) -> Miss? {
  said: Miss? = match (screen, request) {
    (:results(_, :details(_) | :which_missed(..)), :missed(miss)) => miss
    (:results(_, :which_missed(..)), :answer(text)) => command.parse_miss(text.words().list())
    else => none
  }

  if said is some(miss) and miss.clock is none and screen is :results(_, :which_missed(_, clock)) {
    return Miss { train: miss.train, clock }
  }

  said
}

// Returns none unless it's clear which of the journey's trains was missed.
spec fn missed_leg(route: Route, journey: Journey, miss: Miss) -> Size? {
  match (miss.train, journey.legs.size) {
    (some(number), trains) if 1 <= number <= trains => number - 1
    (none, 1) => 0
    (none, 2) if route.approach is not :new_plan(_) => 1
    else => none
  }
}

spec fn answers_miss(
  timetable: Timetable,
  results: Results,
  journey: Journey,
  miss: Miss,
  next: Screen,
) -> Bool {
  missed = missed_leg(results.query.route, journey, miss)
    else return miss.train is none and next == :results(results, :which_missed(journey, miss.clock))
  query = replan.query_after_miss(timetable, results.query.route, journey, missed, miss.clock)
  next is :results(found, :list)
    and found.is_page_at(timetable, query, :leave_from(query.not_before))
}

spec fn refuses_miss(
  timetable: Timetable,
  results: Results,
  journey: Journey,
  miss: Miss,
  problem: Problem,
) -> Bool {
  missed = missed_leg(results.query.route, journey, miss)
    else return miss.train is some(number) and refuses_number(number, journey.legs.size, problem)
  query = replan.query_after_miss(timetable, results.query.route, journey, missed, miss.clock)
  problem == :no_connection(query.route.wishes)
    and has_no_connection(timetable, query, :leave_from(query.not_before))
}

spec fn answers_way_back(
  timetable: Timetable,
  route: Route,
  journey: Journey,
  clock: ClockTime?,
  found: Results,
) -> Bool {
  query = way_back.query_after(route, journey)
  found.is_page_at(timetable, query, way_back.anchor_after(journey, clock))
}

spec fn refuses_way_back(
  timetable: Timetable,
  route: Route,
  journey: Journey,
  clock: ClockTime?,
  problem: Problem,
) -> Bool {
  query = way_back.query_after(route, journey)
  if problem == :same_station {
    return query.route.wishes.via is none and query.route.origin == query.route.destination
  }

  problem == :no_connection(query.route.wishes)
    and has_no_connection(timetable, query, way_back.anchor_after(journey, clock))
}

// What the caller typed, if the request is for an origin, a destination or a via.
spec fn station_words(stage: Stage, request: Request) -> Str? {
  match request {
    :answer(text) if awaits_station(stage) => text
    :wish(:via(text)) => text
    else => none
  }
}

// The station is the inquiry's origin, destination or via.
spec fn has_taken(screen: Screen, station: StationId) -> Bool {
  if screen.wishes().via == station { return true }
  if screen is :station(origin, _) { return origin == station }
  route_of(screen) is some(route) and (route.origin == station or route.destination == station)
}

// A station that the caller's words add to the inquiry was named in full, or was among the choices.
pub spec fn guesses_no_station(
  timetable: Timetable,
  stage: Stage,
  request: Request,
  next: Screen,
) -> Bool {
  text = station_words(stage, request) else return true
  every station: StationId {
    if has_taken(next, station) and not has_taken(stage.screen, station) {
      names.is_whole_name(timetable.stations, text, station)
        or (request is :answer(_) and stage.choices.has(station))
    }
  }
}

pub spec fn keeps_limit_and_margin(wishes: Wishes, request: Request, next: Wishes) -> Bool {
  (request is :wish(:changes(_) | :changes_off) or next.changes == wishes.changes)
    and (request is :wish(:margin(_)) or next.margin == wishes.margin)
}

// From one list to the next, only `return` moves the start of the search. Only that or a missed
// change ends the wait for the outward arrival.
pub spec fn keeps_way_back(screen: Screen, request: Request, next: Screen) -> Bool {
  if request is not :way_back(_) and screen is :results(shown, _) and next is :results(found, _) {
    (before, after) = (shown.query.route, found.query.route)
    after.first_origin() == before.first_origin()
      and (after.approach.outward() == before.approach.outward()
        or after.approach.late_hall() is not none)
  }
}
