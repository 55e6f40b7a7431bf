// The course of an inquiry. Nothing here knows which language the caller reads.
part dialogue/meaning

import ./command { Miss, Request, Wish }
import ./journey { Journey, Route }
import ./listing { Query }
import ./names
import ./replan
import ./results { Anchor, Results }
import ./swiss_time { ClockTime, Instant }
import ./timetable { StationId, Timetable }
import ./travel_time
import ./way_back
import ./wishes { Wishes }

// `which_via` asks which station was meant as the via, and keeps the screen that the caller was on.
pub type Stage =
  | station(StationQuestion)
  | time(Route)
  | results(Results, View)
  | which_via(choices: List<StationId>, behind: Stage)

pub type View = list | details(Journey) | which_missed(Journey, ClockTime?)

// Asks for the origin, or for the destination once the origin is known. `choices` has the stations
// that the last answer may have meant. `wishes` has those that last for the call.
pub data StationQuestion {
  origin: StationId? = none,
  choices: List<StationId> = [],
  wishes: Wishes,
}

pub type Problem =
  | unknown_station
  | same_station
  | no_such_number
  | unknown_time
  | outside_timetable
  | after_timetable(Wishes)
  | no_connection(Wishes)
  | no_earlier
  | no_later
  | no_results_yet
  | no_open_journey
  | unknown_command
  | no_stations_yet
  | bad_wish
  | via_at_end
  | already_there

pub fn Stage.first() -> Stage { :station(StationQuestion { wishes: Wishes {} }) }

// Returns none until both stations are known.
fn Stage.route(self) -> Route? {
  match self {
    :station(_) => none
    :time(route) => route
    :results(results, _) => results.query.route
    :which_via(_, behind) => behind.route()
  }
}

// The wishes in force.
pub fn Stage.wishes(self) -> Wishes {
  match self {
    :station(question) => question.wishes
    :time(route) => route.wishes
    :results(results, _) => results.query.route.wishes
    :which_via(_, behind) => behind.wishes()
  }
}

pub spec fn Stage.is_sound(self, timetable: Timetable) -> Bool {
  match self {
    :station(_) | :time(_) => true
    :results(results, :list) => results.is_sound(timetable)
    :results(results, :details(journey) | :which_missed(journey, _)) =>
      results.is_sound(timetable) and results.page.has(journey)
    :which_via(_, behind) => behind.is_sound(timetable)
  }
}

// Fails with a Problem if the request can't be met, and the caller then stays where they are.
pub fn Stage.after(self, timetable: Timetable, request: Request, now: Instant) -> Stage {
  claim if succeeds and @is_sound(timetable) { result.is_sound(timetable) }

  // The caller gets what they asked for, or else a true reason why they can't.
  claim if succeeds and @is_sound(timetable) { is_answer(timetable, self, request, now, result) }
  claim if @is_sound(timetable) and fails problem {
    is_reason(timetable, self, request, now, problem)
  }

  // Nobody is sent from, to or through a station that they neither named in full nor were offered.
  claim if succeeds and station_words(self, request) is some(text) {
    every station: StationId {
      if has_taken(result, station) and not has_taken(self, station) {
        names.is_whole_name(timetable.stations, text, station)
          or (request is :answer(_) and offers(self, station))
      }
    }
  }

  // A caller with a pram never loses their limit or their margin without saying so.
  claim if succeeds and request is not :wish(:changes(_) | :changes_off) {
    result.wishes().changes == @wishes().changes
  }

  claim if succeeds and request is not :wish(:margin(_)) {
    result.wishes().margin == @wishes().margin
  }

  // From one list to the next, only `return` moves the start of the search. Only that or a missed
  // change makes the way back forget the arrival that it has to wait for.
  claim if succeeds
      and request is not :way_back(_)
      and listed_route(self) is some(before)
      and listed_route(result) is some(next) {
    next.first_origin() == before.first_origin()
      and (next.approach.outward() == before.approach.outward()
        or next.approach.late_hall() is not none)
  }

  match (self, request) {
    (_, :restart) => ask_station(origin: none, wishes: @wishes())
    (_, :back) => @previous()
    (:which_via(choices, behind), :answer(text)) => if text.is_empty() {
      self
    } else {
      behind.after_via(timetable, choices, text)
    }
    (:which_via(_, behind), _) => behind.after(timetable, request, now)
    (:station(_), :bad_wish) => fail Problem.no_stations_yet
    (_, :bad_wish) => fail Problem.bad_wish
    (_, :wish(wish)) => @after_wish(timetable, wish)
    (:station(question), :answer(text)) => question.answered(timetable, text)
    (:time(route), :answer(text)) => :results(search(timetable, route, text, now), :list)
    (:results(results, :which_missed(journey, clock)), :answer(text)) => {
      miss = command.parse_miss(text.words().list()) else fail Problem.unknown_command
      after_miss(timetable, results, journey, miss.or_at(clock))
    }
    (:results(results, view), :answer(text)) => :results(results, view.answered(results, text))
    (:results(results, _), :details(number)) => :results(results, details_of(results, number))
    (:results(results, _), :earlier) =>
      :results(results.earlier(timetable) else fail Problem.no_earlier, :list)
    (:results(results, _), :later) =>
      :results(results.later(timetable) else fail Problem.no_later, :list)
    (:results(results, :details(journey)), :missed(miss)) =>
      after_miss(timetable, results, journey, miss)
    (:results(results, :which_missed(journey, clock)), :missed(miss)) =>
      after_miss(timetable, results, journey, miss.or_at(clock))
    (:results(results, :details(journey) | :which_missed(journey, _)), :way_back(clock)) =>
      :results(search_back(timetable, results.query.route, journey, clock), :list)
    (:results(_, :details(_) | :which_missed(..)), :bad_way_back) => fail Problem.unknown_time
    (:results(_, :list), :missed(_) | :way_back(_) | :bad_way_back) => fail Problem.no_open_journey
    (_, :details(_) | :earlier | :later | :missed(_) | :way_back(_) | :bad_way_back) =>
      fail Problem.no_results_yet
  }
}

// The via is forgotten, since it belongs to one pair of stations.
fn ask_station(origin: StationId?, wishes: Wishes) -> Stage {
  :station(StationQuestion { origin, wishes: Wishes { ..wishes, via: none } })
}

fn Stage.previous(self) -> Stage {
  match self {
    :station(StationQuestion { origin, choices, wishes }) =>
      ask_station(if choices.is_empty() { none } else { origin }, wishes)
    :time(route) => ask_station(route.origin, route.wishes)
    :results(results, :list) => {
      Route { origin, destination, wishes, .. } = results.query.route
      :time(Route { origin, destination, wishes })
    }
    :results(results, :details(_)) => :results(results, :list)
    :results(results, :which_missed(journey, _)) => :results(results, :details(journey))
    :which_via(_, behind) => behind
  }
}

fn View.answered(self, results: Results, text: Str) -> View {
  if text.is_empty() { return self }
  details_of(results, text.to_int() else fail Problem.unknown_command)
}

fn details_of(results: Results, number: Int) -> View {
  :details(results.page[index_of(number, results.page.size)])
}

// `text` is a name, or the number of one of the `choices` that were offered.
fn station_meant(timetable: Timetable, choices: [StationId], text: Str) -> names.Lookup {
  if text.to_int() is some(number) and not choices.is_empty() {
    return :found(choices[index_of(number, choices.size)])
  }

  names.look_up(timetable.stations, text, choices)
}

fn StationQuestion.answered(self, timetable: Timetable, text: Str) -> Stage {
  claim if succeeds { answers_station(timetable, self, text, result) }
  claim if fails problem { refuses_station(timetable, self, text, problem) }

  if text.is_empty() { return :station(self) }
  match station_meant(timetable, @choices, text) {
    :found(station) => @chosen(station)
    :unsure(choices) => :station(StationQuestion { origin: @origin, choices, wishes: @wishes })
    :unknown => fail Problem.unknown_station
  }
}

fn StationQuestion.chosen(self, station: StationId) -> Stage {
  origin = @origin else return ask_station(station, @wishes)
  if station == origin { fail Problem.same_station }
  :time(Route { origin, destination: station, wishes: @wishes })
}

// Callers count from 1.
fn index_of(number: Int, count: Size) -> Size {
  if not 1 <= number <= count { fail Problem.no_such_number }
  number - 1
}

fn search(timetable: Timetable, route: Route, text: Str, now: Instant) -> Results {
  claim if succeeds { answers_time(timetable, route, text, now, result) }
  claim if fails problem { refuses_time(timetable, route, text, now, problem) }

  anchor = travel_time.parse(text, now) else fail Problem.unknown_time
  if swiss_time.date_at(anchor.time()) < timetable.period.first { fail Problem.outside_timetable }
  query = Query { route, not_before: swiss_time.instant_at(timetable.period.first, 0) }
  first_page(timetable, query, anchor)
}

fn first_page(timetable: Timetable, query: Query, anchor: Anchor) -> Results {
  claim if succeeds { result.is_page_at(timetable, query, anchor) }
  claim if fails problem { finds_nothing(timetable, query, anchor, problem) }

  results =
    Results.find(timetable, query, anchor) else fail Problem.no_connection(query.route.wishes)

  // The last day's night trains run on after the timetable ends. Without one of those, a search by
  // arrival would offer an earlier day's journeys as the last that arrive in time.
  day = swiss_time.date_at(anchor.time())
  if anchor is :arrive_by(_)
      and day > timetable.period.last
      and swiss_time.date_at(results.last().arrival()) != day {
    fail Problem.after_timetable(query.route.wishes)
  }

  results
}

fn Stage.after_wish(self, timetable: Timetable, wish: Wish) -> Stage {
  claim if succeeds { answers_wish(timetable, self, wish, result) }
  claim if fails problem { refuses_wish(timetable, self, wish, problem) }

  if self is :station(_) { fail Problem.no_stations_yet }
  match wish {
    :via(name) => @after_via(timetable, [], name)
    :via_off => @with_wishes(timetable, Wishes { ..@wishes(), via: none })
    :changes(changes) => @with_wishes(timetable, Wishes { ..@wishes(), changes })
    :changes_off => @with_wishes(timetable, Wishes { ..@wishes(), changes: none })
    :margin(margin) => @with_wishes(timetable, Wishes { ..@wishes(), margin })
  }
}

fn Stage.after_via(self, timetable: Timetable, choices: [StationId], text: Str) -> Stage {
  claim if succeeds { answers_via(timetable, self, choices, text, result) }
  claim if fails problem { refuses_via(timetable, self, choices, text, problem) }

  match station_meant(timetable, choices, text) {
    :found(via) => @with_wishes(timetable, Wishes { ..@wishes(), via })
    :unsure(stations) => :which_via(stations, self)
    :unknown => fail Problem.unknown_station
  }
}

fn Stage.with_wishes(self, timetable: Timetable, wishes: Wishes) -> Stage {
  claim if succeeds { takes_wishes(timetable, self, wishes, result) }
  claim if fails problem { refuses_wishes(timetable, self, wishes, problem) }

  route = @route() else fail Problem.no_stations_yet
  if wishes.via == route.origin or wishes.via == route.destination { fail Problem.via_at_end }

  // A train can be missed at the destination, on the way to the via.
  if wishes.via is none and route.origin == route.destination { fail Problem.already_there }

  wished = Route { ..route, wishes }
  :results(results, _) = self else return :time(wished)
  :results(first_page(timetable, Query { ..results.query, route: wished }, results.anchor), :list)
}

fn after_miss(timetable: Timetable, results: Results, journey: Journey, miss: Miss) -> Stage {
  claim if succeeds { answers_miss(timetable, results, journey, miss, result) }
  claim if fails problem { refuses_miss(timetable, results, journey, miss, problem) }

  // The server never guesses at which of several changes the traveler is stranded.
  claim if succeeds and miss.train is none and result is :results(found, :list) {
    every index, leg in journey.legs {
      is_change = index > 0 or results.query.route.approach is :new_plan(_)
      if is_change { found.query.route.origin == leg.from.station() }
    }
  }

  // With no number, the caller means a direct journey's train, or the only change. Boarding a new
  // plan's first train counts as one here, even if they came by no train.
  trains = journey.legs.size
  changes = if results.query.route.approach is :new_plan(_) { trains } else { trains - 1 }
  if miss.train is none and changes > 1 {
    return :results(results, :which_missed(journey, miss.clock))
  }

  missed = index_of(miss.train else trains, trains)
  query = replan.query_after_miss(timetable, results.query.route, journey, missed, miss.clock)
  :results(first_page(timetable, query, :leave_from(query.not_before)), :list)
}

fn search_back(timetable: Timetable, route: Route, journey: Journey, clock: ClockTime?) -> Results {
  claim if succeeds { answers_way_back(timetable, route, journey, clock, result) }
  claim if fails problem { refuses_way_back(timetable, route, journey, clock, problem) }

  query = way_back.query_after(route, journey)

  // A search can begin as a round trip, and lose its via in a new plan.
  if query.route.wishes.via is none and query.route.origin == query.route.destination {
    fail Problem.same_station
  }

  first_page(timetable, query, way_back.anchor_after(journey, clock))
}
