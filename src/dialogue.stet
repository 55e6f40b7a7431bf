// The course of an inquiry. Nothing here knows which language the caller reads.
part dialogue/meaning

import ./command { Miss, Request, Wish }
import ./journey { Journey, Route }
import ./listing { Query }
import ./names
import ./replan
import ./results { Anchor, Results }
import ./swiss_time { ClockTime, Instant }
import ./timetable { StationId, Timetable }
import ./travel_time
import ./way_back
import ./wishes { Wishes }

// Where an inquiry stands. While there are `choices`, the server asks which of them was meant, and
// the screen waits behind that question. That's the same for an origin, a destination and a via.
pub data Stage { screen: Screen, choices: List<StationId> = [] }

// `station` asks for the origin, or for the destination once the origin is known.
pub type Screen = station(origin: StationId?, wishes: Wishes) | time(Route) | results(Results, View)

pub type View = list | details(Journey) | which_missed(Journey, ClockTime?)

pub type Problem =
  | unknown_station
  | same_station
  | no_such_number
  | unknown_time
  | outside_timetable
  | after_timetable(Wishes)
  | no_connection(Wishes)
  | no_earlier
  | no_later
  | no_results_yet
  | no_open_journey
  | unknown_command
  | no_stations_yet
  | bad_wish
  | via_at_end
  | already_there

pub fn Stage.first() -> Stage { Stage { screen: :station(none, Wishes {}) } }

pub fn Stage.asks_which_station(self) -> Bool { not @choices.is_empty() }

// The wishes in force.
pub fn Screen.wishes(self) -> Wishes {
  match self {
    :station(_, wishes) => wishes
    :time(route) => route.wishes
    :results(results, _) => results.query.route.wishes
  }
}

pub spec fn Stage.is_sound(self, timetable: Timetable) -> Bool {
  match @screen {
    :station(..) | :time(_) => true
    :results(results, :list) => results.is_sound(timetable)
    :results(results, :details(journey) | :which_missed(journey, _)) =>
      results.is_sound(timetable) and results.page.has(journey)
  }
}

// Fails with a Problem if the request can't be met, and the caller then stays where they are.
pub fn Stage.after(self, timetable: Timetable, request: Request, now: Instant) -> Stage {
  claim if succeeds and @is_sound(timetable) { result.is_sound(timetable) }

  // The caller gets what they asked for, or else a true reason why they can't.
  claim if succeeds and @is_sound(timetable) { is_answer(timetable, self, request, now, result) }
  claim if @is_sound(timetable) and fails problem {
    is_reason(timetable, self, request, now, problem)
  }

  // Nobody is sent from, to or through a station that they neither named in full nor were offered.
  claim if succeeds { guesses_no_station(timetable, self, request, result.screen) }

  // A caller with a pram never loses their limit or their margin without saying so.
  claim if succeeds {
    keeps_limit_and_margin(@screen.wishes(), request, result.screen.wishes())
  }

  // A new list keeps where the search began, and the arrival that the way back has to wait for.
  claim if succeeds { keeps_way_back(@screen, request, result.screen) }

  // Only an answer or `back` is meant for the question which station was meant. Any other request
  // drops it, and is for the screen behind it.
  next: Screen = match request {
    :answer(text) => return @answered(timetable, text, now)
    :wish(wish) => return @screen.after_wish(timetable, wish)
    :restart => ask_station(origin: none, wishes: @screen.wishes())
    :back => if @asks_which_station() { @screen } else { @screen.previous() }
    :details(number) => :results(@screen.listed(), details_of(@screen.listed(), number))
    :earlier => :results(@screen.listed().earlier(timetable) else fail Problem.no_earlier, :list)
    :later => :results(@screen.listed().later(timetable) else fail Problem.no_later, :list)
    :missed(miss) => @screen.after_missed(timetable, miss)
    :way_back(clock) => @screen.after_return(timetable, clock)
    :bad_wish if @screen is :station(..) => fail Problem.no_stations_yet
    :bad_wish => fail Problem.bad_wish
    :bad_way_back => {
      _ = @screen.open_journey()  // Coming too soon is the first reason to refuse it.
      fail Problem.unknown_time
    }
  }

  Stage { screen: next }
}

fn Stage.answered(self, timetable: Timetable, text: Str, now: Instant) -> Stage {
  next: Screen = match (@screen, @asks_which_station()) {
    (:station(..), _) | (_, true) if text.is_empty() => return self
    (:station(..), _) | (_, true) => return @screen.after_station(timetable, @choices, text)
    (:time(route), false) => :results(search(timetable, route, text, now), :list)
    (:results(_, :which_missed(..)), false) => {
      miss = command.parse_miss(text.words().list()) else fail Problem.unknown_command
      @screen.after_missed(timetable, miss)
    }
    (:results(results, view), false) => :results(results, view.answered(results, text))
  }

  Stage { screen: next }
}

fn Screen.listed(self) -> read Results {
  :results(results, _) = self else fail Problem.no_results_yet
  results
}

fn Screen.open_journey(self) -> read Journey {
  match self {
    :station(..) | :time(_) => fail Problem.no_results_yet
    :results(_, :list) => fail Problem.no_open_journey
    :results(_, :details(journey) | :which_missed(journey, _)) => journey
  }
}

// The via is forgotten, since it belongs to one pair of stations.
fn ask_station(origin: StationId?, wishes: Wishes) -> Screen {
  :station(origin, Wishes { ..wishes, via: none })
}

fn Screen.previous(self) -> Screen {
  match self {
    :station(_, wishes) => ask_station(none, wishes)
    :time(route) => ask_station(route.origin, route.wishes)
    :results(results, :list) => {
      Route { origin, destination, wishes, .. } = results.query.route
      :time(Route { origin, destination, wishes })
    }
    :results(results, :details(_)) => :results(results, :list)
    :results(results, :which_missed(journey, _)) => :results(results, :details(journey))
  }
}

fn View.answered(self, results: Results, text: Str) -> View {
  if text.is_empty() { return self }
  details_of(results, text.to_int() else fail Problem.unknown_command)
}

fn details_of(results: Results, number: Int) -> View {
  :details(results.page[index_of(number, results.page.size)])
}

// `text` is a name, or the number of one of the `choices` that were offered.
fn station_meant(timetable: Timetable, choices: [StationId], text: Str) -> names.Lookup {
  if text.to_int() is some(number) and not choices.is_empty() {
    return :found(choices[index_of(number, choices.size)])
  }

  names.look_up(timetable.stations, text, choices)
}

// Takes the station that `text` means, or else asks which one was meant.
fn Screen.after_station(self, timetable: Timetable, choices: [StationId], text: Str) -> Stage {
  claim if succeeds { answers_station(timetable, self, choices, text, result) }
  claim if fails problem { refuses_station(timetable, self, choices, text, problem) }

  match station_meant(timetable, choices, text) {
    :found(station) => Stage { screen: @with_station(timetable, station) }
    :unsure(stations) => Stage { screen: self, choices: stations }
    :unknown => fail Problem.unknown_station
  }
}

// The station is the origin, or else the destination, or the via once both are known.
fn Screen.with_station(self, timetable: Timetable, station: StationId) -> Screen {
  match self {
    :station(none, wishes) => ask_station(station, wishes)
    :station(some(origin), _) if origin == station => fail Problem.same_station
    :station(some(origin), wishes) => :time(Route { origin, destination: station, wishes })
    :time(_) | :results(..) => @with_wishes(timetable, Wishes { ..@wishes(), via: station })
  }
}

// Callers count from 1.
fn index_of(number: Int, count: Size) -> Size {
  if not 1 <= number <= count { fail Problem.no_such_number }
  number - 1
}

fn search(timetable: Timetable, route: Route, text: Str, now: Instant) -> Results {
  claim if succeeds { answers_time(timetable, route, text, now, result) }
  claim if fails problem { refuses_time(timetable, route, text, now, problem) }

  anchor = travel_time.parse(text, now) else fail Problem.unknown_time
  if swiss_time.date_at(anchor.time()) < timetable.period.first { fail Problem.outside_timetable }
  query = Query { route, not_before: swiss_time.instant_at(timetable.period.first, 0) }
  first_page(timetable, query, anchor)
}

fn first_page(timetable: Timetable, query: Query, anchor: Anchor) -> Results {
  claim if succeeds { result.is_page_at(timetable, query, anchor) }
  claim if fails problem { finds_nothing(timetable, query, anchor, problem) }

  results =
    Results.find(timetable, query, anchor) else fail Problem.no_connection(query.route.wishes)

  // The last day's night trains run on after the timetable ends. Without one of those, a search by
  // arrival would offer an earlier day's journeys as the last that arrive in time.
  day = swiss_time.date_at(anchor.time())
  if anchor is :arrive_by(_)
      and day > timetable.period.last
      and swiss_time.date_at(results.last().arrival()) != day {
    fail Problem.after_timetable(query.route.wishes)
  }

  results
}

fn Screen.after_wish(self, timetable: Timetable, wish: Wish) -> Stage {
  claim if succeeds { answers_wish(timetable, self, wish, result) }
  claim if fails problem { refuses_wish(timetable, self, wish, problem) }

  if self is :station(..) { fail Problem.no_stations_yet }
  wishes = match wish {
    :via(name) => return @after_station(timetable, [], name)
    :via_off => Wishes { ..@wishes(), via: none }
    :changes(changes) => Wishes { ..@wishes(), changes }
    :changes_off => Wishes { ..@wishes(), changes: none }
    :margin(margin) => Wishes { ..@wishes(), margin }
  }

  Stage { screen: @with_wishes(timetable, wishes) }
}

fn Screen.with_wishes(self, timetable: Timetable, wishes: Wishes) -> Screen {
  claim if succeeds { takes_wishes(timetable, self, wishes, result) }
  claim if fails problem { refuses_wishes(timetable, self, wishes, problem) }

  match self {
    :station(..) => fail Problem.no_stations_yet
    :time(route) => :time(wished_route(route, wishes))
    :results(results, _) => {
      query = Query { ..results.query, route: wished_route(results.query.route, wishes) }
      :results(first_page(timetable, query, results.anchor), :list)
    }
  }
}

fn wished_route(route: Route, wishes: Wishes) -> Route {
  if wishes.via == route.origin or wishes.via == route.destination { fail Problem.via_at_end }
  wished = Route { ..route, wishes }

  // A train can be missed at the destination, on the way to the via.
  if wished.goes_nowhere() { fail Problem.already_there }
  wished
}

// While the server asks which train was missed, it keeps the last arrival time that was given.
fn Screen.after_missed(self, timetable: Timetable, said: Miss) -> Screen {
  miss = if self is :results(_, :which_missed(_, clock)) { said.or_at(clock) } else { said }
  after_miss(timetable, @listed(), @open_journey(), miss)
}

fn after_miss(timetable: Timetable, results: Results, journey: Journey, miss: Miss) -> Screen {
  claim if succeeds { answers_miss(timetable, results, journey, miss, result) }
  claim if fails problem { refuses_miss(timetable, results, journey, miss, problem) }

  // The server never guesses at which of several changes the traveler is stranded.
  claim if succeeds and miss.train is none and result is :results(found, :list) {
    every index, leg in journey.legs {
      is_change = index > 0 or results.query.route.approach is :new_plan(_)
      if is_change { found.query.route.origin == leg.from.station() }
    }
  }

  // With no number, the caller means a direct journey's train, or the only change. Boarding a new
  // plan's first train counts as one here, even if they came by no train.
  trains = journey.legs.size
  changes = if results.query.route.approach is :new_plan(_) { trains } else { trains - 1 }
  if miss.train is none and changes > 1 {
    return :results(results, :which_missed(journey, miss.clock))
  }

  missed = index_of(miss.train else trains, trains)
  query = replan.query_after_miss(timetable, results.query.route, journey, missed, miss.clock)
  :results(first_page(timetable, query, :leave_from(query.not_before)), :list)
}

fn Screen.after_return(self, timetable: Timetable, clock: ClockTime?) -> Screen {
  :results(search_back(timetable, @listed().query.route, @open_journey(), clock), :list)
}

fn search_back(timetable: Timetable, route: Route, journey: Journey, clock: ClockTime?) -> Results {
  claim if succeeds { answers_way_back(timetable, route, journey, clock, result) }
  claim if fails problem { refuses_way_back(timetable, route, journey, clock, problem) }

  query = way_back.query_after(route, journey)

  // A search can begin as a round trip, and lose its via in a new plan.
  if query.route.goes_nowhere() { fail Problem.same_station }

  first_page(timetable, query, way_back.anchor_after(journey, clock))
}
