// The course of an inquiry: its stages, and where each request leads. The parts carry out one kind
// of request each. Nothing here knows which language the caller reads.
part dialogue/stations, dialogue/searches, dialogue/wishes, dialogue/misses, dialogue/returns
part dialogue/meaning

import ./command { Miss, Request, Wish }
import ./journey { Journey, Route }
import ./results { Anchor, Results }
import ./swiss_time { ClockTime, Instant }
import ./timetable { StationId, Timetable }
import ./wishes { Wishes }

// Where an inquiry stands. While there are `choices`, the server asks which of them was meant, and
// the screen waits behind that question. That's the same for an origin, a destination and a via.
pub data Stage { screen: Screen, choices: List<StationId> = [] }

// `station` asks for the origin, or for the destination once the origin is known.
pub type Screen = station(origin: StationId?, wishes: Wishes) | time(Route) | results(Results, View)

pub type View = list | details(Journey) | which_missed(Journey, ClockTime?)

pub type Problem =
  | unknown_station
  | same_station
  | no_such_number
  | unknown_time
  | outside_timetable
  | after_timetable(Wishes)
  | no_connection(Wishes)
  | no_earlier
  | no_later
  | no_results_yet
  | no_open_journey
  | unknown_command
  | no_stations_yet
  | bad_wish
  | via_at_end
  | already_there

pub fn Stage.first() -> Stage { Stage { screen: :station(none, Wishes {}) } }

pub fn Stage.asks_which_station(self) -> Bool { not @choices.is_empty() }

// The wishes in force.
pub fn Screen.wishes(self) -> Wishes {
  match self {
    :station(_, wishes) => wishes
    :time(route) => route.wishes
    :results(results, _) => results.query.route.wishes
  }
}

pub spec fn Stage.is_sound(self, timetable: Timetable) -> Bool {
  match @screen {
    :station(..) | :time(_) => true
    :results(results, :list) => results.is_sound(timetable)
    :results(results, :details(journey) | :which_missed(journey, _)) =>
      results.is_sound(timetable) and results.page.has(journey)
  }
}

// Fails with a Problem if the request can't be met, and the caller then stays where they are.
pub fn Stage.after(self, timetable: Timetable, request: Request, now: Instant) -> Stage {
  claim if succeeds and @is_sound(timetable) { result.is_sound(timetable) }

  // The caller gets what they asked for, or else a true reason why they can't.
  claim if succeeds and @is_sound(timetable) { is_answer(timetable, self, request, now, result) }
  claim if @is_sound(timetable) and fails problem {
    is_reason(timetable, self, request, now, problem)
  }

  // Nobody is sent from, to or through a station that they neither named in full nor were offered.
  claim if succeeds { guesses_no_station(timetable, self, request, result.screen) }

  // A caller with a pram never loses their limit or their margin without saying so.
  claim if succeeds {
    keeps_limit_and_margin(@screen.wishes(), request, result.screen.wishes())
  }

  // A new list keeps where the search began, and the arrival that the way back has to wait for.
  claim if succeeds { keeps_way_back(@screen, request, result.screen) }

  // Only an answer or `back` is meant for the question which station was meant. Any other request
  // drops it, and is for the screen behind it.
  next: Screen = match request {
    :answer(text) => return @answered(timetable, text, now)
    :wish(wish) => return @screen.after_wish(timetable, wish)
    :restart => ask_station(origin: none, wishes: @screen.wishes())
    :back => if @asks_which_station() { @screen } else { @screen.previous() }
    :details(number) => :results(@screen.listed(), details_of(@screen.listed(), number))
    :earlier => :results(@screen.listed().earlier(timetable) else fail Problem.no_earlier, :list)
    :later => :results(@screen.listed().later(timetable) else fail Problem.no_later, :list)
    :missed(miss) => @screen.after_missed(timetable, miss)
    :way_back(clock) => @screen.after_return(timetable, clock)
    :bad_wish if @screen is :station(..) => fail Problem.no_stations_yet
    :bad_wish => fail Problem.bad_wish
    :bad_way_back => {
      _ = @screen.open_journey()  // Coming too soon is the first reason to refuse it.
      fail Problem.unknown_time
    }
  }

  Stage { screen: next }
}

fn Stage.answered(self, timetable: Timetable, text: Str, now: Instant) -> Stage {
  next: Screen = match (@screen, @asks_which_station()) {
    (:station(..), _) | (_, true) if text.is_empty() => return self
    (:station(..), _) | (_, true) => return @screen.after_station(timetable, @choices, text)
    (:time(route), false) => :results(search(timetable, route, text, now), :list)
    (:results(_, :which_missed(..)), false) => {
      miss = command.parse_miss(text.words().list()) else fail Problem.unknown_command
      @screen.after_missed(timetable, miss)
    }
    (:results(results, view), false) => :results(results, view.answered(results, text))
  }

  Stage { screen: next }
}

fn Screen.listed(self) -> read Results {
  :results(results, _) = self else fail Problem.no_results_yet
  results
}

fn Screen.open_journey(self) -> read Journey {
  match self {
    :station(..) | :time(_) => fail Problem.no_results_yet
    :results(_, :list) => fail Problem.no_open_journey
    :results(_, :details(journey) | :which_missed(journey, _)) => journey
  }
}

fn Screen.previous(self) -> Screen {
  match self {
    :station(_, wishes) => ask_station(none, wishes)
    :time(route) => ask_station(route.origin, route.wishes)
    :results(results, :list) => {
      Route { origin, destination, wishes, .. } = results.query.route
      :time(Route { origin, destination, wishes })
    }
    :results(results, :details(_)) => :results(results, :list)
    :results(results, :which_missed(journey, _)) => :results(results, :details(journey))
  }
}

fn View.answered(self, results: Results, text: Str) -> View {
  if text.is_empty() { return self }
  details_of(results, text.to_int() else fail Problem.unknown_command)
}

fn details_of(results: Results, number: Int) -> View {
  :details(results.page[index_of(number, results.page.size)])
}

// Callers count from 1.
fn index_of(number: Int, count: Size) -> Size {
  if not 1 <= number <= count { fail Problem.no_such_number }
  number - 1
}
