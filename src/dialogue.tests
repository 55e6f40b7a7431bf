// Compares runs of misses and returns with the slow model, on random railways.
import random
import ./fixtures { all_pages }
import ./journey { Leg }
import ./model { Outline, Railway, Start, day_zero, outline }

// The stations where the train stops after the traveler has boarded, until they get off.
fn stations_on(railway: Railway, leg: Leg) -> List<StationId> {
  stops = railway.services[leg.line].stops
  from = stops.find(leg.from) else panic("not a stop")
  to = stops.find(leg.to) else panic("not a stop")
  stops[from + 1..to + 1].map(stop => stop.station())
}

// `results` is what the program lists. The fields below it follow the traveler for the model.
data Traveler {
  railway: read Railway,
  built: read Timetable,
  results: Results,
  home: StationId = 0,
  destination: StationId,
  wishes: Wishes,
  start: Start = Start {},
}

// Expects `found` to be the first page of just these journeys, and goes on from there.
fn Traveler.expect_list(edit self, found: Results, expected: [Outline]) {
  pages = all_pages(found, page => page.later(@built))
  expect pages.flat_map(results => results.page.map(outline)) == expected
  expect found.earlier(@built) is none
  expect found.query.route.wishes == @wishes
  @results = found
}

// Misses any of the journey's trains. Returns false if there's rightly no new plan.
fn Traveler.miss(edit self, journey: Journey, edit rng: random.Rng) -> Bool {
  missed = rng.below(journey.legs.size)
  gone = journey.legs[missed].departure() - day_zero()
  gives_time = rng.below(3) > 0
  @start.time = if gives_time { gone - 4 + rng.below(16) } else { gone }
  if missed > 0 {
    @start = Start { time: @start.time, hall: journey.legs[missed - 1].to.platform.hall }
  }

  passed = journey.legs[..missed].flat_map(leg => stations_on(@railway, leg))
  if @wishes.via is some(via) and passed.has(via) { @wishes.via = none }

  stranded_at = journey.legs[missed].from.station()
  expected = @railway.best_journeys(stranded_at, @destination, @start, @wishes)
    .filter(one => one.departure > gone)
  clock: ClockTime? = if gives_time { @start.time.floor_mod(1440) } else { none }
  next = after_miss(@built, @results, journey, Miss { train: missed + 1, clock }) catch problem {
    expect problem == :no_connection(@wishes) and expected.is_empty()
    return false
  }

  :results(found, :list) = next else panic("no new plan")
  @expect_list(found, expected)
  true
}

// Asks for the journey's way back. Returns false if there's rightly none.
fn Traveler.turn_around(edit self, journey: Journey) -> Bool {
  swap(edit @home, edit @destination)
  if @wishes.via == @destination { @wishes.via = none }
  @start = Start { outward: (journey.last_leg().to.platform.hall, outline(journey).arrival) }

  expected = @railway.best_journeys(@home, @destination, @start, @wishes)
  found = search_back(@built, @results.query.route, journey, clock: none) catch problem {
    expect problem == :no_connection(@wishes) and expected.is_empty()
    return false
  }

  @expect_list(found, expected)
  true
}

type Move = miss | turn_around

// For each destination, searches and then makes four of these moves, drawn at random.
fn check_moves(seed: u64, wishes: Wishes, moves: [Move]) {
  railway = Railway.draw(seed)
  built = railway.timetable()
  var rng = random.new(~seed)
  for destination in 1..model.station_count {
    if railway.journeys(0, destination, wishes: wishes).is_empty() { continue }
    results = search(built, Route { origin: 0, destination, wishes }, "now", day_zero())
    var traveler = Traveler { railway, built, results, destination, wishes }
    for _ in 0..4 {
      journey = copy traveler.results.page[rng.below(min(traveler.results.page.size, 2))]
      has_list = match moves[rng.below(moves.size)] {
        :miss => traveler.miss(journey, edit rng)
        :turn_around => traveler.turn_around(journey)
      }

      if not has_list { break }
    }
  }
}

test "after any run of misses, a new plan lists just the model's journeys" (seed: u64) {
  check_moves(seed, Wishes {}, [:miss])
}

test "with wishes too, a new plan lists just the model's journeys" (seed: u64, wishes_seed: u64) {
  var rng = random.new(wishes_seed)
  check_moves(seed, model.draw_wishes(edit rng), [:miss])
}

test "in any run of misses and returns, each list has just the model's journeys" (
  seed: u64,
  wishes_seed: u64,
) {
  var rng = random.new(wishes_seed)
  check_moves(seed, each(Wishes {}, model.draw_wishes(edit rng)), [:turn_around, :miss])
}
