import random
import ./fixtures { all_pages }
import ./journey { Leg }
import ./model { Outline, Railway, Start, day_zero, outline }

// The stations where the train stops after the traveler has boarded, until they get off.
fn stations_on(railway: Railway, leg: Leg) -> List<StationId> {
  stops = railway.services[leg.line].stops
  from = stops.find(leg.from) else panic("not a stop")
  to = stops.find(leg.to) else panic("not a stop")
  stops[from + 1..to + 1].map(stop => stop.station())
}

fn check_misses(seed: u64, first_wishes: Wishes, returns: Bool = false) {
  railway = Railway.draw(seed)
  built = railway.timetable()
  var rng = random.new(~seed)
  for first_destination in 1..model.station_count {
    var wishes = first_wishes, home = 0, destination = first_destination
    if railway.journeys(0, destination, wishes: wishes).is_empty() { continue }
    var results = search(built, Route { origin: 0, destination, wishes }, "now", day_zero())
    var start = Start {}
    for _ in 0..4 {
      journey = copy results.page[rng.below(min(results.page.size, 2))]
      if returns and rng.below(2) == 0 {
        swap(edit home, edit destination)
        if wishes.via == destination { wishes.via = none }
        arrival = outline(journey).arrival
        start = Start { outward: (journey.last_leg().to.platform.hall, arrival) }

        expected = railway.best_journeys(home, destination, start, wishes)
        results = search_back(built, results.query.route, journey, clock: none) catch problem {
          expect problem == :no_connection(wishes) and expected.is_empty()
          break
        }

        expect all_pages(results, page => page.later(built)).flat_map(one => one.page.map(outline))
          == expected
        expect results.earlier(built) is none
        expect results.query.route.wishes == wishes
        continue
      }

      missed = rng.below(journey.legs.size)
      gone = journey.legs[missed].departure() - day_zero()
      gives_time = rng.below(3) > 0
      start.time = if gives_time { gone - 4 + rng.below(16) } else { gone }
      if missed > 0 {
        start = Start { time: start.time, hall: journey.legs[missed - 1].to.platform.hall }
      }

      passed = journey.legs[..missed].flat_map(leg => stations_on(railway, leg))
      if wishes.via is some(via) and passed.has(via) { wishes.via = none }

      expected = railway.best_journeys(
        journey.legs[missed].from.station(),
        destination,
        start,
        wishes,
      ).filter(one => one.departure > gone)
      clock: ClockTime? = if gives_time { start.time.floor_mod(1440) } else { none }
      next = after_miss(built, results, journey, Miss { train: missed + 1, clock }) catch problem {
        expect problem == :no_connection(wishes) and expected.is_empty()
        break
      }

      :results(found, :list) = next else panic("no new plan")
      expect all_pages(found, page => page.later(built)).flat_map(one => one.page.map(outline))
        == expected
      expect found.earlier(built) is none
      expect found.query.route.wishes == wishes
      results = found
    }
  }
}

test "after any run of misses, a new plan lists just the model's journeys" (seed: u64) {
  check_misses(seed, Wishes {})
}

test "with wishes too, a new plan lists just the model's journeys" (seed: u64, wishes_seed: u64) {
  var rng = random.new(wishes_seed)
  check_misses(seed, model.draw_wishes(edit rng))
}

test "in any run of misses and returns, each list has just the model's journeys" (
  seed: u64,
  wishes_seed: u64,
) {
  var rng = random.new(wishes_seed)
  check_misses(seed, each(Wishes {}, model.draw_wishes(edit rng)), returns: true)
}
