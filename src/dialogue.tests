import random
import ./model { Outline, Railway, Start, day_zero, outline }

fn this_and_later_pages(built: Timetable, results: Results) -> List<Outline> {
  next = results.later(built) else return results.page.map(outline)
  results.page.map(outline) + this_and_later_pages(built, next)
}

test "after any run of misses, a new plan lists just the model's journeys" (seed: u64) {
  railway = Railway.draw(seed)
  built = railway.timetable()
  var rng = random.new(~seed)
  for destination in 1..model.station_count {
    if railway.journeys(0, destination).is_empty() { continue }
    var results = search(built, Route { origin: 0, destination }, "now", day_zero())
    var start = Start {}
    for _ in 0..4 {
      journey = copy results.page[rng.below(min(results.page.size, 2))]
      missed = rng.below(journey.legs.size)
      gone = journey.legs[missed].departure() - day_zero()
      gives_time = rng.below(3) > 0
      start.time = if gives_time { gone - 4 + rng.below(16) } else { gone }
      if missed > 0 { start.hall = journey.legs[missed - 1].to.platform.hall }

      expected = railway.best_journeys(journey.legs[missed].from.station(), destination, start)
        .filter(one => one.departure > gone)
      clock: ClockTime? = if gives_time { start.time.floor_mod(1440) } else { none }
      next = after_miss(built, results, journey, Miss { train: missed + 1, clock }) catch problem {
        expect problem == :no_connection and expected.is_empty()
        break
      }

      :results(found, :list) = next else panic("no new plan")
      expect this_and_later_pages(built, found) == expected
      expect found.earlier(built) is none
      results = found
    }
  }
}
