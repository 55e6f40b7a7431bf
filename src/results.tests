import random
import ./fixtures { all_pages, at }
import ./journey { Approach, Arrival }
import ./model { Railway, Service, Start, day_zero, outline, stop }
import ./plan
import ./timetable { Hall }
import ./wishes { Wishes }

fn check_paging(railway: Railway, wishes: Wishes, start: Start = Start {}) {
  built = railway.timetable()
  approach: Approach = match start.outward {
    some((hall, time)) => :way_back(Arrival { hall, time: day_zero() + time })
    none => :fresh_start
  }

  for (destination, floor) in [(1, 0), (2, 0), (3, 0), (4, 1435)] {
    query = Query {
      route: Route { origin: 0, destination, approach, wishes },
      not_before: day_zero() + floor,
    }

    forward = all_pages(Results.find(built, query, :leave_from(0)), page => page.later(built))
    backward = all_pages(
      Results.find(built, query, :arrive_by(day_zero() + 9999)),
      page => page.earlier(built),
    )

    listed = forward.flat_map(results => results.page)
    expect listed.map(outline)
      == railway.best_journeys(0, destination, start, wishes).filter(one => one.departure >= floor)
    expect backward.reversed().flat_map(results => results.page) == listed
    for index in 1..forward.size { expect forward[index].earlier(built) == forward[index - 1] }
    for index in 1..backward.size { expect backward[index].later(built) == backward[index - 1] }
  }
}

test "paging either way lists exactly the model's best journeys" (seed: u64) {
  check_paging(Railway.draw(seed), Wishes {})
}

test "with wishes too, paging lists exactly the model's best journeys" (seed: u64) {
  var rng = random.new(~seed)
  check_paging(Railway.draw(seed), model.draw_wishes(edit rng))
}

test "after an outward journey too, paging lists exactly the model's best journeys" (seed: u64) {
  var rng = random.new(~seed)
  start = Start { outward: (Hall { station: 0, index: rng.below(2) }, 1415 + rng.below(40)) }
  check_paging(Railway.draw(seed), model.draw_wishes(edit rng), start)
}

test "an anchor includes a journey at that very minute" {
  service = Service { stops: [stop(0, 0), stop(1, 10)], starts: [1, 2, 3, 4, 5, 6, 7] }
  built = Railway { ..Railway.draw(0), services: [service] }.timetable()
  query = Query { route: Route { origin: 0, destination: 1 }, not_before: 0 }

  leaving = try Results.find(built, query, :leave_from(day_zero() + 3))
  arriving = try Results.find(built, query, :arrive_by(day_zero() + 13))
  expect leaving.page.map(one => outline(one).departure) == [3, 4, 5, 6]
  expect arriving.page.map(one => outline(one).departure) == [1, 2, 3]
}

test "a page comes back across midnight, a holiday and both changes of the clocks" {
  swiss = plan.swiss()
  start = at(each("2026-12-24 21:00", "2027-03-27 21:00", "2027-10-30 21:00"))
  for origin in 0..swiss.stations.size {
    query = Query {
      route: Route { origin, destination: (origin + 21) % swiss.stations.size },
      not_before: 0,
    }

    results = try Results.find(swiss, query, :leave_from(start))
    expect (try results.later(swiss)).earlier(swiss) == results
    expect (try results.earlier(swiss)).later(swiss) == results
  }
}
