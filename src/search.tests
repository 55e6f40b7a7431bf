import ./fixtures { at, date }
import ./model { Outline, Railway, Service, day_zero, outline, stop }
import ./plan
import ./timetable { Station }
import ./wishes { Wishes }

// Searches from station 0 to station 2. A change takes 5 minutes, or 8 between halls.
fn first_outline(services: [Service], wishes: Wishes = Wishes {}) -> Outline? {
  railway = Railway { stations: List.filled(3, Station { name: "", change: 5, walk: 3 }), services }
  earliest_arrival(railway.timetable(), Route { origin: 0, destination: 2, wishes }, day_zero())
    .map(outline)
}

test "a change may take exactly the required time, but not a minute less" {
  (hall, needed) = each((0, 5), (1, 8))
  feeder = Service { stops: [stop(0, 0), stop(1, 10)], starts: [0] }
  onward = Service { stops: [stop(1, 0, hall), stop(2, 10)], starts: [9 + needed, 10 + needed] }
  expect first_outline([feeder, onward])?.arrival == 20 + needed
}

test "a margin comes on top of the transfer time and the walk" {
  (hall, needed) = each((0, 9), (1, 12))
  feeder = Service { stops: [stop(0, 0), stop(1, 10)], starts: [0] }
  onward = Service { stops: [stop(1, 0, hall), stop(2, 10)], starts: [9 + needed, 10 + needed] }
  expect first_outline([feeder, onward], Wishes { margin: 4 })?.arrival == 20 + needed
}

test "a margin doesn't apply to the first train, or to staying aboard" {
  through = Service { stops: [stop(0, 0), stop(1, 10), stop(2, 20)], starts: [0] }
  expect first_outline([through], Wishes { margin: 60 })?.arrival == 20
}

test "a limit on changes brings out a slower journey" {
  feeder = Service { stops: [stop(0, 0), stop(1, 10)], starts: [1] }
  onward = Service { stops: [stop(1, 0), stop(2, 10)], starts: [20] }
  slow = Service { stops: [stop(0, 0), stop(2, 60)], starts: [0] }
  expect first_outline([feeder, onward, slow], Wishes { changes: 1 })?.arrival == 30
  expect first_outline([feeder, onward, slow], Wishes { changes: 0 })?.arrival == 60
  expect first_outline([feeder, onward], Wishes { changes: 0 }) is none
}

test "a via counts only if the train stops there while the traveler is aboard" {
  (stations, arrival): ([Int; 3], Int?) =
    each(([0, 1, 2], some(20)), ([1, 0, 2], none), ([0, 2, 1], none))
  line = Service { stops: List.filled_by(3, i => stop(stations[i], 10 * i)), starts: [0] }
  expect first_outline([line], Wishes { via: 1 })?.arrival == arrival
}

test "a journey may double back through its origin or its destination" {
  (out, back): (List<Stop>, List<Stop>) = each(
    ([stop(0, 0), stop(1, 10)], [stop(1, 0), stop(0, 5), stop(2, 10)]),
    ([stop(0, 0), stop(2, 5), stop(1, 10)], [stop(1, 0), stop(2, 10)]),
  )
  services = [Service { stops: out, starts: [0] }, Service { stops: back, starts: [15] }]
  expect first_outline(services, Wishes { via: 1 })
    == Outline { departure: 0, arrival: 25, trains: 2 }
}

test "a later arrival in the right hall catches a train that an earlier one misses" {
  fast = Service { stops: [stop(0, 0), stop(1, 10)], starts: [1] }
  slow = Service { stops: [stop(0, 0), stop(1, 12, hall: 1)], starts: [0] }
  onward = Service { stops: [stop(1, 0, hall: 1), stop(2, 10)], starts: [17] }
  expect first_outline([fast, slow, onward]) == Outline { departure: 0, arrival: 27, trains: 2 }
  expect first_outline([fast, onward]) is none
}

test "the night train of Fridays and Saturdays calls at Bern on Saturdays and Sundays" {
  swiss = plan.swiss()
  route = Route {
    origin: try swiss.stations.find_where(station => station.name == "Bern"),
    destination: try swiss.stations.find_where(station => station.name == "Zürich HB"),
  }

  var started = List<Text>()
  for day in date("2027-01-07").through(date("2027-01-13")) {
    run = (try earliest_arrival(swiss, route, at("{day} 01:00"))).legs[0].run
    if run.number == 9001 { started.push("{run.day} for {day}") }
  }

  expect started == ["2027-01-08 for 2027-01-09", "2027-01-09 for 2027-01-10"]
}

test "the search agrees with the plain model" (seed: u64) {
  railway = Railway.draw(seed)
  built = railway.timetable()
  for destination in 1..model.station_count {
    all = railway.journeys(0, destination)
    for start in [0, 10, 1425, 1440, 1450, 2880, 4320, 5000] {
      found =
        earliest_arrival(built, Route { origin: 0, destination }, day_zero() + start).map(outline)
      expected =
        all.filter(one => one.departure >= start).map(one => (one.arrival, one.trains)).min()
      expect found.map(one => (one.arrival, one.trains)) == expected
      if found is some(one) { expect all.has(one) and one.departure >= start }
    }
  }
}
