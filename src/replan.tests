import ./fixtures { at, shown_clock }
import ./journey { Arrival }
import ./model { Railway, Service, day_zero, outline, stop }
import ./results { Results }
import ./search
import ./timetable { Station, Timetable }

// The traveler is due at 00:10 in hall 0, and misses the 00:15. More trains leave `hall` every
// minute. A change takes 5 minutes, or 8 between halls.
fn junction(hall: Int) -> Timetable {
  Railway {
    stations: List.filled(3, Station { name: "", change: 5, walk: 3 }),
    services: [
      Service { stops: [stop(0, 0), stop(1, 10)], starts: [0] },
      Service { stops: [stop(1, 0), stop(2, 10)], starts: [15] },
      Service {
        stops: [stop(1, 0, hall), stop(2, 10)],
        starts: List.filled_by(60, minute => minute),
      },
    ],
  }.timetable()
}

fn replanned(hall: Int, clock: ClockTime?) -> Results? {
  route = Route { origin: 0, destination: 2 }
  planned = try search.earliest_arrival(junction(hall), route, day_zero())
  Results.find(
    junction(hall),
    query_after_miss(junction(hall), route, planned, 1, clock),
    :leave_from(0),
  )
}

fn first_offer(hall: Int, clock: ClockTime?) -> Int? {
  outline((try replanned(hall, clock)).page[0]).departure
}

test "the new plan allows the transfer time from the real arrival" {
  expect first_offer(hall: 0, clock: 12) == 17
  expect first_offer(hall: 1, clock: 12) == 20
}

test "without a time, the traveler arrives as the missed train leaves" {
  expect first_offer(hall: 0, clock: none) == 20
  expect first_offer(hall: 1, clock: none) == 23
}

test "the missed train isn't offered again, even to a traveler who was on time" {
  expect first_offer(hall: 0, clock: each(5, 10)) == 16
}

test "when the delay grows, the second plan still allows for the walk from the late train" {
  first = try replanned(hall: 1, clock: 20)
  query = query_after_miss(junction(1), first.query.route, first.page[0], missed: 0, clock: 30)
  second = try Results.find(junction(1), query, :leave_from(0))
  expect outline(second.page[0]).departure == 38
}

test "after missing the way back's first train, the walk from the outward train still counts" {
  outward = Arrival { hall: Hall { station: 1, index: 0 }, time: day_zero() + 10 }
  route = Route { origin: 1, destination: 2, approach: :way_back(outward) }
  planned = try search.earliest_arrival(junction(1), route, outward.time)
  expect outline(planned).departure == 15

  query = query_after_miss(junction(1), route, planned, missed: 0, clock: none)
  replanned = try Results.find(junction(1), query, :leave_from(0))
  expect outline(replanned.page[0]).departure == 18
}

test "a told time is on the day that makes sense" {
  expect told_instant(10, at("2027-01-08 23:55")) == at("2027-01-09 00:10")
  expect told_instant(23 * 60 + 58, at("2027-01-09 00:02")) == at("2027-01-08 23:58")
  expect told_instant(8 * 60, at("2027-01-08 19:00")) == at("2027-01-09 08:00")
}

test "in the hour that comes twice, a told time is the later one" {
  due = at("2027-10-31 02:50")
  expect told_instant(2 * 60 + 10, due) == due + 20
}

test "a delay of under 22 hours is read back exactly" (due_clock: ClockTime, delay: u16) {
  due = at("2027-01-08 00:00") + due_clock
  minutes = Int(delay) % (22 * 60)
  expect told_instant((due_clock + minutes) % 1440, due) == due + minutes
}

// Reads the clock minute by minute. A time in the hour that is skipped means an hour later.
fn next_showing(clock: ClockTime, from: Int) -> Int {
  spring = at("2027-03-28 03:00")
  var instant = from
  while shown_clock(instant) != clock {
    if spring <= instant < spring + 60 and shown_clock(instant) == clock + 60 { break }
    instant += 1
  }

  instant
}

test "a told time is the next that the clocks show, from 59 minutes early" (clock: ClockTime) {
  due = at(each("2027-01-08 00:10", "2027-03-28 04:00", "2027-07-08 23:50", "2027-10-31 04:00"))
  expect told_instant(clock, due) == next_showing(clock, due - 59)
}

test "a traveler can be 59 minutes early, and an hour early is 23 hours late" {
  due = at("2027-01-08 12:00")
  expect told_instant(11 * 60 + 1, due) == due - 59
  expect told_instant(11 * 60, due) == due + 23 * 60
}

test "a delay of under an hour is read back exactly, even while the clocks change" {
  night = at(each("2027-03-28 00:30", "2027-10-31 00:30"))
  for due in night..night + 240 {
    for delay in [0, 1, 30, 59] {
      expect told_instant(shown_clock(due + delay), due) == due + delay
    }
  }
}

test "an arrival up to 12 hours after the train left is read back exactly, after any wait" (
  wait: u16,
  delay: u16,
  is_new_plan: Bool,
) {
  var route = Route { origin: 0, destination: 2 }
  planned = try search.earliest_arrival(junction(0), route, day_zero())
  var train = planned.legs[1]
  train.run.start += wait

  var journey = Journey { legs: [planned.legs[0], train] }
  if is_new_plan {
    off = planned.legs[0].alighting()
    route = Route {
      origin: 1,
      destination: 2,
      approach: :new_plan(NewPlan {
        arrival: off.time,
        came_by: :late_train(off.hall),
        began_at: 0,
      }),
    }

    journey = Journey { legs: [train] }
  }

  for late in [0, Int(delay) % 720, 720] {
    arrival = train.departure() + late
    query =
      query_after_miss(junction(0), route, journey, journey.legs.size - 1, shown_clock(arrival))
    expect query.route.approach is :new_plan(plan) and plan.arrival == arrival
  }
}
