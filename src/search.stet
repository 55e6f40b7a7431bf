// Finds the journey that arrives first.
//
// The search is breadth-first: it tries all journeys of one train, then of two, and so on. It keeps
// a journey only if that reaches a hall sooner than any before it. Comparing whole stations would
// be wrong, since a later arrival in the right hall can catch a train that an earlier one misses.
import ./journey { Arrival, Journey, Leg, Route }
import ./timetable { Hall, StationId, Timetable }

// Where a traveler is, the earliest that they may leave, and the train that brought them, if any.
data Position { station: StationId, start: Int, after: Arrival? }

fn position_after(leg: Leg) -> Position {
  Position { station: leg.to.station(), start: leg.arrival(), after: leg.alighting() }
}

// Returns when the traveler can first board a train in `hall`.
fn Position.ready_at(self, timetable: Timetable, hall: Hall) -> Int {
  off = @after else return @start
  max(@start, off.time + timetable.stations[@station].transfer_time(off.hall, hall))
}

// Returns the rides on each line's next train, to each of its later stops.
fn onward_legs(timetable: Timetable, position: Position) -> List<Leg> {
  var legs = List<Leg>()
  for index, line in timetable.lines {
    for from in line.stops {
      if from.station() != position.station { continue }
      run = line.next_run(position.ready_at(timetable, from.platform.hall) - from.departs)
        else continue
      for to in line.stops {
        if from.departs < to.arrives { legs.push(Leg { line: index, run, from, to }) }
      }
    }
  }

  legs
}

type Reached { journeys: List<Journey> = [], earliest: Map<Hall, Int> = Map() }

// Continues the legs in `so_far` by each of `onward`, and keeps the journeys that are an
// improvement.
fn Reached.extend(edit self, so_far: [Leg], onward: [Leg]) {
  for leg in onward {
    hall = leg.to.platform.hall
    if @earliest.get(hall) is some(arrival) and arrival <= leg.arrival() { continue }
    @earliest[hall] = leg.arrival()
    @journeys.push(Journey { legs: so_far + [leg] })
  }
}

// Of the journeys that leave at `start` or later and arrive first, returns one with the fewest
// changes.
pub fn earliest_arrival(timetable: Timetable, route: Route, start: Int) -> Journey? {
  var reached = Reached {}, next = 0
  reached.extend([], onward_legs(timetable, Position {
    station: route.origin,
    start,
    after: route.after,
  }))

  while next < reached.journeys.size {
    journey = reached.journeys[next]
    reached.extend(journey.legs, onward_legs(timetable, position_after(journey.last_leg())))
    next += 1
  }

  reached.journeys
    .filter(journey => journey.destination() == route.destination)
    .min_by(journey => journey.arrival())
}
