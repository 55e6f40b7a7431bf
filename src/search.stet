// Finds the journey that arrives first.
//
// The search is breadth-first: it tries all journeys of one train, then of two, and so on. It keeps
// a journey only if that reaches a hall sooner than any before it. Comparing whole stations would
// be wrong, since a later arrival in the right hall can catch a train that an earlier one misses.
// A journey is only dropped for one with no more trains, so a limit on changes hides nothing. Those
// that have yet to go through the via are compared apart from the rest, so a journey may double
// back.
import ./calendar { Run }
import ./journey {
  Arrival, Journey, Leg, Route, allows_change, calls_at, can_take, is_scheduled, meets_via,
  sets_out,
}
import ./timetable { Hall, StationId, Stop, Timetable }
import ./wishes { Margin }

// Where a traveler is, the earliest that they may leave, and the train that brought them, if any.
data Position { station: StationId, start: Int, alighting: Arrival?, margin: Margin }
  where if alighting is some(off) { off.hall.station == station } else { true }

fn position_after(route: Route, leg: Leg) -> Position {
  Position {
    station: leg.to.station(),
    start: leg.arrival(),
    alighting: leg.alighting(),
    margin: route.wishes.margin,
  }
}

// Returns when the traveler can first board a train in `hall`.
fn Position.ready_at(self, timetable: Timetable, hall: Hall) -> Int {
  off = @alighting else return @start
  max(@start, off.time + timetable.stations[@station].transfer_time(off.hall, hall) + @margin)
}

spec fn can_board(timetable: Timetable, position: Position, leg: Leg) -> Bool {
  is_scheduled(timetable, leg)
    and leg.from.station() == position.station
    and leg.departure() >= position.start
    and (if position.alighting is some(off) { allows_change(timetable, off, leg, position.margin) })
}

spec fn has_as_good(legs: [Leg], other: Leg) -> Bool {
  any leg in legs {
    leg == Leg { ..other, run: leg.run } and leg.arrival() <= other.arrival()
  }
}

// Returns the rides on each line's next train, to each of its later stops.
fn onward_legs(timetable: Timetable, position: Position) -> List<Leg> {
  claim every leg in result { can_board(timetable, position, leg) }
  claim every other: Leg {
    if can_board(timetable, position, other) { has_as_good(result, other) }
  }

  var legs = List<Leg>()
  for index, line in timetable.lines {
    // The lines before this one have nothing more to offer.
    invariant every other: Leg {
      if can_board(timetable, position, other) and other.line < index { has_as_good(legs, other) }
    }

    for at, from in line.stops {
      invariant every other: Leg {
        is_done = other.line < index or (other.line == index and line.stops[..at].has(other.from))
        if is_done and can_board(timetable, position, other) { has_as_good(legs, other) }
      }

      if from.station() != position.station { continue }
      run = line.next_run(position.ready_at(timetable, from.platform.hall) - from.departs)
        else continue
      legs.append(rides_from(index, line.stops, run, from))
    }
  }

  legs
}

fn rides_from(line: Size, stops: [Stop], run: Run, from: Stop) -> List<Leg> {
  claim every leg in result {
    leg == Leg { line, run, from, to: leg.to }
      and stops.has(leg.to)
      and from.departs < leg.to.arrives
  }

  claim every to in stops {
    if from.departs < to.arrives { result.has(Leg { line, run, from, to }) }
  }

  stops.filter(to => from.departs < to.arrives).map(to => Leg { line, run, from, to })
}

// The via that is still ahead after this ride, if any.
spec fn via_after(timetable: Timetable, ahead: StationId?, leg: Leg) -> StationId? {
  if calls_at(timetable, leg, try ahead) { none } else { ahead }
}

// A journey so far, and the via that it has yet to go through, if any.
data Way { journey: Journey, via: StationId? }

type Reached { ways: List<Way> = [], earliest: Map<(Hall, StationId?), Int> = Map() }
  claim every (hall, via), time in @earliest {
    any way in @ways {
      way.via == via and way.journey.last_leg().alighting() == Arrival { hall, time }
    }
  }

// Some journey with the same via ahead reaches the hall where `leg` ends, no later than it does.
fn Reached.covers(self, leg: Leg, via: StationId?) -> Bool {
  @earliest.get((leg.to.platform.hall, via)) is some(time) and time <= leg.arrival()
}

// As `covers`, and that journey has at most this many trains.
spec fn keeps_pace(ways: [Way], leg: Leg, via: StationId?, trains: Int) -> Bool {
  any way in ways {
    way.via == via
      and way.journey.last_leg().to.platform.hall == leg.to.platform.hall
      and way.journey.arrival() <= leg.arrival()
      and way.journey.legs.size <= trains
  }
}

// Continues the legs in `so_far` by each of `onward`, and keeps the journeys that are an
// improvement. `ahead` is the via that `so_far` has yet to go through.
fn Reached.extend(
  edit self,
  timetable: Timetable,
  so_far: [Leg],
  ahead: StationId?,
  onward: [Leg],
) {
  proved require every way in @ways { way.journey.legs.size <= so_far.size + 1 }
  claim every leg in onward {
    keeps_pace(@ways, leg, via_after(timetable, ahead, leg), so_far.size + 1)
  }

  claim every leg: Leg, via: StationId?, trains: Int {
    if keeps_pace(old @ways, leg, via, trains) { keeps_pace(@ways, leg, via, trains) }
  }

  claim @ways.size >= old @ways.size
  claim every i in 0..old @ways.size { @ways[i] == (old @ways)[i] }
  claim every i in old @ways.size..@ways.size {
    any leg in onward {
      @ways[i].journey.legs == so_far + [leg] and @ways[i].via == via_after(timetable, ahead, leg)
    }
  }

  for at, leg in onward {
    // Each ride so far was kept, or dropped for a journey that is as early and has no more trains.
    invariant every other in onward[..at] {
      keeps_pace(@ways, other, via_after(timetable, ahead, other), so_far.size + 1)
    }

    via = if ahead is some(station) and leg.reaches(timetable, station) { none } else { ahead }
    if @covers(leg, via) { continue }
    @ways.push(Way { journey: Journey { legs: so_far + [leg] }, via })
    @earliest[(leg.to.platform.hall, via)] = leg.arrival()
  }
}

fn position_at_origin(route: Route, start: Int) -> Position {
  Position {
    station: route.origin,
    start: if route.approach is :new_plan(plan) { max(start, plan.arrival) } else { start },
    alighting: route.approach.alighting(),
    margin: route.wishes.margin,
  }
}

fn may_change_after(route: Route, journey: Journey) -> Bool {
  limit = route.wishes.changes else return true
  journey.legs.size <= limit
}

// Any ride from there is matched by a journey of at most this many trains.
spec fn has_explored(
  timetable: Timetable,
  ways: [Way],
  position: Position,
  ahead: StationId?,
  trains: Int,
) -> Bool {
  every leg: Leg {
    if can_board(timetable, position, leg) {
      keeps_pace(ways, leg, via_after(timetable, ahead, leg), trains)
    }
  }
}

spec fn has_continued(timetable: Timetable, route: Route, ways: [Way], way: Way) -> Bool {
  end = position_after(route, way.journey.last_leg())
  not may_change_after(route, way.journey)
    or has_explored(timetable, ways, end, way.via, way.journey.legs.size + 1)
}

// No further train improves on what has been reached.
spec fn is_settled(timetable: Timetable, route: Route, start: Int, reached: Reached) -> Bool {
  has_explored(timetable, reached.ways, position_at_origin(route, start), route.wishes.via, 1)
    and every way in reached.ways { has_continued(timetable, route, reached.ways, way) }
}

spec fn via_ahead(timetable: Timetable, route: Route, legs: [Leg]) -> StationId? {
  if meets_via(timetable, route, legs) { none } else { route.wishes.via }
}

fn explore(timetable: Timetable, route: Route, start: Int) -> Reached {
  claim every way in result.ways { sets_out(timetable, route, start, way.journey) }
  claim every way in result.ways { way.via == via_ahead(timetable, route, way.journey.legs) }
  claim is_settled(timetable, route, start, result)

  origin = position_at_origin(route, start)
  var reached = Reached {}, next: Size = 0
  reached.extend(timetable, [], route.wishes.via, onward_legs(timetable, origin))
  while next < reached.ways.size {
    // The journeys are in order of their number of trains.
    invariant every j in 0..reached.ways.size {
      every i in 0..j {
        reached.ways[i].journey.legs.size <= reached.ways[j].journey.legs.size
      }
    }

    // None has more trains than those that are about to be added.
    invariant if next < reached.ways.size {
      every way in reached.ways {
        way.journey.legs.size <= reached.ways[next].journey.legs.size + 1
      }
    }

    // The origin has been explored, and so has the end of each journey before `next`.
    invariant has_explored(timetable, reached.ways, origin, route.wishes.via, 1)
    invariant every i in 0..next {
      has_continued(timetable, route, reached.ways, reached.ways[i])
    }

    Way { journey, via } = reached.ways[next]
    if may_change_after(route, journey) {
      onward = onward_legs(timetable, position_after(route, journey.last_leg()))
      reached.extend(timetable, journey.legs, via, onward)
    }

    next += 1
  }

  reached
}

// A settled search keeps up with any journey, leg by leg.
proof fn keeps_up(
  timetable: Timetable,
  route: Route,
  start: Int,
  reached: Reached,
  other: Journey,
  index: Int,
) {
  require is_settled(timetable, route, start, reached)
  require sets_out(timetable, route, start, other), 0 <= index < other.legs.size
  claim keeps_pace(
    reached.ways,
    other.legs[index],
    via_ahead(timetable, route, other.legs[..index + 1]),
    index + 1,
  )

  if index > 0 { keeps_up(timetable, route, start, reached, other, index - 1) }
}

// Of the journeys that leave at `start` or later and arrive first, returns one with the fewest
// changes.
pub fn earliest_arrival(timetable: Timetable, route: Route, start: Int) -> Journey? {
  // Its trains run, and every change allows the station's transfer time.
  claim if result is some(found) { can_take(timetable, route, start, found) }

  // If the traveler can get there at all, a journey is found, and none arrives sooner.
  claim every other: Journey {
    if can_take(timetable, route, start, other) {
      result is some(found) and found.arrival() <= other.arrival()
    }
  }

  reached = explore(timetable, route, start)
  arriving =
    reached.ways.filter(way => way.via is none and way.journey.destination() == route.destination)
  prove every other: Journey {
    if can_take(timetable, route, start, other) {
      any found in arriving { found.journey.arrival() <= other.arrival() }
    }
  } by {
    keeps_up(timetable, route, start, reached, other, other.legs.size - 1)
  }

  arriving.min_by(way => way.journey.arrival())?.journey
}
