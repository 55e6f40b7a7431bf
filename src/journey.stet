// Journeys, and what it means for one to be possible.
import ./calendar { Run }
import ./timetable { Hall, StationId, Stop, Timetable }
import ./wishes { Wishes }

// A ride on one train. `line` is a position in `Timetable.lines`.
pub data Leg { line: Size, run: Run, from: Stop, to: Stop }

pub fn Leg.departure(self) -> Int { @run.start + @from.departs }
pub fn Leg.arrival(self) -> Int { @run.start + @to.arrives }

// The traveler stays aboard at this stop of the leg's line.
pub fn Leg.rides_through(self, stop: Stop) -> Bool { @from.departs < stop.arrives < @to.arrives }

// The train brings the traveler to the station, or stops there while they're aboard.
pub spec fn calls_at(timetable: Timetable, leg: Leg, station: StationId) -> Bool {
  leg.to.station() == station
    or (leg.line < timetable.lines.size and any stop in timetable.lines[leg.line].stops {
      stop.station() == station and leg.from.departs < stop.arrives < leg.to.arrives
    })
}

pub fn Leg.reaches(self, timetable: Timetable, station: StationId) -> Bool {
  claim result == calls_at(timetable, self, station)

  @to.station() == station
    or timetable.lines[@line].stops.any(stop => stop.station() == station and @rides_through(stop))
}

// Getting off a train.
pub data Arrival { hall: Hall, time: Int }

pub fn Leg.alighting(self) -> Arrival { Arrival { hall: @to.platform.hall, time: @arrival() } }

pub data Journey { legs: List<Leg> } where legs.size > 0

pub fn Journey.last_leg(self) -> Leg { @legs[@legs.size - 1] }
pub fn Journey.origin(self) -> StationId { @legs[0].from.station() }
pub fn Journey.destination(self) -> StationId { @last_leg().to.station() }
pub fn Journey.departure(self) -> Int { @legs[0].departure() }
pub fn Journey.arrival(self) -> Int { @last_leg().arrival() }

// The train runs, and calls at both stops in this order.
pub spec fn is_scheduled(timetable: Timetable, leg: Leg) -> Bool {
  leg.line < timetable.lines.size
    and timetable.lines[leg.line].runs.has(leg.run)
    and timetable.lines[leg.line].stops.has(leg.from)
    and timetable.lines[leg.line].stops.has(leg.to)
    and leg.from.departs < leg.to.arrives
}

// The train leaves from the same station, at least its transfer time and `margin` after the
// arrival.
pub spec fn allows_change(timetable: Timetable, off: Arrival, onto: Leg, margin: Int) -> Bool {
  station = onto.from.station()
  off.hall.station == station
    and station < timetable.stations.size
    and onto.departure() - off.time
      >= timetable.stations[station].transfer_time(off.hall, onto.from.platform.hall) + margin
}

pub spec fn is_possible(timetable: Timetable, journey: Journey, margin: Int) -> Bool {
  (every i in 0..journey.legs.size { is_scheduled(timetable, journey.legs[i]) })
    and every i in 1..journey.legs.size {
      allows_change(timetable, journey.legs[i - 1].alighting(), journey.legs[i], margin)
    }
}

// How the traveler comes to be at a route's origin.
pub type Approach =
  | fresh_start                 // They chose the station, and need no time before the first train.
  | way_back(outward: Arrival)  // Their outward journey ends there, and they turn around.
  | new_plan(NewPlan)           // They missed a train there.

// `arrival` is when the traveler gets to the station where they missed the train. `began_at` is
// where the search began, before any train was missed.
pub data NewPlan { arrival: Int, came_by: Feeder, began_at: StationId }

// The train that brought the traveler to where they missed another.
pub type Feeder =
  | no_train                // They missed the first train of a fresh start.
  | late_train(Hall)        // They missed a change, and get off in this hall at the plan's arrival.
  | outward_train(Arrival)  // They missed the way back's first train, after this arrival.

// Where and when the traveler gets off a train at the origin, if one brings them there.
pub fn Approach.alighting(self) -> Arrival? {
  match self {
    :fresh_start => none
    :way_back(outward) => outward
    :new_plan(plan) => match plan.came_by {
      :no_train => none
      :late_train(hall) => Arrival { hall, time: plan.arrival }
      :outward_train(outward) => outward
    }
  }
}

// Where and when the outward journey ended, if the traveler has yet to turn around there.
pub spec fn Approach.outward(self) -> Arrival? {
  match self {
    :way_back(outward) | :new_plan(NewPlan { came_by: :outward_train(outward), .. }) => outward
    :fresh_start | :new_plan(_) => none
  }
}

// Where the traveler gets off a late train, if they missed a change.
pub spec fn Approach.late_hall(self) -> Hall? {
  if self is :new_plan(NewPlan { came_by: :late_train(hall), .. }) { hall } else { none }
}

pub data Route {
  origin: StationId,
  destination: StationId,
  approach: Approach = :fresh_start,
  wishes: Wishes = Wishes {},
} where if approach.alighting() is some(off) { off.hall.station == origin } else { true }

// Where the search began, before any train was missed.
pub fn Route.first_origin(self) -> StationId {
  if @approach is :new_plan(plan) { plan.began_at } else { @origin }
}

// A round trip needs a via.
pub fn Route.goes_nowhere(self) -> Bool { @origin == @destination and @wishes.via is none }

// A traveler who is at the route's origin from `start` on can make this journey, wherever it ends.
// Its changes are as few and as long as they wish. Boarding its first train from another takes as
// long as a change, but doesn't count for the limit.
pub spec fn sets_out(timetable: Timetable, route: Route, start: Int, journey: Journey) -> Bool {
  is_possible(timetable, journey, route.wishes.margin)
    and (if route.wishes.changes is some(limit) { journey.legs.size - 1 <= limit })
    and journey.origin() == route.origin
    and journey.departure() >= start
    and (if route.approach is :new_plan(plan) { journey.departure() >= plan.arrival })
    and (if route.approach.alighting() is some(off) {
      allows_change(timetable, off, journey.legs[0], route.wishes.margin)
    })
}

// These rides take the traveler to the via or through it, if there is one.
pub spec fn meets_via(timetable: Timetable, route: Route, legs: [Leg]) -> Bool {
  via = route.wishes.via else return true
  any leg in legs { calls_at(timetable, leg, via) }
}

pub spec fn can_take(timetable: Timetable, route: Route, start: Int, journey: Journey) -> Bool {
  sets_out(timetable, route, start, journey)
    and journey.destination() == route.destination
    and meets_via(timetable, route, journey.legs)
}
