// Small random railways, and a slow, plain way to list their journeys. The listing works from the
// drawn facts alone, and calls none of the program's code.
import random
import ./calendar { Calendar, Period, Train }
import ./fixtures { at, date }
import ./journey { Journey }
import ./timetable { Hall, Line, Platform, Station, Stop, Timetable }
import ./wishes { Wishes }

pub const station_count = 5

// Trains take the same stops at each of `starts`, on each of `days`. Day 0 is a Monday.
pub data Service { stops: List<Stop>, starts: List<Int>, days: List<Int> = [0] }
pub data Railway { stations: List<Station>, services: List<Service> }

// The times are in minutes from the start of day 0.
pub data Outline { departure: Int, arrival: Int, trains: Int }

pub fn day_zero() -> Int { at("2027-01-04 00:00") }

pub fn outline(journey: Journey) -> Outline {
  Outline {
    departure: journey.departure() - day_zero(),
    arrival: journey.arrival() - day_zero(),
    trains: journey.legs.size,
  }
}

pub fn stop(station: Int, minute: Int, hall: Int = 0, dwell: Int = 0) -> Stop {
  Stop {
    platform: Platform { hall: Hall { station, index: hall }, number: hall },
    arrives: minute,
    departs: minute + dwell,
  }
}

// Everything happens within minutes of midnight, so ties, tight changes and overnight runs are
// common. A line may call at a station twice.
pub fn Railway.draw(seed: u64) -> Railway {
  var rng = random.new(seed), railway = Railway { stations: [], services: [] }
  for _ in 0..station_count {
    railway.stations.push(Station { name: "", change: rng.below(4), walk: rng.below(6) })
  }

  for _ in 0..2 + rng.below(6) {
    var service = Service { stops: [], starts: [], days: [] }, minute = 0
    for _ in 0..2 + rng.below(3) {
      dwell = rng.below(3)
      service.stops.push(stop(rng.below(station_count), minute, rng.below(2), dwell))
      minute += dwell + 1 + rng.below(8)
    }

    for _ in 0..1 + rng.below(4) { service.starts.push((1420 + rng.below(40)) % 1440) }
    for day in 0..3 {
      if rng.below(4) > 0 { service.days.push(day) }
    }

    railway.services.push(service)
  }

  railway
}

// Each wish is in force half of the time.
pub fn draw_wishes(edit rng: random.Rng) -> Wishes {
  var wishes = Wishes {}
  if rng.below(2) == 0 { wishes.via = 1 + rng.below(station_count - 1) }
  if rng.below(2) == 0 { wishes.changes = rng.below(3) }
  if rng.below(2) == 0 { wishes.margin = 1 + rng.below(8) }
  wishes
}

pub fn Railway.timetable(self) -> Timetable {
  period = Period { first: date("2027-01-04"), last: date("2027-01-06") }
  lines = @services.map(service => {
    days = Calendar { weekdays: service.days.map(day => calendar.Weekday(day + 1)) }
    trains = service.starts.map(starts => Train { number: starts, starts, calendar: days })
    Line("", service.stops, calendar.runs(trains, period.first.through(period.last)))
  })

  Timetable { period, stations: @stations, lines }
}

// `calls` has the station of each stop after `from`, up to and including `to`.
data Ride { from: Hall, to: Hall, departure: Int, arrival: Int, calls: List<Int> }

fn Ride.serves_via(self, wishes: Wishes) -> Bool { wishes.via is some(via) and @calls.has(via) }

fn Railway.rides(self) -> List<Ride> {
  var rides = List<Ride>()
  for service in @services {
    for start in service.days.flat_map(day => service.starts.map(starts => day * 1440 + starts)) {
      for index, from in service.stops {
        var calls = List<Int>()
        for to in service.stops[index + 1..] {
          calls.push(to.platform.hall.station)
          rides.push(Ride {
            from: from.platform.hall,
            to: to.platform.hall,
            departure: start + from.departs,
            arrival: start + to.arrives,
            calls,
          })
        }
      }
    }
  }

  rides.sorted_by(ride => ride.departure)
}

fn Railway.connects(self, hall: Hall, arrival: Int, onto: Ride, margin: Int) -> Bool {
  station = @stations[hall.station]
  needed = station.change + (if hall.index == onto.from.index { 0 } else { station.walk })
  hall.station == onto.from.station and arrival + needed + margin <= onto.departure
}

// When the traveler gets to the origin, and the hall that a train brings them to, if one does.
// On the way back, `outward` has the hall and the time at which they got off the outward journey.
pub data Start { time: Int = 0, hall: Hall? = none, outward: (Hall, Int)? = none }

// Lists every pair of a first and a last ride that connect as wished, with the fewest trains that
// it takes.
pub fn Railway.journeys(
  self,
  origin: Int,
  destination: Int,
  start: Start = Start {},
  wishes: Wishes = Wishes {},
) -> List<Outline> {
  rides = @rides()
  var found = List<Outline>()
  for first in rides.filter(ride => ride.from.station == origin and ride.departure >= start.time) {
    if start.hall is some(hall) and not @connects(hall, start.time, first, wishes.margin) {
      continue
    }

    if start.outward is some((hall, arrival))
        and not @connects(hall, arrival, first, wishes.margin) {
      continue
    }

    // Each has a last ride, the number of trains, and whether any of them called at the via.
    var taken: List<(Ride, Int, Bool)> = [(first, 1, first.serves_via(wishes))]
    for ride in rides {
      for was_served in [false, true] {
        before = taken
          .filter(
            ((off, _, served)) => served == was_served
              and @connects(off.to, off.arrival, ride, wishes.margin)
          )
          .map(((_, trains, _)) => trains)
        if before.min() is some(trains) {
          taken.push((ride, trains + 1, was_served or ride.serves_via(wishes)))
        }
      }
    }

    for (last, trains, served) in taken {
      if wishes.via is not none and not served { continue }
      if wishes.changes is some(limit) and trains - 1 > limit { continue }
      if last.to.station == destination {
        found.push(Outline { departure: first.departure, arrival: last.arrival, trains })
      }
    }
  }

  found
}

fn Outline.beats(self, other: Outline) -> Bool {
  if (@departure, @arrival) == (other.departure, other.arrival) { return @trains < other.trains }
  @departure >= other.departure and @arrival <= other.arrival
}

// Lists the journeys that no other beats, in order.
pub fn Railway.best_journeys(
  self,
  origin: Int,
  destination: Int,
  start: Start = Start {},
  wishes: Wishes = Wishes {},
) -> List<Outline> {
  all = Set.of(@journeys(origin, destination, start, wishes)).keys()
  all.filter(one => not all.any(other => other.beats(one))).sorted_by(one => one.departure)
}
