// The timetable as its author writes it, and how that is checked and expanded for searching.
part plan/meaning

import json { Json }
import ./calendar { Calendar, Period, Train }
import ./swiss_time { ClockTime }
import ./timetable { Hall, Line, Minutes, Platform, Station, Stop, Timetable, Translations }

pub data Plan is Json {
  period: Period,
  calendars: Map<Text, Calendar>,
  stations: List<StationPlan>,
  lines: List<LinePlan>,
}

pub data StationPlan {
  name: Text,
  translations: Translations = Translations {},
  aliases: List<Text> = [],
  halls: List<List<Int>>,  // the platform numbers in each
  change: Minutes,
  walk: Minutes = 0,
}

// Trains in `out` call at the stops in order, and those in `back` in reverse.
pub data LinePlan { name: Text, stops: List<StopPlan>, out: List<Series>, back: List<Series> = [] }

pub data StopPlan {
  at: Text,
  platforms: (Int, Int),  // for the trains in `out`, and for those in `back`
  ride: Minutes = 0,      // from the stop before
  dwell: Minutes = 0,
}

pub type Interval = Minutes where it > 0

// Trains that start at regular intervals. Their numbers go up in twos.
pub data Series {
  days: Text,
  number: u32,
  first: Text,
  last: Text? = none,
  interval: Interval = 60,
}

pub type PlanError =
  | duplicate_station(Text)
  | unknown_station(Text)
  | unknown_platform(station: Text, number: Int)
  | unknown_calendar(Text)
  | bad_time(Text)
  | bad_stops(line: Text)

pub fn Plan.build(self) -> Timetable {
  // The timetable has the plan's stations and both directions of each line, and nothing else.
  claim if succeeds {
    result.period == @period
      and result.stations.size == @stations.size
      and result.lines.size == 2 * @lines.size
  }

  claim if succeeds {
    every id in 0..@stations.size { is_station(@stations[id], result.stations[id]) }
  }

  claim if succeeds {
    every i in 0..@lines.size {
      is_line(self, @lines[i], result.lines[2 * i], result.lines[2 * i + 1])
    }
  }

  var stations = List<Station>(), lines = List<Line>()
  for StationPlan { name, translations, aliases, change, walk, .. } in @stations {
    if stations.any(other => other.name == name) { fail PlanError.duplicate_station(name) }
    stations.push(Station { name, translations, aliases, change, walk })
  }

  for at, line in @lines {
    // Each written line adds two.
    invariant lines.size == 2 * at

    // Each written line so far has become its two directions, with `out` first.
    invariant every i in 0..at { is_line(self, @lines[i], lines[2 * i], lines[2 * i + 1]) }

    (out, back) = @stops_of(line)
    lines.push(@direction(line.name, out, line.out))
    lines.push(@direction(line.name, back, line.back))
  }

  Timetable { period: @period, stations, lines }
}

// Returns the stops in the written direction, and their mirror image in the opposite one.
fn Plan.stops_of(self, line: LinePlan) -> (List<Stop>, List<Stop>) {
  claim if succeeds { are_stops(self, line.stops, result.0, result.1) }

  total = line.stops.sum(stop => stop.ride + stop.dwell)
  if Minutes.of(total) is none or not has_sound_times(line.stops) {
    fail PlanError.bad_stops(line.name)
  }

  var out = List<Stop>(), back = List<Stop>(), departs = 0
  for at, stop in line.stops {
    invariant out.size == at and back.size == at
    invariant departs == line.stops[..at].sum(each => each.ride + each.dwell)
    invariant at == 0 or (out[0].departs == 0 and out[at - 1].departs == departs)
    invariant every i in 0..at {
      is_stop(self, line.stops[i], line.stops[i].platforms.0, out[i])
        and is_stop(self, line.stops[i], line.stops[i].platforms.1, back[i])
        and back[i].arrives == total - out[i].departs
    }

    // The rides in the opposite direction follow from these, since its times mirror them.
    invariant every i in 1..at { out[i].arrives - out[i - 1].departs == line.stops[i].ride }

    arrives = departs + stop.ride
    departs = arrives + stop.dwell
    out.push(Stop { platform: @platform(stop.at, stop.platforms.0), arrives, departs })
    back.push(Stop {
      platform: @platform(stop.at, stop.platforms.1),
      arrives: total - departs,
      departs: total - arrives,
    })
  }

  (out, back.reversed())
}

// Every ride takes time, and no time passes before the first or after the last.
fn has_sound_times(stops: [StopPlan]) -> Bool {
  [first, .., last] = stops else return false
  first.ride == 0 and first.dwell == 0 and last.dwell == 0 and stops[1..].all(stop => stop.ride > 0)
}

fn Plan.platform(self, name: Str, number: Int) -> Platform {
  claim if succeeds { is_platform(self, name, number, result) }

  station =
    @stations.find_where(other => other.name == name) else fail PlanError.unknown_station(name)
  index = @stations[station].halls.find_where(numbers => numbers.has(number))
    else fail PlanError.unknown_platform(name, number)
  Platform { hall: Hall { station, index }, number }
}

fn Plan.direction(self, name: Str, stops: List<Stop>, all_series: [Series]) -> Line {
  claim if succeeds {
    result.name == name and result.stops == stops and are_runs(self, all_series, result.runs)
  }

  Line(name, stops, calendar.runs(@trains_of(all_series), @period.first.through(@period.last)))
}

fn Plan.trains_of(self, all_series: [Series]) -> List<Train> {
  claim if succeeds {
    every train in result {
      any series in all_series { is_train_of(self, series, train) }
    }
  }

  claim if succeeds {
    every series in all_series {
      every train: Train {
        if is_train_of(self, series, train) { result.has(train) }
      }
    }
  }

  var trains = List<Train>()
  for series in all_series {
    days = @calendars.get(series.days) else fail PlanError.unknown_calendar(series.days)
    for index, starts in series.start_times() {
      trains.push(Train { number: Int(series.number) + 2 * index, starts, calendar: days })
    }
  }

  trains
}

// A series can't go on past midnight, where its trains would start on another day.
fn Series.start_times(self) -> List<ClockTime> {
  claim if succeeds {
    every index, starts in result { starts_at(self, index, starts) }
  }

  claim if succeeds {
    every index: Int {
      every starts: ClockTime {
        if starts_at(self, index, starts) { index < result.size }
      }
    }
  }

  last_text = @last else @first
  first = swiss_time.parse_clock(@first) else fail PlanError.bad_time(@first)
  last = swiss_time.parse_clock(last_text) else fail PlanError.bad_time(last_text)
  if last < first { fail PlanError.bad_time(last_text) }

  var times = List<ClockTime>()
  for starts in Int(first)..=last by @interval { times.push(starts) }
  times
}

pub fn load(text: [u8]) -> Timetable { json.decode_strict<Plan>(text).build() }

const swiss_plan: [u8] = embed "swiss.json"

// The made-up timetable that the server answers from.
pub fn swiss() -> Timetable { load(swiss_plan) }
