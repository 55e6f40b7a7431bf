// Defines what a written plan means, for the claims in plan.stet.
part of plan

import time { Date }
import ../calendar { Run, is_run_of }

pub spec fn is_station(written: StationPlan, station: Station) -> Bool {
  station.name == written.name
    and station.translations == written.translations
    and station.aliases == written.aliases
    and station.change == written.change
    and station.walk == written.walk
}

// The platform has that number, and is in a hall that lists it, at the station of that name.
pub spec fn is_platform(plan: Plan, name: Str, number: Int, platform: Platform) -> Bool {
  Hall { station, index } = platform.hall
  platform.number == number
    and station < plan.stations.size
    and plan.stations[station].name == name
    and 0 <= index < plan.stations[station].halls.size
    and plan.stations[station].halls[index].has(number)
}

pub spec fn is_stop(plan: Plan, written: StopPlan, number: Int, stop: Stop) -> Bool {
  is_platform(plan, written.at, number, stop.platform)
    and stop.departs - stop.arrives == written.dwell
}

// A run starts at minute 0, and then each ride and each dwell takes as long as it's written, in
// both directions.
pub spec fn are_stops(plan: Plan, written: [StopPlan], out: [Stop], back: [Stop]) -> Bool {
  opaque
  last = written.size - 1
  last > 0
    and out.size == written.size
    and back.size == written.size
    and out[0].departs == 0
    and back[0].departs == 0
    and (every i in 0..written.size {
      is_stop(plan, written[i], written[i].platforms.0, out[i])
        and is_stop(plan, written[i], written[i].platforms.1, back[last - i])
    })
    and every i in 1..written.size {
      written[i].ride > 0
        and out[i].arrives - out[i - 1].departs == written[i].ride
        and back[last - i + 1].arrives - back[last - i].departs == written[i].ride
    }
}

// The series has a train at this position, counting from 0, and it starts at that time.
pub spec fn starts_at(series: Series, index: Int, starts: ClockTime) -> Bool {
  swiss_time.parse_clock(series.first) is some(first)
    and swiss_time.parse_clock(series.last else series.first) is some(last)
    and index >= 0
    and starts == first + index * series.interval
    and starts <= last
}

pub spec fn is_train_of(plan: Plan, series: Series, train: Train) -> Bool {
  plan.calendars.get(series.days) == train.calendar
    and (train.number - series.number) % 2 == 0
    and starts_at(series, (train.number - series.number) / 2, train.starts)
}

// The plan has this train start on that day.
pub spec fn is_planned(plan: Plan, all_series: [Series], train: Train, day: Date) -> Bool {
  plan.period.first <= day <= plan.period.last
    and train.calendar.runs_on(day)
    and any series in all_series { is_train_of(plan, series, train) }
}

// Every run is planned, and nothing that's planned lacks its run.
pub spec fn are_runs(plan: Plan, all_series: [Series], runs: [Run]) -> Bool {
  opaque
  (every run in runs {
    any train: Train {
      is_planned(plan, all_series, train, run.day) and is_run_of(run, train, run.day)
    }
  })
    and every train: Train {
      every day: Date {
        if is_planned(plan, all_series, train, day) {
          any run in runs { is_run_of(run, train, day) }
        }
      }
    }
}

pub spec fn is_line(plan: Plan, written: LinePlan, out: Line, back: Line) -> Bool {
  out.name == written.name
    and back.name == written.name
    and are_stops(plan, written.stops, out.stops, back.stops)
    and are_runs(plan, written.out, out.runs)
    and are_runs(plan, written.back, back.runs)
}
