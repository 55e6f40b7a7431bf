// Operating days, and the dated runs that they give a train.
import json { Json }
import time { Date }
import ./swiss_time { ClockTime, Instant }

pub data Period is Json { first: Date, last: Date }

pub fn Period.has(self, date: Date) -> Bool { @first <= date <= @last }

pub type Weekday = Int where 1 <= it <= 7  // 1 is Monday.

pub data Calendar is Json {
  weekdays: List<Weekday>,
  season: Period? = none,
  also: List<Date> = [],
  except: List<Date> = [],
}

pub fn Calendar.runs_on(self, date: Date) -> Bool {
  // An exception wins over an extra day, and that wins over the season and the weekdays.
  claim result
    == if @except.has(date) {
      false
    } else if @also.has(date) {
      true
    } else {
      (any weekday in @weekdays { weekday == date.weekday() })
        and (if @season is some(season) { season.first <= date and date <= season.last })
    }

  is_in_season = @season.map(season => season.has(date)) else true
  is_regular_day = is_in_season and @weekdays.any(weekday => weekday == date.weekday())
  (is_regular_day or @also.has(date)) and not @except.has(date)
}

// A train as it's printed in the timetable, which leaves its first station at `starts`.
pub data Train { number: Int, starts: ClockTime, calendar: Calendar }

// That train on one day. All its later times count from `start`, so the calendar is never asked
// about the days that it runs into.
pub data Run { number: Int, day: Date, start: Instant }

pub spec fn is_run_of(run: Run, train: Train, day: Date) -> Bool {
  run.number == train.number
    and run.day == day
    and run.start == swiss_time.instant_at(day, train.starts)
}

pub fn runs(trains: [Train], days: [Date]) -> List<Run> {
  // A train starts on each of its operating days, and on no other day.
  claim every run in result {
    days.has(run.day) and any train in trains {
      train.calendar.runs_on(run.day) and is_run_of(run, train, run.day)
    }
  }

  claim every day in days {
    every train in trains {
      if train.calendar.runs_on(day) {
        any run in result { is_run_of(run, train, day) }
      }
    }
  }

  var found = List<Run>()
  for day in days {
    for train in trains {
      if train.calendar.runs_on(day) {
        found.push(Run {
          number: train.number,
          day,
          start: swiss_time.instant_at(day, train.starts),
        })
      }
    }
  }

  found
}
