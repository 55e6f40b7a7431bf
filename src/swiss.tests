// Checks swiss.json against facts from outside it. No proof can say that its dates are right.
import json
import time { Date }
import ./fixtures { date }
import ./plan { Plan }
import ./swiss_time

const text: [u8] = embed "swiss.json"

fn written() -> Plan { json.decode_strict<Plan>(text) }

fn days_after(day: Date, count: Int) -> Date { day.plus_days(count) else panic("not a date") }

// Gauss's rule, in Lichtenberg's form, which gives a day of March that may be past the 31st.
fn easter(year: Int) -> Date {
  century = year / 100
  leaps = (3 * century + 3) / 4
  age = (19 * (year % 19) + 15 + leaps - (8 * century + 13) / 25) % 30
  full_moon = 21 + age - (age + year % 19 / 11) / 29
  first_sunday = 7 - (year + year / 4 + 2 - leaps) % 7
  days_after(date("{year}-03-01"), full_moon + 6 - (full_moon - first_sunday) % 7)
}

expect easter(2025) == date("2025-04-20") and easter(2027) == date("2027-03-28")

// The holidays that move are Good Friday, Easter Monday, Ascension Day and Whit Monday.
fn is_holiday(day: Date) -> Bool {
  (day.month, day.day) is (1, 1 | 2) | (8, 1) | (12, 25 | 26)
    or time.days_between(easter(day.year), day) is -2 | 1 | 39 | 50
}

fn should_run(calendar: Str, day: Date) -> Bool {
  is_day_off = day.weekday() >= 6 or is_holiday(day)
  match calendar {
    "daily" => true
    "workdays" => not is_day_off
    "days off" => is_day_off
    "weekend nights" => days_after(day, 1).weekday() >= 6
    "weekend small hours" => day.weekday() >= 6
    "summer" => date("2027-05-08") <= day <= date("2027-10-24")
    else => panic("this calendar needs a rule here")
  }
}

test "each calendar allows the days that its name says, all through the year" {
  Plan { period, calendars, .. } = written()
  expect (period.first, period.last) == (date("2026-12-13"), date("2027-12-11"))
  for name, calendar in calendars {
    wrong = period.first.through(period.last)
      .filter(day => calendar.runs_on(day) != should_run(name, day))
    expect wrong.map(day => "{name} on {day}") == []
  }
}

test "a line has the same calendars in both directions, and each series ends with a train" {
  for line in written().lines {
    expect line.out.map(series => series.days) == line.back.map(series => series.days)
    for series in line.out + line.back {
      first = try swiss_time.parse_clock(series.first)
      last = try swiss_time.parse_clock(series.last else series.first)
      expect (last - first) % series.interval == 0
    }
  }
}

test "a platform is in just one hall, and changes and walks take time" {
  for station in written().stations {
    platforms = station.halls.flat_map(hall => hall)
    expect Set.of(platforms).size == platforms.size
    expect station.change >= 3
    expect (station.walk > 0) == (station.halls.size > 1)
  }
}
