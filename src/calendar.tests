import ./fixtures { at, date }

// The days of the month on which it runs, from Monday 4 to Sunday 17 January.
fn days_of(calendar: Calendar) -> List<Int> {
  date("2027-01-04")
    .through(date("2027-01-17"))
    .filter(day => calendar.runs_on(day))
    .map(day => Int(day.day))
}

test "a calendar has weekdays, and exceptions either way" {
  expect days_of(Calendar { weekdays: [] }) == []
  expect days_of(Calendar { weekdays: [1, 7] }) == [4, 10, 11, 17]
  expect days_of(Calendar {
    weekdays: [1],
    also: [date("2027-01-06")],
    except: [date("2027-01-11")],
  }) == [4, 6]
}

test "a season includes its first and last days" {
  season = Period { first: date("2027-01-05"), last: date("2027-01-11") }
  expect days_of(Calendar { weekdays: [1, 2], season }) == [5, 11]
}

test "a train starts at the same clock time before and after the clocks change" {
  train = Train { number: 7, starts: 8 * 60, calendar: Calendar { weekdays: [6, 7] } }
  starts = runs([train], date("2027-03-26").through(date("2027-03-29"))).map(run => run.start)
  expect starts == [at("2027-03-27 08:00"), at("2027-03-28 08:00")]
  expect starts[1] - starts[0] == 23 * 60
}
