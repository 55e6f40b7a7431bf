import ./fixtures { at, date }

test "clock times are read in the Swiss and French ways" {
  expect parse_clock(each("08:05", "8:05", "8h05")) == 485
  expect parse_clock("8h") == 480 and parse_clock("23:59") == 1439
  expect parse_clock(each("", "8", "8:", "8:5", "h", "24:00", "8:60", "-1:00", "008:00")) is none
}

test "an instant shows the date and time that it was made from" (clock: ClockTime) {
  day = date(each("2027-01-08", "2027-07-08"))
  instant = instant_at(day, clock)
  expect date_at(instant) == day and parse_clock(clock_text(instant)) == clock
}

test "an hour is missing when the clocks go forward" {
  expect at("2027-03-28 03:01") - at("2027-03-28 01:58") == 3
  expect clock_text(at("2027-03-28 02:30")) == "03:30"
}

test "an hour comes twice when the clocks go back" {
  expect occurrences(date("2027-10-31"), 150).map(instant => clock_text(instant))
    == ["02:30 CEST", "02:30 CET"]
  expect at("2027-10-31 03:00") - at("2027-10-31 02:30") == 90
}

test "a time next occurs within a day, and may do so at once" (clock: ClockTime, start: ClockTime) {
  from = instant_at(date(each("2026-12-31", "2027-07-08")), start)
  expect next_occurrence(clock, from) == from + (clock - start).floor_mod(1440)
  expect next_occurrence(start, from) == from
}

test "a skipped time next occurs an hour later, unless that has passed too" {
  jump = at("2027-03-28 03:00")
  expect next_occurrence(150, jump + each(-600, -1, 0, 30)) == jump + 30
  expect next_occurrence(150, jump + 31) == at("2027-03-29 02:30")
}

test "a repeated time next occurs the first time that hasn't passed" {
  first = at("2027-10-31 02:30")
  expect next_occurrence(150, first - each(600, 1, 0)) == first
  expect next_occurrence(150, first + each(1, 30, 60)) == first + 60
  expect next_occurrence(150, first + 61) == at("2027-11-01 02:30")
}
