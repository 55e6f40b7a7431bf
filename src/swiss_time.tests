import ./fixtures { at, date }

test "clock times are read in the Swiss and French ways" {
  expect parse_clock(each("08:05", "8:05", "8h05")) == 485
  expect parse_clock("8h") == 480 and parse_clock("23:59") == 1439
  expect parse_clock(each("", "8", "8:", "8:5", "h", "24:00", "8:60", "-1:00", "008:00")) is none
}

test "an instant shows the date and time that it was made from" (clock: ClockTime) {
  day = date(each("2027-01-08", "2027-07-08"))
  instant = instant_at(day, clock)
  expect date_at(instant) == day and parse_clock(clock_text(instant)) == clock
}

test "an hour is missing when the clocks go forward" {
  expect at("2027-03-28 03:01") - at("2027-03-28 01:58") == 3
  expect clock_text(at("2027-03-28 02:30")) == "03:30"
}

test "an hour comes twice when the clocks go back" {
  expect occurrences(date("2027-10-31"), 150).map(instant => clock_text(instant))
    == ["02:30 CEST", "02:30 CET"]
  expect at("2027-10-31 03:00") - at("2027-10-31 02:30") == 90
}
