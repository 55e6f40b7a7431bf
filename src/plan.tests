import ./fixtures { at }

const sample = `
  {
    "period": {"first": "2027-01-08", "last": "2027-01-10"},
    "calendars": {"fridays": {"weekdays": [5]}},
    "stations": [
      {"name": "A", "halls": [[1, 2]], "change": 2},
      {"name": "B", "halls": [[3], [31]], "change": 5, "walk": 4},
      {"name": "C", "halls": [[1]], "change": 2}
    ],
    "lines": [{
      "name": "R 1",
      "stops": [
        {"at": "A", "platforms": [1, 2]},
        {"at": "B", "platforms": [3, 31], "ride": 10, "dwell": 2},
        {"at": "C", "platforms": [1, 1], "ride": 30}
      ],
      "out": [{"days": "fridays", "number": 101, "first": "22:50", "last": "23:50"}]
    }]
  }
  `

test "a series gives numbered runs on its days" {
  runs = load(sample).lines[0].runs.map(run => (run.number, run.start))
  expect runs == [(101, at("2027-01-08 22:50")), (103, at("2027-01-08 23:50"))]
}

test "both directions run from the period's first day to its last" {
  series =
    `[{"days": "fridays", "number": 102, "first": "00:00", "last": "23:59", "interval": 1439}]`
  text = sample.replace("[5]", "[5, 7]").replace(`"out"`, `"back": ` + series + `, "out"`)
  Timetable { lines, .. } = load(text)
  expect lines[0].runs.map(run => run.day.day) == [8, 8, 10, 10]
  expect lines[1].runs.map(run => (run.number, run.start)) == [
    (102, at("2027-01-08 00:00")),
    (104, at("2027-01-08 23:59")),
    (102, at("2027-01-10 00:00")),
    (104, at("2027-01-10 23:59")),
  ]
}

test "a line's opposite direction mirrors the written one, on its own platforms" {
  stops = load(sample).lines.map(
    line => line.stops
      .map(stop => "{stop.platform.number}: {stop.arrives}-{stop.departs}")
      .join(", ")
  )
  expect stops == ["1: 0-0, 3: 10-12, 1: 42-42", "1: 0-0, 31: 30-32, 2: 42-42"]
}

test "a change between halls takes longer" {
  Timetable { stations, lines, .. } = load(sample)
  (upper, lower) = (lines[0].stops[1].platform.hall, lines[1].stops[1].platform.hall)
  expect stations[1].transfer_time(upper, upper) == 5
  expect stations[1].transfer_time(upper, lower) == 9
}

test "a mistake in the plan is refused" {
  expect load(sample.replace(`"name": "C"`, `"name": "A"`)) fails PlanError(:duplicate_station("A"))
  expect load(sample.replace(`"at": "C"`, `"at": "D"`)) fails PlanError(:unknown_station("D"))
  expect load(sample.replace("[3, 31]", "[3, 32]")) fails PlanError(:unknown_platform("B", 32))
  expect load(sample.replace(`"days": "fridays"`, `"days": "x"`)) fails PlanError(
    :unknown_calendar("x")
  )
  expect load(sample.replace("23:50", each("24:50", "00:50"))) fails PlanError(:bad_time(_))
  expect load(sample.replace("22:50", "22.50")) fails PlanError(:bad_time("22.50"))
  expect load(sample.replace(`"ride": 30`, each(`"ride": 0`, `"ride": 10080`))) fails PlanError(
    :bad_stops("R 1")
  )
  expect load(sample.replace(`"walk"`, `"wlak"`)) fails json.Error(_)
}

test "the Swiss timetable serves every station, and no two trains share a number on a day" {
  Timetable { stations, lines, .. } = swiss()
  for station in 0..stations.size {
    expect lines.any(line => line.stops.any(stop => stop.station() == station))
  }

  var seen = Set<(Int, Int)>()
  for line in lines {
    expect line.runs.size > 0
    for run in line.runs { expect seen.add((run.number, run.day.day_number())) }
  }
}
