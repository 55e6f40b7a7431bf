// Whole calls in which the traveler asks for the way back.
import ./caller { Caller }

const to_thun = "en|Bern|Thun|3.3.2027 09:00|1"
const to_chur = "en|Genève|Chur|3.3.2027 09:00|1"

// Returns when each journey in the reply to the last of the lines leaves, as in "Wed 09:06".
fn departures(edit caller: Caller, lines: Str) -> List<Text> {
  caller.rows(lines).map(row => "{row.weekday} {row.departure}")
}

test "return lists the way back from the arrival, and back forgets that arrival" {
  var caller = Caller(to_thun)
  rows = caller.rows("return")
  expect departures(edit caller, "") == ["Wed 09:36", "Wed 10:06", "Wed 10:36", "Wed 11:06"]
  expect caller.say("").lines[..2]
    == ["Thun → Bern", "The way back, after your arrival: Thun, Wed 2027-03-03 09:24"]
  expect caller.say("earlier").status.code == 450

  french = caller.say("language fr").lines
  expect french[1] == "Trajet de retour, après votre arrivée : Thoune, mer 03.03.2027 09:24"
  for index, row in rows { expect french[index + 2].contains(row.times()) }

  expect caller.say("retour").encode().starts_with("312-Thoune → Berne\r\n312 Quand ?")
  expect caller.say("3.3.2027 08:00").lines[1].starts_with("1  mer 03.03.2027  08:06")
}

test "earlier goes before the time that was given, but not before the arrival" {
  var caller = Caller(to_thun)
  expect departures(edit caller, "rückfahrt 12:00")[0] == "Wed 12:06"

  heading = copy caller.say("").lines[..2]
  expect departures(edit caller, "earlier") == ["Wed 10:06", "Wed 10:36", "Wed 11:06", "Wed 11:36"]
  expect departures(edit caller, "earlier") == ["Wed 09:36"]
  expect caller.say("earlier").status.code == 450
  for line in ["", "later", "later|later", "2|back"] {
    expect caller.say(line).lines[..2] == heading
  }
}

test "a time before the arrival means the next day" {
  var caller = Caller(to_thun)
  (line, first) =
    each(("rentrer 9h", "Thu 09:06"), ("return 9:23", "Thu 09:36"), ("return 9h24", "Wed 09:36"))
  expect departures(edit caller, line)[0] == first
}

test "the way back has a way back" {
  var caller = Caller(to_thun)
  expect caller.offers("ritorno 17:00")[0] == "Wed 2027-03-03 17:06 → 17:24"
  expect departures(edit caller, "1|return")[0] == "Wed 17:34"
  expect caller.say("").lines[..2]
    == ["Bern → Thun", "The way back, after your arrival: Bern, Wed 2027-03-03 17:24"]
}

test "wishes and missed work on the way back as on any search" {
  var caller = Caller(to_chur)
  expect caller.offers("return 17:00")[0] == "Wed 2027-03-03 17:08 → 21:19"
  expect caller.offers("margin 2")[0] == "Wed 2027-03-03 17:08 → 22:19"
  expect caller.say("").lines[1] == "The way back, after your arrival: Chur, Wed 2027-03-03 13:52"
  expect caller.offers("margin 0|1|missed")[0] == "Wed 2027-03-03 19:33 → 22:19"
  expect caller.say("").lines[0] == "Zurich Main Station → Geneva"
}

test "missing the way back's first train adds no transfer time to the time for turning around" {
  var caller = Caller("{to_thun}|return 17:00|1")
  expect departures(edit caller, "missed 17:36")[0] == "Wed 17:36"

  lines = caller.say("").lines
  expect lines[1] == "Replanned from your arrival: Thun, Wed 2027-03-03 17:36"
  expect lines[2].starts_with("1  ")
}

test "the way back keeps the wishes" {
  var caller = Caller("en|Lausanne|Zürich HB|via Bienne|changes 1|3.3.2027 09:00|1")
  expect caller.offers("return 17:00")[0] == "Wed 2027-03-03 17:27 → 19:45"

  lines = caller.say("").lines
  expect lines[2] == "Wishes: via Biel/Bienne, at most 1 change" and lines[3].contains("direct")
}

test "after a new plan, the way back goes to where the search began" {
  var caller = Caller("{to_chur}|missed")
  expect caller.offers("")[0] == "Wed 2027-03-03 13:38 → 14:52"

  var missed_twice = copy caller
  expect missed_twice.say("1|missed|margin 5|later|1|return").lines[0] == "Chur → Geneva"

  expect caller.offers("1|return 17:00")[0] == "Wed 2027-03-03 17:08 → 21:19"
  expect caller.say("").lines[0] == "Chur → Geneva"
  expect departures(edit caller, "earlier") == ["Wed 15:08", "Wed 16:08"]
  expect caller.say("1|missed|1|return").lines[0] == "Geneva → Chur"
}

test "the way back drops a via that is now the destination" {
  var caller = Caller("{to_chur}|missed")
  expect caller.offers("via Genève")[0].ends_with("→ 20:52")
  expect caller.offers("1|return 8:00")[0] == "Thu 2027-03-04 08:08 → 12:19"

  lines = caller.say("").lines
  expect lines[0] == "Chur → Geneva" and lines[2].starts_with("1  ")
}

test "a time that is given after back begins a new search" {
  var caller = Caller("{to_chur}|missed|back|3.3.2027 15:00|1")
  expect caller.say("return").lines[0] == "Chur → Zurich Main Station"
}

test "a round trip has a way back only while it has its via" {
  var caller = Caller("en|Brig|Visp|via Zermatt|3.3.2027 09:00|1|missed 2|back|3.3.2027 10:00|1")
  var with_via = copy caller
  lines = with_via.say("return").lines
  expect lines[0] == "Visp → Visp" and lines[2] == "Wishes: via Zermatt"

  expect caller.say("missed 2").lines[0] == "Zermatt → Visp"
  details = caller.say("1")
  expect caller.say("return").status.code == 500 and caller.say("") == details
}

test "no wish brings back a journey that leaves before the arrival" {
  var caller = Caller("{to_chur}|return")
  (lines, first) = each(
    ("margin 60", "Wed 15:08"),
    ("margin 60|margin off", "Wed 14:08"),
    ("changes 1", "Wed 14:08"),
    ("via Basel|1", "Wed 14:08"),
    ("2|via Luzern|via off", "Wed 14:08"),
  )
  expect departures(edit caller, lines)[0] == first
  expect caller.say("earlier").status.code == 450
}

test "turning around takes the station's transfer time" {
  // The train gets in at 10:27, which is a minute too late for the 10:33.
  var caller = Caller("en|Bern|Zürich HB|3.3.2027 09:00|1")
  expect departures(edit caller, each("return", "return 10:30"))[0] == "Wed 11:33"
  expect caller.say("earlier").status.code == 450
  expect departures(edit caller, "new|Bern|Thun|margin 60|3.3.2027 09:00|1|return")[0]
    == "Wed 10:36"
}

test "a time counts from the day of the arrival, and not of the departure" {
  var caller = Caller("en|Genève|Basel SBB|5.3.2027 21:00|1")
  expect caller.offers("return 16:00")[0] == "Sat 2027-03-06 16:04 → 19:53"
  expect caller.say("").lines[1].ends_with("Basel SBB, Sat 2027-03-06 03:10")
}

test "when the clocks change, a time is the first that isn't before the arrival" {
  (outward, line, first) = each(
    ("28.3.2027 00:30|1", "return 02:30", "Sun 2027-03-28 03:40"),
    ("31.10.2027 00:30|2", "return 02:30", "Sun 2027-10-31 02:40 CEST"),
    ("31.10.2027 00:30|2", "return 02:00", "Sun 2027-10-31 03:40"),
    ("31.10.2027 00:30|3", "return 02:30", "Sun 2027-10-31 03:40"),
    ("31.10.2027 00:30|3", "return 02:00", "Mon 2027-11-01"),
  )
  var caller = Caller("en|Basel SBB|Olten|{outward}")
  expect caller.offers(line)[0].starts_with(first)
}

test "with no way back, the refusal names the wishes and the journey stays open" {
  var caller = Caller("en|Zermatt|St. Moritz|changes 0|24.10.2027 08:00")
  details = caller.say("1")
  expect caller.say("return")
    .encode()
    .starts_with("450-There is no connection that meets these wishes: at most 0 changes. ")
  expect caller.say("") == details
}

test "return comes too soon until a journey is open" {
  steps = each("en", "en|Bern", "en|Basel", "en|Bern|Thun", "{to_thun}|back", "{to_thun}|return")
  var caller = Caller(steps)
  for line in ["return", "return 17:00", "return x"] { caller.expect_refusal(line, 503) }
}

test "a value that isn't a clock time is refused, and changes nothing" {
  var caller = Caller(each(to_thun, "{to_chur}|via Basel", "en|Bern|St. Moritz|now|1|missed 12:55"))
  for value in ["x", "17:00 18:00", "17", "24:00", "now", "tomorrow 17:00", "4.3.2027"] {
    caller.expect_refusal("return {value}", 500)
  }
}

test "return drops the question which train was missed, or which via was meant" {
  var plain = Caller("en|Bern|St. Moritz|now|1"), asked = copy plain
  expect asked.say(
    each("missed", "missed 12:55", "via Basel", "missed|via Basel")
  ).status.code is 320 | 321

  line = each("return", "return 17:00")
  expect asked.say(line) == plain.say(line) and asked.session == plain.session
  expect plain.say("").status == :list
}

test "turning around keeps a margin that was stated before return" {
  var caller = Caller("en|Bern|Thun|margin 20|3.3.2027 09:00|1")
  expect departures(edit caller, each("return", "return 12:00|earlier"))
    == ["Wed 10:06", "Wed 10:36", "Wed 11:06", "Wed 11:36"]
  expect caller.say("earlier").status.code == 450
}

test "turning around keeps a margin that is stated after return, to the minute" {
  var caller = Caller("en|Bern|Thun|margin 20|3.3.2027 09:00|1|return")
  expect departures(edit caller, "margin 9")[0] == "Wed 09:36"
  expect departures(edit caller, "margin 10")[0] == "Wed 10:06"
}

test "after a miss on the way back, the margin counts from the outward arrival" {
  var caller = Caller("{to_thun}|return")
  expect caller.say("1").lines[2].contains("dep.  09:36")
  expect departures(edit caller, "missed")[0] == "Wed 10:06"
  expect departures(edit caller, "margin 39")[0] == "Wed 10:06"
  expect departures(edit caller, "margin 40")[0] == "Wed 10:36"
}

test "turning around takes the margin, but isn't a change for the limit" {
  var caller = Caller("en|Bern|Zürich HB|changes 0")
  expect caller.offers("3.3.2027 09:00")[0].ends_with("→ 10:27")
  expect departures(edit caller, "1|return")[0] == "Wed 11:33"
  expect departures(edit caller, "margin 59")[0] == "Wed 11:33"
  expect departures(edit caller, "margin 60")[0] == "Wed 12:33"
}

test "a value that isn't a clock time is refused as a time" {
  var caller = Caller(to_thun)
  expect caller.say("return x").encode().starts_with("500-That date or time wasn't understood.\r\n")
}

test "after back, the margin stays but no longer counts from the arrival" {
  var caller = Caller("en|Bern|Thun|margin 20|3.3.2027 09:00|1")
  expect departures(edit caller, "return")[0] == "Wed 10:06"
  expect departures(edit caller, "back|3.3.2027 09:24")[0] == "Wed 09:36"

  lines = caller.say("").lines
  expect lines[..2] == ["Thun → Bern", "Wishes: 20 min margin"] and lines[2].starts_with("1  ")
  expect departures(edit caller, "earlier") == ["Wed 07:36", "Wed 08:06", "Wed 08:36", "Wed 09:06"]
}

test "a via that a new plan dropped doesn't come back" {
  var caller = Caller("en|Genève|Chur|via Neuchâtel|3.3.2027 09:00|1|missed 3|1")
  expect caller.offers("return")[0] == "Wed 2027-03-03 16:08 → 20:19"

  lines = caller.say("").lines
  expect lines[..2]
    == ["Chur → Geneva", "The way back, after your arrival: Chur, Wed 2027-03-03 15:52"]
  expect lines[2].starts_with("1  ")
}

test "after a missed first train and a missed change, the way back still has a way back" {
  var caller = Caller("{to_chur}|return|1|missed 1|1")
  expect caller.say("missed").encode()
    == "321-1  15:08  Chur                 IC 3\r\n"
      + "321-2  16:33  Zurich Main Station  IC 1\r\n"
      + "321 Which train did you miss? (number)\r\n"
  expect caller.offers("2")[0] == "Wed 2027-03-03 17:33 → 20:19"
  expect caller.offers("1|return")[0] == "Wed 2027-03-03 20:41 → 07:52+1"
  expect caller.say("").lines[..2]
    == ["Geneva → Chur", "The way back, after your arrival: Geneva, Wed 2027-03-03 20:19"]
}
