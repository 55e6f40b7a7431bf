// Whole calls in which the traveler pages through the journeys, or opens one.
import ./caller { Caller }

test "paging goes on through the night and comes back, in every language" {
  (later, earlier) = each(
    ("Später", "frueher"),
    ("plus tard", "plus tôt"),
    ("dopo", "prima"),
    ("later", "earlier"),
    ("+", "-"),
  )
  var caller = Caller("en|Visp|Zermatt")
  first = caller.say("18:00")
  expect first.lines[4].starts_with("4  Fri 2027-01-08  21:08")

  second = caller.say(later)
  expect second.lines[1].starts_with("1  Fri 2027-01-08  22:08")
  expect second.lines[2].starts_with("2  Sat 2027-01-09  06:08")
  expect caller.say(earlier) == first
}

test "details give trains, platforms and waits" {
  var caller = Caller("en|Genf|Basel SBB|23:30")
  expect caller.say(each("1", "détails 1")).lines == [
    "Geneva → Basel SBB, Fri 2027-01-08, 3 h 35 min, 1 change",
    "1  IRN 1, train 9001, towards Zurich Main Station",
    "   dep.  23:35    Geneva     platform 4",
    "   arr.  02:14+1  Olten      platform 7",
    "   Change: 26 min wait, including 5 min for the transfer",
    "2  IRN 3, train 9035, towards Basel SBB",
    "   dep.  02:40+1  Olten      platform 11",
    "   arr.  03:10+1  Basel SBB  platform 11",
    "missed [number] [arrival time] | return [time] | back | new | quit",
  ]
}

test "a train that is boarded after midnight shows the day it started" {
  var caller = Caller("de|Bern|Olten|10.1.2027 01:00")
  expect caller.say("1").lines[1]
    == "1  IRN 1, Zug 9001, Richtung Zürich HB (Verkehrstag Sa 09.01.2027)"
}

test "a wait is real time on the nights when the clocks change" {
  var caller = Caller("en|Genf|Basel SBB")
  spring = caller.say("2027-03-27 23:30|1").lines
  expect spring[3].contains("03:14+1")
    and spring[4].contains(" 26 min wait")
    and spring[6].contains("03:40+1")

  autumn = caller.say("back|back|2027-10-30 23:30|1").lines
  expect autumn[0].contains("3 h 35 min")
  expect autumn[6].contains("02:40+1 CEST") and autumn[7].contains("02:10+1 CET")
}
