// Whole calls in which the traveler says when.
import ./caller { Caller }

test "the last day's night train can be found on the morning after the timetable ends" {
  var caller = Caller("en|Bern|Olten")
  expect caller.say("2027-12-12").lines[1]
    == "1  Sun 2027-12-12  01:42 → 02:14  32 min  platform 2  direct  IRN 1"

  (deadline, last) = each(
    ("00:25", "4  Sat 2027-12-11  22:31 → 00:25+1"),
    ("02:13", "4  Sat 2027-12-11  22:31 → 00:25+1"),
    ("02:14", "4  Sun 2027-12-12  01:42 → 02:14"),
    ("", "4  Sun 2027-12-12  01:42 → 02:14"),
  )
  expect caller.say("back|arrive 2027-12-12 {deadline}").lines[4].starts_with(last)
}

test "late in the evening, a time alone gives the coming trains" {
  var caller = Caller("en|Bern|Zürich HB")
  caller.now = "2027-03-05 23:31"
  expect caller.offers("00:15")[0] == "Sat 2027-03-06 01:42 → 02:53"
  expect caller.offers("back|today 00:15")[0] == "Fri 2027-03-05 05:42 → 07:33"
  expect caller.offers("back|arrive 09:00")[3] == "Sat 2027-03-06 07:31 → 08:27"
  expect caller.offers("back|22:31")[0] == "Fri 2027-03-05 22:31 → 23:27"
  expect caller.offers("back|22:30")[0] == "Sat 2027-03-06 22:31 → 23:27"
}

test "an arrival with neither a day nor a time is refused, and the server still asks when" {
  var caller = Caller("en|Bern|Zürich HB")
  caller.now = "2027-03-05 23:31"
  expect caller.say(each("arrive", "arrive now", "ankunft jetzt")).status.code == 500
  expect caller.say("language en").status == :which_time
}

test "a deadline in the hour that the clocks skip isn't overrun" {
  var caller = Caller("en|Genève|Olten")
  expect caller.offers("arrive 28.3.2027 02:30") == [
    "Sat 2027-03-27 19:07 → 22:00",
    "Sat 2027-03-27 19:41 → 22:32",
    "Sat 2027-03-27 20:07 → 23:00",
    "Sat 2027-03-27 20:41 → 00:25+1",
  ]
  expect caller.offers("back|arrive 28.3.2027 03:14")[3] == "Sat 2027-03-27 23:35 → 03:14+1"
}
