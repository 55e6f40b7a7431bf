// Whole calls in which the traveler misses a train.
import ./caller { Caller }

test "a missed change is replanned from its station" {
  var caller = Caller("en|Genf|Basel SBB|23:30|1")
  replanned = caller.say(each("missed", "verpasst 2", "manqué 2h40", "perso 2 02:40"))
  expect replanned.lines[..3] == [
    "Olten → Basel SBB",
    "Replanned from your arrival: Olten, Sat 2027-01-09 02:40",
    "1  Sat 2027-01-09  03:40 → 04:10  30 min  platform 11  direct  IRN 3",
  ]
  expect caller.say("later|earlier") == replanned
}

test "a traveler who came by no train needs no transfer time, however often they miss one" {
  var caller = Caller("en|Bern|Thun|3.3.2027 09:00|1")
  expect caller.offers("missed 09:30") == [
    "Wed 2027-03-03 09:34 → 09:52",
    "Wed 2027-03-03 10:06 → 10:24",
    "Wed 2027-03-03 10:34 → 10:52",
    "Wed 2027-03-03 11:06 → 11:24",
  ]
  expect caller.say("").lines[1] == "Replanned from your arrival: Bern, Wed 2027-03-03 09:30"
  expect caller.say("earlier").status.code == 450

  (clock, first) = each(("10:06", "10:06"), ("10:07", "10:34"), ("09:34", "10:06"), ("", "10:06"))
  expect caller.offers("1|missed {clock}")[0].starts_with("Wed 2027-03-03 {first}")
}

test "a traveler who came by train keeps the transfer time, however often they miss one" {
  var caller = Caller("en|Genève|Chur|3.3.2027 09:00")
  expect caller.say("1").lines[4].ends_with("including 10 min for the transfer")

  var sooner = copy caller
  expect sooner.offers("missed 2 13:28")[0].starts_with("Wed 2027-03-03 13:38")
  expect caller.offers("missed 2 13:29")[0].starts_with("Wed 2027-03-03 14:38")
  expect caller.offers("1|missed 15:30")[0].starts_with("Wed 2027-03-03 16:38")
}

test "after a missed first train too, the server asks which of a new plan's two was missed" {
  var caller = Caller("en|Genève|Chur|3.3.2027 09:00|1|missed 1|1")
  asked = caller.say("missed")
  expect asked.status == :which_train and asked.lines.size == 3
}

test "after a missed first train too, a time is read from the arrival that the plan assumed" {
  var caller = Caller("en|Bern|Thun|3.3.2027 09:00|1|missed 09:30")
  expect caller.say("4|missed 09:45").lines[1].ends_with("Bern, Wed 2027-03-03 09:45")
}

test "with several changes, the server asks which train was missed, and remembers the time" {
  var caller = Caller("en|Bern|St. Moritz|arrive 14:00|4")
  expect caller.say("missed 12:55").lines == [
    "1  09:31  Bern                 IC 1",
    "2  10:38  Zurich Main Station  IC 3",
    "3  11:58  Chur                 IR 38",
    "Which train did you miss? (number)",
  ]

  // A change at Chur takes four minutes, which is one too many for the 12:58.
  expect caller.say("3").lines[2].starts_with("1  Fri 2027-01-08  13:58")
}

test "the last arrival time that was given counts, however the question is answered" {
  var caller = Caller("en|Bern|St. Moritz|arrive 14:00|4")
  steps = each(
    "missed 3 12:55",
    "missed|3 12:55",
    "missed|12:55|3",
    "missed 12:55||3",
    "missed 12:55|missed 3",
    "missed 12:55|missed|3",
    "missed 12:10|3 12:55",
    "missed 12:10|missed 3 12:55",
    "missed 12:55|language de|?|7|language en|3",
  )
  lines = caller.say(steps).lines
  expect lines[1] == "Replanned from your arrival: Chur, Fri 2027-01-08 12:55"
  expect lines[2].starts_with("1  Fri 2027-01-08  13:58")
}

test "a time that is given for the next day's train of a new plan is on that day" {
  var caller = Caller("en|Bern|Domodossola|10:00|1|missed")
  expect caller.say("later").lines[5].starts_with("4  Sat 2027-01-09  12:22")

  lines = caller.say("4|missed 14:30").lines
  expect lines[1] == "Replanned from your arrival: Brig, Sat 2027-01-09 14:30"
  expect lines[2].starts_with("1  Sat 2027-01-09  16:22")
}

test "when the delay grows, the server doesn't assume that the next change was the one missed" {
  var caller = Caller("en|Bern|St. Moritz|09:00|1|missed 2 10:40|1")
  expect caller.say("missed 11:35").lines == [
    "1  11:38  Zurich Main Station  IC 3",
    "2  12:58  Chur                 IR 38",
    "Which train did you miss? (number)",
  ]
  expect caller.say("1").lines[2].starts_with("1  Fri 2027-01-08  12:38")
}

test "details opens a journey, even while the server asks which train was missed" {
  var caller = Caller("en|Bern|St. Moritz|arrive 14:00")
  second = caller.say("2")
  expect caller.say("4|missed").status == :which_train
  expect caller.say("details 2") == second
}

test "asking for a new time forgets the missed train" {
  var caller = Caller("en|Bern|Thun")
  first = caller.say("now")
  expect caller.say("1|missed|back|now") == first
}

test "missed with a value that can't be read is an answer to the question on the screen" {
  (before, reason) = each(
    ("en", "That station isn't known."),
    ("en|Bern|Thun", "That date or time wasn't understood."),
    ("en|Bern|Thun|3.3.2027 09:00", "That wasn't understood."),
    ("en|Bern|Thun|3.3.2027 09:00|1", "That wasn't understood."),
  )
  var caller = Caller(before)
  refusal = caller.say("missed x")
  expect refusal.status.code == 500 and refusal.lines[0] == reason
  expect caller.say("new|missed Thun").encode().starts_with("320-1  Thun\r\n320 ")
}

test "after a second miss with no time, the margin counts from when that train left" {
  var caller = Caller("en|Genève|Chur|margin 10|3.3.2027 09:00|1|missed 2|1")
  expect caller.say("missed").lines[1]
    == "Replanned from your arrival: Zurich Main Station, Wed 2027-03-03 14:38"

  for (line, first) in [("", "15:38"), ("margin 50", "15:38"), ("margin 51", "16:38")] {
    expect caller.offers(line)[0].starts_with("Wed 2027-03-03 {first}")
  }
}
