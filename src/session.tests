import ./caller { Caller }
import ./fixtures { at }
import ./plan

test "an inquiry clarifies a station and lists journeys" {
  var caller = Caller("fr")
  expect caller.say("Genf").encode() == "311-Genève → …\r\n311 Où allez-vous ?\r\n"
  expect caller.say("Basilea").lines[..2] == ["1  Bâle CFF", "2  Bâle Gare badoise"]
  expect caller.say("1").status == :which_time
  expect caller.say("demain 8h").lines[..2] == [
    "Genève → Bâle CFF",
    "1  sam 09.01.2027  08:07 → 11:56  3 h 49 min  voie 6  2 changements  IR 90, IC 5, IC 21",
  ]
}

test "a number picks the station that was listed with it, also after a change of language" {
  var caller = Caller("en")
  for name in ["Zürich", "Freiburg", "Interlacken", "B"] {
    for language in Language.all {
      listed = caller.say("language en|new|{name}|language {language}").lines
      expect listed.size > 2
      for line in listed[..listed.size - 1] {
        (number, station) = line.cut_text("  ")
        expect caller.say("new|{name}|{number}").lines[0] == "{try station} → …"
      }
    }
  }
}

test "an Italian yes isn't taken for Sion" {
  var caller = Caller("it")
  question = "320 Quale stazione intende? (numero o nome)\r\n"
  expect caller.say("Lugno").encode() == "320-1  Lugano\r\n{question}"
  expect caller.say("sì").encode() == "320-1  Sion\r\n{question}"
  expect caller.say("1").encode() == "311-Sion → …\r\n311 Dove va?\r\n"
}

test "it takes three letters to pick a station, and a keyword comes first" {
  (answer, beginning) = each(
    ("HB", "320-1  Zürich HB\r\n320 "),
    ("s g", "320-1  St. Gallen\r\n320 "),
    ("sio", "320-1  Sitten\r\n320 "),
    ("Zug", "311-Zug → …"),
    ("x", "500-"),
    ("Neu", "310 "),
  )
  var caller = Caller("de")
  expect caller.say(answer).encode().starts_with(beginning)
}

test "a bad answer leaves the question open" {
  (before, answer, code) = each(
    ("en", "Paris", 500),
    ("en", "1", 500),
    ("en|Basel", "0", 500),
    ("en|Basel", "3", 500),
    ("en|Basel", "details 2", 503),
    ("en|Genf", "Ginevra", 500),
    ("en|Genf|Bern", "soon", 500),
    ("en|Genf|Bern", "language rm", 500),
    ("en|Genf|Bern", "2026-12-12 23:59", 450),
    ("en|Genf|Bern", "2027-12-12", 450),
    ("en|Genf|Bern", "arrive 2027-12-13", 450),
    ("en|Genf|Bern", "arrive 9999-12-31", 450),
    ("en|Bern|Olten", "arrive 2027-12-12 00:24", 450),
    ("en|Visp|Zermatt", "arrive 2027-12-12 12:00", 450),
    ("en|Genf|Bern", "0000-01-01", 450),
    ("en|Genf|Bern", "9999-12-31 23:59", 450),
    ("en|Genf|Bern", "later", 503),
    ("en|Genf|Bern|now", "missed", 503),
    ("en|Genf|Bern|now|1", "missed 2", 500),
    ("en|Genf|Bern|now|1", "missed 1 25:00", 500),
    ("en|Genf|Bern|now|1|missed", "earlier", 450),
    ("en|Bern|Thun|2027-12-11 23:30|1", "missed", 450),
    ("en|Genf|Bern|now", "5", 500),
    ("en|Genf|Bern|now", "details 5", 500),
    ("en|Genf|Bern|now", "Thun", 500),
    ("en|Bern|Thun|2026-12-13", "earlier", 450),
    ("en|Bern|Thun|2027-12-11 23:30", "later", 450),
  )
  var caller = Caller(before)
  session = copy caller.session
  expect caller.say(answer).status.code == code and caller.session == session
}

test "the last day's night train can be found on the morning after the timetable ends" {
  var caller = Caller("en|Bern|Olten")
  expect caller.say("2027-12-12").lines[1]
    == "1  Sun 2027-12-12  01:42 → 02:14  32 min  platform 2  direct  IRN 1"

  (deadline, last) = each(
    ("00:25", "4  Sat 2027-12-11  22:31 → 00:25+1"),
    ("02:13", "4  Sat 2027-12-11  22:31 → 00:25+1"),
    ("02:14", "4  Sun 2027-12-12  01:42 → 02:14"),
    ("", "4  Sun 2027-12-12  01:42 → 02:14"),
  )
  expect caller.say("back|arrive 2027-12-12 {deadline}").lines[4].starts_with(last)
}

test "late in the evening, a time alone gives the coming trains" {
  var caller = Caller("en|Bern|Zürich HB")
  caller.now = "2027-03-05 23:31"
  expect caller.offers("00:15")[0] == "Sat 2027-03-06 01:42 → 02:53"
  expect caller.offers("back|today 00:15")[0] == "Fri 2027-03-05 05:42 → 07:33"
  expect caller.offers("back|arrive 09:00")[3] == "Sat 2027-03-06 07:31 → 08:27"
  expect caller.offers("back|22:31")[0] == "Fri 2027-03-05 22:31 → 23:27"
  expect caller.offers("back|22:30")[0] == "Sat 2027-03-06 22:31 → 23:27"
}

test "an arrival with neither a day nor a time is refused, and the server still asks when" {
  var caller = Caller("en|Bern|Zürich HB")
  caller.now = "2027-03-05 23:31"
  expect caller.say(each("arrive", "arrive now", "ankunft jetzt")).status.code == 500
  expect caller.say("language en").status == :which_time
}

test "new starts again in the same language" {
  var caller = Caller("de|Bern|Thun|jetzt")
  expect caller.say("nouveau").encode() == "310 Von wo reisen Sie ab?\r\n"
}

test "no station's name is taken for a keyword" {
  for station in plan.swiss().stations {
    for name in Language.all.map(language => station.name_in(language)) + station.aliases {
      expect command.parse(name) is :request(:answer(_))
    }
  }
}

test "paging goes on through the night and comes back, in every language" {
  (later, earlier) = each(
    ("Später", "frueher"),
    ("plus tard", "plus tôt"),
    ("dopo", "prima"),
    ("later", "earlier"),
    ("+", "-"),
  )
  var caller = Caller("en|Visp|Zermatt")
  first = caller.say("18:00")
  expect first.lines[4].starts_with("4  Fri 2027-01-08  21:08")

  second = caller.say(later)
  expect second.lines[1].starts_with("1  Fri 2027-01-08  22:08")
  expect second.lines[2].starts_with("2  Sat 2027-01-09  06:08")
  expect caller.say(earlier) == first
}

test "details give trains, platforms and waits" {
  var caller = Caller("en|Genf|Basel SBB|23:30")
  expect caller.say(each("1", "détails 1")).lines == [
    "Geneva → Basel SBB, Fri 2027-01-08, 3 h 35 min, 1 change",
    "1  IRN 1, train 9001, towards Zurich Main Station",
    "   dep.  23:35    Geneva     platform 4",
    "   arr.  02:14+1  Olten      platform 7",
    "   Change: 26 min wait, including 5 min for the transfer",
    "2  IRN 3, train 9035, towards Basel SBB",
    "   dep.  02:40+1  Olten      platform 11",
    "   arr.  03:10+1  Basel SBB  platform 11",
    "missed [number] [arrival time] | return [time] | back | new | quit",
  ]
}

test "a train that is boarded after midnight shows the day it started" {
  var caller = Caller("de|Bern|Olten|10.1.2027 01:00")
  expect caller.say("1").lines[1]
    == "1  IRN 1, Zug 9001, Richtung Zürich HB (Verkehrstag Sa 09.01.2027)"
}

test "a wait is real time on the nights when the clocks change" {
  var caller = Caller("en|Genf|Basel SBB")
  spring = caller.say("2027-03-27 23:30|1").lines
  expect spring[3].contains("03:14+1")
    and spring[4].contains(" 26 min wait")
    and spring[6].contains("03:40+1")

  autumn = caller.say("back|back|2027-10-30 23:30|1").lines
  expect autumn[0].contains("3 h 35 min")
  expect autumn[6].contains("02:40+1 CEST") and autumn[7].contains("02:10+1 CET")
}

test "a deadline in the hour that the clocks skip isn't overrun" {
  var caller = Caller("en|Genève|Olten")
  expect caller.offers("arrive 28.3.2027 02:30") == [
    "Sat 2027-03-27 19:07 → 22:00",
    "Sat 2027-03-27 19:41 → 22:32",
    "Sat 2027-03-27 20:07 → 23:00",
    "Sat 2027-03-27 20:41 → 00:25+1",
  ]
  expect caller.offers("back|arrive 28.3.2027 03:14")[3] == "Sat 2027-03-27 23:35 → 03:14+1"
}

test "changing the language keeps the page and the open journey" {
  steps = each(
    "Basel",
    "Genf|Chur|now|later|later",
    "Genf|Chur|now|earlier|3",
    "Genf|St. Moritz|now|1|missed",
    "Genf|Chur|now|1|missed 2",
  )
  var switcher = Caller("de|{steps}"), native = Caller("it|{steps}")
  expect switcher.say("sprache rm, it") == native.say("")
  expect switcher.say("back") == native.say("back")
}

test "back undoes one step at a time" {
  var caller = Caller("en|Genf|Bern|now|1")
  for code in [210, 312, 311, 310, 310] { expect caller.say("back").status.code == code }
  expect caller.say("Genf|Basel|back").status == :which_destination
}

test "a missed change is replanned from its station" {
  var caller = Caller("en|Genf|Basel SBB|23:30|1")
  replanned = caller.say(each("missed", "verpasst 2", "manqué 2h40", "perso 2 02:40"))
  expect replanned.lines[..3] == [
    "Olten → Basel SBB",
    "Replanned from your arrival: Olten, Sat 2027-01-09 02:40",
    "1  Sat 2027-01-09  03:40 → 04:10  30 min  platform 11  direct  IRN 3",
  ]
  expect caller.say("later|earlier") == replanned
}

test "a traveler who came by no train needs no transfer time, however often they miss one" {
  var caller = Caller("en|Bern|Thun|3.3.2027 09:00|1")
  expect caller.offers("missed 09:30") == [
    "Wed 2027-03-03 09:34 → 09:52",
    "Wed 2027-03-03 10:06 → 10:24",
    "Wed 2027-03-03 10:34 → 10:52",
    "Wed 2027-03-03 11:06 → 11:24",
  ]
  expect caller.say("").lines[1] == "Replanned from your arrival: Bern, Wed 2027-03-03 09:30"
  expect caller.say("earlier").status.code == 450

  (clock, first) = each(("10:06", "10:06"), ("10:07", "10:34"), ("09:34", "10:06"), ("", "10:06"))
  expect caller.offers("1|missed {clock}")[0].starts_with("Wed 2027-03-03 {first}")
}

test "a traveler who came by train keeps the transfer time, however often they miss one" {
  var caller = Caller("en|Genève|Chur|3.3.2027 09:00")
  expect caller.say("1").lines[4].ends_with("including 10 min for the transfer")

  var sooner = copy caller
  expect sooner.offers("missed 2 13:28")[0].starts_with("Wed 2027-03-03 13:38")
  expect caller.offers("missed 2 13:29")[0].starts_with("Wed 2027-03-03 14:38")
  expect caller.offers("1|missed 15:30")[0].starts_with("Wed 2027-03-03 16:38")
}

test "after a missed first train too, the server asks which of a new plan's two was missed" {
  var caller = Caller("en|Genève|Chur|3.3.2027 09:00|1|missed 1|1")
  asked = caller.say("missed")
  expect asked.status == :which_train and asked.lines.size == 3
}

test "after a missed first train too, a time is read from the arrival that the plan assumed" {
  var caller = Caller("en|Bern|Thun|3.3.2027 09:00|1|missed 09:30")
  expect caller.say("4|missed 09:45").lines[1].ends_with("Bern, Wed 2027-03-03 09:45")
}

test "with several changes, the server asks which train was missed, and remembers the time" {
  var caller = Caller("en|Bern|St. Moritz|arrive 14:00|4")
  expect caller.say("missed 12:55").lines == [
    "1  09:31  Bern                 IC 1",
    "2  10:38  Zurich Main Station  IC 3",
    "3  11:58  Chur                 IR 38",
    "Which train did you miss? (number)",
  ]

  // A change at Chur takes four minutes, which is one too many for the 12:58.
  expect caller.say("3").lines[2].starts_with("1  Fri 2027-01-08  13:58")
}

test "the last arrival time that was given counts, however the question is answered" {
  var caller = Caller("en|Bern|St. Moritz|arrive 14:00|4")
  steps = each(
    "missed 3 12:55",
    "missed|3 12:55",
    "missed|12:55|3",
    "missed 12:55||3",
    "missed 12:55|missed 3",
    "missed 12:55|missed|3",
    "missed 12:10|3 12:55",
    "missed 12:10|missed 3 12:55",
    "missed 12:55|language de|?|7|language en|3",
  )
  lines = caller.say(steps).lines
  expect lines[1] == "Replanned from your arrival: Chur, Fri 2027-01-08 12:55"
  expect lines[2].starts_with("1  Fri 2027-01-08  13:58")
}

test "a time that is given for the next day's train of a new plan is on that day" {
  var caller = Caller("en|Bern|Domodossola|10:00|1|missed")
  expect caller.say("later").lines[5].starts_with("4  Sat 2027-01-09  12:22")

  lines = caller.say("4|missed 14:30").lines
  expect lines[1] == "Replanned from your arrival: Brig, Sat 2027-01-09 14:30"
  expect lines[2].starts_with("1  Sat 2027-01-09  16:22")
}

test "when the delay grows, the server doesn't assume that the next change was the one missed" {
  var caller = Caller("en|Bern|St. Moritz|09:00|1|missed 2 10:40|1")
  expect caller.say("missed 11:35").lines == [
    "1  11:38  Zurich Main Station  IC 3",
    "2  12:58  Chur                 IR 38",
    "Which train did you miss? (number)",
  ]
  expect caller.say("1").lines[2].starts_with("1  Fri 2027-01-08  12:38")
}

test "details opens a journey, even while the server asks which train was missed" {
  var caller = Caller("en|Bern|St. Moritz|arrive 14:00")
  second = caller.say("2")
  expect caller.say("4|missed").status == :which_train
  expect caller.say("details 2") == second
}

test "asking for a new time forgets the missed train" {
  var caller = Caller("en|Bern|Thun")
  first = caller.say("now")
  expect caller.say("1|missed|back|now") == first
}

test "help keeps the caller's place, and each command that it lists is understood" {
  var caller = Caller("{each(Language.all)}|Bern|Thun|now|2")
  before = caller.say("")
  help = caller.say("?")
  expect help.status == :help and help.lines.last() == before.lines.last()
  expect caller.say("") == before

  for line in help.lines[1..help.lines.size - 1] {
    example = line.cut_text("  ").0
    expect example == "2" or command.parse(example) is not :request(:answer(_)) | :language(none)
  }
}

test "before a language is chosen, help comes in the language that it's asked in" {
  var caller = Caller("rm")
  expect caller.say("aiuto").lines[0].starts_with("Stazioni e comandi")
  expect caller.say("?").lines.last() == wording.greeting().lines.last()
}

test "before a language is chosen, a command gets the greeting again, and quit works" {
  var caller = Caller("rm")
  expect caller.say(each("later", "missed", "details 1", "language rm", "margin 5", "return"))
    == wording.greeting()
  expect caller.session == Session()
  expect caller.say("fin").encode() == "221 Adieu!\r\n"
}

const phrases = [
  "", "1", "2", "4", "later", "earlier", "missed", "missed 1", "missed 2 03:00", "back", "new", "?",
  "Zürich", "Locarno", "now", "arrive 2027-07-01", "language fr", "lingua it", "via Basel",
  "via Locarno", "via off", "changes 0", "changes 9", "margin 60", "return", "return 02:30",
  "return x",
]

type Utterance = phrase(u8) | noise(Text)

test "whatever is said, a refusal changes nothing and no line breaks the framing" (
  utterances: List<Utterance>,
) {
  var caller = Caller("de|Zermatt|St. Moritz|now|1")
  for utterance in utterances {
    line = match utterance {
      :phrase(index) => phrases[Int(index) % phrases.size]
      :noise(text) => text[..]
    }

    before = copy caller.session
    reply = caller.session.respond(caller.swiss, command.parse(line), at("2027-01-08 08:00"))
    if reply.status.code >= 400 { expect caller.session == before }
    expect reply.lines.all(text => not text.has('\r') and not text.has('\n'))
  }
}
