import ./caller { Caller }
import ./fixtures { at }

test "an inquiry clarifies a station and lists journeys" {
  var caller = Caller("fr")
  expect caller.say("Genf").encode() == "311-Genève → …\r\n311 Où allez-vous ?\r\n"
  expect caller.say("Basilea").lines[..2] == ["1  Bâle CFF", "2  Bâle Gare badoise"]
  expect caller.say("1").status == :which_time
  expect caller.say("demain 8h").lines[..2] == [
    "Genève → Bâle CFF",
    "1  sam 09.01.2027  08:07 → 11:56  3 h 49 min  voie 6  2 changements  IR 90, IC 5, IC 21",
  ]
}

test "a bad answer leaves the question open" {
  (before, answer, code) = each(
    ("en", "Paris", 500),
    ("en", "1", 500),
    ("en|Basel", "0", 500),
    ("en|Basel", "3", 500),
    ("en|Basel", "details 2", 503),
    ("en|Genf", "Ginevra", 500),
    ("en|Genf|Bern", "soon", 500),
    ("en|Genf|Bern", "language rm", 500),
    ("en|Genf|Bern", "2026-12-12 23:59", 450),
    ("en|Genf|Bern", "2027-12-12", 450),
    ("en|Genf|Bern", "arrive 2027-12-13", 450),
    ("en|Genf|Bern", "arrive 9999-12-31", 450),
    ("en|Bern|Olten", "arrive 2027-12-12 00:24", 450),
    ("en|Visp|Zermatt", "arrive 2027-12-12 12:00", 450),
    ("en|Genf|Bern", "0000-01-01", 450),
    ("en|Genf|Bern", "9999-12-31 23:59", 450),
    ("en|Genf|Bern", "later", 503),
    ("en|Genf|Bern|now", "missed", 503),
    ("en|Genf|Bern|now|1", "missed 2", 500),
    ("en|Genf|Bern|now|1", "missed 1 25:00", 500),
    ("en|Genf|Bern|now|1|missed", "earlier", 450),
    ("en|Bern|Thun|2027-12-11 23:30|1", "missed", 450),
    ("en|Genf|Bern|now", "5", 500),
    ("en|Genf|Bern|now", "details 5", 500),
    ("en|Genf|Bern|now", "Thun", 500),
    ("en|Bern|Thun|2026-12-13", "earlier", 450),
    ("en|Bern|Thun|2027-12-11 23:30", "later", 450),
  )
  var caller = Caller(before)
  session = copy caller.session
  expect caller.say(answer).status.code == code and caller.session == session
}

test "the last day's night train can be found on the morning after the timetable ends" {
  var caller = Caller("en|Bern|Olten")
  expect caller.say("2027-12-12").lines[1]
    == "1  Sun 2027-12-12  01:42 → 02:14  32 min  platform 2  direct  IRN 1"

  (deadline, last) = each(
    ("00:25", "4  Sat 2027-12-11  22:31 → 00:25+1"),
    ("02:13", "4  Sat 2027-12-11  22:31 → 00:25+1"),
    ("02:14", "4  Sun 2027-12-12  01:42 → 02:14"),
    ("", "4  Sun 2027-12-12  01:42 → 02:14"),
  )
  expect caller.say("back|arrive 2027-12-12 {deadline}").lines[4].starts_with(last)
}

test "late in the evening, a time alone gives the coming trains" {
  var caller = Caller("en|Bern|Zürich HB")
  caller.now = "2027-03-05 23:31"
  expect caller.offers("00:15")[0] == "Sat 2027-03-06 01:42 → 02:53"
  expect caller.offers("back|today 00:15")[0] == "Fri 2027-03-05 05:42 → 07:33"
  expect caller.offers("back|arrive 09:00")[3] == "Sat 2027-03-06 07:31 → 08:27"
  expect caller.offers("back|22:31")[0] == "Fri 2027-03-05 22:31 → 23:27"
  expect caller.offers("back|22:30")[0] == "Sat 2027-03-06 22:31 → 23:27"
}

test "an arrival with neither a day nor a time is refused, and the server still asks when" {
  var caller = Caller("en|Bern|Zürich HB")
  caller.now = "2027-03-05 23:31"
  expect caller.say(each("arrive", "arrive now", "ankunft jetzt")).status.code == 500
  expect caller.say("language en").status == :which_time
}

test "new starts again in the same language" {
  var caller = Caller("de|Bern|Thun|jetzt")
  expect caller.say("nouveau").encode() == "310 Von wo reisen Sie ab?\r\n"
}

test "paging goes on through the night and comes back, in every language" {
  (later, earlier) = each(
    ("Später", "frueher"),
    ("plus tard", "plus tôt"),
    ("dopo", "prima"),
    ("later", "earlier"),
    ("+", "-"),
  )
  var caller = Caller("en|Visp|Zermatt")
  first = caller.say("18:00")
  expect first.lines[4].starts_with("4  Fri 2027-01-08  21:08")

  second = caller.say(later)
  expect second.lines[1].starts_with("1  Fri 2027-01-08  22:08")
  expect second.lines[2].starts_with("2  Sat 2027-01-09  06:08")
  expect caller.say(earlier) == first
}

test "details give trains, platforms and waits" {
  var caller = Caller("en|Genf|Basel SBB|23:30")
  expect caller.say(each("1", "détails 1")).lines == [
    "Geneva → Basel SBB, Fri 2027-01-08, 3 h 35 min, 1 change",
    "1  IRN 1, train 9001, towards Zurich Main Station",
    "   dep.  23:35    Geneva     platform 4",
    "   arr.  02:14+1  Olten      platform 7",
    "   Change: 26 min wait, including 5 min for the transfer",
    "2  IRN 3, train 9035, towards Basel SBB",
    "   dep.  02:40+1  Olten      platform 11",
    "   arr.  03:10+1  Basel SBB  platform 11",
    "missed [number] [arrival time] | return [time] | back | new | quit",
  ]
}

test "a train that is boarded after midnight shows the day it started" {
  var caller = Caller("de|Bern|Olten|10.1.2027 01:00")
  expect caller.say("1").lines[1]
    == "1  IRN 1, Zug 9001, Richtung Zürich HB (Verkehrstag Sa 09.01.2027)"
}

test "a wait is real time on the nights when the clocks change" {
  var caller = Caller("en|Genf|Basel SBB")
  spring = caller.say("2027-03-27 23:30|1").lines
  expect spring[3].contains("03:14+1")
    and spring[4].contains(" 26 min wait")
    and spring[6].contains("03:40+1")

  autumn = caller.say("back|back|2027-10-30 23:30|1").lines
  expect autumn[0].contains("3 h 35 min")
  expect autumn[6].contains("02:40+1 CEST") and autumn[7].contains("02:10+1 CET")
}

test "a deadline in the hour that the clocks skip isn't overrun" {
  var caller = Caller("en|Genève|Olten")
  expect caller.offers("arrive 28.3.2027 02:30") == [
    "Sat 2027-03-27 19:07 → 22:00",
    "Sat 2027-03-27 19:41 → 22:32",
    "Sat 2027-03-27 20:07 → 23:00",
    "Sat 2027-03-27 20:41 → 00:25+1",
  ]
  expect caller.offers("back|arrive 28.3.2027 03:14")[3] == "Sat 2027-03-27 23:35 → 03:14+1"
}

test "changing the language keeps the page and the open journey" {
  steps = each(
    "Basel",
    "Genf|Chur|now|later|later",
    "Genf|Chur|now|earlier|3",
    "Genf|St. Moritz|now|1|missed",
    "Genf|Chur|now|1|missed 2",
  )
  var switcher = Caller("de|{steps}"), native = Caller("it|{steps}")
  expect switcher.say("sprache rm, it") == native.say("")
  expect switcher.say("back") == native.say("back")
}

test "back undoes one step at a time" {
  var caller = Caller("en|Genf|Bern|now|1")
  for code in [210, 312, 311, 310, 310] { expect caller.say("back").status.code == code }
  expect caller.say("Genf|Basel|back").status == :which_destination
}

test "help keeps the caller's place, and each command that it lists is understood" {
  var caller = Caller("{each(Language.all)}|Bern|Thun|now|2")
  before = caller.say("")
  help = caller.say("?")
  expect help.status == :help and help.lines.last() == before.lines.last()
  expect caller.say("") == before

  for line in help.lines[1..help.lines.size - 1] {
    example = line.cut_text("  ").0
    expect example == "2" or command.parse(example) is not :request(:answer(_)) | :language(none)
  }
}

test "before a language is chosen, help comes in the language that it's asked in" {
  var caller = Caller("rm")
  expect caller.say("aiuto").lines[0].starts_with("Stazioni e comandi")
  expect caller.say("?").lines.last() == wording.greeting().lines.last()
}

test "before a language is chosen, a command gets the greeting again, and quit works" {
  var caller = Caller("rm")
  expect caller.say(each("later", "missed", "details 1", "language rm", "margin 5", "return"))
    == wording.greeting()
  expect caller.session == Session()
  expect caller.say("fin").encode() == "221 Adieu!\r\n"
}

const phrases = [
  "", "1", "2", "4", "later", "earlier", "missed", "missed 1", "missed 2 03:00", "back", "new", "?",
  "Zürich", "Locarno", "now", "arrive 2027-07-01", "language fr", "lingua it", "via Basel",
  "via Locarno", "via off", "changes 0", "changes 9", "margin 60", "return", "return 02:30",
  "return x",
]

type Utterance = phrase(u8) | noise(Text)

test "whatever is said, a refusal changes nothing and no line breaks the framing" (
  utterances: List<Utterance>,
) {
  var caller = Caller("de|Zermatt|St. Moritz|now|1")
  for utterance in utterances {
    line = match utterance {
      :phrase(index) => phrases[Int(index) % phrases.size]
      :noise(text) => text[..]
    }

    before = copy caller.session
    reply = caller.session.respond(caller.swiss, command.parse(line), at("2027-01-08 08:00"))
    if reply.status.code >= 400 { expect caller.session == before }
    expect reply.lines.all(text => not text.has('\r') and not text.has('\n'))
  }
}
