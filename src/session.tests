// Whole calls about the course of an inquiry: its language, going back, and refusals. Stations,
// times, journeys, wishes, misses, the way back and help each have a file of their own.
import ./caller { Caller }
import ./fixtures { at }

test "an inquiry clarifies a station and lists journeys" {
  var caller = Caller("fr")
  expect caller.say("Genf").encode() == "311-Genève → …\r\n311 Où allez-vous ?\r\n"
  expect caller.say("Basilea").lines[..2] == ["1  Bâle CFF", "2  Bâle Gare badoise"]
  expect caller.say("1").status == :which_time
  expect caller.say("demain 8h").lines[..2] == [
    "Genève → Bâle CFF",
    "1  sam 09.01.2027  08:07 → 11:56  3 h 49 min  voie 6  2 changements  IR 90, IC 5, IC 21",
  ]
}

test "the first call in README.md, and its wish, run as shown" {
  var caller = Caller("en")
  expect caller.say("Genf").lines == ["Geneva → …", "Where to?"]
  expect caller.say("Coira").lines[0] == "Geneva → Chur"
  expect caller.say("3.3.2027 09:00").lines[1..5] == [
    "1  Wed 2027-03-03  09:41 → 13:52  4 h 11 min  platform 4  1 change  IC 1, IC 3",
    "2  Wed 2027-03-03  10:41 → 14:52  4 h 11 min  platform 4  1 change  IC 1, IC 3",
    "3  Wed 2027-03-03  11:41 → 15:52  4 h 11 min  platform 4  1 change  IC 1, IC 3",
    "4  Wed 2027-03-03  12:41 → 16:52  4 h 11 min  platform 4  1 change  IC 1, IC 3",
  ]
  expect caller.say("margin 10").lines[1..6] == [
    "Wishes: 10 min margin",
    "1  Wed 2027-03-03  09:41 → 14:52  5 h 11 min  platform 4  1 change  IC 1, IC 3",
    "2  Wed 2027-03-03  10:41 → 15:52  5 h 11 min  platform 4  1 change  IC 1, IC 3",
    "3  Wed 2027-03-03  11:41 → 16:52  5 h 11 min  platform 4  1 change  IC 1, IC 3",
    "4  Wed 2027-03-03  12:41 → 17:52  5 h 11 min  platform 4  1 change  IC 1, IC 3",
  ]
}

test "a bad answer leaves the question open" {
  (before, answer, code) = each(
    ("en", "Paris", 500),
    ("en", "1", 500),
    ("en|Basel", "0", 500),
    ("en|Basel", "3", 500),
    ("en|Basel", "details 2", 503),
    ("en|Genf", "Ginevra", 500),
    ("en|Genf|Bern", "soon", 500),
    ("en|Genf|Bern", "language rm", 500),
    ("en|Genf|Bern", "2026-12-12 23:59", 450),
    ("en|Genf|Bern", "2027-12-12", 450),
    ("en|Genf|Bern", "arrive 2027-12-13", 450),
    ("en|Genf|Bern", "arrive 9999-12-31", 450),
    ("en|Bern|Olten", "arrive 2027-12-12 00:24", 450),
    ("en|Visp|Zermatt", "arrive 2027-12-12 12:00", 450),
    ("en|Genf|Bern", "0000-01-01", 450),
    ("en|Genf|Bern", "9999-12-31 23:59", 450),
    ("en|Genf|Bern", "later", 503),
    ("en|Genf|Bern|now", "missed", 503),
    ("en|Genf|Bern|now|1", "missed 2", 500),
    ("en|Genf|Bern|now|1", "missed 1 25:00", 500),
    ("en|Genf|Bern|now|1|missed", "earlier", 450),
    ("en|Bern|Thun|2027-12-11 23:30|1", "missed", 450),
    ("en|Genf|Bern|now", "5", 500),
    ("en|Genf|Bern|now", "details 5", 500),
    ("en|Genf|Bern|now", "Thun", 500),
    ("en|Bern|Thun|2026-12-13", "earlier", 450),
    ("en|Bern|Thun|2027-12-11 23:30", "later", 450),
  )
  var caller = Caller(before)
  caller.expect_refusal(answer, code)
}

test "new starts again in the same language" {
  var caller = Caller("de|Bern|Thun|jetzt")
  expect caller.say("nouveau").encode() == "310 Von wo reisen Sie ab?\r\n"
}

test "changing the language keeps the page and the open journey" {
  steps = each(
    "Basel",
    "Genf|Chur|now|later|later",
    "Genf|Chur|now|earlier|3",
    "Genf|St. Moritz|now|1|missed",
    "Genf|Chur|now|1|missed 2",
  )
  var switcher = Caller("de|{steps}"), native = Caller("it|{steps}")
  expect switcher.say("sprache rm, it") == native.say("")
  expect switcher.say("back") == native.say("back")
}

test "back undoes one step at a time" {
  var caller = Caller("en|Genf|Bern|now|1")
  for code in [210, 312, 311, 310, 310] { expect caller.say("back").status.code == code }
  expect caller.say("Genf|Basel|back").status == :which_destination
}

test "before a language is chosen, a command gets the greeting again, and quit works" {
  var caller = Caller("rm")
  expect caller.say(each("later", "missed", "details 1", "language rm", "margin 5", "return"))
    == wording.greeting()
  expect caller.session == Session()
  expect caller.say("fin").encode() == "221 Adieu!\r\n"
}

const phrases = [
  "", "1", "2", "4", "later", "earlier", "missed", "missed 1", "missed 2 03:00", "back", "new", "?",
  "Zürich", "Locarno", "now", "arrive 2027-07-01", "language fr", "lingua it", "via Basel",
  "via Locarno", "via off", "changes 0", "changes 9", "margin 60", "return", "return 02:30",
  "return x",
]

type Utterance = phrase(u8) | noise(Text)

test "whatever is said, a refusal changes nothing and no line breaks the framing" (
  utterances: List<Utterance>,
) {
  var caller = Caller("de|Zermatt|St. Moritz|now|1")
  for utterance in utterances {
    line = match utterance {
      :phrase(index) => phrases[Int(index) % phrases.size]
      :noise(text) => text[..]
    }

    before = copy caller.session
    reply = caller.session.respond(caller.swiss, command.parse(line), at("2027-01-08 08:00"))
    if reply.status.code >= 400 { expect caller.session == before }
    expect reply.lines.all(text => not text.has('\r') and not text.has('\n'))
  }
}
