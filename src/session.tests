import ./fixtures { at }
import ./plan

type Caller { swiss: Timetable, session: Session = Session() }

// Starts a call, and says the lines, which are separated by bars.
fn Caller.new(lines: Str) -> Caller {
  var caller = Caller { swiss: plan.swiss() }
  _ = caller.say(lines)
  caller
}

// Returns the reply to the last of the lines.
fn Caller.say(edit self, lines: Str) -> Reply {
  var reply = wording.greeting()
  for line in lines.split('|') {
    reply = @session.respond(@swiss, command.parse(line), at("2027-01-08 08:00"))
  }

  reply
}

test "an inquiry clarifies a station and lists journeys" {
  var caller = Caller("fr")
  expect caller.say("Genf").encode() == "311-Genève → …\r\n311 Où allez-vous ?\r\n"
  expect caller.say("Basilea").lines[..2] == ["1  Bâle CFF", "2  Bâle Gare badoise"]
  expect caller.say("1").status == :which_time
  expect caller.say("demain 8h").lines[..2] == [
    "Genève → Bâle CFF",
    "1  sam 09.01.2027  08:07 → 11:56  3 h 49 min  voie 6  2 changements  IR 90, IC 5, IC 21",
  ]
}

test "a bad answer leaves the question open" {
  (before, answer, code) = each(
    ("en", "Paris", 500),
    ("en", "1", 500),
    ("en|Basel", "0", 500),
    ("en|Basel", "3", 500),
    ("en|Genf", "Ginevra", 500),
    ("en|Genf|Bern", "soon", 500),
    ("en|Genf|Bern", "language rm", 500),
    ("en|Genf|Bern", "2026-12-12 23:59", 450),
    ("en|Genf|Bern", "2027-12-12", 450),
    ("en|Genf|Bern", "arrive 2027-12-13", 450),
    ("en|Genf|Bern", "0000-01-01", 450),
    ("en|Genf|Bern", "9999-12-31 23:59", 450),
  )
  var caller = Caller(before)
  session = copy caller.session
  expect caller.say(answer).status.code == code and caller.session == session
}

test "the last day's night train can be found on the morning after the timetable ends" {
  var caller = Caller("en|Bern|Olten")
  expect caller.say("2027-12-12").lines[1]
    == "1  Sun 2027-12-12  01:42 → 02:14  32 min  platform 2  direct  IRN 1"
}

test "new starts again in the same language" {
  var caller = Caller("de|Bern|Thun|jetzt")
  expect caller.say("nouveau").encode() == "310 Von wo reisen Sie ab?\r\n"
}

test "no station's name is taken for a keyword" {
  for station in plan.swiss().stations {
    for name in Language.all.map(language => station.name_in(language)) + station.aliases {
      expect command.parse(name) is :request(:answer(_))
    }
  }
}
