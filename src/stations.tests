// Whole calls in which the traveler names a station.
import ./caller { Caller }
import ./command
import ./language { Language }
import ./plan

const zurich_stations: List<Text> = ["Zurich Main Station", "Zurich Airport", "Zürich Oerlikon"]

// Returns the stations that the reply to the last of the lines offers.
fn choices(edit caller: Caller, lines: Str) -> List<Text> {
  reply = caller.say(lines)
  expect reply.status.code == 320
  reply.lines.filter_map(line => copy try line.cut_text("  ").1)
}

test "a preposition before a city doesn't pick its airport, or its namesake abroad" {
  var caller = Caller("fr|Berne")
  for _ in 0..2 {
    expect choices(edit caller, "à Genève") == ["Genève", "Genève-Aéroport"]
  }

  expect caller.offers("1|3.3.2027 9h")[0] == "mer 03.03.2027 09:34 → 11:19"
  expect choices(edit caller, "new|a Zurigo")
    == ["Zurich Gare centrale", "Zurich Aéroport", "Zürich Oerlikon"]
  expect choices(edit caller, "new|en Fribourg") == ["Fribourg-en-Brisgau", "Fribourg"]
}

test "a city and the word for a station offer all of the city's stations" {
  var caller = Caller("en|Bern")
  expect choices(edit caller, "Basel Bahnhof") == ["Basel SBB", "Basel Bad Bf"]
  expect caller.say("SBB").lines[0] == "Bern → Basel SBB"
  expect caller.offers("3.3.2027 09:00")[0] == "Wed 2027-03-03 09:05 → 10:01"
  expect caller.say("").lines[1].contains("direct")
  expect choices(edit caller, "new|Bern|Luzern|via Bâle gare") == ["Basel SBB", "Basel Bad Bf"]

  asked = caller.say("back")
  expect asked.status.code == 312 and asked.lines[..asked.lines.size - 1] == ["Bern → Lucerne"]
}

test "an answer that fits none of the choices is put to the traveler again" {
  var caller = Caller(each("en|Basel", "en|Bern|Basel", "en|Bern|Luzern|via Basel"))
  expect choices(edit caller, "Hauptbahnhof") == ["Zurich Main Station"]
}

test "only a whole name that no other station has is taken without asking" {
  var caller = Caller("en")
  for name in ["Genf", "Zug", "st gallen", "Genève-Cornavin"] {
    expect caller.say("new|{name}").status.code == 311
  }

  expect choices(edit caller, "new|Freiburg").size == 2
  expect caller.say("new|Xyzzy").status.code == 500
}

test "an answer takes the one choice that it fits, or any station by its whole name" {
  (lines, taken) = each(
    ("Zurich|airport", "Zurich Airport"),
    ("Zurich|Thun", "Thun"),
    ("Basel|Bahnhof", "Basel Bad Bf"),
    ("Lugno|lug", "Lugano"),
    ("Genève aéro|Genève", "Geneva"),
  )
  var caller = Caller("en")
  expect caller.say(lines).lines[0] == "{taken} → …"
  expect caller.say("new|Bern|{lines}").lines[0] == "Bern → {taken}"
  expect caller.say("new|Bern|Chur|via {lines}").lines[1] == "Wishes: via {taken}"
}

test "any other answer is looked up afresh" {
  (lines, offered) = each(
    ("Zurich|HB", "Zurich Main Station"),
    ("Lugno", "Lugano"),
    ("Lugno|Lugno", "Lugano"),
    ("Zurich|Bahnhof", "Basel Bad Bf"),
    ("Basel|airport", "Geneva Airport, Zurich Airport"),
    ("Breisgau|Freiburg", "Freiburg (Breisgau), Fribourg/Freiburg"),
    ("airport|aéro", "Geneva Airport, Zurich Airport"),
  )
  var caller = Caller("en")
  before = each("", "Bern|", "Bern|Chur|via ")
  expect choices(edit caller, "{before}{lines}").join(", ") == offered
}

test "choices count only while their question is open" {
  var caller = Caller("en")
  lines = each("Basel|back|SBB", "Basel|2|SBB", "Bern|Chur|via Basel|via SBB")
  expect choices(edit caller, lines) == ["Basel SBB"]
}

test "a slip in Ouest doesn't take Interlaken Ost" {
  var caller = Caller("fr|Berne")
  expect choices(edit caller, "Interlaken Oest") == ["Interlaken Est", "Interlaken Ouest"]

  question = caller.say("")
  expect caller.say("Oest").status.code == 500 and caller.say("") == question
  expect caller.say("Ouest").lines[0] == "Berne → Interlaken Ouest"
  expect caller.offers("3.3.2027 9h")[0] == "mer 03.03.2027 09:34 → 10:23"
}

test "ae, oe and ue stand for an umlaut only where the name has one" {
  var caller = Caller("fr")
  for name in ["zuerich hb", "Zurich Oerlikon", "Geneve aeroport", "Brigue"] {
    expect caller.say("new|{name}").status.code == 311
  }

  expect choices(edit caller, "new|Luezern") == ["Lucerne"]
}

test "a number picks the station that was listed with it, also after a change of language" {
  var caller = Caller("en")
  for name in ["Zürich", "Freiburg", "Interlacken", "B"] {
    for language in Language.all {
      listed = caller.say("language en|new|{name}|language {language}").lines
      expect listed.size > 2
      for line in listed[..listed.size - 1] {
        (number, station) = line.cut_text("  ")
        expect caller.say("new|{name}|{number}").lines[0] == "{try station} → …"
      }
    }
  }
}

test "an Italian yes isn't taken for Sion" {
  var caller = Caller("it")
  question = "320 Quale stazione intende? (numero o nome)\r\n"
  expect caller.say("Lugno").encode() == "320-1  Lugano\r\n{question}"
  expect caller.say("sì").encode() == "320-1  Sion\r\n{question}"
  expect caller.say("1").encode() == "311-Sion → …\r\n311 Dove va?\r\n"
}

test "it takes three letters to pick a station, and a keyword comes first" {
  (answer, beginning) = each(
    ("HB", "320-1  Zürich HB\r\n320 "),
    ("s g", "320-1  St. Gallen\r\n320 "),
    ("sio", "320-1  Sitten\r\n320 "),
    ("Zug", "311-Zug → …"),
    ("x", "500-"),
    ("Neu", "310 "),
  )
  var caller = Caller("de")
  expect caller.say(answer).encode().starts_with(beginning)
}

test "no station's name is taken for a keyword" {
  for station in plan.swiss().stations {
    for name in Language.all.map(language => station.name_in(language)) + station.aliases {
      expect command.parse(name) is :request(:answer(_))
    }
  }
}

test "each name counts by itself for its umlauts, and a slip needs four letters" {
  var caller = Caller("en")
  for name in ["Zuerich Airport", "Zurch"] {
    expect choices(edit caller, "new|{name}") == zurich_stations
  }

  for name in ["Zurik", "Luern"] { expect caller.say("new|{name}").status.code == 500 }
}

test "an answer that fits several of the choices asks again" {
  var caller = Caller("en")
  for _ in 0..2 {
    expect choices(edit caller, "Zürich Flug") == zurich_stations
  }

  expect caller.say("Flug").lines[0] == "Zurich Airport → …"
}
