import ./plan

fn outcome(stations: [Station], text: Str) -> Text {
  match look_up(stations, text) {
    :found(id) => stations[id].name
    :unsure(ids) => ids.map(id => "{stations[id].name}?").join(" ")
    :unknown => "unknown"
  }
}

test "a name is understood in any language, however it's typed" {
  stations = plan.swiss().stations
  for text in ["Genf", "Genève", "Ginevra", "geneva", " GENEVE ", "Gene\u{300}ve"] {
    expect outcome(stations, text) == "Genève"
  }

  for text in ["Zuerich Flughafen", "zurigo aeroporto"] {
    expect outcome(stations, text) == "Zürich Flughafen"
  }

  for text in ["St.Gallen", "sankt gallen", "Saint Gall"] {
    expect outcome(stations, text) == "St. Gallen"
  }
}

test "a name that fits several stations is put to the traveler" {
  stations = plan.swiss().stations
  expect outcome(stations, "Zurigo") == "Zürich HB? Zürich Flughafen? Zürich Oerlikon?"
  expect outcome(stations, "Bâle") == "Basel SBB? Basel Bad Bf?"
  expect outcome(stations, "Freiburg") == "Freiburg (Breisgau)? Fribourg/Freiburg?"
}

test "part of a name is put to the traveler, with every station that it fits" {
  (text, offered) = each(
    ("sio", "Sion?"),
    ("zür flug", "Zürich Flughafen?"),
    ("Z. HB", "Zürich HB?"),
    ("Son", "St. Gallen?"),
    ("Bahnhof", "Basel Bad Bf?"),
    ("Luzern Bahnhof", "Luzern?"),
    ("Gare de Lausanne", "Lausanne?"),
    ("Airport Zurich", "Zürich HB? Zürich Flughafen? Zürich Oerlikon?"),
    ("Thun oder Bern", "Bern? Thun?"),
    ("Luz Bahnhof", "unknown"),
  )
  expect outcome(plan.swiss().stations, text) == offered
}

test "one or two letters never pick a station, however they're spaced or spelled" {
  known = plan.swiss().stations.map(spellings)
  letters = "a b c d e f g h i j k l m n o p q r s t u v w x y z ae oe ue È i\u{300}".words().list()
  between = each("", " ", ". - ")
  offered: List<StationId> = each([], [0], List.filled_by(known.size, id => id))
  for first in letters {
    for second in letters + [""] {
      expect look_up_words(known, plain_words("{first}{between}{second}!"), offered)
        is not :found(_)
    }
  }
}

test "one or two letters offer the stations that they fit, even as a whole name" {
  stations = ["Au", "Aarau", "Oerlikon", "Terminal 2"].map(name => Station { name, change: 0 })
  expect outcome(stations, "Au") == "Au?"
  expect outcome(stations, "A") == "Au? Aarau?"
  expect outcome(stations, "Oer") == "Oerlikon?"
  expect outcome(stations, "Ör") == "unknown"
  expect outcome(stations, "Oerl") == "Oerlikon?"
  expect outcome(stations, "te 2") == "Terminal 2?"
  expect outcome(stations, "ja") == "unknown"
}

test "the letters of all the words count together" {
  expect outcome([Station { name: "Au ZH", change: 0 }], "au zh") == "Au ZH"
  expect look_up([Station { name: "Zürich HB", change: 0 }], "Z. HB", offered: [0]) == :found(0)
}

test "a misspelling is only ever a suggestion" {
  stations = plan.swiss().stations
  expect outcome(stations, "Lausane") == "Lausanne?"
  expect outcome(stations, "Bren") == "Bern?"
  expect outcome(stations, "Interlacken") == "Interlaken Ost? Interlaken West?"
  for text in ["", "...", "Paris", "東京", "x".repeat(512)] {
    expect outcome(stations, text) == "unknown"
  }
}

test "a suggestion has at most one slip for every four letters, and two in all" {
  stations = plan.swiss().stations
  expect outcome(stations, "Wimterthor") == "Winterthur?"
  for text in ["Zog", "Lacorno", "Yvardon les Bainxy"] {
    expect outcome(stations, text) == "unknown"
  }
}

test "every name that the server prints leads back to its station" {
  stations = plan.swiss().stations
  for id, station in stations {
    for language in Language.all {
      expect look_up(stations, station.name_in(language)) == :found(id)
    }
  }
}

test "a station's own name and its aliases find it, and only Freiburg is shared" {
  stations = plan.swiss().stations
  for id, station in stations {
    for name in station.aliases + [station.name] {
      expect (look_up(stations, name) == :found(id)) == (name != "Freiburg")
    }
  }
}

// Returns the station's names, with each letter in turn replaced by `damage`.
fn damaged_names(station: Station, damage: Char) -> Set<Text> {
  var damaged = Set<Text>()
  for language in Language.all {
    name = station.name_in(language)
    for (at, letter) in unicode.char_indices(name) {
      if unicode.is_letter(letter) {
        damaged.add("{name[..at]}{damage}{name[at + letter.utf8_size()..]}")
      }
    }
  }

  damaged
}

test "a name with a damaged letter is never taken without asking" {
  stations = plan.swiss().stations
  damage = each('\u{fffd}', '?', '^', '¢', '\u{1a}')
  for station in stations {
    for typed in damaged_names(station, damage) { expect look_up(stations, typed) is not :found(_) }
  }
}

// The station's names in lower case, with their umlauts bare and spelled out.
fn right_spellings(station: Station) -> Set<Text> {
  written =
    Language.all.map(language => station.name_in(language)) + station.aliases + [station.name]
  spelled_out = written.map(name => name.replace("ä", "ae").replace("ö", "oe").replace("ü", "ue"))
  Set.of((written + spelled_out).map(name => text_search.fold(name)))
}

fn letters_of(text: Str) -> List<Char> { text.char_list().filter(unicode.is_letter) }

test "with a letter dropped or a vowel added, a name is taken only if it spells a whole one" {
  stations = plan.swiss().stations
  (dropped, added) = each((1, ""), (0, "a"), (0, "e"), (0, "i"), (0, "o"), (0, "u"))
  for station in stations {
    for name in right_spellings(station) {
      for at in 0..=name.size - dropped {
        typed = "{name[..at]}{added}{name[at + dropped..]}"
        :found(id) = look_up(stations, typed) else continue
        expect right_spellings(stations[id]).keys().map(letters_of).has(letters_of(typed))
      }
    }
  }
}

test "digits and accents don't make one name pass for another" {
  stations =
    ["Terminal 1", "Terminal 2", "Brüg", "Brug", "Brueg"].map(name => Station { name, change: 0 })
  expect outcome(stations, "terminal 2") == "Terminal 2"
  expect outcome(stations, "terminal") == "Terminal 1? Terminal 2?"
  expect outcome(stations, each("Brug", "Brüg")) == "Brüg? Brug?"
  expect outcome(stations, "Brueg") == "Brüg? Brueg?"
}

test "each of a name's umlauts may be spelled out or not" {
  name = each("Ämtler Rüegsau-Höfe", "A\u{308}mtler Ru\u{308}egsau-Ho\u{308}fe")
  typed = "{each("Ä", "A", "Ae")}mtler R{each("ü", "u", "ue")}egsau H{each("ö", "o", "oe")}fe"
  expect outcome([Station { name, change: 0 }], typed) == name
}

test "an umlaut that is spelled out still counts as one letter" {
  stations = [Station { name: "Zürich", change: 0 }]
  expect look_up(stations, "Zue", offered: [0]) == :unsure([0])
  expect look_up(stations, "Zuer", offered: [0]) == :found(0)
}

test "two stations with one name are never chosen between" (name: Text, typed: Text) {
  twins = [Station { name, change: 0 }, Station { name: "other", aliases: [name], change: 0 }]
  expect look_up(twins, name) is not :found(_)
  expect look_up(twins, typed) != :found(0)
}
