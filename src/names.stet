// Works out which station a traveler means, in any of the languages.
import text_search
import unicode
import ./language { Language }
import ./timetable { Station, StationId }

// `unsure` has to be put to the traveler, even if it has only one station.
pub type Lookup = found(StationId) | unsure(List<StationId>) | unknown

// A symbol or a "?" may be a letter that the caller's terminal garbled. Split there, "B?le" would
// abbreviate Yverdon-les-Bains.
fn separates_words(c: Char) -> Bool {
  is_punctuation = unicode.category(c).label.starts_with("P")
  c.is_space() or (is_punctuation and c != '?')
}

// Splits text into words without case, accents or punctuation.
pub fn plain_words(text: Str) -> List<Text> {
  unicode.split_where(text_search.fold(text), separates_words)
    .filter(word => not word.is_empty())
    .map(word => copy word)
}

// Runs the words together, with every "ae", "oe" and "ue" as one letter. That's only for counting
// letters and slips, since it makes "Oest" the same as "Ost".
fn run_together(words: [Text]) -> List<Char> {
  words
    .map(word => word.replace("ae", "a").replace("oe", "o").replace("ue", "u"))
    .join("")
    .char_list()
}

fn letter_count(words: [Text]) -> Int { run_together(words).count(unicode.is_letter) }

// "Zuerich" is how people write "Zürich" without an umlaut. So this returns the name with and
// without an "e" after each of its umlauts.
fn ways_to_write(name: Str) -> List<Text> {
  composed = unicode.nfc(name)
  var ways: List<Text> = [composed]
  for (at, letter) in unicode.char_indices(composed).list().reversed() {
    if letter is 'ä' | 'ö' | 'ü' | 'Ä' | 'Ö' | 'Ü' {
      end = at + letter.utf8_size()
      ways += ways.map(way => "{way[..end]}e{way[end..]}")
    }
  }

  ways
}

// All the ways to write one station's names, each as its plain words.
data Spellings { names: List<List<Text>> }

fn spellings(station: Station) -> Spellings {
  translated = Language.all.map(language => station.name_in(language))
  written = (translated + station.aliases + [station.name]).flat_map(name => ways_to_write(name))
  Spellings { names: written.map(name => plain_words(name)) }
}

spec fn is_named(station: Spellings, typed: [Text]) -> Bool {
  any name in station.names { name == typed }
}

pub spec fn is_whole_name(stations: [Station], text: Str, id: Int) -> Bool {
  0 <= id < stations.size and is_named(stations.map(spellings)[id], plain_words(text))
}

// The words fit a station if each begins a word in one of its names, or if one of them is the first
// word of one.
spec fn fits_station(typed: [Text], station: Spellings) -> Bool {
  any name in station.names {
    (every beginning in typed {
      any word in name { word.starts_with(beginning) }
    }) or (name.size > 0 and typed.has(name[0]))
  }
}

// The words are one of this station's names. Or they're no station's whole name, and fit this one.
spec fn is_candidate(known: [Spellings], typed: [Text], id: Int) -> Bool {
  if typed.size == 0 or not 0 <= id < known.size { return false }
  if any station in known { is_named(station, typed) } { return is_named(known[id], typed) }
  fits_station(typed, known[id])
}

// A candidate may be taken only if it was named in full, or the traveler was just offered it.
spec fn may_be_taken(known: [Spellings], offered: [StationId], typed: [Text], id: Size) -> Bool {
  is_candidate(known, typed, id) and (is_named(known[id], typed) or offered.has(id))
}

// The words have three letters or more, and this is the only station that may be taken.
spec fn must_be_taken(known: [Spellings], offered: [StationId], typed: [Text], id: Size) -> Bool {
  letter_count(typed) >= 3
    and may_be_taken(known, offered, typed, id)
    and every other in 0..known.size {
      if may_be_taken(known, offered, typed, other) { other == id }
    }
}

// A station is taken just when it must be. Otherwise, the traveler is offered each candidate.
spec fn never_guesses(
  known: [Spellings],
  offered: [StationId],
  typed: [Text],
  lookup: Lookup,
) -> Bool {
  match lookup {
    :found(id) => must_be_taken(known, offered, typed, id)
    :unsure(choices) => choices.size > 0 and every id in 0..known.size {
      not must_be_taken(known, offered, typed, id)
        and (if is_candidate(known, typed, id) { choices.has(id) })
    }
    :unknown => every id in 0..known.size { not is_candidate(known, typed, id) }
  }
}

// If there's any candidate, the choices have no other station, and are in the timetable's order.
spec fn offers_no_other(known: [Spellings], typed: [Text], lookup: Lookup) -> Bool {
  :unsure(choices) = lookup else return true
  if any id in 0..known.size { is_candidate(known, typed, id) } {
    (every id in choices { is_candidate(known, typed, id) })
      and every i in 1..choices.size { choices[i - 1] < choices[i] }
  }
}

// `offered` has the choices, if `text` answers the question which station was meant.
pub fn look_up(stations: [Station], text: Str, offered: [StationId] = []) -> Lookup {
  claim never_guesses(stations.map(spellings), offered, plain_words(text), result)
  claim offers_no_other(stations.map(spellings), plain_words(text), result)

  look_up_words(stations.map(spellings), plain_words(text), offered)
}

// A whole name comes before part of one, and that comes before a misspelling.
fn look_up_words(known: [Spellings], typed: [Text], offered: [StationId]) -> Lookup {
  claim never_guesses(known, offered, typed, result)
  claim offers_no_other(known, typed, result)

  if typed.is_empty() { return :unknown }

  named = stations_where(known, name => name == typed)
  is_whole = not named.is_empty()
  candidates = if is_whole { named } else { stations_where(known, name => fits(typed, name)) }
  takeable = candidates.filter(id => is_whole or offered.has(id))

  // These show the prover that the list has just the stations that may be taken. So if it has
  // several, each has a rival, and none must be taken.
  prove every id in 0..known.size { takeable.has(id) == may_be_taken(known, offered, typed, id) }
  prove if takeable.size > 1 {
    takeable[0] != takeable[1]
      and may_be_taken(known, offered, typed, takeable[0])
      and may_be_taken(known, offered, typed, takeable[1])
  }

  // A word as short as "sì" may not be meant as a station at all.
  if takeable is [only] and letter_count(typed) >= 3 { return :found(only) }
  if not candidates.is_empty() { return :unsure(candidates) }

  letters = run_together(typed)
  close = stations_where(known, name => misspells(letters, name))
  if close.is_empty() { :unknown } else { :unsure(close) }
}

fn stations_where(known: [Spellings], matches: fn([Text]) -> Bool) -> List<StationId> {
  claim every id in result { id < known.size }
  claim every i in 1..result.size { result[i - 1] < result[i] }
  claim every id in 0..known.size {
    result.has(id) == any name in known[id].names { matches(name) }
  }

  var ids = List<StationId>()
  for id, station in known {
    if station.names.any(name => matches(name)) { ids.push(id) }
  }

  ids
}

// A name's first word is usually the town, which counts whatever is said around it.
fn fits(typed: [Text], name: [Text]) -> Bool {
  typed.all(beginning => name.any(word => word.starts_with(beginning)))
    or (name.first() is some(town) and typed.has(town))
}

// Compares with each leading part of the name, so that "Zurch" suggests "Zürich Flughafen". There
// may be one slip for every four letters, and two at most.
fn misspells(letters: [Char], name: [Text]) -> Bool {
  allowed = min(letters.size / 4, 2)
  for count in 1..=name.size {
    part = run_together(name[..count])
    if (part.size - letters.size).abs() <= allowed and slips(letters, part) <= allowed {
      return true
    }
  }

  false
}

// Counts the letters to add, drop, replace or swap with a neighbor, to turn one word into the
// other.
fn slips(a: [Char], b: [Char]) -> Int {
  var cost = List.filled_by(a.size + 1, i => List.filled_by(b.size + 1, j => i + j))
  for i in 0..a.size {
    for j in 0..b.size {
      replaced = cost[i][j] + (if a[i] == b[j] { 0 } else { 1 })
      var least = min(replaced, min(cost[i][j + 1], cost[i + 1][j]) + 1)
      if i > 0 and j > 0 and a[i] == b[j - 1] and a[i - 1] == b[j] {
        least = min(least, cost[i - 1][j - 1] + 1)
      }

      cost[i + 1][j + 1] = least
    }
  }

  cost[a.size][b.size]
}
