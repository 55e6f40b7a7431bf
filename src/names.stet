// Works out which station a traveler means, in any of the languages.
import text_search
import unicode
import ./language { Language }
import ./timetable { Station, StationId }

// `unsure` has to be put to the traveler, even if it has only one station.
pub type Lookup = found(StationId) | unsure(List<StationId>) | unknown

// Splits text into words without case, accents or punctuation. "Zuerich" is how people write
// "Zürich" without an umlaut, so both become "zurich".
pub fn plain_words(text: Str) -> List<Text> {
  folded = text_search.fold(text).replace("ae", "a").replace("oe", "o").replace("ue", "u")
  unicode
    .split_where(folded, c => not unicode.is_letter(c) and not c.is_digit())
    .filter(word => not word.is_empty())
    .map(word => copy word)
}

fn spellings(station: Station) -> List<List<Text>> {
  translated = Language.all.map(language => station.name_in(language))
  (translated + station.aliases + [station.name]).map(name => plain_words(name))
}

// A whole name comes before the beginnings of a name's words, and those come before a misspelling.
pub fn look_up(stations: [Station], text: Str) -> Lookup {
  typed = plain_words(text)
  if typed.is_empty() { return :unknown }

  var matches = stations_where(stations, name => name == typed)
  if matches.is_empty() {
    matches = stations_where(stations, name => abbreviates(typed, name))
  }

  if matches is [only] { return :found(only) }
  if matches.is_empty() {
    matches = stations_where(stations, name => misspells(typed, name))
  }

  if matches.is_empty() { :unknown } else { :unsure(matches) }
}

fn stations_where(stations: [Station], fits: fn([Text]) -> Bool) -> List<StationId> {
  var ids = List<StationId>()
  for id, station in stations {
    if spellings(station).any(name => fits(name)) { ids.push(id) }
  }

  ids
}

fn abbreviates(typed: [Text], name: [Text]) -> Bool {
  typed.all(beginning => name.any(word => word.starts_with(beginning)))
}

// Compares with each leading part of the name, so that "Zurik" suggests "Zürich Flughafen". There
// may be one slip for every four letters, and two at most.
fn misspells(typed: [Text], name: [Text]) -> Bool {
  letters = typed.join("").char_list()
  allowed = min(letters.size / 4, 2)
  for count in 1..=name.size {
    part = name[..count].join("").char_list()
    if (part.size - letters.size).abs() <= allowed and slips(letters, part) <= allowed {
      return true
    }
  }

  false
}

// Counts the letters to add, drop, replace or swap with a neighbor, to turn one word into the
// other.
fn slips(a: [Char], b: [Char]) -> Int {
  var cost = List.filled_by(a.size + 1, i => List.filled_by(b.size + 1, j => i + j))
  for i in 0..a.size {
    for j in 0..b.size {
      replaced = cost[i][j] + (if a[i] == b[j] { 0 } else { 1 })
      var least = min(replaced, min(cost[i][j + 1], cost[i + 1][j]) + 1)
      if i > 0 and j > 0 and a[i] == b[j - 1] and a[i - 1] == b[j] {
        least = min(least, cost[i - 1][j - 1] + 1)
      }

      cost[i + 1][j + 1] = least
    }
  }

  cost[a.size][b.size]
}
