// The languages that the server speaks, and how a caller's preferences select one.
import text_search

pub table Language | words: Str {
  de               | "de gsw deutsch allemand tedesco german"
  fr               | "fr franzosisch francais francese french"
  it               | "it italienisch italien italiano italian"
  en               | "en englisch anglais inglese english"
}

// Every phrase goes through here, so none can lack a translation.
pub fn Language.pick(self, de: Str, fr: Str, it: Str, en: Str) -> Text {
  match self {
    :de => de
    :fr => fr
    :it => it
    :en => en
  }
}

data Preference { language: Language, weight: F64 }

// Reads one entry, such as "fr-CH;q=0.8". Returns none unless it asks for a language that we speak.
fn parse_preference(entry: Str) -> Preference? {
  (tag, parameter) = entry.cut(';')
  weight = if parameter is some(text) {
    try (try text.trim().strip_prefix("q=")).to_float()
  } else {
    1.0
  }

  if not 0.0 < weight <= 1.0 { return none }

  word = tag.trim().cut('-').0.cut('_').0
  Preference {
    language: try Language.all.first_where(language => language.words.words().has(word)),
    weight,
  }
}

// Chooses from a list in the style of Accept-Language. Among equal weights, the first wins.
pub fn negotiate(list: Str) -> Language? {
  understood = text_search.fold(list).split(',').filter_map(parse_preference)
  understood.min_by(preference => -preference.weight)?.language
}
