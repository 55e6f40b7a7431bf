// Reads a caller's line. Every language's keywords are understood, whichever one was chosen.
import text_search
import unicode
import ./language { Language, negotiate }
import ./swiss_time { ClockTime }

// What the caller can say to move the inquiry on. Any line that isn't a keyword is an answer.
pub type Request = answer(Text) | details(Int) | restart | earlier | later | back | missed(Miss)

// Which of the open journey's trains was missed, and when the caller really arrives at its station.
pub data Miss { train: Int? = none, clock: ClockTime? = none }

// Keeps an arrival time that the caller gave earlier, unless this gives a new one.
pub fn Miss.or_at(self, earlier: ClockTime?) -> Miss {
  Miss { train: @train, clock: @clock else earlier }
}

// `language` holds none if the caller named no language that we speak.
pub type Command = language(Language?) | help(asked_in: Language) | quit | request(Request)

pub fn parse(line: Str) -> Command {
  folded = text_search.fold(line)
  words = unicode.words(folded)
  match words {
    ["sprache" | "langue" | "lingua" | "language", ..] => :language(negotiate(words[1..].join(" ")))
    ["hilfe"] => :help(:de)
    ["aide"] => :help(:fr)
    ["aiuto"] => :help(:it)
    ["help" | "?"] => :help(:en)
    ["ende" | "fin" | "fine" | "quit"] => :quit
    ["neu" | "nouveau" | "nuovo" | "new"] => :request(:restart)
    ["fruher" | "frueher" | "prima" | "earlier" | "-"] | ["plus", "tot"] => :request(:earlier)
    ["spater" | "spaeter" | "dopo" | "later" | "+"] | ["plus", "tard"] => :request(:later)
    ["zuruck" | "zurueck" | "retour" | "indietro" | "back"] => :request(:back)
    ["details" | "dettagli", word] if word.to_int() is some(number) => :request(:details(number))
    ["verpasst" | "manque" | "perso" | "missed", ..] if parse_miss(words[1..]) is some(miss) =>
      :request(:missed(miss))
    else => :request(:answer(words.join(" ")))
  }
}

pub fn parse_miss(words: [Str]) -> Miss? {
  match words {
    [] => Miss {}
    [word] if word.to_int() is some(train) => Miss { train }
    [clock] => Miss { clock: try swiss_time.parse_clock(clock) }
    [train, clock] => Miss { train: try train.to_int(), clock: try swiss_time.parse_clock(clock) }
    else => none
  }
}
