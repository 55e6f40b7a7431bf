// Reads a caller's line. Every language's keywords are understood, whichever one was chosen.
import text_search
import unicode
import ./language { Language, negotiate }
import ./swiss_time { ClockTime }
import ./wishes { ChangeLimit, Margin }

// What the caller can say to move the inquiry on. Any line that isn't a keyword is an answer.
// `wish` holds none if its value is missing or bad, and `way_back` if its value is bad.
pub type Request =
  | answer(Text)
  | details(Int)
  | restart
  | earlier
  | later
  | back
  | missed(Miss)
  | wish(Wish?)
  | way_back(WayBack?)

// A value of none lifts the wish, as does a margin of 0.
pub type Wish = via(Text?) | changes(ChangeLimit?) | margin(Margin)

// Which of the open journey's trains was missed, and when the caller really arrives at its station.
pub data Miss { train: Int? = none, clock: ClockTime? = none }

// Keeps an arrival time that the caller gave earlier, unless this gives a new one.
pub fn Miss.or_at(self, earlier: ClockTime?) -> Miss {
  Miss { train: @train, clock: @clock else earlier }
}

// When the caller wants to start back. With no time, it's as soon as they arrive.
pub data WayBack { clock: ClockTime? = none }

// `language` holds none if the caller named no language that we speak.
pub type Command = language(Language?) | help(asked_in: Language) | quit | request(Request)

pub fn parse(line: Str) -> Command {
  folded = text_search.fold(line)
  words = unicode.words(folded)
  match words {
    ["sprache" | "langue" | "lingua" | "language", ..] => :language(negotiate(words[1..].join(" ")))
    ["hilfe"] => :help(:de)
    ["aide"] => :help(:fr)
    ["aiuto"] => :help(:it)
    ["help" | "?"] => :help(:en)
    ["ende" | "fin" | "fine" | "quit"] => :quit
    ["neu" | "nouveau" | "nuovo" | "new"] => :request(:restart)
    ["fruher" | "frueher" | "prima" | "earlier" | "-"] | ["plus", "tot"] => :request(:earlier)
    ["spater" | "spaeter" | "dopo" | "later" | "+"] | ["plus", "tard"] => :request(:later)
    ["zuruck" | "zurueck" | "retour" | "indietro" | "back"] => :request(:back)
    ["details" | "dettagli", word] if word.to_int() is some(number) => :request(:details(number))
    ["verpasst" | "manque" | "perso" | "missed", ..] if parse_miss(words[1..]) is some(miss) =>
      :request(:missed(miss))
    ["ruckfahrt" | "rueckfahrt" | "rentrer" | "ritorno" | "return", ..] =>
      :request(:way_back(parse_way_back(words[1..])))
    ["via" | "uber" | "ueber" | "par", ..] => :request(:wish(parse_via(words[1..].join(" "))))
    ["umstiege" | "changements" | "cambi" | "changes", ..] =>
      :request(:wish(parse_limit(words[1..].join(" "))))
    ["puffer" | "marge" | "margine" | "margin", ..] =>
      :request(:wish(parse_margin(words[1..].join(" "))))
    else => :request(:answer(words.join(" ")))
  }
}

fn is_off(value: Str) -> Bool { value is "aus" | "non" | "no" | "off" }

fn parse_via(value: Str) -> Wish? {
  if value.is_empty() { return none }
  if is_off(value) { :via(none) } else { :via(value) }
}

fn parse_limit(value: Str) -> Wish? {
  if is_off(value) { :changes(none) } else { :changes(try ChangeLimit.of(try value.to_int())) }
}

fn parse_margin(value: Str) -> Wish? {
  if is_off(value) { :margin(0) } else { :margin(try Margin.of(try value.to_int())) }
}

pub fn parse_miss(words: [Str]) -> Miss? {
  match words {
    [] => Miss {}
    [word] if word.to_int() is some(train) => Miss { train }
    [clock] => Miss { clock: try swiss_time.parse_clock(clock) }
    [train, clock] => Miss { train: try train.to_int(), clock: try swiss_time.parse_clock(clock) }
    else => none
  }
}

fn parse_way_back(words: [Str]) -> WayBack? {
  match words {
    [] => WayBack {}
    [clock] => WayBack { clock: try swiss_time.parse_clock(clock) }
    else => none
  }
}
