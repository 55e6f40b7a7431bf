// Reads a caller's line. Every language's keywords are understood, whichever one was chosen.
import text_search
import unicode
import ./language { Language, negotiate }
import ./swiss_time { ClockTime }
import ./wishes { ChangeLimit, Margin }

// What the caller can say to move the inquiry on. Any line that isn't a command is an answer.
pub type Request =
  | answer(Text)
  | details(Int)
  | restart
  | earlier
  | later
  | back
  | missed(Miss)
  | wish(Wish)
  | bad_wish                    // Its value is missing or can't be read.
  | way_back(from: ClockTime?)  // With no time, it's from the traveler's arrival.
  | bad_way_back                // Its value isn't a clock time.

// A margin of 0 lifts that wish.
pub type Wish = via(Text) | via_off | changes(ChangeLimit) | changes_off | margin(Margin)

// Which of the open journey's trains was missed, and when the caller really arrives at its station.
pub data Miss { train: Int? = none, clock: ClockTime? = none }

// Keeps an arrival time that the caller gave earlier, unless this gives a new one.
pub fn Miss.or_at(self, earlier: ClockTime?) -> Miss {
  Miss { train: @train, clock: @clock else earlier }
}

pub type Command =
  | language(Language)
  | unknown_language
  | help(asked_in: Language)
  | quit
  | request(Request)

pub fn parse(line: Str) -> Command {
  folded = text_search.fold(line)
  words = unicode.words(folded)
  match words {
    ["sprache" | "langue" | "lingua" | "language", ..] => parse_language(words[1..].join(" "))
    ["hilfe"] => :help(:de)
    ["aide"] => :help(:fr)
    ["aiuto"] => :help(:it)
    ["help" | "?"] => :help(:en)
    ["ende" | "fin" | "fine" | "quit"] => :quit
    ["neu" | "nouveau" | "nuovo" | "new"] => :request(:restart)
    ["fruher" | "frueher" | "prima" | "earlier" | "-"] | ["plus", "tot"] => :request(:earlier)
    ["spater" | "spaeter" | "dopo" | "later" | "+"] | ["plus", "tard"] => :request(:later)
    ["zuruck" | "zurueck" | "retour" | "indietro" | "back"] => :request(:back)
    ["ruckfahrt" | "rueckfahrt" | "rentrer" | "ritorno" | "return", ..] =>
      :request(parse_way_back(words[1..]))
    ["via" | "uber" | "ueber" | "par", ..] => :request(parse_via(words[1..].join(" ")))
    ["umstiege" | "changements" | "cambi" | "changes", ..] =>
      :request(parse_limit(words[1..].join(" ")))
    ["puffer" | "marge" | "margine" | "margin", ..] => :request(parse_margin(words[1..].join(" ")))

    // These two are commands only with a value that can be read. They have no refusal of their own
    // for a bad one, since the question on the screen judges that line as it does any answer. So
    // "missed Thun" offers Thun when the server asks for a station.
    ["details" | "dettagli", word] if word.to_int() is some(number) => :request(:details(number))
    ["verpasst" | "manque" | "perso" | "missed", ..] if parse_miss(words[1..]) is some(miss) =>
      :request(:missed(miss))
    else => :request(:answer(words.join(" ")))
  }
}

fn parse_language(value: Str) -> Command {
  :language(negotiate(value) else return :unknown_language)
}

fn is_off(value: Str) -> Bool { value is "aus" | "non" | "no" | "off" }

fn parse_via(value: Str) -> Request {
  if value.is_empty() { return :bad_wish }
  if is_off(value) { :wish(:via_off) } else { :wish(:via(value)) }
}

fn parse_limit(value: Str) -> Request {
  if is_off(value) { return :wish(:changes_off) }
  number = value.to_int() else return :bad_wish
  :wish(:changes(ChangeLimit.of(number) else return :bad_wish))
}

fn parse_margin(value: Str) -> Request {
  if is_off(value) { return :wish(:margin(0)) }
  number = value.to_int() else return :bad_wish
  :wish(:margin(Margin.of(number) else return :bad_wish))
}

pub fn parse_miss(words: [Str]) -> Miss? {
  match words {
    [] => Miss {}
    [word] if word.to_int() is some(train) => Miss { train }
    [clock] => Miss { clock: try swiss_time.parse_clock(clock) }
    [train, clock] => Miss { train: try train.to_int(), clock: try swiss_time.parse_clock(clock) }
    else => none
  }
}

fn parse_way_back(words: [Str]) -> Request {
  match words {
    [] => :way_back(none)
    [word] if swiss_time.parse_clock(word) is some(clock) => :way_back(clock)
    else => :bad_way_back
  }
}
