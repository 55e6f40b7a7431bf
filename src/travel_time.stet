// Reads the answer to "when?", such as "demain 8h30" or "arrive 5.3.2027 17:00".
import text_search
import time { Date }
import ./results { Anchor }
import ./swiss_time { ClockTime, Instant }

type Word = depart | arrive | now | filler | date(Date) | clock(ClockTime)

fn read_word(word: Str, today: Date) -> Word? {
  match word {
    "ab" | "abfahrt" | "depart" | "partenza" => :depart
    "an" | "ankunft" | "bis" | "arrivee" | "arrivo" | "arrive" | "by" => :arrive
    "jetzt" | "maintenant" | "adesso" | "ora" | "now" => :now
    "am" | "um" | "le" | "a" | "il" | "alle" | "on" | "at" => :filler
    "heute" | "aujourd'hui" | "aujourd’hui" | "oggi" | "today" => :date(today)
    "morgen" | "demain" | "domani" | "tomorrow" => :date(try today.plus_days(1))
    else => if swiss_time.parse_clock(word) is some(clock) {
      :clock(clock)
    } else {
      :date(try read_date(word))
    }
  }
}

// Reads 2027-03-05 or 5.3.2027.
fn read_date(word: Str) -> Date? {
  [day, month, year] = word.split('.').list() else return Date.parse(word)
  Date.parse("{year}-{month.pad_start(2, '0')}-{day.pad_start(2, '0')}")
}

// "am" is skipped as German for "on". But "12:30 am" may be English for 00:30, and "am Morgen" is
// "in the morning" and not "tomorrow".
fn has_misleading_am(typed: [Str]) -> Bool {
  for at in 1..typed.size {
    match (typed[at - 1], typed[at]) {
      ("am", "morgen") => return true
      (word, "am") if swiss_time.parse_clock(word) is some(clock) and clock / 60 == 12 =>
        return true
      else => {}
    }
  }

  false
}

// A time alone is today's, or tomorrow's if the clocks are over an hour past it. A date alone means
// that whole day, or what's left of today.
pub fn parse(text: Str, now: Instant) -> Anchor? {
  folded = text_search.fold(text)
  typed = folded.words().list()
  if has_misleading_am(typed) { return none }

  today = swiss_time.date_at(now)
  var words = List<Word>()
  for word in typed { words.push(try read_word(word, today)) }

  if words.last() == :filler { return none }
  is_arrival = words.has(:arrive)
  if is_arrival and words.has(:depart) { return none }

  (day, time_of_day) = match words.filter(word => word is :now | :date(_) | :clock(_)) {
    [] | [:now] if not is_arrival => return :leave_from(now)
    [:clock(clock)] if clock < swiss_time.clock_at(now) - 60 => (try today.plus_days(1), clock)
    [:clock(clock)] => (today, clock)
    [:date(date), :clock(clock)] | [:clock(clock), :date(date)] => (date, clock)
    [:date(date)] if is_arrival => (date, 23 * 60 + 59)
    [:date(date)] if date == today => return :leave_from(now)
    [:date(date)] => (date, 0)
    else => return none
  }

  if is_arrival { return :arrive_by(swiss_time.deadline_at(day, time_of_day)) }
  :leave_from(swiss_time.instant_at(day, time_of_day))
}
