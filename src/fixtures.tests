// Helpers that several modules' tests share.
import time { Date }
import ./results { Results }
import ./swiss_time { ClockTime, Instant }

pub fn date(text: Str) -> Date { Date.parse(text) else panic("not a date") }

// Reads a Swiss time such as "2027-01-08 09:30".
pub fn at(text: Str) -> Instant {
  swiss_time.instant_at(
    date(text[..10]),
    swiss_time.parse_clock(text[11..]) else panic("not a time"),
  )
}

// Reads the time back from how the server writes it.
pub fn shown_clock(instant: Int) -> ClockTime {
  swiss_time.parse_clock(swiss_time.clock_text(instant)[..5]) else panic("not a time")
}

// Returns `from` and every page beyond it.
pub fn all_pages(from: Results?, turn: fn(Results) -> Results?) -> List<Results> {
  var pages = List<Results>(), next = from
  while next is some(results) {
    pages.push(results)
    next = turn(results)
  }

  pages
}
