// Helpers that several modules' tests share.
import time { Date }
import ./swiss_time { Instant }

pub fn date(text: Str) -> Date { Date.parse(text) else panic("not a date") }

// Reads a Swiss time such as "2027-01-08 09:30".
pub fn at(text: Str) -> Instant {
  swiss_time.instant_at(
    date(text[..10]),
    swiss_time.parse_clock(text[11..]) else panic("not a time"),
  )
}
