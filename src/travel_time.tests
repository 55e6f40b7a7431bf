import ./fixtures { at, shown_clock }

// It's still 7 January in UTC.
fn now() -> Instant { at("2027-01-08 00:20") }

test "a departure is understood in each language" {
  text = each(
    "morgen um 8:30",
    "Demain à 8h30",
    "partenza domani alle 08:30",
    "8:30 tomorrow",
    "am 9.1.2027 08:30",
    "2027-01-09 08:30",
  )
  expect parse(text, now()) == :leave_from(at("2027-01-09 08:30"))
}

test "so is an arrival" {
  text = each("Ankunft 17:00", "arrivée aujourd'hui 17h", "arrivo 17:00", "arrive by 17:00")
  expect parse(text, now()) == :arrive_by(at("2027-01-08 17:00"))
}

test "a date alone covers what's left of that day" {
  expect parse(each("", "jetzt", "today"), now()) == :leave_from(now())
  expect parse("domani", now()) == :leave_from(at("2027-01-09 00:00"))
  expect parse("arrivo domani", now()) == :arrive_by(at("2027-01-09 23:59"))
}

fn written(clock: ClockTime) -> Text { "{clock / 60}:{(clock % 60).zero_pad(2)}" }

test "a time alone is never long past, nor a day ahead" (shown: ClockTime, clock: ClockTime) {
  asked_at = at("2027-03-05 {written(shown)}")
  meant = (try parse("{each("", "arrive")} {written(clock)}", asked_at)).time()
  expect asked_at - 60 <= meant < asked_at + 24 * 60
}

test "the clock face decides the day of a time alone, and a named day is taken as given" (
  drawn: ClockTime,
) {
  (today, tomorrow) = each(
    ("2026-12-31", "2027-01-01"),
    ("2027-03-27", "2027-03-28"),
    ("2027-03-28", "2027-03-29"),
    ("2027-10-30", "2027-10-31"),
    ("2027-10-31", "2027-11-01"),
  )
  for asked_at in at("{today} 00:00") + drawn % 60..at("{tomorrow} 00:00") by 60 {
    shown = shown_clock(asked_at)
    for clock in [drawn, shown - 61, shown - 60].filter_map(minutes => ClockTime.of(minutes)) {
      day = if clock + 60 >= shown { today } else { tomorrow }
      for text in [written(clock), "arrive {written(clock)}"] {
        expect parse(text, asked_at) == try parse("{text} {day}", now())
        expect parse("{text} today", asked_at) == try parse("{text} {today}", now())
      }
    }
  }
}

test "an arrival needs a day or a clock time, in any language" {
  for arrive in "an Ankunft bis arrivée arrivo arrive by".words() {
    for rest in ["", "jetzt", "maintenant", "adesso", "ora", "now", "by now", "at now"] {
      expect parse("{arrive} {rest}", now()) is none and parse("{rest} {arrive}", now()) is none
    }

    expect parse("{arrive} today", now()) == :arrive_by(at("2027-01-08 23:59"))
  }
}

fn day_and_clock(instant: Int) -> (Date, ClockTime) {
  (swiss_time.date_at(instant), shown_clock(instant))
}

test "a deadline is when the clocks first show that time, or the minute before they skip it" {
  day = each("2027-01-08", "2027-03-28", "2027-07-08", "2027-10-31")
  var deadline = at("{day} 00:00")
  for clock in 0..24 * 60 {
    asked: (Date, ClockTime) = (fixtures.date(day), clock)
    while day_and_clock(deadline) < asked and day_and_clock(deadline + 1) <= asked { deadline += 1 }
    expect parse("arrive {day} {written(clock)}", now()) == :arrive_by(deadline)
  }
}

test "a departure in the hour that the clocks skip is an hour later" {
  expect parse("28.3.2027 02:30", now()) == :leave_from(at("2027-03-28 03:30"))
}

test "each word for a day, a departure or an arrival has its meaning" {
  meanings: List<(Text, Text, Anchor)> = [
    ("jetzt maintenant adesso ora now", "", :leave_from(now())),
    ("heute aujourd'hui aujourd’hui oggi today", "00:05", :leave_from(at("2027-01-08 00:05"))),
    ("morgen demain domani tomorrow", "00:05", :leave_from(at("2027-01-09 00:05"))),
    ("ab Abfahrt départ partenza depart", "9h", :leave_from(at("2027-01-08 09:00"))),
    ("an Ankunft bis arrivée arrivo arrive by", "9h", :arrive_by(at("2027-01-08 09:00"))),
    ("am um le à il alle on at", "2.3.2027 9h", :leave_from(at("2027-03-02 09:00"))),
  ]
  for (words, rest, anchor) in meanings {
    for word in words.words() { expect parse("{word} {rest}", now()) == anchor }
  }
}

test "an answer that is impossible or could be misread is refused" {
  text = each(
    "29.2.2027",
    "9.1.27",
    "12.10",
    "25:00",
    "8:00 9:00",
    "now tomorrow",
    "ab an 8:00",
    "12:30 am",
    "12:30 am tomorrow",
    "8:00 am Morgen",
    "8:00 pm",
    "soon",
  )
  expect parse(text, now()) is none
}

test "a morning time with am is read rightly or refused, wherever the day stands" {
  minutes = each("00", "59")
  for hour in 1..=12 {
    clock = "{hour}:{minutes}"
    meant = at("2027-01-09 {hour % 12}:{minutes}")
    for day in ["tomorrow", "2027-01-09", "on 2027-01-09", "9.1.2027"] {
      for text in ["{clock} am {day}", "{day} {clock} am", "{day} {clock} am arrive"] {
        expect parse(text, now()) is none or parse(text, now())?.time() == meant
      }
    }

    for text in ["{clock} am Morgen", "am Morgen um {clock}"] {
      expect parse(text, now()) is none or parse(text, now())?.time() == meant - 24 * 60
    }
  }
}

test "am is understood where it can mean only one time" {
  expect parse(each("8:30 am tomorrow", "um 8:30 am 9.1.2027"), now())
    == :leave_from(at("2027-01-09 08:30"))
  expect parse("am 9.1.2027 um 12:30", now()) == :leave_from(at("2027-01-09 12:30"))
  expect parse("13:00 am 9.1.2027", now()) == :leave_from(at("2027-01-09 13:00"))
}

test "any date and time can be asked for" (date: Date, clock: ClockTime) {
  expect parse("{date} {written(clock)}", now()) is some(:leave_from(_))
  expect parse("arrive {date} {written(clock)}", now()) is some(:arrive_by(_))
}
