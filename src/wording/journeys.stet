// How journeys are shown.
part of wording

import time { Date }
import unicode
import ../journey { Journey, Leg }
import ../results { Results }
import ../swiss_time { clock_text, date_at }
import ../timetable { Stop }

fn Voice.date(self, date: Date) -> Text {
  weekdays = @say(
    "Mo Di Mi Do Fr Sa So",
    "lun mar mer jeu ven sam dim",
    "lun mar mer gio ven sab dom",
    "Mon Tue Wed Thu Fri Sat Sun",
  )
  weekday = weekdays.words().list()[date.weekday() - 1]
  if @language == :en { return "{weekday} {date}" }
  "{weekday} {date.day.zero_pad(2)}.{date.month.zero_pad(2)}.{date.year}"
}

// A time on a later day than the journey's first is marked, as in "00:14+1".
fn clock_on(journey: Journey, instant: Int) -> Text {
  days = time.days_between(date_at(journey.departure()), date_at(instant))
  if days == 0 { clock_text(instant) } else { "{clock_text(instant)}+{days}" }
}

fn duration(minutes: Int) -> Text {
  if minutes < 60 { "{minutes} min" } else { "{minutes / 60} h {(minutes % 60).zero_pad(2)} min" }
}

fn Voice.platform(self, stop: Stop) -> Text {
  "{@say("Gleis", "voie", "binario", "platform")} {stop.platform.number}"
}

fn Voice.line_name(self, leg: Leg) -> Text { @timetable.lines[leg.line].name }

fn Voice.changes(self, journey: Journey) -> Text {
  count = journey.legs.size - 1
  if count == 0 { return @say("direkt", "direct", "diretto", "direct") }
  @say(
    count.with_noun("Umstieg", "Umstiege"),
    count.with_noun("changement", "changements"),
    count.with_noun("cambio", "cambi"),
    count.with_noun("change", "changes"),
  )
}

fn columns(rows: [List<Text>]) -> List<Text> {
  unicode.format_table(rows, []).lines().map(line => copy line)
}

fn Voice.list(self, results: Results) -> List<Text> {
  var rows = List<List<Text>>()
  for index, journey in results.page {
    rows.push([
      "{index + 1}",
      @date(date_at(journey.departure())),
      "{clock_text(journey.departure())} → {clock_on(journey, journey.arrival())}",
      duration(journey.arrival() - journey.departure()),
      @platform(journey.legs[0].from),
      @changes(journey),
      journey.legs.map(leg => @line_name(leg)).join(", "),
    ])
  }

  [@route(results.query.route)] + columns(rows)
}
