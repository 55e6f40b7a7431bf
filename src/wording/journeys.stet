// How journeys are shown.
part of wording

import time { Date }
import unicode
import ../journey { Journey, Leg }
import ../results { Results }
import ../swiss_time { clock_text, date_at }
import ../timetable { Stop }

fn Voice.date(self, date: Date) -> Text {
  weekdays = @say(
    "Mo Di Mi Do Fr Sa So",
    "lun mar mer jeu ven sam dim",
    "lun mar mer gio ven sab dom",
    "Mon Tue Wed Thu Fri Sat Sun",
  )
  weekday = weekdays.words().list()[date.weekday() - 1]
  if @language == :en { return "{weekday} {date}" }
  "{weekday} {date.day.zero_pad(2)}.{date.month.zero_pad(2)}.{date.year}"
}

// A time on a later day than the journey's first is marked, as in "00:14+1".
fn clock_on(journey: Journey, instant: Int) -> Text {
  days = time.days_between(date_at(journey.departure()), date_at(instant))
  clock_text(instant, mark: if days == 0 { "" } else { "+{days}" })
}

fn duration(minutes: Int) -> Text {
  if minutes < 60 { "{minutes} min" } else { "{minutes / 60} h {(minutes % 60).zero_pad(2)} min" }
}

fn Voice.platform(self, stop: Stop) -> Text {
  "{@say("Gleis", "voie", "binario", "platform")} {stop.platform.number}"
}

fn Voice.line_name(self, leg: Leg) -> Text { @timetable.lines[leg.line].name }

fn Voice.changes(self, journey: Journey) -> Text {
  count = journey.legs.size - 1
  if count == 0 { return @say("direkt", "direct", "diretto", "direct") }
  @say(
    count.with_noun("Umstieg", "Umstiege"),
    count.with_noun("changement", "changements"),
    count.with_noun("cambio", "cambi"),
    count.with_noun("change", "changes"),
  )
}

fn columns(rows: [List<Text>]) -> List<Text> {
  unicode.format_table(rows, []).lines().map(line => copy line)
}

fn Voice.list(self, results: Results) -> List<Text> {
  var rows = List<List<Text>>()
  for index, journey in results.page {
    rows.push([
      "{index + 1}",
      @date(date_at(journey.departure())),
      "{clock_text(journey.departure())} → {clock_on(journey, journey.arrival())}",
      duration(journey.arrival() - journey.departure()),
      @platform(journey.legs[0].from),
      @changes(journey),
      journey.legs.map(leg => @line_name(leg)).join(", "),
    ])
  }

  route = results.query.route
  note: List<Text> = match route.approach {
    :fresh_start => []
    :way_back(outward) => [@way_back_note(route.origin, outward.time)]
    :new_plan(plan) => [@replanned_note(route.origin, plan.arrival)]
  }

  [@route(route)] + note + @wishes_line(route.wishes) + columns(rows)
}

fn Voice.place_and_time(self, station: StationId, instant: Int) -> Text {
  "{@station(station)}, {@date(date_at(instant))} {clock_text(instant)}"
}

// Says which arrival the new plan assumes, so that the caller can see if it's wrong.
fn Voice.replanned_note(self, station: StationId, arrival: Int) -> Text {
  when = @place_and_time(station, arrival)
  @say(
    "Neu geplant ab Ihrer Ankunft: {when}",
    "Recalculé depuis votre arrivée : {when}",
    "Ricalcolato dal suo arrivo: {when}",
    "Replanned from your arrival: {when}",
  )
}

fn Voice.way_back_note(self, station: StationId, arrival: Int) -> Text {
  when = @place_and_time(station, arrival)
  @say(
    "Rückfahrt nach Ihrer Ankunft: {when}",
    "Trajet de retour, après votre arrivée : {when}",
    "Ritorno dopo il suo arrivo: {when}",
    "The way back, after your arrival: {when}",
  )
}

fn Voice.boardings(self, journey: Journey) -> List<Text> {
  var rows = List<List<Text>>()
  for index, leg in journey.legs {
    rows.push([
      "{index + 1}",
      clock_on(journey, leg.departure()),
      @station(leg.from.station()),
      @line_name(leg),
    ])
  }

  columns(rows)
}

fn Voice.details(self, journey: Journey, wishes: Wishes) -> List<Text> {
  summary: List<Text> = [
    @route(Route { origin: journey.origin(), destination: journey.destination() }),
    @date(date_at(journey.departure())),
    duration(journey.arrival() - journey.departure()),
    @changes(journey),
  ]

  // These are lined up across the whole journey.
  rows = journey.legs.map(leg => @stop_rows(journey, leg, wishes.via))
  stops = columns(rows.join([]))
  var shown = 0
  var lines: List<Text> = [summary.join(", ")] + @wishes_line(wishes)
  for index, leg in journey.legs {
    if index > 0 {
      lines.push("   {@wait(journey.legs[index - 1], leg, wishes.margin)}")
    }

    lines.push("{index + 1}  {@train(leg)}{@start_day_note(leg)}")
    for stop in stops[shown..shown + rows[index].size] { lines.push("   {stop}") }
    shown += rows[index].size
  }

  lines
}

// Shows both ends of the ride, and the via if the traveler stays aboard there.
fn Voice.stop_rows(self, journey: Journey, leg: Leg, via: StationId?) -> List<List<Text>> {
  (departs, arrives) = (@say("ab", "dép.", "part.", "dep."), @say("an", "arr.", "arr.", "arr."))
  var rows: List<List<Text>> = [@stop_row(departs, clock_on(journey, leg.departure()), leg.from)]
  for stop in @timetable.lines[leg.line].stops {
    if stop.station() != via or not leg.rides_through(stop) { continue }
    note = @say("(sitzen bleiben)", "(restez à bord)", "(resti a bordo)", "(stay aboard)")
    rows.push(@stop_row(arrives, clock_on(journey, leg.run.start + stop.arrives), stop) + [note])
    rows.push(@stop_row(departs, clock_on(journey, leg.run.start + stop.departs), stop))
  }

  rows + [@stop_row(arrives, clock_on(journey, leg.arrival()), leg.to)]
}

fn Voice.stop_row(self, event: Str, clock: Str, stop: Stop) -> List<Text> {
  [event, clock, @station(stop.station()), @platform(stop)]
}

fn Voice.train(self, leg: Leg) -> Text {
  terminus = @timetable.lines[leg.line].stops.last() else panic("a leg's line has stops")
  number = "{@say("Zug", "train", "treno", "train")} {leg.run.number}"
  towards = @say("Richtung", "direction", "direzione", "towards")
  "{@line_name(leg)}, {number}, {towards} {@station(terminus.station())}"
}

// Names the day that a train belongs to, if it's boarded after midnight.
fn Voice.start_day_note(self, leg: Leg) -> Text {
  if leg.run.day == date_at(leg.departure()) { return "" }
  label = @say("Verkehrstag", "jour de circulation", "giorno di circolazione", "operating day")
  " ({label} {@date(leg.run.day)})"
}

fn Voice.wait(self, off: Leg, onto: Leg, margin: Int) -> Text {
  station = @timetable.stations[off.to.station()]
  needed = duration(station.transfer_time(off.to.platform.hall, onto.from.platform.hall))
  wait = duration(onto.departure() - off.arrival())
  change = @say(
    "Umsteigen: {wait} Wartezeit, davon {needed} für den Wechsel",
    "Correspondance : {wait} d'attente, dont {needed} pour changer",
    "Coincidenza: {wait} di attesa, di cui {needed} per il cambio",
    "Change: {wait} wait, including {needed} for the transfer",
  )
  if margin == 0 { change } else { "{change} {@say("und", "et", "e", "and")} {@margin(margin)}" }
}
