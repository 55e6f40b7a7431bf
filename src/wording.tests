// Reads the facts back out of the replies, and compares them with the journeys that they describe.
// Dates, times and transfer times are worked out here without the program's helpers.
import ./caller { Caller }
import ./command { Miss }
import ./fixtures { at }
import ./listing { Query }
import ./plan
import ./travel_time

table weekday_names(language: Language) -> [Str; 7] {
  :de => ["Mo", "Di", "Mi", "Do", "Fr", "Sa", "So"]
  :fr => ["lun", "mar", "mer", "jeu", "ven", "sam", "dim"]
  :it => ["lun", "mar", "mer", "gio", "ven", "sab", "dom"]
  :en => ["Mon", "Tue", "Wed", "Thu", "Fri", "Sat", "Sun"]
}

// Keeps a line's weekdays, dates, times and numbers, and writes them the same in any language.
fn facts_in(line: Str, language: Language) -> Text {
  var facts = List<Text>()
  for word in line.words().map(word => word.trim_chars(ascii_set(".,()"))) {
    if weekday_names(language).find(word) is some(index) {
      facts.push("day{index + 1}")
    } else if word.split('.').list() is [day, month, year] {
      facts.push("{year}-{month}-{day}")
    } else if word.bytes.any(byte => byte.is_digit()) {
      facts.push(word)
    }
  }

  facts.join(" ")
}

// These three only know winter time, which is an hour ahead of UTC.
fn day_number(instant: Int) -> Int { (instant + 60) / 1440 }

fn day_facts(instant: Int) -> Text {
  "day{(day_number(instant) + 3) % 7 + 1} {Date.from_day_number(day_number(instant))}"
}

fn clock_facts(instant: Int, since: Int) -> Text {
  mark = if day_number(instant) > day_number(since) { "+1" } else { "" }
  "{((instant + 60) / 60 % 24).zero_pad(2)}:{(instant % 60).zero_pad(2)}{mark}"
}

fn length_facts(minutes: Int) -> Text {
  if minutes >= 60 { "{minutes / 60} {(minutes % 60).zero_pad(2)}" } else { "{minutes}" }
}

fn leaves(leg: Leg) -> Int { leg.run.start + leg.from.departs }
fn arrives(leg: Leg) -> Int { leg.run.start + leg.to.arrives }

// Expects these facts and no others, and these stations and lines in this order.
fn Voice.check(self, line: Str, facts: [Text], names: [Text] = []) {
  expect facts_in(line, @language) == facts.filter(fact => not fact.is_empty()).join(" ")
  var rest = line
  for name in names {
    expect rest.contains(name)
    rest = rest.cut_text(name).1 else ""
  }
}

fn Voice.name_at(self, stop: Stop) -> Text {
  @timetable.stations[stop.platform.hall.station].name_in(@language)
}

fn changes_fact(journey: Journey) -> Text {
  if journey.legs.size > 1 { "{journey.legs.size - 1}" } else { "" }
}

fn Voice.check_list(self, results: Results) {
  lines = @screen(Stage { screen: :results(results, :list) }).lines
  expect lines.size == results.page.size + 2
  for index, journey in results.page {
    (first, last) = (journey.legs[0], journey.last_leg())
    trains = journey.legs.map(leg => copy @timetable.lines[leg.line].name)
    @check(lines[0], [], [@name_at(first.from), @name_at(last.to)])
    @check(
      lines[index + 1],
      [
        "{index + 1}",
        day_facts(leaves(first)),
        clock_facts(leaves(first), leaves(first)),
        clock_facts(arrives(last), leaves(first)),
        length_facts(arrives(last) - leaves(first)),
        "{first.from.platform.number}",
        changes_fact(journey),
        facts_in(trains.join(" "), :en),
      ],
      trains,
    )
  }
}

fn Voice.check_details(self, results: Results, journey: Journey) {
  lines = @screen(Stage { screen: :results(results, :details(journey)) }).lines
  expect lines.size == 4 * journey.legs.size + 1
  (first, last) = (journey.legs[0], journey.last_leg())
  start = leaves(first)
  @check(
    lines[0],
    [day_facts(start), length_facts(arrives(last) - start), changes_fact(journey)],
    [@name_at(first.from), @name_at(last.to)],
  )

  for index, leg in journey.legs {
    line = @timetable.lines[leg.line]
    is_after_midnight = day_number(leaves(leg)) > day_number(leg.run.start)
    @check(
      lines[4 * index + 1],
      [
        "{index + 1}",
        facts_in(line.name, :en),
        "{leg.run.number}",
        if is_after_midnight { day_facts(leg.run.start) } else { "" },
      ],
      [line.name, @name_at(line.stops[line.stops.size - 1])],
    )

    for (row, instant, stop) in [(2, leaves(leg), leg.from), (3, arrives(leg), leg.to)] {
      @check(
        lines[4 * index + row],
        [clock_facts(instant, start), "{stop.platform.number}"],
        [@name_at(stop)],
      )
    }

    if index > 0 {
      off = journey.legs[index - 1]
      station = @timetable.stations[off.to.platform.hall.station]
      needed = station.change + (if changes_halls(off, leg) { station.walk } else { 0 })
      @check(lines[4 * index], [length_facts(leaves(leg) - arrives(off)), length_facts(needed)])
    }
  }
}

fn changes_halls(off: Leg, onto: Leg) -> Bool {
  off.to.platform.hall.index != onto.from.platform.hall.index
}

fn Voice.check_boardings(self, results: Results, journey: Journey) {
  lines = @screen(Stage { screen: :results(results, :which_missed(journey, none)) }).lines
  expect lines.size == journey.legs.size + 1
  for index, leg in journey.legs {
    name = @timetable.lines[leg.line].name
    @check(
      lines[index],
      ["{index + 1}", clock_facts(leaves(leg), leaves(journey.legs[0])), facts_in(name, :en)],
      [@name_at(leg.from), name],
    )
  }
}

test "every language shows a journey's own dates, times, trains, platforms and waits" {
  swiss = plan.swiss()
  count = swiss.stations.size
  var shown = List<Journey>()
  for origin in 0..count {
    // Each search starts on another day, and every other one runs into the night.
    start = at("2026-12-20 09:00") + origin * 1440 + origin % 2 * 11 * 60
    query = Query { route: Route { origin, destination: (origin + 11) % count }, not_before: 0 }
    results = try Results.find(swiss, query, :leave_from(start))
    shown.extend(results.page)
    for language in Language.all {
      voice = Voice { timetable: swiss, language }
      voice.check_list(results)
      for journey in results.page {
        voice.check_details(results, journey)
        voice.check_boardings(results, journey)
      }
    }
  }

  // The sample has to have the cases that are easy to get wrong.
  expect shown.any(one => one.legs.size == 1)
  expect shown.any(one => one.legs.size > 1 and changes_halls(one.legs[0], one.legs[1]))
  expect shown.any(one => one.legs.size > 1 and not changes_halls(one.legs[0], one.legs[1]))
  expect shown.any(one => day_number(one.arrival()) > day_number(one.departure()))
  expect shown.any(one => one.legs.any(leg => day_number(leaves(leg)) > day_number(leg.run.start)))
}

test "every language names the same day, and the same arrival for a new plan" {
  swiss = plan.swiss()
  voice = Voice { timetable: swiss, language: each(Language.all) }
  for days in 0..7 {
    arrival = at("2026-12-28 00:05") + days * 1440
    voice.check(
      voice.replanned_note(swiss.lines[0].stops[1].station(), arrival),
      [day_facts(arrival), "00:05"],
      [voice.language.pick("Genf", "Genève", "Ginevra", "Geneva")],
    )
  }

  voice.check(voice.validity(), ["day7 2026-12-13", "day6 2027-12-11"])
}

test "every language names the same arrival on the way back" {
  language = each(Language.all)
  var caller = Caller("{language}|Genf|Chur|3.3.2027 09:00")
  note = copy caller.say("1|return 8:00").lines[1]
  Voice { timetable: caller.swiss, language }.check(
    note,
    ["day3 2027-03-03", "13:52"],
    [language.pick("Chur", "Coire", "Coira", "Chur")],
  )
}

test "every language shows the same wishes, stop at the via and margin" {
  language = each(Language.all)
  var caller = Caller("{language}|Genf|Basel SBB|via Bern|changes 3|margin 20")
  (asked, page, details) = (caller.say("margin 20"), caller.say("23:30"), caller.say("1"))
  voice = Voice { timetable: caller.swiss, language }
  via = language.pick("Bern", "Berne", "Berna", "Bern")
  for reply in [asked, page, details] { voice.check(reply.lines[1], ["3", "20"], [via]) }
  voice.check(details.lines[4], ["01:34+1", "2"], [via])
  voice.check(details.lines[5], ["01:42+1", "2"], [via])
  voice.check(details.lines[7], ["26", "5", "20"])
}

// The facts can all be right while the words around them say something else.
test "in each language, a reply uses the words that give it its meaning" {
  swiss = plan.swiss()
  change = "Biel|Thun|09:20|1"
  cases: List<(Text, Int, Text)> = [
    ("", 310, "Von wo|D'où|Da dove|Where from"),
    ("Bern", 311, "Wohin|Où allez|Dove va|Where to"),
    ("Basel", 320, "Welchen Bahnhof|quelle gare|Quale stazione|Which station"),
    ("Bern|Thun", 312, "Wann|Quand|Quando|When"),
    ("Bern|St. Moritz|now|1|missed", 321, "Welchen Zug|Quel train|Quale treno|Which train"),
    ("Bern|Thun|now", 210, "Gleis 6  direkt|voie 6  direct|binario 6  diretto|platform 6  direct"),
    (change, 211, "1 Umstieg|1 changement|1 cambio|1 change"),
    (
      change,
      211,
      "Zug 3318, Richtung|train 3318, direction|treno 3318, direzione|train 3318, towards",
    ),
    (change, 211, "ab  09:22|dép.  09:22|part.  09:22|dep.  09:22"),
    (change, 211, "an  09:48|arr.  09:48|arr.   09:48|arr.  09:48"),
    (change, 211, "18 min Wartezeit|18 min d'attente|18 min di attesa|18 min wait"),
    (change, 211, "davon 8 min|dont 8 min|di cui 8 min|including 8 min"),
    ("{change}|missed", 210, "Ihrer Ankunft|votre arrivée|suo arrivo|your arrival"),
    ("{change}|return", 210, "Rückfahrt nach|Trajet de retour|Ritorno dopo|The way back"),
    ("Bern|Thun|2026-12-13|earlier", 450, "Keine frühere|relation plus tôt|precedente|no earlier"),
    (
      "Bern|Thun|2027-12-11 23:30|later",
      450,
      "Keine spätere|relation plus tard|successivo|no later",
    ),
    (
      "Bern|Thun|2027-12-12",
      450,
      "Keine Verbindung.|Aucune relation.|Nessun collegamento.|no connection",
    ),
    ("Bern|Thun|2026-12-12", 450, "450-Der Fahrplan|450-L'horaire|450-L'orario|450-The timetable"),
    ("Paris", 500, "unbekannt|inconnue|sconosciuta|isn't known"),
    ("Bern|Berna", 500, "gleich|identiques|coincidono|where you start"),
    ("Basel|3", 500, "Diese Nummer|Ce numéro|Questo numero|That number"),
    ("Bern|Thun|soon", 500, "Datum oder Zeit|Date ou heure|Data o ora|date or time"),
    ("Bern|Thun|now|x", 500, "Nicht verstanden|Commande non|Comando non|That wasn't"),
    ("later", 503, "noch keine|pas encore|ancora risultati|no results yet"),
    ("Bern|Thun|now|missed", 503, "zuerst|d'abord|Apra prima|journey first"),
    ("margin 5", 503, "Start und Ziel|départ et la|partenza e la|origin and destination"),
    ("Bern|Thun|margin", 500, "Der Wert|La valeur|Il valore|The value"),
    ("Bern|Thun|via Bern", 500, "weder Start|ni le départ|né la partenza|can't be your origin"),
    ("Brig|Visp|via Zermatt|now|1|missed 2|via off", 500, "schon am|déjà à|già a|already at"),
    ("Bern|Spiez|via Thun|now|1", 211, "sitzen bleiben|restez à bord|resti a bordo|stay aboard"),
    (
      "Biel|Thun|changes 0|now",
      450,
      "Wünschen: höchstens 0|souhaits : au plus 0|preferenze: al massimo 0|wishes: at most 0",
    ),
    ("Bern|Thun|margin 5", 312, "5 min Puffer|5 min de marge|5 min di margine|5 min margin"),
  ]
  for (lines, code, phrases) in cases {
    var caller = Caller { swiss }
    for index, language in Language.all {
      reply = caller.say("language {language}|new|{lines}")
      expect reply.status.code == code
      expect reply.encode().contains(phrases.split('|').list()[index])
    }
  }
}

test "the commands and times that are suggested mean the same in each language" {
  var caller = Caller("{each(Language.all)}|Bern")
  now = at("2027-01-08 08:00")
  examples = (try (try caller.say("Thun").lines.last()).cut('(').1).trim_suffix(")")
  expect examples.split('|').map(text => travel_time.parse(text, now)) == [
    :leave_from(now),
    :leave_from(at("2027-01-08 08:30")),
    :leave_from(at("2027-01-09 08:30")),
    :arrive_by(at("2027-03-05 17:00")),
  ]

  on_list = (try caller.say("now").lines.last()).split('|').map(text => copy text)
  expect (on_list[1..3] + on_list[6..]).map(text => command.parse(text))
    == [:request(:earlier), :request(:later), :request(:restart), :quit]
  expect on_list[3..6].map(keyword => command.parse("{keyword} 1"))
    == [:request(:wish(:via("1"))), :request(:wish(:changes(1))), :request(:wish(:margin(1)))]

  on_details =
    (try caller.say("1").lines.last()).split('|').map(text => command.parse(text.cut('[').0))
  expect on_details == [
    :request(:missed(Miss {})),
    :request(:way_back(none)),
    :request(:back),
    :request(:restart),
    :quit,
  ]

  in_help = caller.say("?").lines[2..14].map(line => command.parse(line.cut_text("  ").0))
  expect in_help is [
    :request(:earlier),
    :request(:later),
    :request(:missed(Miss { train: some(2), clock: some(555) })),
    :request(:way_back(some(1020))),
    :request(:wish(:via("olten"))),
    :request(:wish(:changes(1))),
    :request(:wish(:margin(10))),
    :request(:wish(:via_off)),
    :request(:back),
    :request(:restart),
    :language(_),
    :quit,
  ]
}
