// Everything that the server says, in each language.
part wording/help, wording/journeys, wording/wishes

import ./dialogue { Problem, Stage }
import ./journey { Route }
import ./language { Language }
import ./reply { Reply, Status }
import ./timetable { StationId, Timetable }

const languages = "Deutsch (de), français (fr), italiano (it), English (en)"

pub fn greeting() -> Reply {
  Reply {
    status: :which_language,
    lines: [
      "Fahrplanauskunft / Horaires / Orari / Journey inquiry",
      "? = Hilfe / aide / aiuto / help",
      "{languages}?",
    ],
  }
}

// Answers a caller who asks for a language that we don't speak.
pub fn language_offer(current: Language?) -> Reply {
  language = current else return greeting()
  hint = language.pick(
    "Zum Beispiel: sprache fr",
    "Par exemple : langue de",
    "Per esempio: lingua de",
    "For example: language de",
  )
  Reply { status: :not_understood, lines: [languages, hint] }
}

pub fn farewell(language: Language?) -> Reply {
  goodbye = language.map(
    chosen => chosen.pick("Gute Reise!", "Bon voyage !", "Buon viaggio!", "Have a good trip!")
  )
  Reply { status: :goodbye, lines: [goodbye else "Adieu!"] }
}

pub data Voice { timetable: read Timetable, language: Language }

fn Voice.say(self, de: Str, fr: Str, it: Str, en: Str) -> Text { @language.pick(de, fr, it, en) }

fn Voice.station(self, id: StationId) -> Text { @timetable.stations[id].name_in(@language) }

fn Voice.route(self, route: Route) -> Text {
  "{@station(route.origin)} → {@station(route.destination)}"
}

// Shows where the inquiry stands. The last line says what the caller can do next.
pub fn Voice.screen(self, stage: Stage) -> Reply {
  (status, lines): (Status, List<Text>) = match stage.screen {
    _ if stage.asks_which_station() => (:which_station, @numbered(stage.choices))
    :station(none, _) => (:which_origin, [])
    :station(some(origin), _) => (:which_destination, ["{@station(origin)} → …"])
    :time(route) => (:which_time, [@route(route)] + @wishes_line(route.wishes))
    :results(results, :list) => (:list, @list(results))
    :results(_, :details(journey)) => (:details, @details(journey, stage.screen.wishes()))
    :results(_, :which_missed(journey, _)) => (:which_train, @boardings(journey))
  }

  Reply { status, lines: lines + [@prompt(stage)] }
}

fn Voice.numbered(self, choices: [StationId]) -> List<Text> {
  List.filled_by(choices.size, index => "{index + 1}  {@station(choices[index])}")
}

fn Voice.prompt(self, stage: Stage) -> Text {
  match stage.screen {
    _ if stage.asks_which_station() => @say(
      "Welchen Bahnhof meinen Sie? (Nummer oder Name)",
      "De quelle gare s'agit-il ? (numéro ou nom)",
      "Quale stazione intende? (numero o nome)",
      "Which station do you mean? (number or name)",
    )
    :station(none, _) =>
      @say("Von wo reisen Sie ab?", "D'où partez-vous ?", "Da dove parte?", "Where from?")
    :station(some(_), _) => @say("Wohin reisen Sie?", "Où allez-vous ?", "Dove va?", "Where to?")
    :time(_) => @say(
      "Wann? (jetzt | 08:30 | morgen 08:30 | ankunft 5.3.2027 17:00)",
      "Quand ? (maintenant | 8h30 | demain 8h30 | arrivée 5.3.2027 17h)",
      "Quando? (adesso | 08:30 | domani 08:30 | arrivo 5.3.2027 17:00)",
      "When? (now | 08:30 | tomorrow 08:30 | arrive 2027-03-05 17:00)",
    )
    :results(_, :list) => @say(
      "Nummer für Details | früher | später | via | umstiege | puffer | neu | ende",
      "Numéro pour les détails | plus tôt | plus tard | via | changements | marge | nouveau | fin",
      "Numero per i dettagli | prima | dopo | via | cambi | margine | nuovo | fine",
      "Number for details | earlier | later | via | changes | margin | new | quit",
    )
    :results(_, :details(_)) => @say(
      "verpasst [Nummer] [Ankunftszeit] | rückfahrt [Zeit] | zurück | neu | ende",
      "manqué [numéro] [heure d'arrivée] | rentrer [heure] | retour | nouveau | fin",
      "perso [numero] [ora di arrivo] | ritorno [ora] | indietro | nuovo | fine",
      "missed [number] [arrival time] | return [time] | back | new | quit",
    )
    :results(_, :which_missed(..)) => @say(
      "Welchen Zug haben Sie verpasst? (Nummer)",
      "Quel train avez-vous manqué ? (numéro)",
      "Quale treno ha perso? (numero)",
      "Which train did you miss? (number)",
    )
  }
}

pub fn Voice.refusal(self, problem: Problem, stage: Stage) -> Reply {
  status: Status = match problem {
    :outside_timetable | :after_timetable(_) | :no_connection(_) | :no_earlier | :no_later =>
      :nothing_found
    :unknown_station | :same_station | :no_such_number | :unknown_time | :unknown_command
      | :bad_wish | :via_at_end | :already_there => :not_understood
    :no_results_yet | :no_open_journey | :no_stations_yet => :not_now
  }

  Reply { status, lines: [@problem(problem, stage.screen.wishes()), @prompt(stage)] }
}

fn Voice.problem(self, problem: Problem, in_force: Wishes) -> Text {
  match problem {
    :unknown_station => @say(
      "Dieser Bahnhof ist unbekannt.",
      "Cette gare est inconnue.",
      "Questa stazione è sconosciuta.",
      "That station isn't known.",
    )
    :same_station => @say(
      "Start und Ziel sind gleich.",
      "Le départ et la destination sont identiques.",
      "La partenza e la destinazione coincidono.",
      "That is where you start.",
    )
    :no_such_number => @say(
      "Diese Nummer steht nicht in der Liste.",
      "Ce numéro n'est pas dans la liste.",
      "Questo numero non è nell'elenco.",
      "That number isn't in the list.",
    )
    :unknown_time => @say(
      "Datum oder Zeit nicht verstanden.",
      "Date ou heure non comprise.",
      "Data o ora non riconosciuta.",
      "That date or time wasn't understood.",
    )
    :unknown_command => @say(
      "Nicht verstanden.",
      "Commande non comprise.",
      "Comando non riconosciuto.",
      "That wasn't understood.",
    )
    :no_results_yet => @say(
      "Es gibt noch keine Ergebnisse.",
      "Il n'y a pas encore de résultats.",
      "Non ci sono ancora risultati.",
      "There are no results yet.",
    )
    :no_open_journey => @say(
      "Öffnen Sie zuerst Ihre Verbindung.",
      "Ouvrez d'abord votre relation.",
      "Apra prima il suo collegamento.",
      "Open your journey first.",
    )
    :no_stations_yet => @say(
      "Nennen Sie zuerst Start und Ziel.",
      "Indiquez d'abord le départ et la destination.",
      "Indichi prima la partenza e la destinazione.",
      "Name your origin and destination first.",
    )
    :bad_wish => @say(
      "Der Wert fehlt oder ist ungültig. (über Bahnhof | umstiege 0-9 | puffer 0-60, oder aus)",
      "La valeur manque ou n'est pas valable. (via gare | changements 0-9 | marge 0-60, ou non)",
      "Il valore manca o non è valido. (via stazione | cambi 0-9 | margine 0-60, oppure no)",
      "The value is missing or isn't valid. (via station | changes 0-9 | margin 0-60, or off)",
    )
    :via_at_end => @say(
      "Das Via darf weder Start noch Ziel sein.",
      "Le via ne peut être ni le départ ni la destination.",
      "La via non può essere né la partenza né la destinazione.",
      "The via can't be your origin or your destination.",
    )
    :already_there => @say(
      "Ohne das Via sind Sie schon am Ziel.",
      "Sans le via, vous êtes déjà à destination.",
      "Senza la via è già a destinazione.",
      "Without the via, you're already at your destination.",
    )
    :no_earlier => @say(
      "Keine frühere Verbindung",
      "Aucune relation plus tôt",
      "Nessun collegamento precedente",
      "There is no earlier journey",
    ) + "{@that_meets(in_force)}."
    :no_later => @say(
      "Keine spätere Verbindung",
      "Aucune relation plus tard",
      "Nessun collegamento successivo",
      "There is no later journey",
    ) + "{@that_meets(in_force)}."
    :outside_timetable => @validity()
    :after_timetable(tried) if tried == Wishes {} => @validity()
    :after_timetable(tried) => @say(
      "An diesem Tag bis dahin keine Ankunft",
      "Ce jour-là, aucune arrivée à temps",
      "Quel giorno, nessun arrivo in tempo",
      "On that day, there is no arrival by then",
    ) + "{@that_meets(tried)}. {@validity()}"
    :no_connection(tried) => @say(
      "Keine Verbindung",
      "Aucune relation",
      "Nessun collegamento",
      "There is no connection",
    ) + "{@that_meets(tried)}. {@validity()}"
  }
}

fn Voice.validity(self) -> Text {
  (first, last) = (@date(@timetable.period.first), @date(@timetable.period.last))
  @say(
    "Der Fahrplan gilt von {first} bis {last}.",
    "L'horaire est valable du {first} au {last}.",
    "L'orario è valido da {first} a {last}.",
    "The timetable runs from {first} to {last}.",
  )
}
