// Takes an origin, a destination or a via, or asks which station was meant.
part of dialogue

import ../names

// The via is forgotten, since it belongs to one pair of stations.
fn ask_station(origin: StationId?, wishes: Wishes) -> Screen {
  :station(origin, Wishes { ..wishes, via: none })
}

// Takes the station that `text` means, or else asks which one was meant.
fn Screen.after_station(self, timetable: Timetable, choices: [StationId], text: Str) -> Stage {
  claim if succeeds { answers_station(timetable, self, choices, text, result) }
  claim if fails problem { refuses_station(timetable, self, choices, text, problem) }

  match station_meant(timetable, choices, text) {
    :found(station) => Stage { screen: @with_station(timetable, station) }
    :unsure(stations) => Stage { screen: self, choices: stations }
    :unknown => fail Problem.unknown_station
  }
}

// `text` is a name, or the number of one of the `choices` that were offered.
fn station_meant(timetable: Timetable, choices: [StationId], text: Str) -> names.Lookup {
  if text.to_int() is some(number) and not choices.is_empty() {
    return :found(choices[index_of(number, choices.size)])
  }

  names.look_up(timetable.stations, text, choices)
}

// The station is the origin, or else the destination, or the via once both are known.
fn Screen.with_station(self, timetable: Timetable, station: StationId) -> Screen {
  match self {
    :station(none, wishes) => ask_station(station, wishes)
    :station(some(origin), _) if origin == station => fail Problem.same_station
    :station(some(origin), wishes) => :time(Route { origin, destination: station, wishes })
    :time(_) | :results(..) => @with_wishes(timetable, Wishes { ..@wishes(), via: station })
  }
}
