// The timetable as it's searched: stations with their transfer times, and lines with their runs.
import json { Json }
import ./calendar { Period, Run }
import ./language { Language }

// A length of time within one run or one change, so a week is ample.
pub type Minutes = Int where 0 <= it <= 7 * 24 * 60

// A position in `Timetable.stations`.
pub type StationId = Size

// A hall is a group of platforms that are close together, such as those underground in Zürich.
pub data Hall { station: StationId, index: Int }
pub data Platform { hall: Hall, number: Int }

pub data Translations is Json {
  de: Text? = none,
  fr: Text? = none,
  it: Text? = none,
  en: Text? = none,
}

pub data Station {
  name: Text,  // as on the station's signs
  translations: Translations = Translations {},
  aliases: List<Text> = [],
  change: Minutes,    // required for any change here
  walk: Minutes = 0,  // required on top of that between two halls
}

pub fn Station.name_in(self, language: Language) -> Text {
  translation = match language {
    :de => @translations.de
    :fr => @translations.fr
    :it => @translations.it
    :en => @translations.en
  }

  translation else @name
}

pub fn Station.transfer_time(self, from: Hall, to: Hall) -> Int {
  claim result >= @change
  claim if from != to { result >= @change + @walk }

  // Asking for more than the station does would hide connections.
  claim result <= @change + @walk
  claim if from == to { result <= @change }

  if from == to { @change } else { @change + @walk }
}

// The times count from the start of a run, and may pass midnight.
pub data Stop { platform: Platform, arrives: Minutes, departs: Minutes }

pub fn Stop.station(self) -> StationId { @platform.hall.station }

// One direction of a line. All its runs take equally long, so none overtakes another.
pub type Line {
  pub readonly name: Text,
  pub readonly stops: List<Stop>,
  pub readonly runs: List<Run>,
}
  claim every j in 0..@runs.size {
    every i in 0..j { @runs[i].start <= @runs[j].start }
  }

pub fn Line.new(name: Str, take stops: List<Stop>, take runs: List<Run>) -> Line {
  claim is_permutation(result.runs, old runs)

  runs.sort_by_int(run => run.start)
  Line { name, stops, runs }
}

// Returns the first run that starts at `earliest` or later.
pub fn Line.next_run(self, earliest: Int) -> Run? {
  claim if result is some(next) { @runs.has(next) and next.start >= earliest }
  claim every run in @runs {
    if run.start >= earliest { result is some(next) and next.start <= run.start }
  }

  @runs.get(@runs.partition_point(run => run.start < earliest))
}

pub data Timetable { period: Period, stations: List<Station>, lines: List<Line> }
