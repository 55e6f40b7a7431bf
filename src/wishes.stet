// What a traveler asks of a journey, besides getting there soon.
import ./timetable { StationId }

pub type ChangeLimit = Int where 0 <= it <= 9

// Minutes at each change and for turning around, on top of what the station requires.
pub type Margin = Int where 0 <= it <= 60

pub data Wishes { via: StationId? = none, changes: ChangeLimit? = none, margin: Margin = 0 }
