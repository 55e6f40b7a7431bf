// What a traveler asks of a journey, besides getting there soon.

pub type ChangeLimit = Int where 0 <= it <= 9

// Minutes at each change, on top of what the station requires.
pub type Margin = Int where 0 <= it <= 60

pub data Wishes { changes: ChangeLimit? = none, margin: Margin = 0 }
