// What a sponsor has bought. An order goes by its clip's name, and a clip with no order is a house
// clip.
import ./units { Limit }

pub type Plays = Int where 0 <= it <= 1_000_000_000
pub type Rank = Int where 1 <= it <= 9  // The lowest goes first.

pub data Order {
  total: Plays,     // For all listeners together, and for all time.
  per_show: Limit,  // For one listener in one show.
  rank: Rank,
}
