// Chooses lengths that add up to as much of a break as possible, which is the subset-sum problem.
import ./totals { Move, Totals }
import ./units { Length }

// Returns the indexes, in order, of the lengths with the largest total that fits in `room`. Of the
// ways to reach that total, it takes the one that goes least far down the list.
//
// `rivals` are more lengths, whose indexes follow on. No two of them may be adjacent, so it takes
// at most one more of them than of the others.
pub fn pack(others: [Length], room: Length, rivals: [Length] = []) -> List<Size> {
  lengths = others + rivals
  if lengths.sum() <= room and rivals.size <= others.size + 1 {
    return List.filled_by(lengths.size, index => index)
  }

  // Layer n has the totals that leave places for at least n more rivals. An empty break has one.
  top = most_rivals(others, room, rivals)
  var totals = Totals(room, layers: top + 1)
  if top > 0 { totals.extend(1, Move { from: 0 }) }
  for index, length in lengths {
    if totals.highest(0) == room { break }

    // Each layer is read before it's changed, so no length is used twice.
    if index < others.size {
      for places in reverse 0..=top {
        totals.extend(places, Move { from: max(places - 1, 0), index, length })
      }
    } else {
      for places in 0..top {
        totals.extend(places, Move { from: places + 1, index, length })
      }
    }
  }

  totals.trace(0)
}

// No choice that fits can have more rivals than this.
fn most_rivals(others: [Length], room: Length, rivals: [Length]) -> Size {
  shortest = rivals.min() else return 0
  min(min(rivals.size, others.size + 1), room / shortest)
}

// Roughly the most steps that `pack` takes for `count` lengths, if none are rivals.
pub fn work(count: Size, room: Length) -> Int { room + count * (room / 64 + 1) }

pub fn work_with_rivals(others: [Length], room: Length, rivals: [Length]) -> Int {
  (most_rivals(others, room, rivals) + 1) * work(others.size + rivals.size, room)
}
