// Chooses lengths that add up to as much of a break as possible, which is the subset-sum problem.
import ./units { Length }

// Returns the indexes, in order, of the lengths with the largest total that fits in `room`. Of the
// ways to reach that total, it takes the one that goes least far down the list.
//
// `rivals` are more lengths, whose indexes follow on. No two of them may be adjacent, so it takes
// at most one more of them than of the others.
pub fn pack(others: [Length], room: Length, rivals: [Length] = []) -> List<Size> {
  lengths = others + rivals
  if lengths.sum() <= room and rivals.size <= others.size + 1 {
    return List.filled_by(lengths.size, index => index)
  }

  // Layer n has the totals that leave places for at least n more rivals. An empty break has one.
  top = most_rivals(others, room, rivals)
  var layers = List.filled_by(top + 1, places => Totals(room, has_zero: places <= 1))
  for index, length in lengths {
    if layers[0].best == room { break }

    // Each layer is read before it's changed, so no length is used twice.
    if index < others.size {
      for places in reverse 1..=top {
        layers.edit_two(places, places - 1, (to, from) => to.extend(from.reachable, index, length))
      }

      earlier = copy layers[0].reachable
      layers[0].extend(earlier, index, length)
    } else {
      for places in 0..top {
        layers.edit_two(places, places + 1, (to, from) => to.extend(from.reachable, index, length))
      }
    }
  }

  var chosen = List<Size>(), total = layers[0].best, places = 0
  while total > 0 {
    index = Size(layers[places].last_added[total])
    chosen.push(index)
    total -= lengths[index]
    places = if index < others.size { max(places - 1, 0) } else { places + 1 }
  }

  chosen.reversed()
}

// No choice that fits can have more rivals than this.
fn most_rivals(others: [Length], room: Length, rivals: [Length]) -> Size {
  shortest = rivals.min() else return 0
  min(min(rivals.size, others.size + 1), room / shortest)
}

// Roughly the most steps that `pack` takes for `count` lengths, if none are rivals.
pub fn work(count: Size, room: Length) -> Int { room + count * (room / 64 + 1) }

pub fn work_with_rivals(others: [Length], room: Length, rivals: [Length]) -> Int {
  (most_rivals(others, room, rivals) + 1) * work(others.size + rivals.size, room)
}

// Bit n of `reachable` is set once some of the lengths so far add up to n, and `last_added[n]` is
// the index of the length that set it.
type Totals { room: Length, reachable: List<u64>, last_added: List<u32>, best: Int = 0 }

fn Totals.new(room: Length, has_zero: Bool) -> Totals {
  var reachable = List.filled(room / 64 + 1, u64(0))
  if has_zero { reachable[0] = 1 }
  Totals { room, reachable, last_added: List.filled(room + 1, u32(0)) }
}

// Adds the totals that come from adding a length to one of those in `earlier`.
fn Totals.extend(edit self, earlier: [u64], index: Size, length: Length) {
  for word in (length / 64)..@reachable.size {
    var fresh = shifted_word(earlier, length, word) & ~@reachable[word]
    @reachable[word] |= fresh
    while fresh != 0 {
      total = 64 * word + Int(fresh.trailing_zeros())
      if total > @room { break }
      @last_added[total] = u32(index)
      @best = max(@best, total)
      fresh &= fresh - 1
    }
  }
}

// Returns one word of what `bits` would be if it were shifted up by `shift`.
fn shifted_word(bits: [u64], shift: Length, word: Int) -> u64 {
  source = word - shift / 64
  offset = shift % 64
  carried = if offset > 0 and source > 0 { bits[source - 1] >> (64 - offset) } else { 0 }
  (bits[source] <<% offset) | carried
}
