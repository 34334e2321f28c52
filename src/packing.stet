// Chooses lengths that add up to as much of a break as possible, which is the subset-sum problem.
import ./units { Length }

// Returns the indexes, in order, of the lengths with the largest total that fits in `room`. Of the
// ways to reach that total, it takes the one that goes least far down the list.
pub fn pack(lengths: [Length], room: Length) -> List<Size> {
  if lengths.sum() <= room { return List.filled_by(lengths.size, index => index) }

  // Bit n is set once some of the lengths so far add up to n, and `last_added[n]` is the index of
  // the length that set it.
  var reachable = List.filled(room / 64 + 1, u64(0))
  var last_added = List.filled(room + 1, u32(0))
  var best = 0
  reachable[0] = 1
  for index, length in lengths {
    if best == room { break }

    // Going downward, each word is read before it's changed, so no length is used twice.
    for word in reverse (length / 64)..reachable.size {
      var fresh = shifted_word(reachable, length, word) & ~reachable[word]
      reachable[word] |= fresh
      while fresh != 0 {
        total = 64 * word + Int(fresh.trailing_zeros())
        if total > room { break }
        last_added[total] = u32(index)
        best = max(best, total)
        fresh &= fresh - 1
      }
    }
  }

  var chosen = List<Size>()
  while best > 0 {
    index = Size(last_added[best])
    chosen.push(index)
    best -= lengths[index]
  }

  chosen.reversed()
}

// Roughly the most steps that `pack` takes for `count` lengths.
pub fn work(count: Size, room: Length) -> Int { room + count * (room / 64 + 1) }

// Returns one word of what `bits` would be if it were shifted up by `shift`.
fn shifted_word(bits: [u64], shift: Length, word: Int) -> u64 {
  source = word - shift / 64
  offset = shift % 64
  carried = if offset > 0 and source > 0 { bits[source - 1] >> (64 - offset) } else { 0 }
  (bits[source] <<% offset) | carried
}
