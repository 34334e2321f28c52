// Chooses lengths that add up to as much of a break as possible, which is the subset-sum problem.
import bitset { BitSet }
import ./totals { Move, Totals }
import ./units { Length }

// Returns the indexes, in order, of the lengths with the largest total that fits in `room`. Of the
// ways to reach that total, it takes the one that goes least far down the list. The `barred`
// indexes may not come first, so they're only chosen along with another.
pub fn pack(lengths: [Length], room: Length, barred: BitSet = BitSet()) -> List<Size> {
  if barred.count() == lengths.size { return [] }
  if lengths.sum() <= room { return List.filled_by(lengths.size, index => index) }

  // If any are barred, layer 0 has the totals of those alone, and layer 1 has the rest.
  allowed: Size = if barred.is_empty() { 0 } else { 1 }
  var totals = Totals(room, layers: allowed + 1)
  for index, length in lengths {
    if totals.highest(allowed) == room { break }
    totals.extend(Move { from: allowed, to: allowed, index, length })
    if allowed == 1 {
      totals.extend(Move { from: 0, to: if barred.has(index) { 0 } else { 1 }, index, length })
    }
  }

  totals.trace(allowed)
}

// Like `pack`, but its choice can be put in an order that has no two of a group side by side. The
// indexes count through the groups, then the loners, which are in no group, and then the `barred`
// groups, whose lengths may not come first. The choice has all the `required` indexes, or is empty
// if none can.
//
// There's such an order just if the chosen lengths can be paired off, with at most one left over,
// so that no pair is from one group. So this goes through the groups in turn, and each length that
// it takes either pairs with one that's waiting, or waits itself. One that's left over may have to
// come first, so it can't be barred.
pub fn pack_apart(
  groups: [List<Length>],
  loners: [Length],
  room: Length,
  required: BitSet = BitSet(),
  barred: [List<Length>] = [],
) -> List<Size> {
  top = most_waiting(groups, loners, barred, room)
  last_required = required.last() else -1
  var totals = Totals(room, layers: 2 * (top + 1)), index: Size = 0
  totals.extend(Move { from: pairing_layer(0), to: any_layer(0) })
  var may_leave_one = true
  for at, group in groups + loners.map(length => List.filled(1, length)) + barred {
    if at == groups.size + loners.size {
      choose_first(edit totals, top)
      may_leave_one = false
    }

    for length in group {
      if index > last_required and totals.highest(fullest_layer(totals, may_leave_one)) == room {
        break
      }

      add_length(edit totals, top, index, length, is_required: required.has(index))
      index += 1
    }

    if index > last_required and totals.highest(fullest_layer(totals, may_leave_one)) == room {
      break
    }

    for n in 1..=top {
      totals.extend(Move { from: any_layer(n), to: pairing_layer(n) })
    }
  }

  totals.trace(fullest_layer(totals, may_leave_one))
}

// Each layer is read before it's changed, so no length is used twice. If the length is required,
// the totals that lack it are dropped.
fn add_length(edit totals: Totals, top: Size, index: Size, length: Length, is_required: Bool) {
  for n in reverse 0..=top {
    if is_required { totals.clear(any_layer(n)) }
    if n > 0 {
      totals.extend(Move { from: any_layer(n - 1), to: any_layer(n), index, length })
    }
  }

  for n in 0..=top {
    if is_required { totals.clear(pairing_layer(n)) }
    if n < top and totals.extend(Move {
      from: pairing_layer(n + 1),
      to: pairing_layer(n),
      index,
      length,
    }) {
      totals.extend(Move { from: pairing_layer(n), to: any_layer(n) })
    }
  }
}

// Only barred groups are left. So a choice has to have a length by now, and if one is to be left
// over, it's one of those that are waiting.
fn choose_first(edit totals: Totals, top: Size) {
  for layer in [pairing_layer(0), any_layer(0)] { totals.drop_zero(layer) }
  for n in 0..top {
    totals.extend(Move { from: pairing_layer(n + 1), to: pairing_layer(n) })
    totals.extend(Move { from: pairing_layer(n), to: any_layer(n) })
  }
}

// These two have totals that leave n lengths waiting. In the first, they're all from earlier
// groups.
fn pairing_layer(n: Size) -> Size { 2 * n }

fn any_layer(n: Size) -> Size { 2 * n + 1 }

// With `may_leave_one`, a choice may end with one length still waiting.
fn fullest_layer(totals: Totals, may_leave_one: Bool) -> Size {
  if not may_leave_one { return any_layer(0) }
  any_layer(if totals.highest(any_layer(1)) > totals.highest(any_layer(0)) { 1 } else { 0 })
}

// Any choice can be paired off with no more than this many lengths waiting at once. The first half
// can pair with the second, and a loner only has to wait if nothing else is waiting, or for a
// barred length.
fn most_waiting(
  groups: [List<Length>],
  loners: [Length],
  barred: [List<Length>],
  room: Length,
) -> Size {
  grouped = groups.join([]) + barred.join([])
  largest = (groups.map(group => group.size) + barred.map(group => group.size)).max() else 0
  outside_largest = grouped.size + loners.size - largest
  half = min((most_that_fit(grouped + loners, room) + 1) / 2, outside_largest + 1)
  max(min(half, most_that_fit(grouped, room) + if barred.is_empty() { 0 } else { 1 }), 1)
}

fn most_that_fit(take lengths: List<Length>, room: Length) -> Size {
  lengths.sort_by_int(length => length)
  var total = 0
  for count, length in lengths {
    total += length
    if total > room { return count }
  }

  lengths.size
}

// However short the break, each length takes about this many steps.
const min_steps = 32

// Roughly the most steps that `pack` takes for `count` lengths.
pub fn work(count: Size, room: Length) -> Int { room + count * max(room / 64 + 1, min_steps) }

pub fn work_apart(
  groups: [List<Length>],
  loners: [Length],
  room: Length,
  barred: [List<Length>] = [],
) -> Int {
  count = groups.sum(group => group.size) + loners.size + barred.sum(group => group.size)
  (most_waiting(groups, loners, barred, room) + 1) * work(count, room)
}
