// Chooses clips whose lengths add up to as much of a break as possible, which is the subset-sum
// problem.
import bitset { BitSet }
import ./draft { has_opener, Candidate }
import ./grouping { Grouping }
import ./sums { Move, Sums }
import ./units { Length }

// Returns the clips, in order, with the largest sum that fits in `room`. Of the ways to reach
// that sum, it takes the one that goes least far down the pool. With `needs_opener`, a choice has
// an opener or else is empty.
pub fn pack(pool: [Candidate], room: Length, needs_opener: Bool) -> List<Candidate> {
  if needs_opener and not has_opener(pool) { return [] }
  if pool.sum(clip => Int(clip.frames)) <= room { return pool }

  // If a choice could lack the opener that it needs, layer 0 has those that do, and layer 1 the
  // rest.
  allowed: Size = if needs_opener and pool.any(clip => not clip.is_opener) { 1 } else { 0 }
  var sums = Sums(room, layers: allowed + 1)
  for index, clip in pool {
    if sums.highest(allowed) == room { break }
    length = clip.frames
    sums.extend(Move { from: allowed, to: allowed, index, length })
    if allowed == 1 {
      sums.extend(Move { from: 0, to: if clip.is_opener { 1 } else { 0 }, index, length })
    }
  }

  sums.trace(allowed).map(index => pool[index])
}

// Like `pack`, but its choice can be put in an order that has no two of a group side by side, and
// that starts in a group with an opener. The choice has all the `required` clips that are in the
// grouping, or is empty if none can.
//
// There's such an order just if the chosen clips can be paired off, with at most one left over, so
// that no pair is from one group. So this goes through the groups in turn, and each clip that it
// takes either pairs with one that's waiting, or waits itself. One that's left over may have to
// come first, so the groups without an opener go last, when that one has been chosen.
pub fn pack_apart(grouping: Grouping, room: Length, required: [Candidate] = []) -> List<Candidate> {
  groups = grouping.with_opener
    + grouping.lone_openers.map(loner => List.filled(1, loner))
    + grouping.without_opener
  clips = groups.join([])
  required_ids = BitSet.of(required.map(clip => clip.id))
  last_required = clips.find_last_where(clip => required_ids.has(clip.id)) else -1

  top = most_waiting(grouping, room)
  var sums = Sums(room, layers: 2 * (top + 1)), index: Size = 0
  sums.extend(Move { from: pairing_layer(0), to: any_layer(0) })
  var may_leave_one = true
  for at, group in groups {
    if at == groups.size - grouping.without_opener.size {
      choose_first(edit sums, top)
      may_leave_one = false
    }

    for clip in group {
      if index > last_required and sums.highest(fullest_layer(sums, may_leave_one)) == room {
        break
      }

      add_length(edit sums, top, index, clip.frames, is_required: required_ids.has(clip.id))
      index += 1
    }

    if index > last_required and sums.highest(fullest_layer(sums, may_leave_one)) == room { break }

    for n in 1..=top {
      sums.extend(Move { from: any_layer(n), to: pairing_layer(n) })
    }
  }

  sums.trace(fullest_layer(sums, may_leave_one)).map(chosen => clips[chosen])
}

// Each layer is read before it's changed, so no length is used twice. If the length is required,
// the sums that lack it are dropped.
fn add_length(edit sums: Sums, top: Size, index: Size, length: Length, is_required: Bool) {
  for n in reverse 0..=top {
    if is_required { sums.clear(any_layer(n)) }
    if n > 0 {
      sums.extend(Move { from: any_layer(n - 1), to: any_layer(n), index, length })
    }
  }

  for n in 0..=top {
    if is_required { sums.clear(pairing_layer(n)) }
    if n < top
        and sums.extend(Move { from: pairing_layer(n + 1), to: pairing_layer(n), index, length }) {
      sums.extend(Move { from: pairing_layer(n), to: any_layer(n) })
    }
  }
}

// Only groups without an opener are left. So a choice has to have a length by now, and if one is to
// be left over, it's one of those that are waiting.
fn choose_first(edit sums: Sums, top: Size) {
  for layer in [pairing_layer(0), any_layer(0)] { sums.drop_zero(layer) }
  for n in 0..top {
    sums.extend(Move { from: pairing_layer(n + 1), to: pairing_layer(n) })
    sums.extend(Move { from: pairing_layer(n), to: any_layer(n) })
  }
}

// These two have sums that leave n lengths waiting. In the first, they're all from earlier
// groups.
fn pairing_layer(n: Size) -> Size { 2 * n }

fn any_layer(n: Size) -> Size { 2 * n + 1 }

// With `may_leave_one`, a choice may end with one length still waiting.
fn fullest_layer(sums: Sums, may_leave_one: Bool) -> Size {
  if not may_leave_one { return any_layer(0) }
  any_layer(if sums.highest(any_layer(1)) > sums.highest(any_layer(0)) { 1 } else { 0 })
}

// Any choice can be paired off with no more than this many lengths waiting at once. The first half
// can pair with the second, and a loner only has to wait if nothing else is waiting, or for a group
// without an opener.
fn most_waiting(grouping: Grouping, room: Length) -> Size {
  Grouping { with_opener, lone_openers, without_opener } = grouping
  groups = with_opener.map(lengths_of) + without_opener.map(lengths_of)
  grouped = groups.join([])
  largest = groups.map(group => group.size).max() else 0
  outside_largest = grouping.size() - largest
  half = min((most_that_fit(grouped + lengths_of(lone_openers), room) + 1) / 2, outside_largest + 1)
  max(min(half, most_that_fit(grouped, room) + if without_opener.is_empty() { 0 } else { 1 }), 1)
}

fn lengths_of(clips: [Candidate]) -> List<Length> { clips.map(clip => clip.frames) }

fn most_that_fit(take lengths: List<Length>, room: Length) -> Size {
  lengths.sort_by_int(length => length)
  var sum = 0
  for count, length in lengths {
    sum += length
    if sum > room { return count }
  }

  lengths.size
}

// However short the break, each length takes about this many steps.
const min_steps = 32

// Roughly the most steps that `pack` takes for `count` lengths.
pub fn work(count: Size, room: Length) -> Int { room + count * max(room / 64 + 1, min_steps) }

pub fn work_apart(grouping: Grouping, room: Length) -> Int {
  (most_waiting(grouping, room) + 1) * work(grouping.size(), room)
}
