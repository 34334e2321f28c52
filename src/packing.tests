import random
import ./grouping { Group }

fn candidate(id: Size, frames: Length, is_opener: Bool) -> Candidate {
  Candidate { id, frames, heard: 0, is_opener }
}

// Returns the indexes of the lengths that are chosen.
fn pack_lengths(lengths: [Length], room: Length, non_openers: [Size] = []) -> List<Size> {
  pool = List.filled_by(lengths.size, i => candidate(i, lengths[i], not non_openers.has(i)))
  pack(pool, room, needs_opener: true).map(clip => clip.id)
}

// The indexes count through the groups, then the loners, and then the groups without an opener.
fn pack_groups(
  groups: [List<Length>],
  loners: [Length],
  room: Length,
  required: [Size] = [],
  without_opener: [List<Length>] = [],
) -> List<Size> {
  var clips = List<Candidate>()
  open = groups.map(group => add_group(edit clips, group, are_openers: true))
  lone = add_group(edit clips, loners, are_openers: true)
  rest = without_opener.map(group => add_group(edit clips, group, are_openers: false))
  pack_apart(Grouping(open + rest, lone), room, required.map(i => clips[i])).map(clip => clip.id)
}

fn add_group(edit clips: List<Candidate>, lengths: [Length], are_openers: Bool) -> Group {
  group = List.filled_by(lengths.size, i => candidate(clips.size + i, lengths[i], are_openers))
  clips.extend(group)
  group
}

expect pack_lengths([], 5) == []
expect pack_lengths([6, 7], 5) == []
expect pack_lengths([4, 3, 2], 5) == [1, 2]        // Taking the first that fits would leave a gap.
expect pack_lengths([2, 3, 5, 1], 5) == [0, 1]     // Earlier lengths win a tie.
expect pack_lengths([64, 128, 64], 192) == [0, 1]  // These are shifts by whole words.
expect pack_lengths([100_000, 99_999, 1], 100_000) == [0]
expect pack_groups([[2, 3, 4]], [], 9) == [2]
expect pack_groups([[2, 3, 4]], [1], 9) == [1, 2, 3]
expect pack_groups([[1], [1], [1, 1, 1, 1]], [], 9).size == 5
expect pack_groups([[2, 3, 4]], [1], 9, required: [0]) == [0, 2, 3]
expect pack_groups([[2, 3]], [5], 9, required: [0, 1]) == []
expect pack_lengths([2, 3], 5, non_openers: [0, 1]) == []
expect pack_lengths([2, 3, 1], 5, non_openers: [0, 1]) == [1, 2]
expect pack_groups([], [], 9, without_opener: [[2], [3]]) == []
expect pack_groups([], [1], 9, without_opener: [[2, 3]]) == [0, 2]
expect pack_groups([], [1, 1], 9, without_opener: [[2]]) == [0, 1, 2]

type Short = Int where 1 <= it <= 150
type Few = List<Short> where it.size <= 10
type Room = Int where 1 <= it <= 600

test "it agrees with trying every subset" (few: Few, room: Room) {
  expect pack_lengths(to_lengths(few), room) == best_subset(few, room, non_openers: [])
}

test "where only some are openers, it agrees with trying every subset that has one" (
  few: Few,
  room: Room,
  seed: u64,
) {
  var rng = random.new(seed)
  check_openers(few, room, List.filled_by(few.size, i => Size(i)).filter(_ => rng.below(3) > 0))
}

test "a tie between choices that end at the same length may go either way" {
  check_openers([1, 6, 1, 1, 1, 1, 2], room: 6, non_openers: [0, 1, 2, 3, 4])
}

fn check_openers(few: Few, room: Room, non_openers: [Size]) {
  chosen = pack_lengths(to_lengths(few), room, non_openers)
  best = best_subset(few, room, non_openers)
  expect chosen.sum(i => Int(few[i])) == best.sum(i => Int(few[i])) and chosen.last() == best.last()
  expect chosen.is_sorted() and Set.of(chosen).size == chosen.size
  expect chosen.is_empty() or chosen.any(i => not non_openers.has(i))
}

fn best_subset(few: Few, room: Room, non_openers: [Size]) -> List<Size> {
  // Counting upward tries the subsets that go least far down the list first.
  var best = List<Size>(), best_total = 0
  for mask in 0..(1 << few.size) {
    subset = List.filled_by(few.size, i => Size(i)).filter(i => ((mask >> i) & 1) == 1)
    total = subset.sum(i => Int(few[i]))
    if best_total < total <= room and subset.any(i => not non_openers.has(i)) {
      best = subset
      best_total = total
    }
  }

  best
}

type Handful = List<Short> where it.size <= 5
type Groups = List<Handful> where it.size <= 4 and it.sum(group => group.size) <= 8

test "with groups, it's as full as any subset that can keep them apart" (
  groups: Groups,
  loners: Handful,
  room: Room,
) {
  check_apart(groups, loners, room, required: [])
}

test "with required lengths, it's as full as any such subset that has them" (
  groups: Groups,
  loners: Handful,
  room: Room,
  seed: u64,
) {
  var rng = random.new(seed)
  count = groups.sum(group => group.size) + loners.size
  required = List.filled_by(count, i => Size(i)).filter(_ => rng.below(3) == 0)
  check_apart(groups, loners, room, required)
}

test "where some groups have no opener, it's as full as any such subset that can start elsewhere" (
  groups: Groups,
  loners: Handful,
  room: Room,
  seed: u64,
) {
  var rng = random.new(seed)
  count = groups.sum(group => group.size) + loners.size
  required = List.filled_by(count, i => Size(i)).filter(_ => rng.below(6) == 0)
  free = rng.below(groups.size + 1)
  check_apart(groups[..free], loners, room, required, without_opener: groups[free..])
}

fn check_apart(
  groups: [Handful],
  loners: Handful,
  room: Room,
  required: [Size],
  without_opener: [Handful] = [],
) {
  var lengths = List<Short>(), group_ids = List<Int>()
  for id, group in groups + loners.map(length => Handful([length])) + without_opener {
    lengths.extend(group)
    group_ids.grow_by(group.size, id)
  }

  first_without_opener = groups.size + loners.size

  var best_total = 0
  for mask in 0..(1 << lengths.size) {
    subset = List.filled_by(lengths.size, i => Size(i)).filter(i => ((mask >> i) & 1) == 1)
    total = subset.sum(i => Int(lengths[i]))
    if best_total < total <= room
        and can_part(subset, group_ids, first_without_opener)
        and required.all(i => subset.has(i)) {
      best_total = total
    }
  }

  chosen = pack_groups(
    groups.map(group => to_lengths(group)),
    to_lengths(loners),
    room,
    required,
    without_opener.map(group => to_lengths(group)),
  )
  expect chosen.sum(i => Int(lengths[i])) == best_total
  expect can_part(chosen, group_ids, first_without_opener) and Set.of(chosen).size == chosen.size
  expect chosen.is_empty() or required.all(i => chosen.has(i))
}

fn to_lengths(shorts: [Short]) -> List<Length> { shorts.map(length => Length(length)) }

// Each loner has a group of its own. A group that can't come first has one place fewer.
fn can_part(subset: [Size], group_ids: [Int], first_without_opener: Int) -> Bool {
  if subset.all(i => group_ids[i] >= first_without_opener) { return subset.is_empty() }

  group_ids.all(id => {
    rivals = subset.count(i => group_ids.get(i) == id)
    rivals <= subset.size - rivals + if id < first_without_opener { 1 } else { 0 }
  })
}
