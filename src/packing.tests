expect pack([], 5) == []
expect pack([6, 7], 5) == []
expect pack([4, 3, 2], 5) == [1, 2]        // Taking the first that fits would leave a gap.
expect pack([2, 3, 5, 1], 5) == [0, 1]     // Earlier lengths win a tie.
expect pack([64, 128, 64], 192) == [0, 1]  // These are shifts by whole words.
expect pack([100_000, 99_999, 1], 100_000) == [0]
expect pack([], 9, rivals: [2, 3, 4]) == [2]
expect pack([1], 9, rivals: [2, 3, 4]) == [0, 2, 3]

type Short = Int where 1 <= it <= 150
type Few = List<Short> where it.size <= 10
type Room = Int where 1 <= it <= 600

test "it agrees with trying every subset" (few: Few, room: Room) {
  // Counting upward tries the subsets that go least far down the list first.
  var best = List<Size>(), best_total = 0
  for mask in 0..(1 << few.size) {
    subset = List.filled_by(few.size, i => Size(i)).filter(i => ((mask >> i) & 1) == 1)
    total = subset.sum(i => Int(few[i]))
    if best_total < total <= room {
      best = subset
      best_total = total
    }
  }

  expect pack(few.map(length => Length(length)), room) == best
}

type Handful = List<Short> where it.size <= 5

test "with rivals, it's as full as any subset that can keep them apart" (
  others: Handful,
  rivals: Handful,
  room: Room,
) {
  lengths = others + rivals
  var best_total = 0
  for mask in 0..(1 << lengths.size) {
    subset = List.filled_by(lengths.size, i => Size(i)).filter(i => ((mask >> i) & 1) == 1)
    total = subset.sum(i => Int(lengths[i]))
    if total <= room and can_part(subset, others.size) { best_total = max(best_total, total) }
  }

  chosen = pack(others.map(length => Length(length)), room, rivals.map(length => Length(length)))
  expect chosen.sum(i => Int(lengths[i])) == best_total
  expect can_part(chosen, others.size) and Set.of(chosen).size == chosen.size
}

fn can_part(subset: [Size], first_rival: Size) -> Bool {
  subset.count(i => i >= first_rival) <= subset.count(i => i < first_rival) + 1
}
