// Compares plans with a model that lists every choice of clips that can be put in order.
import random
import ./clips { Clip }
import ./samples { Choice, clip, plan_offers, slot_after }
import ./units { Names }

// `groups` has a bit for each group that the clip is in. So does `follows`, below, for the clip
// that played last before some added frames.
data Item { frames: Length, groups: Int, heard: Int, rank: Rank? }

// A choice has a bit for each of its items.
fn members(choice: Int, items: [Item]) -> List<Item> {
  List.filled_by(items.size, i => i).filter(i => (choice >> i) % 2 == 1).map(i => items[i])
}

fn all_choices(items: [Item], room: Int, follows: Int) -> List<Int> {
  // Each has a choice, its frames and the groups of its last clip.
  var lineups = Set.of([(0, 0, follows)]), done = 0
  while done < lineups.size {
    (choice, frames, last_groups) = copy lineups.key_at(done)
    for i, item in items {
      if (choice >> i) % 2 == 0
          and frames + item.frames <= room
          and (last_groups & item.groups) == 0 {
        lineups.add((choice | (1 << i), frames + item.frames, item.groups))
      }
    }

    done += 1
  }

  Set.of(lineups.map(lineup => lineup.0)).keys()
}

// Less is better: first the padding, and then how often the most-heard house clip has been heard.
fn demerits(chosen: [Item], room: Int) -> (Int, Int) {
  most = chosen.filter(item => item.rank is none).map(item => item.heard).max() else 0
  (room - chosen.sum(item => Int(item.frames)), most)
}

// The positions of the ordered items, in the order in which they get their turn.
fn turns(items: [Item]) -> List<Int> {
  positions = List.filled_by(items.size, i => i).filter(i => items[i].rank is not none)
  positions.sorted_by(i => (items[i].rank else 0, items[i].heard, i))
}

fn group_names(bits: Int) -> Names {
  var groups: Names = []
  for bit in 0..60 {
    if (bits >> bit) % 2 == 1 { groups.push("group-{bit}") }
  }

  groups
}

// Returns the positions of the items that the planner chooses.
fn plan_items(items: [Item], room: Length, follows: Int = 0) -> List<Int> {
  offers = List.filled_by(items.size, i => {
    groups = group_names(items[i].groups)
    Choice {
      clip: clip("{i}", items[i].frames, groups),
      heard: items[i].heard,
      rank: items[i].rank,
    }
  })

  played: List<Clip> = if follows == 0 { [] } else { [clip("last", 1, group_names(follows))] }
  planned = plan_offers(slot_after(played, room), offers)
  planned.clips.filter_map(each => each.label.name.to_int())
}

fn check_every_choice(items: [Item], room: Length, follows: Int = 0) {
  var fair = all_choices(items, room, follows)
  for i in turns(items) {
    if fair.any(choice => (choice >> i) % 2 == 1) { fair.retain(choice => (choice >> i) % 2 == 1) }
  }

  planned = plan_items(items, room, follows).sum(i => 1 << i)
  expect fair.has(planned)
  expect demerits(members(planned, items), room)
    == fair.map(choice => demerits(members(choice, items), room)).min()
}

fn draw_rank(edit rng: random.Rng, percent: Int) -> Rank? {
  if rng.below(100) < percent { Rank(1 + rng.below(3)) } else { none }
}

// `percent` is the chance of being in each of four groups.
fn draw_items(edit rng: random.Rng, count: Size, percent: Int) -> List<Item> {
  ordered_percent = 20 + rng.below(81)
  List.filled_by(count, _ => Item {
    frames: 1 + rng.below(6),
    groups: [1, 2, 4, 8].filter(_ => rng.below(100) < percent).sum(),
    heard: rng.below(4),
    rank: draw_rank(edit rng, ordered_percent),
  })
}

test "with up to six clips in any groups, the right ones are taken and the rest is the best" (
  seed: u64,
) {
  var rng = random.new(seed)
  for _ in 0..20 {
    items = draw_items(edit rng, count: 3 + rng.below(4), percent: 20 + rng.below(30))
    check_every_choice(items, room: 1 + rng.below(24))
  }
}

test "with no rivals, the right clips are taken and the rest is the best" (seed: u64) {
  var rng = random.new(seed)
  items = draw_items(edit rng, count: rng.below(12), percent: 0)
  check_every_choice(items, room: 1 + rng.below(24))
}

// The first groups are the likeliest, so that there's often too little to go between their clips.
fn draw_one_group(edit rng: random.Rng, group_count: Int) -> Int {
  if rng.below(10) == 0 { 0 } else { 1 << rng.below(1 + rng.below(1 + rng.below(group_count))) }
}

// No thirteen of these fit.
fn draw_frames(edit rng: random.Rng, room: Length) -> Length {
  shortest = room / 13 + 1
  shortest + rng.below(shortest << rng.below(3))
}

test "with a dozen clips in one group each, the right ones are taken and the rest is the best" (
  seed: u64,
) {
  var rng = random.new(seed)
  room: Length = 1 + rng.below(9_000)
  check_every_choice(draw_dozen(edit rng, room), room)
}

fn draw_dozen(edit rng: random.Rng, room: Length) -> List<Item> {
  ordered_percent = 10 + rng.below(60)
  List.filled_by(7 + rng.below(6), _ => Item {
    frames: draw_frames(edit rng, room),
    groups: draw_one_group(edit rng, 5),
    heard: rng.below(13),
    rank: draw_rank(edit rng, ordered_percent),
  })
}

// The search is limited here, so this is a fixed sample and not a promise.
test "300 catalogs of twelve spots in overlapping groups are planned as well as they can be" {
  var rng = random.new(1)
  for _ in 0..300 {
    items = draw_items(edit rng, count: 12, percent: 25)
    check_every_choice(items, room: 4 + rng.below(7))
  }
}

// ## Added frames

// The last clip is in any of the first five groups, and so often in several.
fn draw_follows(edit rng: random.Rng) -> Int { 1 + rng.below(1 << (1 + rng.below(5))) % 31 }

// Checks the items as they are, and then with no orders.
fn check_added_frames(items: [Item], room: Length, follows: Int) {
  check_every_choice(items, room, follows)
  check_every_choice(items.map(item => Item { ..item, rank: none }), room, follows)
}

test "in added frames, up to six clips in any groups are planned as well as they can be" (
  seed: u64,
) {
  var rng = random.new(seed)
  for _ in 0..20 {
    items = draw_items(edit rng, count: 1 + rng.below(6), percent: 10 + rng.below(40))
    check_added_frames(items, room: 1 + rng.below(24), follows: draw_follows(edit rng))
  }
}

test "in added frames, so are a dozen clips that are only rivals of the last one" (seed: u64) {
  var rng = random.new(seed)
  var items = draw_items(edit rng, count: rng.below(12), percent: 0)
  for i, edit item in items { item.groups = 1 << i }
  follows = rng.below(1 << 12) | rng.below(1 << 12)
  check_added_frames(items, room: 1 + rng.below(16), follows)
}

test "in added frames, so are a dozen clips in one group each" (seed: u64) {
  var rng = random.new(seed)
  room: Length = 1 + rng.below(9_000)
  check_added_frames(draw_dozen(edit rng, room), room, follows: draw_follows(edit rng))
}

// ## Up to 300 clips, in one group or none

// The most frames in a lineup that has all the required items and any of the others, or none if
// there's no such lineup. A group's n clips need 2n - 1 places in a lineup, or 2n if the last clip
// is in that group, and some clip has to be outside all such groups.
fn most_filled(required: [Item], others: [Item], room: Int, follows: Int = 0) -> Int? {
  if required.sum(item => Int(item.frames)) > room { return none }

  // Each has a choice's clips, the most places that one earlier group needs, the clips from this
  // group, and its frames. The last clip's groups come last.
  var found = Set.of([(0, 0, 0, 0)])
  groups = Set.of((required + others).map(item => item.groups)).keys()
  for group in groups.sorted_by(each => (each & follows) != 0) {
    is_barred = (group & follows) != 0
    for at, item in required + others {
      if item.groups != group { continue }
      earlier = found.keys()
      if at < required.size { found.clear() }
      for (count, most, here, frames) in earlier {
        if frames + item.frames <= room and (count > 0 or not is_barred) {
          found.add((count + 1, most, if group == 0 { 0 } else { here + 1 }, frames + item.frames))
        }
      }
    }

    found = Set.of(found.map(((count, most, here, frames)) => {
      (count, max(most, if is_barred { 2 * here } else { 2 * here - 1 }), 0, frames)
    }))
  }

  found.keys().filter(((count, most, _, _)) => most <= count).map(each => each.3).max()
}

// The positions of the ordered items that a break should have.
fn to_be_taken(items: [Item], room: Int, follows: Int) -> List<Int> {
  positions = List.filled_by(items.size, i => i)
  var taken = List<Int>()
  for next in turns(items) {
    wanted = taken + [next]
    others = positions.filter(i => not wanted.has(i)).map(i => items[i])
    if most_filled(wanted.map(i => items[i]), others, room, follows) is not none { taken = wanted }
  }

  taken
}

// The clips have few lengths between them, and each group two, which keeps the model quick.
test "with up to 300 clips, the right ones are taken and the rest is the best" (seed: u64) {
  var rng = random.new(seed)
  room: Length = if rng.below(4) == 0 { 9_000 } else { 1 + rng.below(9_000) }
  palette = List.filled_by(3, _ => draw_frames(edit rng, room))
  group_count = 1 + rng.below(2 << rng.below(5))
  counts = 1 << rng.below(10)
  ordered_percent = 1 + rng.below(1 << rng.below(7))
  items = List.filled_by(if rng.below(4) == 0 { 300 } else { rng.below(300) }, _ => {
    groups = draw_one_group(edit rng, group_count)
    frames = palette[(groups + rng.below(2)) % 3]
    Item { frames, groups, heard: rng.below(counts), rank: draw_rank(edit rng, ordered_percent) }
  })

  check_by_counting(items, room, follows: 0)
  check_by_counting(items, room, follows: draw_follows(edit rng))
}

fn check_by_counting(items: [Item], room: Length, follows: Int) {
  taken = to_be_taken(items, room, follows)
  planned = plan_items(items, room, follows)
  expect planned.filter(i => items[i].rank is not none).sorted() == taken.sorted()

  required = taken.map(i => items[i])
  house = items.filter(item => item.rank is none)
  (padding, most) = demerits(planned.map(i => items[i]), room)
  expect most_filled(required, house, room, follows) == room - padding
  if most > 0 {
    expect most_filled(required, house.filter(item => item.heard < most), room, follows)
      != room - padding
  }
}

test "with clips in one group each, the right ones are taken however many fit" (seed: u64) {
  var rng = random.new(seed)
  room: Length = 13 + rng.below(30)
  items = List.filled_by(13 + rng.below(12), _ => Item {
    frames: 1 + rng.below(3),
    groups: draw_one_group(edit rng, 4),
    heard: rng.below(3),
    rank: draw_rank(edit rng, percent: 70),
  })

  for follows in [0, draw_follows(edit rng)] {
    expect plan_items(items, room, follows).filter(i => items[i].rank is not none).sorted()
      == to_be_taken(items, room, follows).sorted()
  }
}

// Beyond the exact limits, a break that has room for the first ordered clip still always has it.
test "in any catalog, the first ordered clip is taken" (seed: u64) {
  var rng = random.new(seed)
  items = draw_items(edit rng, count: rng.below(2 << rng.below(9)), percent: rng.below(80))
  first = turns(items).first() else return
  expect plan_items(items, room: 6 + rng.below(2 << rng.below(11))).has(first)
}

// The planner panics if it takes clips that it can't line up.
test "in any catalog, added frames take the first ordered clip if that may come first" (seed: u64) {
  var rng = random.new(seed)
  items = draw_items(edit rng, count: rng.below(2 << rng.below(7)), percent: rng.below(60))
  follows = draw_follows(edit rng)
  planned = plan_items(items, room: 6 + rng.below(2 << rng.below(8)), follows)
  first = turns(items).first() else return
  expect planned.has(first) or (items[first].groups & follows) != 0
}

test "with hundreds of clips in one group and a few outside it, no lineup with those taken is fuller" (
  seed: u64,
) {
  var rng = random.new(seed)
  room: Length = 1 + rng.below(9_000)
  palette = List.filled_by(4, _ => draw_frames(edit rng, room))
  others = rng.below(6)
  items = List.filled_by(others + rng.below(301), i => Item {
    frames: if i < others { 1 + rng.below(1 + room / 4) } else { palette[rng.below(4)] },
    groups: if i < others { 0 } else { 1 | (2 << rng.below(7)) },
    heard: rng.below(3),
    rank: draw_rank(edit rng, percent: 2),
  })

  // The smaller groups are inside the large one, so they change nothing.
  plain = items.map(item => Item { ..item, groups: item.groups % 2 })
  for follows in [0, 1 | 2] {
    planned = plan_items(items, room, follows).map(i => plain[i])
    taken = planned.filter(item => item.rank is not none)
    expect most_filled(taken, plain.filter(item => item.rank is none), room, follows)
      == planned.sum(item => Int(item.frames))
  }
}
