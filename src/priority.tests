// Compares plans with a model that lists every choice of clips that can be put in order.
import random
import ./sketches {
  draw_frames, draw_groups, draw_one_group, draw_rank, group, plan_sketches, Groups, Sketch,
}

// A choice has a bit for each of its spots.
fn members(choice: Int, spots: [Sketch]) -> List<Sketch> {
  List.filled_by(spots.size, i => i).filter(i => (choice >> i) % 2 == 1).map(i => spots[i])
}

fn all_choices(spots: [Sketch], room: Int, follows: Groups) -> List<Int> {
  // Each has a choice, its frames and the groups of its last clip.
  var lineups = Set.of([(0, 0, follows)]), done = 0
  while done < lineups.size {
    (choice, frames, last_groups) = copy lineups.key_at(done)
    for i, spot in spots {
      if (choice >> i) % 2 == 0
          and frames + spot.frames <= room
          and (last_groups & spot.groups) == 0 {
        lineups.add((choice | (1 << i), frames + spot.frames, spot.groups))
      }
    }

    done += 1
  }

  Set.of(lineups.map(lineup => lineup.0)).keys()
}

// Less is better: first the padding, and then how often the most-heard house clip has been heard.
fn demerits(chosen: [Sketch], room: Int) -> (Int, Int) {
  most = chosen.filter(spot => spot.rank is none).map(spot => spot.heard).max() else 0
  (room - chosen.sum(spot => Int(spot.frames)), most)
}

// The positions of the ordered spots, in the order in which they get their turn.
fn turns(spots: [Sketch]) -> List<Int> {
  positions = List.filled_by(spots.size, i => i).filter(i => spots[i].rank is not none)
  positions.sorted_by(i => (spots[i].rank else 0, spots[i].heard, i))
}

fn check_every_choice(spots: [Sketch], room: Length, follows: Groups = 0) {
  var fair = all_choices(spots, room, follows)
  for i in turns(spots) {
    if fair.any(choice => (choice >> i) % 2 == 1) { fair.retain(choice => (choice >> i) % 2 == 1) }
  }

  planned = plan_sketches(spots, room, follows).sum(i => 1 << i)
  expect fair.has(planned)
  expect demerits(members(planned, spots), room)
    == fair.map(choice => demerits(members(choice, spots), room)).min()
}

// `percent` is the chance of being in each of four groups.
fn draw_short_spots(edit rng: random.Rng, count: Size, percent: Int) -> List<Sketch> {
  ordered_percent = 20 + rng.below(81)
  List.filled_by(count, _ => Sketch {
    frames: 1 + rng.below(6),
    groups: draw_groups(edit rng, 4, percent),
    heard: rng.below(4),
    rank: draw_rank(edit rng, ordered_percent),
  })
}

test "with up to six clips in any groups, the right ones are taken and the rest is the best" (
  seed: u64,
) {
  var rng = random.new(seed)
  for _ in 0..20 {
    spots = draw_short_spots(edit rng, count: 3 + rng.below(4), percent: 20 + rng.below(30))
    check_every_choice(spots, room: 1 + rng.below(24))
  }
}

test "with no rivals, the right clips are taken and the rest is the best" (seed: u64) {
  var rng = random.new(seed)
  spots = draw_short_spots(edit rng, count: rng.below(12), percent: 0)
  check_every_choice(spots, room: 1 + rng.below(24))
}

test "with a dozen clips in one group each, the right ones are taken and the rest is the best" (
  seed: u64,
) {
  var rng = random.new(seed)
  room: Length = 1 + rng.below(9_000)
  check_every_choice(draw_dozen(edit rng, room), room)
}

fn draw_dozen(edit rng: random.Rng, room: Length) -> List<Sketch> {
  ordered_percent = 10 + rng.below(60)
  List.filled_by(7 + rng.below(6), _ => Sketch {
    frames: draw_frames(edit rng, room),
    groups: draw_one_group(edit rng, 5, loner_odds: 10),
    heard: rng.below(13),
    rank: draw_rank(edit rng, ordered_percent),
  })
}

// The search is limited here, so this is a fixed sample and not a promise.
test "300 catalogs of twelve spots in overlapping groups are planned as well as they can be" {
  var rng = random.new(1)
  for _ in 0..300 {
    spots = draw_short_spots(edit rng, count: 12, percent: 25)
    check_every_choice(spots, room: 4 + rng.below(7))
  }
}

// ## Added frames

// The last clip is in any of the first five groups, and so often in several.
fn draw_follows(edit rng: random.Rng) -> Groups { u64(1 + rng.below(1 << (1 + rng.below(5))) % 31) }

// Checks the spots as they are, and then with no orders.
fn check_added_frames(spots: [Sketch], room: Length, follows: Groups) {
  check_every_choice(spots, room, follows)
  check_every_choice(spots.map(spot => Sketch { ..spot, rank: none }), room, follows)
}

test "in added frames, up to six clips in any groups are planned as well as they can be" (
  seed: u64,
) {
  var rng = random.new(seed)
  for _ in 0..20 {
    spots = draw_short_spots(edit rng, count: 1 + rng.below(6), percent: 10 + rng.below(40))
    check_added_frames(spots, room: 1 + rng.below(24), follows: draw_follows(edit rng))
  }
}

test "in added frames, so are a dozen clips that are only rivals of the last one" (seed: u64) {
  var rng = random.new(seed)
  var spots = draw_short_spots(edit rng, count: rng.below(12), percent: 0)
  for i, edit spot in spots { spot.groups = group(i) }
  follows = u64(rng.below(1 << 12) | rng.below(1 << 12))
  check_added_frames(spots, room: 1 + rng.below(16), follows)
}

test "in added frames, so are a dozen clips in one group each" (seed: u64) {
  var rng = random.new(seed)
  room: Length = 1 + rng.below(9_000)
  check_added_frames(draw_dozen(edit rng, room), room, follows: draw_follows(edit rng))
}

// ## Up to 300 clips, in one group or none

// The most frames in a lineup that has all the required spots and any of the others, or none if
// there's no such lineup. A group's n clips need 2n - 1 places in a lineup, or 2n if the last clip
// is in that group, and some clip has to be outside all such groups.
fn most_filled(required: [Sketch], others: [Sketch], room: Int, follows: Groups = 0) -> Int? {
  if required.sum(spot => Int(spot.frames)) > room { return none }

  // Each has a choice's clips, the most places that one earlier group needs, the clips from this
  // group, and its frames. The last clip's groups come last.
  var found = Set.of([(0, 0, 0, 0)])
  groups = Set.of((required + others).map(spot => spot.groups)).keys()
  for bit in groups.sorted_by(each => (each & follows) != 0) {
    is_rival_of_last = (bit & follows) != 0
    for at, spot in required + others {
      if spot.groups != bit { continue }
      earlier = found.keys()
      if at < required.size { found.clear() }
      for (count, most, here, frames) in earlier {
        if frames + spot.frames <= room and (count > 0 or not is_rival_of_last) {
          found.add((count + 1, most, if bit == 0 { 0 } else { here + 1 }, frames + spot.frames))
        }
      }
    }

    found = Set.of(found.map(((count, most, here, frames)) => {
      (count, max(most, if is_rival_of_last { 2 * here } else { 2 * here - 1 }), 0, frames)
    }))
  }

  found.keys().filter(((count, most, _, _)) => most <= count).map(each => each.3).max()
}

// The positions of the ordered spots that a break should have.
fn to_be_taken(spots: [Sketch], room: Int, follows: Groups) -> List<Int> {
  positions = List.filled_by(spots.size, i => i)
  var taken = List<Int>()
  for next in turns(spots) {
    wanted = taken + [next]
    others = positions.filter(i => not wanted.has(i)).map(i => spots[i])
    if most_filled(wanted.map(i => spots[i]), others, room, follows) is not none { taken = wanted }
  }

  taken
}

// The clips have few lengths between them, and each group two, which keeps the model quick.
test "with up to 300 clips, the right ones are taken and the rest is the best" (seed: u64) {
  var rng = random.new(seed)
  room: Length = if rng.below(4) == 0 { 9_000 } else { 1 + rng.below(9_000) }
  palette = List.filled_by(3, _ => draw_frames(edit rng, room))
  group_count = 1 + rng.below(2 << rng.below(5))
  counts = 1 << rng.below(10)
  ordered_percent = 1 + rng.below(1 << rng.below(7))
  spots = List.filled_by(if rng.below(4) == 0 { 300 } else { rng.below(300) }, _ => {
    groups = draw_one_group(edit rng, group_count, loner_odds: 10)
    frames = palette[(Int(groups) + rng.below(2)) % 3]
    Sketch { frames, groups, heard: rng.below(counts), rank: draw_rank(edit rng, ordered_percent) }
  })

  check_by_counting(spots, room, follows: 0)
  check_by_counting(spots, room, follows: draw_follows(edit rng))
}

fn check_by_counting(spots: [Sketch], room: Length, follows: Groups) {
  taken = to_be_taken(spots, room, follows)
  planned = plan_sketches(spots, room, follows)
  expect planned.filter(i => spots[i].rank is not none).sorted() == taken.sorted()

  required = taken.map(i => spots[i])
  house = spots.filter(spot => spot.rank is none)
  (padding, most) = demerits(planned.map(i => spots[i]), room)
  expect most_filled(required, house, room, follows) == room - padding
  if most > 0 {
    expect most_filled(required, house.filter(spot => spot.heard < most), room, follows)
      != room - padding
  }
}

test "with clips in one group each, the right ones are taken however many fit" (seed: u64) {
  var rng = random.new(seed)
  room: Length = 13 + rng.below(30)
  spots = List.filled_by(13 + rng.below(12), _ => Sketch {
    frames: 1 + rng.below(3),
    groups: draw_one_group(edit rng, 4, loner_odds: 10),
    heard: rng.below(3),
    rank: draw_rank(edit rng, percent: 70),
  })

  for follows in [0, draw_follows(edit rng)] {
    expect plan_sketches(spots, room, follows).filter(i => spots[i].rank is not none).sorted()
      == to_be_taken(spots, room, follows).sorted()
  }
}

// Beyond the exact limits, a break that has room for the first ordered clip still always has it.
test "in any catalog, the first ordered clip is taken" (seed: u64) {
  var rng = random.new(seed)
  spots = draw_short_spots(edit rng, count: rng.below(2 << rng.below(9)), percent: rng.below(80))
  first = turns(spots).first() else return
  expect plan_sketches(spots, room: 6 + rng.below(2 << rng.below(11))).has(first)
}

// The planner panics if it takes clips that it can't line up.
test "in any catalog, added frames take the first ordered clip if that may come first" (seed: u64) {
  var rng = random.new(seed)
  spots = draw_short_spots(edit rng, count: rng.below(2 << rng.below(7)), percent: rng.below(60))
  follows = draw_follows(edit rng)
  planned = plan_sketches(spots, room: 6 + rng.below(2 << rng.below(8)), follows)
  first = turns(spots).first() else return
  expect planned.has(first) or (spots[first].groups & follows) != 0
}

test "with hundreds of clips in one group and a few outside it, no lineup with those taken is fuller" (
  seed: u64,
) {
  var rng = random.new(seed)
  room: Length = 1 + rng.below(9_000)
  palette = List.filled_by(4, _ => draw_frames(edit rng, room))
  others = rng.below(6)
  spots = List.filled_by(others + rng.below(301), i => Sketch {
    frames: if i < others { 1 + rng.below(1 + room / 4) } else { palette[rng.below(4)] },
    groups: if i < others { 0 } else { group(0) | group(1 + rng.below(7)) },
    heard: rng.below(3),
    rank: draw_rank(edit rng, percent: 2),
  })

  // The smaller groups are inside the large one, so they change nothing.
  plain = spots.map(spot => Sketch { ..spot, groups: spot.groups & group(0) })
  for follows in [0, group(0) | group(1)] {
    planned = plan_sketches(spots, room, follows).map(i => plain[i])
    taken = planned.filter(spot => spot.rank is not none)
    expect most_filled(taken, plain.filter(spot => spot.rank is none), room, follows)
      == planned.sum(spot => Int(spot.frames))
  }
}
