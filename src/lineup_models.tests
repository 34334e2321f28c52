// Slow models of the best lineup, with orders and for added frames, and checks of the planner
// against them. They share no code with it. In added frames, `follows` has the last clip's groups.
import ./sketches { group, plan_sketches, Groups, Sketch }
import ./units { Length }

// ## Listing every choice that can be put in order

// A choice has a bit for each of its spots.
fn members(choice: Int, spots: [Sketch]) -> List<Sketch> {
  List.filled_by(spots.size, i => i).filter(i => (choice >> i) % 2 == 1).map(i => spots[i])
}

fn all_choices(spots: [Sketch], room: Int, follows: Groups) -> List<Int> {
  // Each has a choice, its frames and the groups of its last clip.
  var lineups = Set.of([(0, 0, follows)]), done = 0
  while done < lineups.size {
    (choice, frames, last_groups) = copy lineups.key_at(done)
    for i, spot in spots {
      if (choice >> i) % 2 == 0
          and frames + spot.frames <= room
          and (last_groups & spot.groups) == 0 {
        lineups.add((choice | (1 << i), frames + spot.frames, spot.groups))
      }
    }

    done += 1
  }

  Set.of(lineups.map(lineup => lineup.0)).keys()
}

// Less is better: first the padding, and then how often the most-heard house clip has been heard.
fn demerits(chosen: [Sketch], room: Int) -> (Int, Int) {
  most = chosen.filter(spot => spot.rank is none).map(spot => spot.heard).max() else 0
  (room - chosen.sum(spot => Int(spot.frames)), most)
}

// The positions of the ordered spots, in the order in which they get their turn.
pub fn turns(spots: [Sketch]) -> List<Int> {
  positions = List.filled_by(spots.size, i => i).filter(i => spots[i].rank is not none)
  positions.sorted_by(i => (spots[i].rank else 0, spots[i].heard, i))
}

pub fn check_every_choice(spots: [Sketch], room: Length, follows: Groups = 0) {
  var fair = all_choices(spots, room, follows)
  for i in turns(spots) {
    if fair.any(choice => (choice >> i) % 2 == 1) { fair.retain(choice => (choice >> i) % 2 == 1) }
  }

  planned = plan_sketches(spots, room, follows).sum(i => 1 << i)
  expect fair.has(planned)
  expect demerits(members(planned, spots), room)
    == fair.map(choice => demerits(members(choice, spots), room)).min()
}

// ## Counting each group's clips, if none is in two

// The most frames in a lineup that has all the required spots and any of the others, or none if
// there's no such lineup. A group's n clips need 2n - 1 places in a lineup, or 2n if the last clip
// is in that group, and some clip has to be outside all such groups.
fn most_filled(required: [Sketch], others: [Sketch], room: Int, follows: Groups) -> Int? {
  if required.sum(spot => Int(spot.frames)) > room { return none }

  // Each has a choice's clips, the most places that one earlier group needs, the clips from this
  // group, and its frames. The last clip's groups come last.
  var found = Set.of([(0, 0, 0, 0)])
  groups = Set.of((required + others).map(spot => spot.groups)).keys()
  for bit in groups.sorted_by(each => (each & follows) != 0) {
    is_rival_of_last = (bit & follows) != 0
    for at, spot in required + others {
      if spot.groups != bit { continue }
      earlier = found.keys()
      if at < required.size { found.clear() }
      for (count, most, here, frames) in earlier {
        if frames + spot.frames <= room and (count > 0 or not is_rival_of_last) {
          found.add((count + 1, most, if bit == 0 { 0 } else { here + 1 }, frames + spot.frames))
        }
      }
    }

    found = Set.of(found.map(((count, most, here, frames)) => {
      (count, max(most, if is_rival_of_last { 2 * here } else { 2 * here - 1 }), 0, frames)
    }))
  }

  found.keys().filter(((count, most, _, _)) => most <= count).map(each => each.3).max()
}

// The positions of the ordered spots that a break should have.
fn to_be_taken(spots: [Sketch], room: Int, follows: Groups) -> List<Int> {
  positions = List.filled_by(spots.size, i => i)
  var taken = List<Int>()
  for next in turns(spots) {
    wanted = taken + [next]
    others = positions.filter(i => not wanted.has(i)).map(i => spots[i])
    if most_filled(wanted.map(i => spots[i]), others, room, follows) is not none { taken = wanted }
  }

  taken
}

pub fn check_by_counting(spots: [Sketch], room: Length, follows: Groups = 0) {
  taken = to_be_taken(spots, room, follows)
  planned = plan_sketches(spots, room, follows)
  expect planned.filter(i => spots[i].rank is not none).sorted() == taken.sorted()

  required = taken.map(i => spots[i])
  house = spots.filter(spot => spot.rank is none)
  (padding, most) = demerits(planned.map(i => spots[i]), room)
  expect most_filled(required, house, room, follows) == room - padding
  if most > 0 {
    expect most_filled(required, house.filter(spot => spot.heard < most), room, follows)
      != room - padding
  }
}

// Only checks which ordered clips are taken.
pub fn check_taken(spots: [Sketch], room: Length, follows: Groups = 0) {
  expect plan_sketches(spots, room, follows).filter(i => spots[i].rank is not none).sorted()
    == to_be_taken(spots, room, follows).sorted()
}

// Only checks that no lineup with the same ordered clips is fuller. Any other groups have to be
// inside group 0, so that they change nothing.
pub fn check_crowd(spots: [Sketch], room: Length, follows: Groups = 0) {
  plain = spots.map(spot => Sketch { ..spot, groups: spot.groups & group(0) })
  planned = plan_sketches(spots, room, follows).map(i => plain[i])
  taken = planned.filter(spot => spot.rank is not none)
  expect most_filled(taken, plain.filter(spot => spot.rank is none), room, follows)
    == planned.sum(spot => Int(spot.frames))
}
