// Tests of the planner on frames that were added to a break.
import random
import ./lineup_models { check_by_counting, check_crowd, check_every_choice, check_taken, turns }
import ./samples { clip, names, plan_offers, plan_unheard, slot_after, unheard }
import ./sketches {
  draw_crowd, draw_dozen, draw_hundreds, draw_room, draw_short_spots, draw_tiny_spots, group,
  plan_sketches, Groups, Sketch,
}
import ./units { Length, Name, Names }

test "added frames leave out the clips that have played, even if they've been replaced" {
  added = slot_after([clip("tea", 5), clip("jam", 1)], 4)
  expect names(plan_unheard(added, [clip("tea", 4), clip("jam", 1), clip("van", 2)])) == "van"
}

test "a rival of the last clip needs another before it, though that clip has been removed" {
  added = slot_after([clip("cab", 1, groups: ["cars"])], 4)
  van = clip("van", 3, groups: ["cars"])
  expect names(plan_unheard(added, [van])) == ""
  expect names(plan_unheard(added, [van, clip("tea", 2)])) == "tea"
  expect names(plan_unheard(added, [van, clip("tea", 2), clip("yam", 1)])) == "yam van"
}

test "with no other rivals, the one clip that may come first is found in a large catalog" {
  groups = Names(List.filled_by(32, i => Name("group-{i}")))
  rivals = groups.map(group => clip(group, 3_000, groups: [group]))
  long = List.filled_by(967, i => clip("long-{i}", 95_000))
  added = slot_after([clip("last", 1, groups)], 96_000)
  expect plan_unheard(added, rivals + long + [clip("opener", 48_000)]).filled == 96_000
}

test "a crowd that can't come first doesn't hide the few clips that can, however many fit" {
  cars = List.filled_by(990, i => clip("car-{i}", 100, groups: ["cars"]))
  others = List.filled_by(4, i => clip("other-{i}", 100))
  expect plan_unheard(slot_after(cars[..1], 99_999), cars + others).filled == 800
}

// ## Ordered clips

test "an ordered rival of the last clip is taken if another clip can go before it" {
  played = [clip("cab", 1, groups: ["cars"])]
  offers = [
    unheard(clip("van", 3, groups: ["cars"]), 1),
    unheard(clip("tea", 2)),
    unheard(clip("yam", 4)),
  ]
  expect names(plan_offers(slot_after(played, 6), offers)) == "tea van"
  expect names(plan_offers(slot_after(played, 4), offers)) == "yam"
}

test "ordered clips are kept apart if just one of their group is a rival of the last clip" {
  played = [clip("siren", 1, groups: ["loud"])]
  cars = [clip("cab", 1, groups: ["cars"]), clip("van", 1, groups: ["cars", "loud"])]
  offers = [unheard(cars[0], 2), unheard(cars[1], 1), unheard(clip("tea", 2))]
  expect names(plan_offers(slot_after(played, 2), offers)) == "cab"
  expect names(plan_offers(slot_after(played, 4), offers)) == "cab tea van"
}

test "the groups of clips that have played don't keep the last of 900 ordered clips out" {
  played = [clip("tea", 1, groups: ["drinks"]), clip("cab", 1, groups: ["cars"])]
  offers = [unheard(clip("tea-van", 1, groups: ["cars", "drinks"]), 1), unheard(clip("sting", 1))]
    + List.filled_by(899, i => unheard(clip("clip-{i}", 2), 2))
  planned = plan_offers(slot_after(played, 1_799), offers, others: played)
  expect planned.clips.size == 900 and not names(planned).contains("sting")
}

// ## Against the models

// The last clip is in any of the first five groups, and so often in several.
fn draw_follows(edit rng: random.Rng) -> Groups { u64(1 + rng.below(1 << (1 + rng.below(5))) % 31) }

// Checks the spots as they are, and then with no orders.
fn check_added_frames(spots: [Sketch], room: Length, follows: Groups) {
  check_every_choice(spots, room, follows)
  check_every_choice(spots.map(spot => Sketch { ..spot, rank: none }), room, follows)
}

test "in added frames, up to six clips in any groups are planned as well as they can be" (
  seed: u64,
) {
  var rng = random.new(seed)
  for _ in 0..20 {
    spots = draw_short_spots(edit rng, count: 1 + rng.below(6), percent: 10 + rng.below(40))
    check_added_frames(spots, room: 1 + rng.below(24), follows: draw_follows(edit rng))
  }
}

test "in added frames, so are a dozen clips that are only rivals of the last one" (seed: u64) {
  var rng = random.new(seed)
  var spots = draw_short_spots(edit rng, count: rng.below(12), percent: 0)
  for i, edit spot in spots { spot.groups = group(i) }
  follows = u64(rng.below(1 << 12) | rng.below(1 << 12))
  check_added_frames(spots, room: 1 + rng.below(16), follows)
}

test "in added frames, so are a dozen clips in one group each" (seed: u64) {
  var rng = random.new(seed)
  room: Length = 1 + rng.below(9_000)
  check_added_frames(draw_dozen(edit rng, room), room, follows: draw_follows(edit rng))
}

test "in added frames, so are up to 300 clips in one group each" (seed: u64) {
  var rng = random.new(seed)
  room = draw_room(edit rng)
  check_by_counting(draw_hundreds(edit rng, room), room, follows: draw_follows(edit rng))
}

test "in added frames, the right clips in one group each are taken however many fit" (seed: u64) {
  var rng = random.new(seed)
  check_taken(draw_tiny_spots(edit rng), room: 13 + rng.below(30), follows: draw_follows(edit rng))
}

test "after a clip from a crowd of rivals, no lineup with those taken is fuller" (seed: u64) {
  var rng = random.new(seed)
  room: Length = 1 + rng.below(9_000)
  check_crowd(draw_crowd(edit rng, room), room, follows: group(0) | group(1))
}

// The planner panics if it takes clips that it can't line up.
test "in any catalog, added frames take the first ordered clip if that may come first" (seed: u64) {
  var rng = random.new(seed)
  spots = draw_short_spots(edit rng, count: rng.below(2 << rng.below(7)), percent: rng.below(60))
  follows = draw_follows(edit rng)
  planned = plan_sketches(spots, room: 6 + rng.below(2 << rng.below(8)), follows)
  first = turns(spots).first() else return
  expect planned.has(first) or (spots[first].groups & follows) != 0
}
