// Tests of ordered clips. added_frames.tests has them in added frames.
import random
import ./lineup_models { check_by_counting, check_crowd, check_every_choice, check_taken, turns }
import ./samples { clip, names, plan_offers, slot, unheard }
import ./sketches {
  draw_crowd, draw_dozen, draw_hundreds, draw_room, draw_short_spots, draw_tiny_spots,
  plan_sketches,
}
import ./units { Names }

test "an ordered clip comes first, even if that costs padding" {
  offers = [unheard(clip("filler", 10)), unheard(clip("promo", 3)), unheard(clip("tea", 6), 9)]
  expect names(plan_offers(slot(10), offers)) is "tea promo" | "promo tea"
}

test "an ordered clip can go between two that outrank it, and a house clip only if none can" {
  cars = List.filled_by(2, i => unheard(clip("car{i}", 4, groups: ["cars"]), 1))
  sting = unheard(clip("sting", 1))
  expect names(plan_offers(slot(10), cars + [sting, unheard(clip("tea", 2), 2)])).contains(" tea ")
  expect names(plan_offers(slot(10), cars + [sting, unheard(clip("tea", 3), 2)]))
    .contains(" sting ")
}

test "a break can have every clip that the store holds, with an order for each" {
  overlaps = each(true, false)
  offers = List.filled_by(1_000, i => {
    groups: Names = if overlaps { ["half-{i / 500}", "brand-{i / 10}"] } else { ["half-{i / 500}"] }
    unheard(clip("clip-{i}", 2, groups), 1)
  })

  expect plan_offers(slot(2_000), offers).filled == 2_000
}

// ## Against a model that lists every choice

test "with up to six clips in any groups, the right ones are taken and the rest is the best" (
  seed: u64,
) {
  var rng = random.new(seed)
  for _ in 0..20 {
    spots = draw_short_spots(edit rng, count: 3 + rng.below(4), percent: 20 + rng.below(30))
    check_every_choice(spots, room: 1 + rng.below(24))
  }
}

test "with no rivals, the right clips are taken and the rest is the best" (seed: u64) {
  var rng = random.new(seed)
  spots = draw_short_spots(edit rng, count: rng.below(12), percent: 0)
  check_every_choice(spots, room: 1 + rng.below(24))
}

test "with a dozen clips in one group each, the right ones are taken and the rest is the best" (
  seed: u64,
) {
  var rng = random.new(seed)
  room: Length = 1 + rng.below(9_000)
  check_every_choice(draw_dozen(edit rng, room), room)
}

// The search is limited here, so this is a fixed sample and not a promise.
test "300 catalogs of twelve spots in overlapping groups are planned as well as they can be" {
  var rng = random.new(1)
  for _ in 0..300 {
    spots = draw_short_spots(edit rng, count: 12, percent: 25)
    check_every_choice(spots, room: 4 + rng.below(7))
  }
}

// ## Larger catalogs

test "with up to 300 clips, the right ones are taken and the rest is the best" (seed: u64) {
  var rng = random.new(seed)
  room = draw_room(edit rng)
  check_by_counting(draw_hundreds(edit rng, room), room)
}

test "with clips in one group each, the right ones are taken however many fit" (seed: u64) {
  var rng = random.new(seed)
  check_taken(draw_tiny_spots(edit rng), room: 13 + rng.below(30))
}

test "with hundreds of clips in one group and a few outside it, no lineup with those taken is fuller" (
  seed: u64,
) {
  var rng = random.new(seed)
  room: Length = 1 + rng.below(9_000)
  check_crowd(draw_crowd(edit rng, room), room)
}

// Beyond the exact limits, a break that has room for the first ordered clip still always has it.
test "in any catalog, the first ordered clip is taken" (seed: u64) {
  var rng = random.new(seed)
  spots = draw_short_spots(edit rng, count: rng.below(2 << rng.below(9)), percent: rng.below(80))
  first = turns(spots).first() else return
  expect plan_sketches(spots, room: 6 + rng.below(2 << rng.below(11))).has(first)
}
