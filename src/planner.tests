// Tests of house clips. priority.tests has ordered clips, and added_frames.tests has added frames.
import random
import ./clips { Clip }
import ./samples { Choice, clip, names, plan_offers, plan_unheard, slot }
import ./sketches {
  draw_frames, draw_groups, draw_one_group, draw_room, group, plan_sketches, planned_frames, Sketch,
}
import ./state { State }
import ./tally { Booking, HoldId }
import ./units { Length }

test "it finds an exact fit where the first clip would leave a gap" {
  expect names(plan_unheard(slot(5), [clip("a", 4), clip("b", 3), clip("c", 2)])) == "b c"
}

test "earlier clips win a tie" {
  expect names(plan_unheard(slot(4), [clip("c", 2), clip("a", 2), clip("b", 2)])) == "c a"
}

test "a break that nothing fits has no clips" {
  expect plan_unheard(slot(3), []).filled == 0
  expect plan_unheard(slot(3), [clip("long", 4), clip("away", 3, regions: ["fr"])]).filled == 0
}

test "another clip goes between two rivals" {
  offered = [clip("tea", 1), clip("van", 2, groups: ["cars"]), clip("taxi", 2, groups: ["cars"])]
  expect names(plan_unheard(slot(5), offered)) == "van tea taxi"
  expect names(plan_unheard(slot(4), offered)) == "van tea"
}

test "a few other clips are found behind a crowd of rivals" {
  cars = List.filled_by(60, i => clip("car-{i}", 10, groups: ["cars"]))
  others = List.filled_by(4, i => clip("other-{i}", 10))
  expect plan_unheard(slot(90), cars + others).filled == 90
  expect plan_unheard(slot(200), cars + others).filled == 90
}

test "a crowd of rivals doesn't hide a clip that fits exactly" {
  cars = List.filled_by(150, i => clip("car-{i}", 750, groups: ["cars"]))
  expect names(plan_unheard(slot(6_000), cars + [clip("promo", 6_000)])) == "promo"
}

test "a crowd's longer clips are found when there are few others to go between them" {
  ads = List.filled_by(100, i => clip("ad-{i}", if i < 50 { 750 } else { 1_500 }, groups: ["ads"]))
  idents = List.filled_by(3, i => clip("ident-{i}", 250))
  expect plan_unheard(slot(6_000), ads + idents).filled == 6_000
}

test "a break can have every clip that the store holds" {
  offered = List.filled_by(1_000, i => clip("clip-{i}", 2, groups: ["group-{i % 3}"]))
  expect plan_unheard(slot(2_000), offered).filled == 2_000
}

test "it goes on retrying while that spares a repeat, even in the longest break" {
  scale = each(1, 8_333)
  least_heard_first = [
    clip("a", 3 * scale),
    clip("b", 6 * scale, groups: ["cars"]),
    clip("c", 5 * scale),
    clip("d", 6 * scale, groups: ["cars"]),
    clip("e", 6 * scale, groups: ["cars"]),
    clip("f", 2 * scale),
  ]

  offers = List.filled_by(6, i => Choice { clip: least_heard_first[i], heard: i })
  expect names(plan_offers(slot(12 * scale), offers)) is "b c" | "c b"
}

test "with no rivals, the least-heard clips are found in the largest catalog and break" {
  offers = List.filled_by(1_000, i => Choice { clip: clip("{i}", 200), heard: 1_000 - i })
  planned = plan_offers(slot(100_000), offers)
  expect planned.filled == 100_000
  expect planned.clips.all(each => each.label.name.to_int() is some(i) and i >= 500)
}

test "a repeat is spared behind a crowd of rivals, but never by padding" {
  cars = List.filled_by(60, i => clip("car-{i}", 10, groups: ["cars"]))
  others = List.filled_by(4, i => clip("other-{i}", 10))
  unheard = (cars + others).map(each => Choice { clip: each, heard: 0 })
  offers = [Choice { clip: clip("tea", 10), heard: 1 }] + unheard

  spared = plan_offers(slot(60), offers)
  expect spared.filled == 60 and not names(spared).contains("tea")

  // The others can only keep five of the cars' clips apart, so the retry runs out of steps.
  expect plan_offers(slot(110), offers).filled == 110
}

// ## Several large groups

fn spots(kind: Str, count: Size, frames: Length) -> List<Clip> {
  List.filled_by(count, i => clip("{kind}{(i + 1).zero_pad(2)}", frames, groups: ["{kind}s"]))
}

fn spots_of(kind: Str, lengths: [Length]) -> List<Clip> {
  lengths.map(frames => clip("{kind}{frames}", frames, groups: ["{kind}s"]))
}

fn kinds(planned: Lineup) -> Text {
  planned.clips.map(each => "{each.label.groups[0]}").join(" ")
}

test "two groups of twelve spots are fitted to within a frame" {
  banks = spots_of("bank", [726, 740, 757, 779, 785, 787])
  cars = spots_of("car", [1_461, 1_468, 1_520, 1_534, 1_537, 1_540])
  planned = plan_unheard(slot(6_000), banks + cars)
  expect kinds(planned) == "cars banks cars banks cars" and planned.filled == 5_999
  expect names(planned).words().list().sorted()
    == ["bank757", "bank779", "car1461", "car1468", "car1534"]
}

test "three groups of a hundred spots fill a break" {
  offered = spots("bank", 100, 750) + spots("car", 100, 1_500) + spots("drink", 100, 3_100)
  planned = plan_unheard(slot(6_000), offered)
  expect kinds(planned) == "cars banks cars banks cars" and planned.filled == 6_000
}

// ## Against a plain model

data Outcome { frames: Int, most_heard: Int }

// Tries every order of every choice of clips. The most frames win, and then the least repetition.
fn best_outcome(left: [Sketch], room: Int, previous: Sketch?) -> Outcome {
  var best = Outcome { frames: 0, most_heard: 0 }
  for index, next in left {
    if next.is_abroad or next.frames > room { continue }
    if previous is some(last) and (last.groups & next.groups) != 0 { continue }
    rest = best_outcome(left[..index] + left[index + 1..], room - next.frames, next)
    frames = next.frames + rest.frames
    most_heard = max(next.heard, rest.most_heard)
    if frames > best.frames or (frames == best.frames and most_heard < best.most_heard) {
      best = Outcome { frames, most_heard }
    }
  }

  best
}

type Short = Int where 1 <= it <= 6
type Room = Int where 1 <= it <= 24
type ThreeGroups = u64 where it < 8
type UpToSix = List<(Short, ThreeGroups, Bool)> where it.size <= 6

test "with up to six clips, no lineup leaves less padding" (drawn: UpToSix, room: Room) {
  spots = drawn.map(((frames, groups, is_abroad)) => Sketch { frames, groups, is_abroad })
  expect planned_frames(spots, room) == best_outcome(spots, room, none).frames
}

// ## Repeats, from the tallies to the lineup

// Stores the clips and Ann's tallies, and plans her break from what's stored.
fn planned_outcome(spots: [Sketch], room: Room) -> Outcome {
  var stored = State()
  for index, spot in spots {
    expect stored.put_clip(spot.to_clip(index))
    for time in 0..spot.heard {
      booking = Booking { listener: "ann", clip: "{index}", id: HoldId(time) }
      stored.run_jobs([:hold([booking])])
      if time < spot.heard - spot.held { stored.run_jobs([:count(booking)]) }
    }
  }

  all = Catalog(stored.all_clips())
  planned = plan(slot(room), all.offers(stored.used_by("ann")), all)
  times = planned.clips.map(each => stored.tally("ann", each.label.name).used())
  Outcome { frames: planned.filled, most_heard: times.max() else 0 }
}

// `rival_percent` is the chance of being in each of three groups.
fn draw_spots(edit rng: random.Rng, count: Size, rival_percent: Int) -> List<Sketch> {
  List.filled_by(count, _ => {
    frames: Length = 1 + rng.below(6)
    groups = draw_groups(edit rng, 3, rival_percent)
    is_abroad = rng.below(10) == 0
    played = rng.below(6)
    held = rng.below(2)
    Sketch { frames, groups, heard: played + held, held, is_abroad }
  })
}

// Few breaks can go wrong in this way, so each run of these tests draws many.
test "with up to six clips, no lineup is fuller, or as full and less heard" (seed: u64) {
  var rng = random.new(seed)
  for _ in 0..20 {
    spots = draw_spots(edit rng, count: 4 + rng.below(3), rival_percent: 40)
    room: Room = 1 + rng.below(16)
    expect planned_outcome(spots, room) == best_outcome(spots, room, none)
  }
}

test "with no rivals, no lineup is fuller, or as full and less heard" (seed: u64) {
  var rng = random.new(seed)
  spots = draw_spots(edit rng, count: rng.below(13), rival_percent: 0)
  room: Room = 1 + rng.below(10)
  expect planned_outcome(spots, room) == best_outcome(spots, room, none)
}

// The search is limited here, so this is a fixed sample and not a promise.
test "500 catalogs of twelve ordinary spots have no needless padding or repeats" {
  var rng = random.new(1)
  for _ in 0..500 {
    spots = draw_spots(edit rng, count: 12, rival_percent: 25)
    room: Room = 4 + rng.below(7)
    expect planned_outcome(spots, room) == best_outcome(spots, room, none)
  }
}

// ## A crowd of rivals, against a model

// Lengths are in seconds here, which keeps the model quick.
const frames_per_second = 50

// Each choice of these clips that fits, as how many it has and their total length.
fn choices(lengths: [Int], room: Int, most_clips: Int) -> Set<(Int, Int)> {
  var found = Set.of([(0, 0)])
  for length in lengths {
    for (count, total) in found.keys() {
      if count < most_clips and total + length <= room { found.add((count + 1, total + length)) }
    }
  }

  found
}

// Clips from the crowd can go before, between and after the others.
fn most_seconds(crowd: [Int], others: [Int], room: Int) -> Int {
  from_crowd = choices(crowd, room, others.size + 1)
  var most = 0
  for (other_count, other_total) in choices(others, room, others.size) {
    for (count, total) in from_crowd {
      if count <= other_count + 1 and total + other_total <= room {
        most = max(most, total + other_total)
      }
    }
  }

  most
}

test "with hundreds of clips in one group and a few outside it, no lineup is fuller" (seed: u64) {
  var rng = random.new(seed)
  crowd = List.filled_by(rng.below(301), _ => (15 << rng.below(2)) + rng.below(3))
  others = List.filled_by(rng.below(6), _ => 2 + rng.below(if rng.below(2) == 0 { 5 } else { 120 }))
  room = 30 + rng.below(151)

  // The crowd also has seven smaller groups inside it.
  var spots = List<Sketch>()
  for index, seconds in crowd + others {
    groups = if index < crowd.size { group(index % 7) | group(7) } else { 0 }
    spots.push(Sketch { frames: seconds * frames_per_second, groups, heard: rng.below(3) })
  }

  expect planned_frames(spots, room * frames_per_second)
    == most_seconds(crowd, others, room) * frames_per_second
}

// ## Any number of groups, against a model

// Each clip has to be in one group or none. They can be put in order unless one group has two more
// of them than all the rest. So this keeps each choice as how many clips it has, the most from one
// group, and their total length.
fn fullest(spots: [Sketch], room: Int) -> Int {
  var found = Set.of([(0, 0, 0)])
  for groups in Set.of(spots.map(spot => spot.groups)) {
    members = spots.filter(spot => spot.groups == groups).map(spot => Int(spot.frames))
    earlier = found.keys()
    for (count, total) in choices(members, room, members.size) {
      rivals = if groups == 0 { 0 } else { count }
      for (so_far, most, frames) in earlier {
        if frames + total <= room {
          found.add((so_far + count, max(most, rivals), frames + total))
        }
      }
    }
  }

  found.keys().filter(((count, most, _)) => most <= count - most + 1).map(choice => choice.2).max()
    else panic("the empty choice is always there")
}

// Checks that no lineup is fuller than the plan, or as full and less heard.
fn check_against_model(spots: [Sketch], room: Length) {
  chosen = plan_sketches(spots, room).map(i => spots[i])
  filled = chosen.sum(spot => Int(spot.frames))
  expect filled == fullest(spots, room)

  most = chosen.map(spot => spot.heard).max() else return
  expect fullest(spots.filter(spot => spot.heard < most), room) < filled
}

test "with a dozen clips of any length in a few groups, no lineup is better" (seed: u64) {
  var rng = random.new(seed)
  room: Length = 1 + rng.below(9_000)
  spots = List.filled_by(7 + rng.below(7), _ => Sketch {
    frames: draw_frames(edit rng, room),
    groups: draw_one_group(edit rng, 5, loner_odds: 40),
    heard: rng.below(13),
  })

  check_against_model(spots, room)
}

// The clips have few lengths between them, and each group two, which keeps the model quick.
test "with up to 300 clips in any number of groups, no lineup is better" (seed: u64) {
  var rng = random.new(seed)
  room = draw_room(edit rng)
  palette = List.filled_by(4, _ => draw_frames(edit rng, room))
  group_count = 2 << rng.below(6)
  counts = 1 << rng.below(10)
  spots = List.filled_by(if rng.below(4) == 0 { 300 } else { rng.below(300) }, _ => {
    groups = draw_one_group(edit rng, group_count, loner_odds: 40)
    first_length = if groups == 0 { 2 } else { groups.trailing_zeros() }
    Sketch { frames: palette[(first_length + rng.below(2)) % 4], groups, heard: rng.below(counts) }
  })

  check_against_model(spots, room)
}
