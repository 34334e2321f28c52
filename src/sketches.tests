// Drawn clips for the planner's tests. A model reads a Sketch, and the planner gets its clip.
import random
import ./clips { Clip }
import ./orders { Rank }
import ./samples { Choice, clip, plan_offers, slot_after }
import ./units { Length, Names }

// A bit for each group that a clip is in.
pub type Groups = u64

// A clip, as one listener is offered it.
pub data Sketch {
  frames: Length,
  groups: Groups = 0,
  heard: Int = 0,
  held: Int = 0,  // How many of those times are holds, and not plays.
  rank: Rank? = none,
  is_abroad: Bool = false,
}

pub fn group(number: Int) -> Groups { u64(1) << number }

fn group_names(groups: Groups) -> Names {
  var names: Names = []
  for number in 0..64 {
    if (groups & group(number)) != 0 { names.push("group-{number}") }
  }

  names
}

// A clip's name is its position among the sketches.
pub fn Sketch.to_clip(self, position: Int) -> Clip {
  regions: Names = if @is_abroad { ["fr"] } else { [] }
  clip("{position}", @frames, group_names(@groups), regions, limit: 9)
}

// Returns the positions of the sketches that the planner chooses. For added frames, `follows` has
// the groups of the clip that played last.
pub fn plan_sketches(sketches: [Sketch], room: Length, follows: Groups = 0) -> List<Int> {
  offers = List.filled_by(sketches.size, i => Choice {
    clip: sketches[i].to_clip(i),
    heard: sketches[i].heard,
    rank: sketches[i].rank,
  })

  played: List<Clip> = if follows == 0 { [] } else { [clip("last", 1, group_names(follows))] }
  planned = plan_offers(slot_after(played, room), offers)
  planned.clips.filter_map(each => each.label.name.to_int())
}

// How many frames the planner fills.
pub fn planned_frames(sketches: [Sketch], room: Length) -> Int {
  plan_sketches(sketches, room).sum(i => Int(sketches[i].frames))
}

// ## Drawing

// Up to the most frames for which the planner is exact with 300 clips, and often just that many.
pub fn draw_room(edit rng: random.Rng) -> Length {
  if rng.below(4) == 0 { 9_000 } else { 1 + rng.below(9_000) }
}

// No thirteen of these fit.
pub fn draw_frames(edit rng: random.Rng, room: Length) -> Length {
  shortest = room / 13 + 1
  shortest + rng.below(shortest << rng.below(3))
}

// One clip in `loner_odds` gets no group. The first groups are the likeliest, so that there's often
// too little to go between their clips.
pub fn draw_one_group(edit rng: random.Rng, group_count: Int, loner_odds: Int) -> Groups {
  if rng.below(loner_odds) == 0 { return 0 }
  group(rng.below(1 + rng.below(1 + rng.below(group_count))))
}

// `percent` is the chance of being in each.
pub fn draw_groups(edit rng: random.Rng, group_count: Size, percent: Int) -> Groups {
  List.filled_by(group_count, n => group(n)).filter(_ => rng.below(100) < percent).sum()
}

pub fn draw_rank(edit rng: random.Rng, percent: Int) -> Rank? {
  if rng.below(100) < percent { Rank(1 + rng.below(3)) } else { none }
}

// ## Catalogs with orders

// `percent` is the chance of being in each of four groups.
pub fn draw_short_spots(edit rng: random.Rng, count: Size, percent: Int) -> List<Sketch> {
  ordered_percent = 20 + rng.below(81)
  List.filled_by(count, _ => Sketch {
    frames: 1 + rng.below(6),
    groups: draw_groups(edit rng, 4, percent),
    heard: rng.below(4),
    rank: draw_rank(edit rng, ordered_percent),
  })
}

// Each is in one group or none.
pub fn draw_dozen(edit rng: random.Rng, room: Length) -> List<Sketch> {
  ordered_percent = 10 + rng.below(60)
  List.filled_by(7 + rng.below(6), _ => Sketch {
    frames: draw_frames(edit rng, room),
    groups: draw_one_group(edit rng, 5, loner_odds: 10),
    heard: rng.below(13),
    rank: draw_rank(edit rng, ordered_percent),
  })
}

// Up to 300, each in one group or none. They have few lengths between them, and each group two,
// which keeps the model quick.
pub fn draw_hundreds(edit rng: random.Rng, room: Length) -> List<Sketch> {
  palette = List.filled_by(3, _ => draw_frames(edit rng, room))
  group_count = 1 + rng.below(2 << rng.below(5))
  counts = 1 << rng.below(10)
  ordered_percent = 1 + rng.below(1 << rng.below(7))
  List.filled_by(if rng.below(4) == 0 { 300 } else { rng.below(300) }, _ => {
    groups = draw_one_group(edit rng, group_count, loner_odds: 10)
    frames = palette[(Int(groups) + rng.below(2)) % 3]
    Sketch { frames, groups, heard: rng.below(counts), rank: draw_rank(edit rng, ordered_percent) }
  })
}

// Each is in one group or none, and so short that more than twelve may fit.
pub fn draw_tiny_spots(edit rng: random.Rng) -> List<Sketch> {
  List.filled_by(13 + rng.below(12), _ => Sketch {
    frames: 1 + rng.below(3),
    groups: draw_one_group(edit rng, 4, loner_odds: 10),
    heard: rng.below(3),
    rank: draw_rank(edit rng, percent: 70),
  })
}

// Up to 300 are in group 0, which has smaller groups inside it, and up to five are in none.
pub fn draw_crowd(edit rng: random.Rng, room: Length) -> List<Sketch> {
  palette = List.filled_by(4, _ => draw_frames(edit rng, room))
  others = rng.below(6)
  List.filled_by(others + rng.below(301), i => Sketch {
    frames: if i < others { 1 + rng.below(1 + room / 4) } else { palette[rng.below(4)] },
    groups: if i < others { 0 } else { group(0) | group(1 + rng.below(7)) },
    heard: rng.below(3),
    rank: draw_rank(edit rng, percent: 2),
  })
}
