// Drawn clips for the planner's tests. A model reads a Sketch, and the planner gets its clip.
import random
import ./clips { Clip }
import ./orders { Rank }
import ./samples { Choice, clip, plan_offers, slot_after }
import ./units { Length, Names }

// A bit for each group that a clip is in.
pub type Groups = u64

// A clip, as one listener is offered it.
pub data Sketch {
  frames: Length,
  groups: Groups = 0,
  heard: Int = 0,
  held: Int = 0,  // How many of those times are holds, and not plays.
  rank: Rank? = none,
  is_abroad: Bool = false,
}

pub fn group(number: Int) -> Groups { u64(1) << number }

fn group_names(groups: Groups) -> Names {
  var names: Names = []
  for number in 0..64 {
    if (groups & group(number)) != 0 { names.push("group-{number}") }
  }

  names
}

// A clip's name is its position among the sketches.
pub fn Sketch.to_clip(self, position: Int) -> Clip {
  regions: Names = if @is_abroad { ["fr"] } else { [] }
  clip("{position}", @frames, group_names(@groups), regions, limit: 9)
}

// Returns the positions of the sketches that the planner chooses. For added frames, `follows` has
// the groups of the clip that played last.
pub fn plan_sketches(sketches: [Sketch], room: Length, follows: Groups = 0) -> List<Int> {
  offers = List.filled_by(sketches.size, i => Choice {
    clip: sketches[i].to_clip(i),
    heard: sketches[i].heard,
    rank: sketches[i].rank,
  })

  played: List<Clip> = if follows == 0 { [] } else { [clip("last", 1, group_names(follows))] }
  planned = plan_offers(slot_after(played, room), offers)
  planned.clips.filter_map(each => each.label.name.to_int())
}

// How many frames the planner fills.
pub fn planned_frames(sketches: [Sketch], room: Length) -> Int {
  plan_sketches(sketches, room).sum(i => Int(sketches[i].frames))
}

// ## Drawing

// No thirteen of these fit.
pub fn draw_frames(edit rng: random.Rng, room: Length) -> Length {
  shortest = room / 13 + 1
  shortest + rng.below(shortest << rng.below(3))
}

// One clip in `loner_odds` gets no group. The first groups are the likeliest, so that there's often
// too little to go between their clips.
pub fn draw_one_group(edit rng: random.Rng, group_count: Int, loner_odds: Int) -> Groups {
  if rng.below(loner_odds) == 0 { return 0 }
  group(rng.below(1 + rng.below(1 + rng.below(group_count))))
}

// `percent` is the chance of being in each.
pub fn draw_groups(edit rng: random.Rng, group_count: Size, percent: Int) -> Groups {
  List.filled_by(group_count, n => group(n)).filter(_ => rng.below(100) < percent).sum()
}

pub fn draw_rank(edit rng: random.Rng, percent: Int) -> Rank? {
  if rng.below(100) < percent { Rank(1 + rng.below(3)) } else { none }
}
