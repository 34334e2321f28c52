// Chooses and orders the clips for one listener's break.
//
// If no clips are rivals, `packing` has the answer. With rivals the problem is much harder, so the
// planner makes a few good guesses, and then searches for a while if those leave a gap.
import ./clips { Clip }
import ./lineup { Lineup, Slot }
import ./packing

// Every listener is planned for as the break starts, so planning has to be quick.
const max_guessing_work = 200_000  // There's always one guess, however much work it takes.
const max_steps = 20_000           // This is enough to try every order of six clips.

// Returns the fullest lineup that it can find. Clips that come earlier in `offered` are preferred.
pub fn plan(slot: Slot, offered: [Clip]) -> Lineup {
  claim result.slot == slot

  candidates = offered.filter(clip => slot.suits(clip.label))
  packed = pack(slot, candidates)
  goal = packed.sum(clip => Int(clip.label.frames))
  var search = Search { goal, current: Lineup(slot), best: guess(slot, candidates, packed) }
  search.extend(candidates)
  search.best
}

// Chooses the clips that would fill the most of the break if none were rivals.
fn pack(slot: Slot, clips: [Clip]) -> List<Clip> {
  packing.pack(clips.map(clip => clip.label.frames), slot.length).map(index => clips[index])
}

// Arranges the packed clips. If too many of them are rivals, it sets aside the shortest of those
// with the most rivals, and packs again.
fn guess(slot: Slot, candidates: [Clip], take packed: List<Clip>) -> Lineup {
  claim result.slot == slot

  var pool = copy candidates, best = Lineup(slot), work = 0
  loop {
    var lineup = arrange(slot, packed)
    has_all = lineup.clips.size == packed.size
    for clip in candidates { _ = lineup.add(clip) }
    if lineup.filled > best.filled { best = lineup }
    work += packing.work(pool.size, slot.length) + packed.size * packed.size
    if has_all or best.filled == slot.length or work > max_guessing_work { return best }

    worst = packed.max_by(clip => (count_rivals(clip, packed), -clip.label.frames))
      else panic("a clip was left out, so there is one")
    pool.retain(clip => clip.label.name != worst.label.name)
    packed = pack(slot, pool)
  }
}

type Unplaced { clip: Clip, rivals: Int }

// Lines up as many of the clips as it can. Each turn goes to the clip that has the most rivals
// left, because those are the hardest to place later.
fn arrange(slot: Slot, clips: [Clip]) -> Lineup {
  claim result.slot == slot

  var left = clips.map(clip => Unplaced { clip, rivals: count_rivals(clip, clips) })
  var lineup = Lineup(slot)
  while left.find_max_by(next => (lineup.can_follow(next.clip), next.rivals)) is some(index) {
    placed = left.remove(index).clip
    if not lineup.add(placed) { break }
    for edit other in left {
      if placed.label.is_rival_of(other.clip.label) { other.rivals -= 1 }
    }
  }

  lineup
}

fn count_rivals(clip: Clip, among: [Clip]) -> Int {
  among.count(other => clip.label.is_rival_of(other.label) and other.label.name != clip.label.name)
}

type Search {
  goal: Int,  // No lineup can fill more frames than this.
  current: Lineup,
  best: Lineup,
  steps: Int = 0,
}

// Tries each way to go on from the current lineup, depth first.
// allow(may-not-terminate): each call uses up a step, and adds a clip that isn't in the lineup.
fn Search.extend(edit self, candidates: [Clip]) {
  claim @current.slot == old @current.slot
  claim @best.slot == old @best.slot or @best.slot == @current.slot

  if @current.filled > @best.filled { @best = @current }
  for clip in candidates {
    if @best.filled == @goal or @steps >= max_steps { return }
    @steps += 1
    if @current.add(clip) {
      @extend(candidates)
      @current.remove_last()
    }
  }
}
