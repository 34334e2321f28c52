// Chooses and orders the clips for one listener's break.
//
// If no clips are rivals, `packing` has the answer. With rivals the problem is much harder, so the
// planner makes a few good guesses. If those leave a gap, it packs around the largest group, and
// then searches for a while. That may pass over clips that the listener has heard less, so it then
// retries without the most-heard ones.
import ./clips { Clip, Offer }
import ./lineup { Lineup, Slot }
import ./packing
import ./units { Length, Name }

// Every listener is planned for as the break starts, so planning has to be quick.
const max_guessing_work = 200_000  // There's always one guess, however much work it takes.
const max_crowd_work = 500_000
const max_steps = 20_000  // This is enough to try every order of six clips.

// Each retry has at least one clip fewer, so these are enough to finish the job for six clips.
const max_retries = 5
const max_retry_steps = 2_000  // For all the retries together.

// Returns the fullest lineup that it can find, and of those, one whose most-heard clip has been
// heard least. Between clips that have been heard equally, it tries the earlier ones first.
pub fn plan(slot: Slot, offers: [Offer]) -> Lineup {
  claim result.slot == slot

  var pool = offers.filter(offer => slot.suits(offer.clip.label))
  pool.sort_by_int(offer => offer.heard)
  candidates = pool.map(offer => offer.clip)
  packed = pack(slot, candidates)
  var steps_left = max_steps
  first = fill(slot, candidates, packed, edit steps_left)

  // Planning that's this slow is close to making breaks late, and those are all padding.
  if work_to_guess(slot, candidates, packed) > max_guessing_work { return first }

  // Packing ignores rivals and goes least far down the pool, so no lineup can do better than it.
  is_best = first.filled == count_frames(packed)
    and most_heard(first.clips, pool) == most_heard(packed, pool)
  if is_best { first } else { spare_repeats(first, pool) }
}

// Fills the break again with only the clips that have been heard less than the lineup's most-heard
// one, for as long as they fill it as well. `pool` has the least-heard clips first.
fn spare_repeats(first: Lineup, pool: [Offer]) -> Lineup {
  claim result.slot == first.slot

  // A listener is never given more padding to spare it a repeat.
  claim result.filled >= first.filled

  var best = copy first, steps_left = max_retry_steps
  for _ in 0..max_retries {
    most = most_heard(best.clips, pool) else break
    less_heard = pool.filter(offer => offer.heard < most).map(offer => offer.clip)
    packed = pack(first.slot, less_heard)
    if count_frames(packed) < best.filled { break }

    retry = fill(first.slot, less_heard, packed, edit steps_left)
    if retry.filled < best.filled { break }
    best = retry
  }

  best
}

// How often the listener has heard the most-heard of these clips, or none if there are none.
fn most_heard(chosen: [Clip], pool: [Offer]) -> Int? {
  names = Set.of(chosen.map(clip => clip.label.name))
  pool.filter_map(offer => if names.has(offer.clip.label.name) { offer.heard } else { none }).max()
}

fn count_frames(chosen: [Clip]) -> Int { chosen.sum(clip => Int(clip.label.frames)) }

// Returns the fullest lineup that it can find. `packed` is what `pack` chose from the candidates.
fn fill(slot: Slot, candidates: [Clip], packed: [Clip], edit steps_left: Int) -> Lineup {
  claim result.slot == slot

  var best = guess(slot, candidates, packed), goal = count_frames(packed)
  if best.filled < goal {
    (around_crowd, has_tried_all) = pack_around_crowd(slot, candidates)
    lineup = arrange(slot, around_crowd)
    if lineup.filled > best.filled { best = lineup }
    if has_tried_all { goal = count_frames(around_crowd) }
  }

  var search = Search { goal, current: Lineup(slot), best, steps_left }
  search.extend(candidates)
  steps_left = search.steps_left
  search.best
}

// Chooses the clips that would fill the most of the break if none were rivals.
fn pack(slot: Slot, clips: [Clip]) -> List<Clip> {
  packing.pack(lengths(clips), slot.length).map(index => clips[index])
}

fn lengths(clips: [Clip]) -> List<Length> { clips.map(clip => clip.label.frames) }

// Chooses the clips that would fill the most of the break if only the largest group's were rivals.
// If that's too much work it leaves out the later candidates, and returns false with its choice.
fn pack_around_crowd(slot: Slot, candidates: [Clip]) -> (List<Clip>, Bool) {
  group = largest_group(candidates) else panic("a guess only falls short if there are rivals")
  var crowd = candidates.filter(clip => clip.label.groups.has(group))
  var others = candidates.filter(clip => not clip.label.groups.has(group))
  while packing.work_with_rivals(lengths(others), slot.length, lengths(crowd)) > max_crowd_work {
    edit longer = if crowd.size > others.size { crowd } else { others }
    longer.truncate(longer.size / 2)
  }

  pool = others + crowd
  chosen = packing.pack(lengths(others), slot.length, rivals: lengths(crowd))
  (chosen.map(index => pool[index]), pool.size == candidates.size)
}

fn largest_group(clips: [Clip]) -> Name? {
  var sizes = Map<Name, Int>()
  for clip in clips {
    for group in clip.label.groups { sizes.increment(group) }
  }

  sizes.entry_list().max_by(entry => entry.value)?.key
}

// Arranges the packed clips. If too many of them are rivals, it sets aside the shortest of those
// with the most rivals, and packs again.
fn guess(slot: Slot, candidates: [Clip], take packed: List<Clip>) -> Lineup {
  claim result.slot == slot

  var pool = copy candidates, best = Lineup(slot), work = 0
  loop {
    var lineup = arrange(slot, packed)
    has_all = lineup.clips.size == packed.size
    for clip in candidates { _ = lineup.add(clip) }
    if lineup.filled > best.filled { best = lineup }
    work += work_to_guess(slot, pool, packed)
    if has_all or best.filled == slot.length or work > max_guessing_work { return best }

    worst = packed.max_by(clip => (count_rivals(clip, packed), -clip.label.frames))
      else panic("a clip was left out, so there is one")
    pool.retain(clip => clip.label.name != worst.label.name)
    packed = pack(slot, pool)
  }
}

// Roughly the steps that it takes to pack the candidates, and to arrange those that were packed.
fn work_to_guess(slot: Slot, candidates: [Clip], packed: [Clip]) -> Int {
  packing.work(candidates.size, slot.length) + packed.size * packed.size
}

type Unplaced { clip: Clip, rivals: Int }

// Lines up as many of the clips as it can. Each turn goes to the clip that has the most rivals
// left, because those are the hardest to place later.
fn arrange(slot: Slot, clips: [Clip]) -> Lineup {
  claim result.slot == slot

  var left = clips.map(clip => Unplaced { clip, rivals: count_rivals(clip, clips) })
  var lineup = Lineup(slot)
  while left.find_max_by(next => (lineup.can_follow(next.clip), next.rivals)) is some(index) {
    placed = left.remove(index).clip
    if not lineup.add(placed) { break }
    for edit other in left {
      if placed.label.is_rival_of(other.clip.label) { other.rivals -= 1 }
    }
  }

  lineup
}

fn count_rivals(clip: Clip, among: [Clip]) -> Int {
  among.count(other => clip.label.is_rival_of(other.label) and other.label.name != clip.label.name)
}

type Search {
  goal: Int,  // No lineup can fill more frames than this.
  current: Lineup,
  best: Lineup,
  steps_left: Int,
}

// Tries each way to go on from the current lineup, depth first.
// allow(may-not-terminate): each call uses up a step, and adds a clip that isn't in the lineup.
fn Search.extend(edit self, candidates: [Clip]) {
  claim @current.slot == old @current.slot
  claim @best.slot == old @best.slot or @best.slot == @current.slot

  if @current.filled > @best.filled { @best = @current }
  for clip in candidates {
    if @best.filled == @goal or @steps_left == 0 { return }
    @steps_left -= 1
    if @current.add(clip) {
      @extend(candidates)
      @current.remove_last()
    }
  }
}
