// Chooses and orders the clips for one listener's break, or for the frames that were added to it.
//
// The ordered clips are taken first (priority.stet), and the rest of this fills in around them.
//
// If no clips are rivals, `packing` has the answer. With rivals, the planner first makes a few
// quick guesses. If those leave a gap, it packs with each group's clips kept apart, which is exact
// if no clip is in two groups, and then searches for a while. All that may pass over clips that the
// listener has heard less, so it then retries without the most-heard ones.
part priority

import bitset { BitSet }
import ./catalog { Catalog, Offer }
import ./draft { has_opener, Candidate, Draft }
import ./grouping { Group, Grouping }
import ./lineup { Lineup, Slot }
import ./orders { Rank }
import ./packing
import ./rivalry { Rivalries }
import ./units { Length }

// Every listener is planned for as the break starts, so planning has to be quick.
const max_guessing_work = 200_000  // There's always one guess, however much work it takes.
const max_packing_work = 500_000   // This is enough for 300 clips, if twelve fit in 9,000 frames.
const max_steps = 20_000           // This is enough to try every order of six clips.
const max_retry_steps = 2_000      // For all the retries together.

// Takes the ordered clips by rank, and then the least heard. With those, it returns the fullest
// lineup that it can find, and of those, one whose most-heard house clip has been heard least.
// Between clips that have been heard equally, it tries the earlier ones first.
pub fn plan(slot: Slot, offers: [Offer], catalog: Catalog) -> Lineup {
  claim result.slot == slot

  rivalries = catalog.rivalries
  rivals_of_last = rivalries.members_of(slot.earlier.last_groups)
  var ranked = List<(Rank, Candidate)>(), house = List<Candidate>()
  for offer in offers {
    label = catalog.clips[offer.id].label
    if not slot.suits(label) { continue }

    is_opener = not rivals_of_last.has(offer.id)
    candidate = Candidate { id: offer.id, frames: label.frames, heard: offer.heard, is_opener }
    if offer.rank is some(rank) { ranked.push((rank, candidate)) } else { house.push(candidate) }
  }

  house.sort_by_int(candidate => candidate.heard)
  planner = Planner { room: slot.length, rivalries, required: [] }
  if ranked.is_empty() {
    return planner.choose(house, Draft(slot.length)).to_lineup(slot, catalog.clips)
  }

  // Only house clips' repeats are spared, so once the ordered clips are sorted they count as
  // unheard.
  ranked.sort_by(((rank, candidate)) => (rank, candidate.heard))
  ordered = ranked.map(((_, candidate)) => Candidate { ..candidate, heard: 0 })
  (taken, example) = planner.take_ordered(ordered, house)
  room_left = slot.length - count_frames(taken)
  house.retain(candidate => candidate.frames <= room_left)
  planner.requiring(taken).choose(house, example).to_lineup(slot, catalog.clips)
}

// Each pool that its methods are given has house clips, with the least heard first. Every lineup
// has to have the required clips too.
type Planner { room: Length, rivalries: read Rivalries, required: [Candidate] }

fn Planner.requiring(self, required: [Candidate]) -> Planner { Planner { ..self, required } }

fn Planner.new_draft(self) -> Draft { Draft(@room, @required) }

// `example` has the required clips, in case no better lineup is found.
fn Planner.choose(self, pool: [Candidate], example: Draft) -> Draft {
  packed = @pack(pool)
  var steps_left = max_steps
  var first = @fill(pool, packed, edit steps_left)
  if example.beats(first) { first = example }

  // Retries that are this slow would make the break late.
  if @work_to_guess(pool, packed) > max_guessing_work { return first }

  // Packing ignores rivals and goes least far down the pool, so no lineup can do better than it.
  at_least = if first.filled == count_frames(packed) { most_heard(packed) } else { 0 }
  @spare_repeats(first, pool, at_least)
}

// Looks for a lineup that's as full, and whose most-heard clip has been heard less, though no fewer
// than `at_least` times. It's a binary search among the clips' counts, so it retries ten times at
// most.
fn Planner.spare_repeats(self, first: Draft, pool: [Candidate], at_least: Int) -> Draft {
  // A listener is never given more padding to spare it a repeat.
  claim result.filled >= first.filled

  var best = copy first, steps_left = max_retry_steps, lowest = at_least
  loop {
    most = most_heard(best.picks)
    var counts =
      pool.filter_map(each => if lowest <= each.heard < most { each.heard } else { none })
    counts.dedup()
    cutoff = counts.get(counts.size / 2) else break
    less_heard = pool[..pool.partition_point(candidate => candidate.heard <= cutoff)]
    packed = @pack(less_heard)
    if count_frames(packed) >= best.filled {
      retry = @fill(less_heard, packed, edit steps_left)
      if retry.filled >= best.filled {
        best = retry
        continue
      }
    }

    lowest = cutoff + 1
  }

  best
}

// How often the listener has heard the most-heard of these clips, or 0 if there are none.
fn most_heard(chosen: [Candidate]) -> Int { chosen.map(candidate => candidate.heard).max() else 0 }

fn count_frames(chosen: [Candidate]) -> Int { chosen.sum(candidate => Int(candidate.frames)) }

// Returns the fullest lineup that it can find. `packed` is what `pack` chose from the pool.
fn Planner.fill(self, pool: [Candidate], packed: [Candidate], edit steps_left: Int) -> Draft {
  var best = @guess(pool, packed), goal = count_frames(packed)
  if best.filled < goal {
    (apart, has_tried_all) = @pack_apart(pool)
    arranged = @arrange(apart)
    if arranged.beats(best) { best = arranged }
    if has_tried_all { goal = count_frames(apart) }
  }

  var search = Search { goal, current: @new_draft(), best, steps_left }
  search.extend(@required + pool, @rivalries)
  steps_left = search.steps_left
  search.best
}

// Chooses the clips that would fill the most of the break if none were rivals of each other. The
// required ones come first.
fn Planner.pack(self, pool: [Candidate]) -> List<Candidate> {
  room_left = Length.of(@room - count_frames(@required)) else return @required
  @required + packing.pack(pool, room_left, needs_opener: not has_opener(@required))
}

// Chooses the clips that would fill the most of the break if each were only in its largest group.
// If that's too much work it leaves out the later candidates, and returns false with its choice.
fn Planner.pack_apart(self, pool: [Candidate]) -> (List<Candidate>, Bool) {
  (groups, loners) = @split_into_groups(@required + pool)
  var grouping = Grouping(groups, loners)
  while packing.work_apart(grouping, @room) > max_packing_work { grouping.halve() }

  has_tried_all = grouping.size() == @required.size + pool.size
  (packing.pack_apart(grouping, @room, @required), has_tried_all)
}

// Puts each candidate in its largest group. Returns the groups, and the candidates that have none.
fn Planner.split_into_groups(self, pool: [Candidate]) -> (List<Group>, List<Candidate>) {
  sizes = @group_sizes(pool)
  var groups = Map<Size, Group>(), loners = List<Candidate>()
  for candidate in pool {
    match @rivalries.groups_of(candidate.id).max_by(group => (sizes[group], group)) {
      some(largest) => groups.get_or_insert(largest, []).push(candidate)
      none => loners.push(candidate)
    }
  }

  (groups.values(), loners)
}

// How many of the candidates each group has, by its id.
fn Planner.group_sizes(self, pool: [Candidate]) -> List<Int> {
  var sizes = List<Int>()
  for candidate in pool {
    for group in @rivalries.groups_of(candidate.id) {
      sizes.grow_to(group + 1, 0)
      sizes[group] += 1
    }
  }

  sizes
}

// Arranges the packed clips. If too many of them are rivals, it sets aside the shortest of the
// house clips with the most rivals, and packs again.
fn Planner.guess(self, pool: [Candidate], take packed: List<Candidate>) -> Draft {
  var left = copy pool, best = @new_draft(), work = 0
  loop {
    var draft = @arrange(packed)
    has_all = draft.picks.size == packed.size
    for candidate in pool { _ = draft.add(candidate, @rivalries) }
    if draft.beats(best) { best = draft }
    work += @work_to_guess(left, packed)
    if has_all or best.filled == @room or work > max_guessing_work { return best }

    house = packed[@required.size..]
    worst = house.max_by(candidate => (@count_rivals(candidate, packed), -candidate.frames))
      else return best
    left.retain(candidate => candidate.id != worst.id)
    packed = @pack(left)
  }
}

// Roughly the steps that it takes to pack the pool, and to arrange the clips that were packed.
fn Planner.work_to_guess(self, pool: [Candidate], packed: [Candidate]) -> Int {
  packing.work(pool.size, @room) + packed.size * packed.size
}

type Unplaced { candidate: Candidate, rivals: Int }

// Lines up as many of the clips as it can. Each turn goes to the clip that has the most rivals
// left, because those are the hardest to place later.
fn Planner.arrange(self, chosen: [Candidate]) -> Draft {
  var left =
    chosen.map(candidate => Unplaced { candidate, rivals: @count_rivals(candidate, chosen) })
  var draft = @new_draft()
  while left.find_max_by(next => (draft.can_follow(next.candidate, @rivalries), next.rivals))
      is some(index) {
    placed = left.remove(index).candidate
    if not draft.add(placed, @rivalries) { break }
    for edit other in left {
      if @rivalries.are_rivals(placed.id, other.candidate.id) { other.rivals -= 1 }
    }
  }

  draft
}

fn Planner.count_rivals(self, candidate: Candidate, among: [Candidate]) -> Int {
  among.count(other => @rivalries.are_rivals(candidate.id, other.id))
}

type Search {
  goal: Int,  // It stops once a lineup fills this many frames.
  current: Draft,
  best: Draft,
  steps_left: Int,
}

// Tries each way to go on from the current lineup, depth first.
// allow(may-not-terminate): each call uses up a step, and adds a clip that isn't in the lineup.
fn Search.extend(edit self, pool: [Candidate], rivalries: Rivalries) {
  if @current.beats(@best) { @best = @current }
  for candidate in pool {
    if @best.filled >= @goal or @steps_left == 0 { return }
    @steps_left -= 1
    if @current.add(candidate, rivalries) {
      @extend(pool, rivalries)
      @current.remove_last()
    }
  }
}
