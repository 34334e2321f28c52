// A lineup that the planner is still trying out. It's much quicker to change than a Lineup, which
// checks every rule by name.
import bitset { BitSet }
import ./clips { Clip }
import ./lineup { Lineup, Slot }
import ./rivalry { Rivalries }
import ./units { Length }

// A clip that suits the break, by its id in the catalog, and how often the listener has heard it.
// It doesn't hold the clip, since copying a Frozen takes longer than most of a plan's steps.
//
// An opener is a clip that may come first. They all are, except that in added frames a rival of the
// break's last clip isn't.
pub data Candidate { id: Size, frames: Length, heard: Int, is_opener: Bool }

pub fn has_opener(clips: [Candidate]) -> Bool { clips.any(candidate => candidate.is_opener) }

pub type Draft {
  pub readonly room: Length,
  pub readonly picks: List<Candidate> = [],
  pub readonly filled: Int = 0,
  picked_ids: BitSet = BitSet(),
  required_ids: BitSet,
  owed: Int,  // The frames of the required clips that it lacks. It keeps room for them.
}
  claim @filled == @picks.sum(pick => pick.frames)

pub fn Draft.new(room: Length, required: [Candidate] = []) -> Draft {
  required_ids = BitSet.of(required.map(each => each.id))
  Draft { room, required_ids, owed: required.sum(each => Int(each.frames)) }
}

pub fn Draft.has(self, candidate: Candidate) -> Bool { @picked_ids.has(candidate.id) }

pub fn Draft.requires(self, candidate: Candidate) -> Bool { @required_ids.has(candidate.id) }

// Whether it has all its required clips.
pub fn Draft.is_whole(self) -> Bool { @owed == 0 }

pub fn Draft.beats(self, other: Draft) -> Bool { @filled > other.filled and @is_whole() }

// Whether a clip may be adjacent to the last one.
pub fn Draft.can_follow(self, next: Candidate, rivalries: Rivalries) -> Bool {
  last = @picks.last() else return next.is_opener
  not rivalries.are_rivals(last.id, next.id)
}

// Adds a clip at the end. Returns false, and changes nothing, if it may not go there.
pub fn Draft.add(edit self, next: Candidate, rivalries: Rivalries) -> Bool {
  if @filled + next.frames > @room or not @can_follow(next, rivalries) { return false }
  owed = if @requires(next) { @owed - next.frames } else { @owed }
  if @filled + next.frames + owed > @room or not @picked_ids.add(next.id) { return false }

  @owed = owed
  @picks.push(next)
  @filled += next.frames
  true
}

pub fn Draft.remove_last(edit self) {
  last = @picks.remove(@picks.size - 1)
  @picked_ids.remove(last.id)
  @filled -= last.frames
  if @requires(last) { @owed += last.frames }
}

pub fn Draft.to_lineup(self, slot: Slot, clips: [Clip]) -> Lineup {
  claim result.slot == slot and result.filled == @filled

  if not @is_whole() { panic("a lineup has all the ordered clips that were taken") }

  var lineup = Lineup(slot)
  for pick in @picks {
    if not lineup.add(clips[pick.id]) { panic("a draft keeps a lineup's rules") }
  }

  if lineup.filled != @filled { panic("a candidate is as long as its clip") }
  lineup
}
