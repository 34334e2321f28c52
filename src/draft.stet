// A lineup that the planner is still trying out. It's much quicker to change than a Lineup, which
// checks every rule by name.
import bitset { BitSet }
import ./clips { Clip }
import ./lineup { Lineup, Slot }
import ./rivalry { Standing }
import ./units { Length }

// A clip that suits the break, and how often the listener has heard it.
pub data Candidate { clip: Clip, standing: Frozen<Standing>, frames: Length, heard: Int }
  where frames == clip.label.frames

pub fn Candidate.is_rival_of(self, other: Candidate) -> Bool {
  @standing.rivals.has(other.standing.id)
}

pub type Draft {
  pub readonly room: Length,
  pub readonly picks: List<Candidate> = [],
  pub readonly filled: Int = 0,
  picked_ids: BitSet = BitSet(),
}
  claim @filled == @picks.sum(pick => pick.frames)

pub fn Draft.new(room: Length) -> Draft { Draft { room } }

// Whether a clip may be adjacent to the last one.
pub fn Draft.can_follow(self, next: Candidate) -> Bool {
  last = @picks.last() else return true
  not last.is_rival_of(next)
}

// Adds a clip at the end. Returns false, and changes nothing, if it may not go there.
pub fn Draft.add(edit self, next: Candidate) -> Bool {
  if @filled + next.frames > @room or not @can_follow(next) { return false }
  if not @picked_ids.add(next.standing.id) { return false }

  @picks.push(next)
  @filled += next.frames
  true
}

pub fn Draft.remove_last(edit self) {
  last = @picks.remove(@picks.size - 1)
  @picked_ids.remove(last.standing.id)
  @filled -= last.frames
}

pub fn Draft.to_lineup(self, slot: Slot) -> Lineup {
  claim result.slot == slot and result.filled == @filled

  var lineup = Lineup(slot)
  for at, pick in @picks {
    invariant lineup.filled == @picks[..at].sum(each => each.frames)

    if not lineup.add(pick.clip) { panic("a draft keeps a lineup's rules") }
  }

  lineup
}
