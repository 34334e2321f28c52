// A lineup that the planner is still trying out. It's much quicker to change than a Lineup, which
// checks every rule by name.
import bitset { BitSet }
import ./clips { Offer }
import ./lineup { Lineup, Slot }
import ./rivalry { Rivalries }
import ./units { Length }

// A clip that suits the break, by its id in `Rivalries`, and how often the listener has heard it.
// It doesn't hold the clip, since copying a Frozen takes longer than most of a plan's steps.
pub data Candidate { id: Size, offer_index: Size, frames: Length, heard: Int }

pub type Draft {
  room: Length,
  pub readonly picks: List<Candidate> = [],
  pub readonly filled: Int = 0,
  picked_ids: BitSet = BitSet(),
}
  claim @filled == @picks.sum(pick => pick.frames)

pub fn Draft.new(room: Length) -> Draft { Draft { room } }

// Whether a clip may be adjacent to the last one.
pub fn Draft.can_follow(self, next: Candidate, rivalries: Rivalries) -> Bool {
  last = @picks.last() else return true
  not rivalries.are_rivals(last.id, next.id)
}

// Adds a clip at the end. Returns false, and changes nothing, if it may not go there.
pub fn Draft.add(edit self, next: Candidate, rivalries: Rivalries) -> Bool {
  if @filled + next.frames > @room or not @can_follow(next, rivalries) { return false }
  if not @picked_ids.add(next.id) { return false }

  @picks.push(next)
  @filled += next.frames
  true
}

pub fn Draft.remove_last(edit self) {
  last = @picks.remove(@picks.size - 1)
  @picked_ids.remove(last.id)
  @filled -= last.frames
}

pub fn Draft.to_lineup(self, slot: Slot, offers: [Offer]) -> Lineup {
  claim result.slot == slot and result.filled == @filled

  var lineup = Lineup(slot)
  for pick in @picks {
    if not lineup.add(offers[pick.offer_index].clip) { panic("a draft keeps a lineup's rules") }
  }

  if lineup.filled != @filled { panic("a candidate is as long as its clip") }
  lineup
}
