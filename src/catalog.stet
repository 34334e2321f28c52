// The stored clips, in the form that all listeners' plans share. A plan goes by the clips' ids, and
// only copies those that it picks. The runtime records each Frozen that a task copies, so copying
// them all would cost every listener about 50 bytes for each clip in the catalog.
import ./clips { Clip }
import ./orders { Rank }
import ./rivalry { Rivalries }
import ./units { Name }

// A clip's id is its position in `clips`.
pub type Catalog { pub readonly clips: List<Clip>, pub readonly rivalries: Rivalries }

// A clip that one listener may still hear, and how often it has heard it. Held plays count. A house
// clip has no rank.
pub data Offer { id: Size, heard: Int, rank: Rank? = none }

pub fn Catalog.new(take clips: List<Clip>) -> Catalog {
  Catalog { rivalries: Rivalries(clips), clips }
}

// The clips that are left for a listener who has had each so many times.
pub fn Catalog.offers(self, used: Map<Name, Int>) -> List<Offer> {
  var left = List<Offer>()
  for id, clip in @clips {
    heard = used.get(clip.label.name) else 0
    if heard < clip.label.limit { left.push(Offer { id, heard }) }
  }

  left
}
