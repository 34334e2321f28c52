// Which clips are rivals, in a form that's quick to ask. Comparing two clips' groups by name can
// take 1,024 steps, which is too many for each step of each listener's plan.
import bitset { BitSet }
import ./clips { Clip }
import ./units { Name }

// How one clip stands to the rest of the catalog. The ids of clips, and of groups, count up from 0.
pub data Standing {
  id: Size,
  groups: List<Size> = [],  // Only those that it shares with another clip.
  rivals: BitSet = BitSet(),
}

pub type Rivalries { standings: Map<Name, Frozen<Standing>> }

pub fn Rivalries.new(catalog: [Clip]) -> Rivalries {
  var members = Map<Name, BitSet>()
  for id, clip in catalog {
    for group in clip.label.groups { members.get_or_insert(group, BitSet()).add(id) }
  }

  // Groups that have the same members are as good as one.
  var standings = List.filled_by(catalog.size, id => Standing { id }), seen = Set<List<u64>>()
  for _, group in members {
    if group.count() == 1 or not seen.add(copy group.key()) { continue }
    for id in group.iter() {
      standings[id].groups.push(seen.size - 1)
      standings[id].rivals.add_all(group)
      standings[id].rivals.remove(id)
    }
  }

  Rivalries {
    standings: Map.of(
      standings,
      standing => (copy catalog[standing.id].label.name, Frozen.of(standing)),
    ),
  }
}

pub fn Rivalries.of(self, name: Name) -> Frozen<Standing> {
  @standings.get(name) else panic("clips are only offered from the catalog that this was made for")
}

// Keeps the catalog's rivalries until its clips change, so that all listeners share them.
pub shared port RivalryCache = Cache { get, put }

pub type Cache { latest: (Int, Frozen<Rivalries>)? = none }

pub fn new_cache() -> Cache { Cache {} }

pub fn Cache.get(self, version: Int) -> Frozen<Rivalries>? {
  if @latest is some((made_for, rivalries)) and made_for == version { rivalries } else { none }
}

pub fn Cache.put(edit self, version: Int, take rivalries: Frozen<Rivalries>) {
  @latest = (version, rivalries)
}
