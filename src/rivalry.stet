// Which clips are rivals, in a form that's quick to ask. Comparing two clips' groups by name can
// take 1,024 steps, which is too many for each step of each listener's plan.
import bitset { BitSet }
import ./clips { Clip }
import ./units { Name }

// A clip's id is its position in the catalog. Groups' ids also count up from 0.
pub type Rivalries {
  ids: Map<Name, Size>,
  members: Map<Name, BitSet>,  // By a group's name.
  groups: List<List<Size>>,
  rivals: List<BitSet>,
}

pub fn Rivalries.new(catalog: [Clip]) -> Rivalries {
  var ids = Map<Name, Size>(), members = Map<Name, BitSet>()
  for id, clip in catalog {
    ids[clip.label.name] = id
    for group in clip.label.groups { members.get_or_insert(group, BitSet()).add(id) }
  }

  var groups = List.filled(catalog.size, List<Size>()), rivals = List.filled(catalog.size, BitSet())
  var seen = Set<List<u64>>()
  for _, group in members {
    if group.count() == 1 or not seen.add(copy group.key()) { continue }
    for id in group.iter() {
      groups[id].push(seen.size - 1)
      rivals[id].add_all(group)
      rivals[id].remove(id)
    }
  }

  Rivalries { ids, members, groups, rivals }
}

pub fn Rivalries.id_of(self, name: Name) -> Size {
  @ids.get(name) else panic("clips are only offered from the catalog that this was made for")
}

// The groups that a clip shares with another. Groups that have the same members count as one.
pub fn Rivalries.groups_of(self, id: Size) -> [Size] { @groups[id] }

pub fn Rivalries.are_rivals(self, a: Size, b: Size) -> Bool { @rivals[a].has(b) }

// The ids of the clips that are in any of these groups.
pub fn Rivalries.members_of(self, groups: [Name]) -> BitSet {
  var found = BitSet()
  for group in groups {
    if @members.get(group) is some(ids) { found.add_all(ids) }
  }

  found
}

// Keeps the catalog's rivalries until its clips change, so that all listeners share them.
pub shared port RivalryCache = Cache { get, put, clear }

pub type Cache { latest: (Int, Frozen<Rivalries>)? = none }

pub fn new_cache() -> Cache { Cache {} }

pub fn Cache.get(self, version: Int) -> Frozen<Rivalries>? {
  if @latest is some((made_for, rivalries)) and made_for == version { rivalries } else { none }
}

pub fn Cache.put(edit self, version: Int, take rivalries: Frozen<Rivalries>) {
  @latest = (version, rivalries)
}

pub fn Cache.clear(edit self) { @latest = none }
