// Which clips are rivals, in a form that's quick to ask. Comparing two clips' groups by name can
// take 1,024 steps, which is too many for each step of each listener's plan.
import bitset { BitSet }
import ./clips { Clip }
import ./units { Name }

// A clip's id is its position in the catalog. Groups' ids also count up from 0.
pub type Rivalries {
  members: Map<Name, BitSet>,  // By a group's name.
  groups: List<List<Size>>,
  rivals: List<BitSet>,
}

pub fn Rivalries.new(catalog: [Clip]) -> Rivalries {
  var members = Map<Name, BitSet>()
  for id, clip in catalog {
    for group in clip.label.groups { members.get_or_insert(group, BitSet()).add(id) }
  }

  var groups = List.filled(catalog.size, List<Size>()), rivals = List.filled(catalog.size, BitSet())
  var seen = Set<List<u64>>()
  for _, group in members {
    if group.count() == 1 or not seen.add(copy group.key()) { continue }
    for id in group.iter() {
      groups[id].push(seen.size - 1)
      rivals[id].add_all(group)
      rivals[id].remove(id)
    }
  }

  Rivalries { members, groups, rivals }
}

// The groups that a clip shares with another. Groups that have the same members count as one.
pub fn Rivalries.groups_of(self, id: Size) -> [Size] { @groups[id] }

pub fn Rivalries.are_rivals(self, a: Size, b: Size) -> Bool { @rivals[a].has(b) }

// The ids of the clips that are in any of these groups.
pub fn Rivalries.members_of(self, groups: [Name]) -> BitSet {
  var found = BitSet()
  for group in groups {
    if @members.get(group) is some(ids) { found.add_all(ids) }
  }

  found
}
