import ./samples { clip }
import ./units { Names }

type Group = cars | banks | loud | local
type Groups = List<Group> where it.size <= 5

test "clips are rivals just if they share a group" (drawn: List<Groups>) {
  catalog =
    List.filled_by(drawn.size, i => clip("{i}", 1, Names(drawn[i].map(group => Name(group.name)))))
  rivalries = Rivalries(catalog)
  for i, first in catalog {
    for j, second in catalog {
      (a, b) = (rivalries.of(first.label.name), rivalries.of(second.label.name))
      are_rivals = i != j and drawn[i].any(group => drawn[j].has(group))
      expect a.rivals.has(b.id) == are_rivals
      expect i == j or a.groups.any(group => b.groups.has(group)) == are_rivals
    }
  }
}
