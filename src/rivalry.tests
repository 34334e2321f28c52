import ./samples { clip }
import ./units { Names }

type Group = cars | banks | loud | local
type Groups = List<Group> where it.size <= 5

test "clips are rivals just if they share a group" (drawn: List<Groups>) {
  catalog =
    List.filled_by(drawn.size, i => clip("{i}", 1, Names(drawn[i].map(group => Name(group.name)))))
  rivalries = Rivalries(catalog)
  for i in 0..catalog.size {
    for j in 0..catalog.size {
      are_rivals = i != j and drawn[i].any(group => drawn[j].has(group))
      expect rivalries.are_rivals(i, j) == are_rivals
      share_a_group = rivalries.groups_of(i).any(group => rivalries.groups_of(j).has(group))
      expect i == j or share_a_group == are_rivals
    }
  }
}
