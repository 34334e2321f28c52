// What a listener has had so far in a break, which limits the clips in any frames that are added.
import ./clips { Label }
import ./units { Name, Names }

// It doesn't hold the clips themselves, so one that's removed can be freed.
pub data Earlier {
  names: Set<Name> = Set(),
  last_groups: Names = [],  // Padding doesn't keep rivals apart, so it doesn't clear these.
}

pub fn Earlier.add(edit self, label: Label) {
  @names.add(label.name)
  @last_groups = label.groups
}
