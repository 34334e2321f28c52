// Candidates sorted into groups that don't overlap, in the form that `packing.pack_apart` needs.
import ./draft { has_opener, Candidate }

pub type Group = List<Candidate>

pub type Grouping {
  pub readonly with_opener: List<Group>,
  pub readonly lone_openers: List<Candidate>,  // They're in no group.
  pub readonly without_opener: List<Group>,
}

// A loner that isn't an opener is given a group of its own.
pub fn Grouping.new(take groups: List<Group>, take loners: List<Candidate>) -> Grouping {
  without_opener = groups.filter(group => not has_opener(group))
    + loners.filter(loner => not loner.is_opener).map(loner => List.filled(1, loner))
  groups.retain(group => has_opener(group))
  loners.retain(loner => loner.is_opener)
  Grouping { with_opener: groups, lone_openers: loners, without_opener }
}

// How many candidates it has.
pub fn Grouping.size(self) -> Size {
  @with_opener.sum(group => group.size)
    + @lone_openers.size
    + @without_opener.sum(group => group.size)
}

// Leaves out the later candidates, so that the longest of its lists is half as long. A group that
// loses its openers stays where it is, so a choice from it may have no order.
pub fn Grouping.halve(edit self) {
  limit = max(max(extent(@with_opener), extent(@without_opener)), @lone_openers.size) / 2
  cut_down(edit @with_opener, limit)
  cut_down(edit @without_opener, limit)
  @lone_openers.truncate(limit)
}

// The least limit at which `cut_down` would leave nothing out.
fn extent(groups: [Group]) -> Size {
  max(groups.size, groups.map(group => group.size).max() else 0)
}

fn cut_down(edit groups: List<Group>, limit: Size) {
  groups.truncate(limit)
  for edit group in groups { group.truncate(limit) }
}
