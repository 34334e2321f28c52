// Decides which of the ordered clips a break takes. Each is taken if some lineup could have it
// along with those before it.
//
// Counting each group's clips settles that, so long as no clip is in two groups, and each group's
// clips are all openers or none are. Otherwise it only rules clips out, and the rest are taken once
// a lineup has been found for them.
part of planner

// Each is for all of a break's ordered clips together. Five searches are enough for six clips.
const max_fitting_work = 100_000
const max_fitting_steps = 3 * max_steps

// Returns the ordered clips that are taken, and a lineup that has them.
fn Planner.take_ordered(
  self,
  ordered: [Candidate],
  house: [Candidate],
) -> (List<Candidate>, Draft) {
  var spares = ordered + house
  spares.sort_by_int(candidate => candidate.frames)
  groups = @split_into_groups(spares).0
  is_census_exact = not @has_overlaps(spares) and not groups.any(has_only_some_openers)

  shortest_opener = copy spares.first_where(candidate => candidate.is_opener)
  var census = Census(groups, @room, shortest_opener), taken = List<Candidate>()
  var fitter = Fitter { planner: self, spares, shortest_opener, example: Draft(@room) }
  for next in ordered {
    if census.has_room_for(next, spares) and (is_census_exact or fitter.fit(taken, next)) {
      census.add(next)
      taken.push(next)
    }
  }

  example = if is_census_exact { fitter.line_up(taken) } else { fitter.example }
  var draft = Draft(@room, required: taken)
  for pick in example.picks + house { _ = draft.add(pick, @rivalries) }
  (taken, draft)
}

fn Planner.has_overlaps(self, clips: [Candidate]) -> Bool {
  clips.any(candidate => @rivalries.groups_of(candidate.id).size > 1)
}

// This happens when some of a group's clips share another group with the break's last clip.
fn has_only_some_openers(group: Group) -> Bool {
  has_opener(group) and group.any(member => not member.is_opener)
}

// ## Counting

// Counts the clips that are taken, as if each were only in its largest group.
type Census {
  room_left: Int,
  group_of: Map<Size, Size>,  // By a clip's id.
  counts: List<Int>,          // By group.
  lacks_opener: List<Bool>,   // By group.
  shortest_opener: Candidate?,
  has_taken_opener: Bool = false,
  commonest: Size? = none,  // The group that has the most.
  taken: BitSet = BitSet(),
  taken_count: Int = 0,
  outsiders: Map<Size, List<Candidate>> = Map(),  // The spares that aren't in a group, once needed.
}

fn Census.new(groups: [Group], room: Length, shortest_opener: Candidate?) -> Census {
  var group_of = Map<Size, Size>()
  for group, members in groups {
    for member in members { group_of[member.id] = group }
  }

  lacks_opener = groups.map(members => not has_opener(members))
  Census {
    room_left: room,
    group_of,
    counts: List.filled(groups.size, 0),
    lacks_opener,
    shortest_opener,
  }
}

// Which group would have the most clips if this one were taken, and how many.
fn Census.commonest_with(self, next: Candidate) -> (Size, Int)? {
  so_far = @commonest.map(group => (group, @counts[group]))
  group = @group_of.get(next.id) else return so_far
  if @counts[group] >= (so_far?.1 else 0) { (group, @counts[group] + 1) } else { so_far }
}

// A group's clips need one fewer others to go between them, and one more before them if none is
// an opener. The shortest spares will do best.
fn Census.has_room_for(edit self, next: Candidate, spares: [Candidate]) -> Bool {
  needs_opener = not @has_taken_opener and not next.is_opener
  if needs_opener and @shortest_opener is none { return false }

  opener = if needs_opener { @shortest_opener } else { none }
  var room_left = @room_left - next.frames - (opener?.frames else 0)
  if room_left < 0 { return false }

  (group, count) = @commonest_with(next) else return true
  others = @taken_count + 1 - count + if needs_opener { 1 } else { 0 }
  var needed = count - 1 - others + if @lacks_opener[group] { 1 } else { 0 }
  if needed <= 0 { return true }

  for spare in @outsiders.get_or_insert_by(
    group,
    () => spares.filter(each => @group_of.get(each.id) != group),
  ) {
    if spare.id == next.id or spare.id == opener?.id or @taken.has(spare.id) { continue }
    room_left -= spare.frames
    needed -= 1
    if room_left < 0 or needed == 0 { return room_left >= 0 }
  }

  false
}

fn Census.add(edit self, next: Candidate) {
  @commonest = @commonest_with(next)?.0
  if @group_of.get(next.id) is some(group) { @counts[group] += 1 }
  @room_left -= next.frames
  @taken.add(next.id)
  @taken_count += 1
  if next.is_opener { @has_taken_opener = true }
}

// ## Finding a lineup

type Fitter {
  planner: read Planner,
  spares: [Candidate],  // All the clips, with the shortest first.
  shortest_opener: Candidate?,
  example: Draft,  // It has all the clips that are taken.
  work_left: Int = max_fitting_work,
  steps_left: Int = max_fitting_steps,
}

// Looks for an example that has one more clip, and returns whether it found one.
fn Fitter.fit(edit self, taken: [Candidate], next: Candidate) -> Bool {
  rivalries = @planner.rivalries
  if @example.has(next)
      or @example.add(next, rivalries)
      or (@work_left > 0
        and add_after_spare(edit @example, next, @spares, rivalries, edit @work_left)) {
    @work_left += @spares.size  // A long lineup mustn't run out of work just for its length.
    return true
  }

  if @work_left > taken.size * taken.size and @keep_if_whole(@line_up(taken + [next])) {
    return true
  }

  @steps_left > 0 and @keep_if_whole(@search(taken + [next]))
}

fn Fitter.keep_if_whole(edit self, take draft: Draft) -> Bool {
  if not draft.is_whole() { return false }
  @example = draft
  true
}

// Arranges the clips, and adds those that are left over with spares between them.
fn Fitter.line_up(edit self, required: [Candidate]) -> Draft {
  var chosen = copy required
  if not has_opener(required) and @shortest_opener is some(opener) { chosen.push(opener) }

  var draft = @planner.requiring(required).arrange(chosen)
  @work_left -= required.size * required.size
  for next in required {
    if not draft.has(next)
        and not draft.add(next, @planner.rivalries)
        and not add_after_spare(edit draft, next, @spares, @planner.rivalries, edit @work_left) {
      break
    }
  }

  draft
}

// Tries every lineup for a while, and stops at the first that has all these clips.
fn Fitter.search(edit self, required: [Candidate]) -> Draft {
  empty = Draft(@planner.room, required)
  steps = min(@steps_left, max_steps)

  // A search only keeps a draft that has all the required clips, so any that isn't empty will do.
  var search = Search { goal: 1, current: empty, best: empty, steps_left: steps }
  search.extend(required + @spares.filter(spare => not empty.requires(spare)), @planner.rivalries)
  @steps_left -= steps - search.steps_left
  search.best
}

// Adds the first of the spares that a clip can follow, and then that clip. Returns false, and
// leaves the draft as it was, if there's none.
fn add_after_spare(
  edit draft: Draft,
  next: Candidate,
  spares: [Candidate],
  rivalries: Rivalries,
  edit work_left: Int,
) -> Bool {
  for spare in spares {
    if draft.filled + spare.frames + next.frames > draft.room { break }
    work_left -= 1
    if spare.id == next.id or rivalries.are_rivals(spare.id, next.id) { continue }
    if not draft.add(spare, rivalries) { continue }
    if draft.add(next, rivalries) { return true }
    draft.remove_last()
  }

  false
}
