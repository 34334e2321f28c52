// How often each listener has had each clip in each show, with those that are on hold. Every clip
// is counted, since its order may come later in the show. A show doesn't outlive the process, so
// none of this is saved.
//
// A listener that's behind may start a break in one show after the next has begun, so several shows
// are kept.

// A panic in a shared type's method would end the whole process.
must only panic explicitly

import sorted { SortedMap }
import ./tally { Booking, HoldId }
import ./units { Limit, Name, ShowId }

pub shared port ShowTallies = Shows { used, hold, keep, give_back, forget_before }

pub type Shows { shows: Map<ShowId, Tallies> = Map(), oldest: Int = 0 }

// A show may have very many of these counts, so they go by a clip's id and not its name.
type Tallies {
  clip_ids: Map<Name, u32> = Map(),
  counts: SortedMap<Name, List<Count>> = SortedMap(),  // By listener. Holds are included.
  holds: Map<Name, Set<Held>> = Map(),  // By listener. A name may have thousands of connections.
}
  claim @counts.is_valid()

  // No two clips have one id.
  claim every name, id in @clip_ids {
    id < @clip_ids.size and every other, other_id in @clip_ids { other == name or other_id != id }
  }

  // Nothing is counted under an id that a new clip could get.
  claim every listener: Name {
    if @counts.get(listener) is some(counts) {
      every count in counts { count.clip < @clip_ids.size }
    }
  }

data Count { clip: u32, times: u32 }
data Held { clip: u32, id: HoldId }

pub fn new() -> Shows { Shows {} }

pub fn Shows.used(self, show: ShowId, listener: Name, clip: Name) -> Int {
  @shows.get(show)?.used(listener, clip) else 0
}

// Whether this booking's count in this show has changed by so much, and no other count has.
spec fn Shows.differs_by(self, before: Shows, show: ShowId, booking: Booking, change: Int) -> Bool {
  every key: (ShowId, Name, Name) {
    @used(key.0, key.1, key.2)
      == before.used(key.0, key.1, key.2)
        + if key == (show, booking.listener, booking.clip) { change } else { 0 }
  }
}

// Returns false, and counts nothing, if `per_show` is used up or the show is forgotten.
pub fn Shows.hold(edit self, show: ShowId, booking: Booking, per_show: Limit?) -> Bool {
  spec before = (old self).used(show, booking.listener, booking.clip)
  claim result == (show >= @oldest and if per_show is some(limit) { before < limit })
  claim @oldest == old @oldest
  claim @differs_by(old self, show, booking, if result { 1 } else { 0 })

  if show < @oldest { return false }
  if per_show is some(limit) and @used(show, booking.listener, booking.clip) >= limit {
    return false
  }

  @shows.get_or_insert_by(show, () => Tallies {}).hold(booking)
  true
}

// The booking stays counted for the rest of the show.
pub fn Shows.keep(edit self, show: ShowId, booking: Booking) {
  claim @oldest == old @oldest and @differs_by(old self, show, booking, 0)

  if edit @shows.get(show) is some(tallies) { _ = tallies.release(booking) }
}

// Does nothing if the booking isn't on hold, so it's safe to repeat.
pub fn Shows.give_back(edit self, show: ShowId, booking: Booking) {
  spec was_held = (old self).shows.get(show)?.is_holding(booking) == true
  claim @oldest == old @oldest
  claim @differs_by(old self, show, booking, if was_held { -1 } else { 0 })

  if edit @shows.get(show) is some(tallies) { tallies.give_back(booking) }
}

pub fn Shows.forget_before(edit self, oldest: Int) {
  // No count is lost that a later hold could depend on.
  claim @oldest >= old @oldest
  claim every show: ShowId {
    if show >= @oldest { identical(@shows.get(show), (old self).shows.get(show)) }
  }

  @oldest = max(@oldest, oldest)
  @shows.retain((show, _) => show >= oldest)
}

fn Tallies.used(self, listener: Name, name: Name) -> Int {
  clip = @clip_ids.get(name) else return 0
  counts = @counts.get(listener) else return 0
  times_used(counts, clip)
}

spec fn Tallies.differs_by(self, before: Tallies, booking: Booking, change: Int) -> Bool {
  every key: (Name, Name) {
    @used(key.0, key.1)
      == before.used(key.0, key.1)
        + if key == (booking.listener, booking.clip) { change } else { 0 }
  }
}

spec fn Tallies.is_holding(self, booking: Booking) -> Bool {
  @clip_ids.get(booking.clip) is some(clip)
    and @holds.get(booking.listener) is some(holds)
    and holds.has(Held { clip, id: booking.id })
}

fn Tallies.hold(edit self, booking: Booking) {
  claim @differs_by(old self, booking, 1)

  next_id = u32.of(@clip_ids.size) else panic("each clip's name is in memory")
  clip = copy @clip_ids.get_or_insert(booking.clip, next_id)
  @holds.get_or_insert_by(booking.listener, () => Set()).add(Held { clip, id: booking.id })
  add_to_count(edit @counts.get_or_insert(booking.listener, []), clip, 1)
}

fn Tallies.give_back(edit self, booking: Booking) {
  claim @differs_by(old self, booking, if (old self).is_holding(booking) { -1 } else { 0 })

  clip = @release(booking) else return
  add_to_count(edit @counts.get_or_insert(booking.listener, []), clip, -1)
}

fn times_used(counts: [Count], clip: u32) -> u32 {
  index = counts.find_where(each => each.clip == clip) else return 0
  counts[index].times
}

type Change = Int where -1 <= it <= 1

fn add_to_count(edit counts: List<Count>, clip: u32, change: Change) {
  claim every other: u32 {
    times_used(counts, other)
      == times_used(old counts, other) + if other == clip { change } else { 0 }
  }

  claim every i in 0..counts.size {
    counts[i].clip == if i < (old counts).size { (old counts)[i].clip } else { clip }
  }

  times = u32.of(Int(times_used(counts, clip)) + change)
    else panic("each hold was counted, and no limit allows that many plays")
  index =
    counts.find_where(each => each.clip == clip) else return counts.push(Count { clip, times })
  counts[index].times = times
}

// Takes a booking off hold, and returns its clip's id. Returns none if it wasn't on hold.
fn Tallies.release(edit self, booking: Booking) -> u32? {
  claim identical(@clip_ids, old @clip_ids) and identical(@counts, old @counts)
  claim result == if (old self).is_holding(booking) { @clip_ids.get(booking.clip) } else { none }
  claim @differs_by(old self, booking, 0)

  clip = copy try @clip_ids.get(booking.clip)
  edit holds = try @holds.get(booking.listener)
  if not holds.swap_remove(Held { clip, id: booking.id }) { return none }
  if holds.is_empty() { @holds.swap_remove(booking.listener) }
  clip
}
