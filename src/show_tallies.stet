// How often each listener has had each clip in each show, with those that are on hold. Every clip
// is counted, since its order may come later in the show. A show doesn't outlive the process, so
// none of this is saved.
//
// A listener that's behind may start a break in one show after the next has begun, so several shows
// are kept.

// A panic in a shared type's method would end the whole process.
must only panic explicitly

import sorted { SortedMap }
import ./tally { Booking, HoldId }
import ./units { Limit, Name, ShowId }

pub shared port ShowTallies = Shows { used, hold, keep, give_back, forget_before }

pub type Shows { shows: Map<ShowId, Tallies> = Map(), oldest: ShowId = 0 }

// A show may have very many of these counts, so they go by a clip's id and not its name.
type Tallies {
  clip_ids: Map<Name, u32> = Map(),
  counts: SortedMap<Name, Map<u32, u32>> = SortedMap(),  // By listener.
  holds: Set<HoldId> = Set(),                            // Those that may still be given back.
}

pub fn new() -> Shows { Shows {} }

pub fn Shows.used(self, show: ShowId, listener: Name, clip: Name) -> Int {
  @shows.get(show)?.used(listener, clip) else 0
}

// Returns false, and counts nothing, if `per_show` is used up or the show is forgotten.
pub fn Shows.hold(edit self, show: ShowId, booking: Booking, per_show: Limit?) -> Bool {
  if show < @oldest { return false }
  if per_show is some(limit) and @used(show, booking.listener, booking.clip) >= limit {
    return false
  }

  @shows.get_or_insert_by(show, () => Tallies {}).hold(booking)
  true
}

// The booking stays counted for the rest of the show.
pub fn Shows.keep(edit self, show: ShowId, id: HoldId) {
  if edit @shows.get(show) is some(tallies) { tallies.holds.swap_remove(id) }
}

// Does nothing if the booking isn't on hold, so it's safe to repeat.
pub fn Shows.give_back(edit self, show: ShowId, booking: Booking) {
  if edit @shows.get(show) is some(tallies) { tallies.give_back(booking) }
}

pub fn Shows.forget_before(edit self, oldest: ShowId) {
  @oldest = max(@oldest, oldest)
  @shows.retain((show, _) => show >= oldest)
}

fn Tallies.used(self, listener: Name, clip: Name) -> u32 {
  id = @clip_ids.get(clip) else return 0
  counts = @counts.get(listener) else return 0
  counts.get(id) else 0
}

fn Tallies.hold(edit self, booking: Booking) {
  @add(booking, 1)
  @holds.add(booking.id)
}

fn Tallies.give_back(edit self, booking: Booking) {
  if @holds.swap_remove(booking.id) { @add(booking, -1) }
}

type Step = Int where -1 <= it <= 1

fn Tallies.add(edit self, booking: Booking, step: Step) {
  next_id = u32.of(@clip_ids.size) else panic("each clip's name is in memory")
  id = copy @clip_ids.get_or_insert(booking.clip, next_id)
  edit count = @counts.get_or_insert(booking.listener, Map()).get_or_insert(id, 0)
  count = u32.of(Int(count) + step) else panic("a count is of plays that the clip's limit allowed")
}
