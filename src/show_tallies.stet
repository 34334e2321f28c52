// How often each listener has had each clip in each show, with those that are on hold. Every clip
// is counted, since its order may come later in the show. A show doesn't outlive the process, so
// none of this is saved.
//
// A listener that's behind may start a break in one show after the next has begun, so several shows
// are kept.

// A panic in a shared type's method would end the whole process.
must only panic explicitly

import sorted { SortedMap }
import ./tally { Booking, HoldId }
import ./units { Limit, Name, ShowId }

pub shared port ShowTallies = Shows { used, hold, keep, give_back, forget_before }

pub type Shows { shows: Map<ShowId, Tallies> = Map(), oldest: ShowId = 0 }

// A show may have very many of these counts, so they go by a clip's id and not its name.
type Tallies {
  clip_ids: Map<Name, u32> = Map(),
  kept: SortedMap<Name, List<Count>> = SortedMap(),  // By listener.
  holds: Map<Name, List<Held>> = Map(),              // By listener.
}

data Count { clip: u32, times: u32 }
data Held { clip: u32, id: HoldId }

pub fn new() -> Shows { Shows {} }

pub fn Shows.used(self, show: ShowId, listener: Name, clip: Name) -> Int {
  @shows.get(show)?.used(listener, clip) else 0
}

// Returns false, and counts nothing, if `per_show` is used up or the show is forgotten.
pub fn Shows.hold(edit self, show: ShowId, booking: Booking, per_show: Limit?) -> Bool {
  if show < @oldest { return false }
  if per_show is some(limit) and @used(show, booking.listener, booking.clip) >= limit {
    return false
  }

  @shows.get_or_insert_by(show, () => Tallies {}).hold(booking)
  true
}

// The booking stays counted for the rest of the show.
pub fn Shows.keep(edit self, show: ShowId, booking: Booking) {
  if edit @shows.get(show) is some(tallies) { tallies.keep(booking) }
}

// Does nothing if the booking isn't on hold, so it's safe to repeat.
pub fn Shows.give_back(edit self, show: ShowId, booking: Booking) {
  if edit @shows.get(show) is some(tallies) { _ = tallies.release(booking) }
}

pub fn Shows.forget_before(edit self, oldest: ShowId) {
  @oldest = max(@oldest, oldest)
  @shows.retain((show, _) => show >= oldest)
}

fn Tallies.used(self, listener: Name, name: Name) -> Int {
  clip = @clip_ids.get(name) else return 0
  held = @holds.get(listener)?.count(each => each.clip == clip) else 0
  kept = @kept.get(listener)?.first_where(each => each.clip == clip)?.times else 0
  held + kept
}

fn Tallies.hold(edit self, booking: Booking) {
  next_id = u32.of(@clip_ids.size) else panic("each clip's name is in memory")
  clip = copy @clip_ids.get_or_insert(booking.clip, next_id)
  @holds.get_or_insert(booking.listener, []).push(Held { clip, id: booking.id })
}

fn Tallies.keep(edit self, booking: Booking) {
  clip = @release(booking) else return
  edit counts = @kept.get_or_insert(booking.listener, [])
  if edit counts.first_where(each => each.clip == clip) is some(count) {
    count.times = count.times.checked_add(1) else panic("no limit allows that many plays")
  } else {
    counts.push(Count { clip, times: 1 })
  }
}

// Takes a booking off hold, and returns its clip's id. Returns none if it wasn't on hold.
fn Tallies.release(edit self, booking: Booking) -> u32? {
  clip = copy try @clip_ids.get(booking.clip)
  edit holds = try @holds.get(booking.listener)
  _ = holds.remove(try holds.find(Held { clip, id: booking.id }))
  if holds.is_empty() { @holds.swap_remove(booking.listener) }
  clip
}
