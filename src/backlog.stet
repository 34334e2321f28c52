// Changes to the tallies that are waiting to be saved, in order. Listeners add them, and one task
// saves them. A save can't be abandoned once it has begun, so a listener that made its own would
// be stuck behind a slow disk.

// A panic in a shared type's method would end the whole process.
must only panic explicitly

import tasks
import ./state { State }
import ./tally { Job }
import ./units { Name }

// The backlog is stalled once a job has waited this long, by the backlog's own clock.
pub const max_wait = 2s

// That clock is for timing the disk, so it leaves out the time that the broker is busy, or is kept
// from running. It ticks often, and it stops whenever the next tick is overdue.
const tick_time = 10ms
const max_tick_time = 2 * tick_time

// It doesn't stop while a longer lineup than this is waiting, since an audience of those could hold
// up the show for much longer.
pub const max_short_lineup = 12

// Listeners don't plan while this many bookings are waiting. A whole audience's huge lineups could
// otherwise run out of memory as they're saved, or all be saved too late.
const max_waiting_bookings = 15_000

pub const job_added = tasks.Notify.new()
const save_ended = tasks.Notify.new()

pub shared port Backlog = Jobs {
  add,
  is_empty,
  has_room,
  oldest,
  holds_for,
  count_holds,
  mark_saving,
  state_before_save,
  mark_saved,
  mark_failed,
  has_saved,
  is_stalled,
  now,
  tick,
  excuse,
}

// By a clip's name. None of them is 0.
pub type ClipCounts = Map<Name, Int>

type Waiting { job: Job, since: MonotonicTime }

pub type Jobs {
  waiting: Deque<Waiting> = Deque(),
  saved: Size = 0,            // How many jobs came before those.
  bookings: Int = 0,          // In the jobs that are waiting.
  holds: ClipCounts = Map(),  // How many of those bookings are to be held.
  holds_by_listener: Map<Name, ClipCounts> = Map(),
  long_lineups: Int = 0,
  state_before_save: Frozen<State>? = none,
  has_last_save_failed: Bool = false,
  excused: Duration = 0s,  // How far its clock is behind the real one, until it stops.
  stops_at: MonotonicTime,
}

pub fn new() -> Jobs { Jobs { stops_at: Clock.monotonic() } }

// Returns a ticket for `has_saved`.
pub fn Jobs.add(edit self, take job: Job) -> Int {
  @add_to_counts(job, sign: 1)
  @waiting.push_back(Waiting { job, since: @now() })
  job_added.wake_all()
  @saved + @waiting.size
}

type Sign = Int where -1 <= it <= 1

fn Jobs.add_to_counts(edit self, job: Job, sign: Sign) {
  add_to(edit @bookings, sign * count_bookings(job))
  :hold(bookings) = job else return
  if bookings.size > max_short_lineup {
    @tick()  // So that the clock doesn't jump.
    add_to(edit @long_lineups, sign)
  }

  for booking in bookings {
    add_to_clip(edit @holds, booking.clip, sign)
    edit own = @holds_by_listener.get_or_insert_by(booking.listener, () => Map())
    add_to_clip(edit own, booking.clip, sign)
    if own.is_empty() { @holds_by_listener.swap_remove(booking.listener) }
  }
}

fn add_to_clip(edit counts: ClipCounts, clip: Name, sign: Sign) {
  edit count = counts.get_or_insert(clip, 0)
  add_to(edit count, sign)
  if count == 0 { counts.swap_remove(clip) }
}

fn add_to(edit count: Int, change: Int) {
  count = count.checked_add(change) else panic("it only counts bookings that are in memory")
}

fn count_bookings(job: Job) -> Size {
  if job is :hold(bookings) { bookings.size } else { 1 }
}

pub fn Jobs.is_empty(self) -> Bool { @waiting.is_empty() }

// A retry needs more room, so it comes after everyone's first plan. Otherwise a name's connections
// could keep others waiting while they lose clips to each other.
pub fn Jobs.has_room(self, is_retry: Bool) -> Bool {
  @bookings < if is_retry { max_waiting_bookings / 3 } else { max_waiting_bookings }
}

// Returns the oldest jobs, and stops once they have `max_bookings` bookings between them.
pub fn Jobs.oldest(self, max_bookings: Size) -> List<Job> {
  var oldest = List<Job>(), room = Int(max_bookings)
  for waiting in @waiting {
    if room <= 0 { break }
    room -= count_bookings(waiting.job)
    oldest.push(waiting.job)
  }

  oldest
}

// How many of a listener's bookings are waiting to be held.
pub fn Jobs.holds_for(self, listener: Name) -> ClipCounts {
  @holds_by_listener.get(listener) else Map()
}

// How many of a clip's bookings are waiting to be held, for all listeners.
pub fn Jobs.count_holds(self, clip: Name) -> Int { @holds.get(clip) else 0 }

// The store may show a batch a moment before it's marked as saved here. So during a save, this
// keeps a State that has none of the jobs that are waiting, and with which none is counted twice.
pub fn Jobs.mark_saving(edit self, take before: Frozen<State>) { @state_before_save = before }

pub fn Jobs.state_before_save(self) -> Frozen<State>? { @state_before_save }

// Removes the oldest `count` jobs.
pub fn Jobs.mark_saved(edit self, count: Size) {
  for _ in 0..count {
    done = @waiting.pop_front() else break
    @add_to_counts(done.job, sign: -1)
    @saved += 1
  }

  @state_before_save = none
  @has_last_save_failed = false
  save_ended.wake_all()
}

pub fn Jobs.mark_failed(edit self) {
  @state_before_save = none
  @has_last_save_failed = true
  save_ended.wake_all()
}

pub fn Jobs.has_saved(self, ticket: Int) -> Bool { @saved >= ticket }

pub fn Jobs.is_stalled(self) -> Bool {
  oldest = @waiting.first() else return false
  @has_last_save_failed or @now() - oldest.since >= max_wait
}

// The backlog's clock.
pub fn Jobs.now(self) -> MonotonicTime {
  time = Clock.monotonic() - @excused
  if @long_lineups > 0 { time } else { min(time, @stops_at) }
}

// Lets the clock run on from where it is.
pub fn Jobs.tick(edit self) {
  now = @now()
  @excused = Clock.monotonic() - now
  @stops_at = now + max_tick_time
}

// Takes time that has just passed off every job's wait, because no job could be saved in it.
pub fn Jobs.excuse(edit self, time: Duration) { @excused += time }

// Waits until `test` holds, the backlog is stalled or its clock reaches the deadline.
pub fn wait_until(deadline: MonotonicTime, test: nonblocking fn() -> Bool) {
  // A wait may time out early by that clock, if it was stopped meanwhile.
  while Backlog.now() < deadline and not tasks.is_canceled() {
    if save_ended.wait_until(deadline - Backlog.now(), () => test() or Backlog.is_stalled()) {
      return
    }
  }
}

// Runs the backlog's clock whenever jobs are waiting, until it's canceled.
pub fn keep_time() {
  while job_added.wait_until(forever, () => not Backlog.is_empty()) {
    Backlog.tick()
    if tasks.sleep(tick_time) is not :woke { return }
  }
}
