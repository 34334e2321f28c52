// Changes to the tallies that are waiting to be saved, in order. Listeners add them, and one task
// saves them. A save can't be abandoned once it has begun, so a listener that made its own would
// be stuck behind a slow disk.

// A panic in a shared type's method would end the whole process.
must only panic explicitly

import tasks
import ./disk_clock { Deadline, DiskClock }
import ./state { State }
import ./tally { Job }
import ./units { Name }
import ./waiting_holds { ClipCounts, WaitingHolds }

// Listeners don't plan while this many bookings are waiting. A whole audience's huge lineups could
// otherwise run out of memory as they're saved, or all be saved too late.
const max_waiting_bookings = 15_000

const job_added = tasks.Notify.new()
const save_ended = tasks.Notify.new()

pub shared port Backlog = Jobs {
  add,
  is_empty,
  has_room,
  oldest,
  holds_for,
  count_holds,
  mark_saving,
  state_before_save,
  mark_saved,
  mark_failed,
  has_saved,
  is_stalled,
}

type Waiting { job: Job, deadline: Deadline }

pub type Jobs {
  waiting: Deque<Waiting> = Deque(),
  saved: Size = 0,    // How many jobs came before those.
  bookings: Int = 0,  // In the jobs that are waiting.
  holds: WaitingHolds = WaitingHolds(),
  state_before_save: Frozen<State>? = none,
  has_last_save_failed: Bool = false,
}

pub fn new() -> Jobs { Jobs {} }

// Returns a ticket for `has_saved`.
pub fn Jobs.add(edit self, take job: Job) -> Int {
  @add_to_bookings(count_bookings(job))
  if job is :hold(bookings) {
    @holds.add(bookings)
    DiskClock.add_waiting_lineup(bookings.size)
  }

  @waiting.push_back(Waiting { job, deadline: DiskClock.new_deadline() })
  job_added.wake_all()
  @saved + @waiting.size
}

fn Jobs.add_to_bookings(edit self, change: Int) {
  @bookings = @bookings.checked_add(change) else panic("it only counts bookings that are in memory")
}

fn count_bookings(job: Job) -> Size {
  if job is :hold(bookings) { bookings.size } else { 1 }
}

pub fn Jobs.is_empty(self) -> Bool { @waiting.is_empty() }

// A retry needs more room, so it comes after everyone's first plan. Otherwise a name's connections
// could keep others waiting while they lose clips to each other.
pub fn Jobs.has_room(self, is_retry: Bool) -> Bool {
  @bookings < if is_retry { max_waiting_bookings / 3 } else { max_waiting_bookings }
}

// Returns the oldest jobs, and stops once they have `max_bookings` bookings between them.
pub fn Jobs.oldest(self, max_bookings: Size) -> List<Job> {
  var oldest = List<Job>(), room = Int(max_bookings)
  for waiting in @waiting {
    if room <= 0 { break }
    room -= count_bookings(waiting.job)
    oldest.push(waiting.job)
  }

  oldest
}

// How many of a listener's bookings are waiting to be held.
pub fn Jobs.holds_for(self, listener: Name) -> ClipCounts { @holds.of_listener(listener) }

// How many of a clip's bookings are waiting to be held, for all listeners.
pub fn Jobs.count_holds(self, clip: Name) -> Int { @holds.of_clip(clip) }

// The store may show a batch a moment before it's marked as saved here. So during a save, this
// keeps a State that has none of the jobs that are waiting, and with which none is counted twice.
pub fn Jobs.mark_saving(edit self, take before: Frozen<State>) { @state_before_save = before }

pub fn Jobs.state_before_save(self) -> Frozen<State>? { @state_before_save }

// Removes the oldest `count` jobs.
pub fn Jobs.mark_saved(edit self, count: Size) {
  for _ in 0..count {
    done = @waiting.pop_front() else break
    @add_to_bookings(-count_bookings(done.job))
    if done.job is :hold(bookings) {
      @holds.remove(bookings)
      DiskClock.remove_waiting_lineup(bookings.size)
    }

    @saved += 1
  }

  @state_before_save = none
  @has_last_save_failed = false
  save_ended.wake_all()
}

pub fn Jobs.mark_failed(edit self) {
  @state_before_save = none
  @has_last_save_failed = true
  save_ended.wake_all()
}

pub fn Jobs.has_saved(self, ticket: Int) -> Bool { @saved >= ticket }

// Whether the disk is failing, or is late with the oldest job.
pub fn Jobs.is_stalled(self) -> Bool {
  oldest = @waiting.first() else return false
  @has_last_save_failed or DiskClock.has_passed(oldest.deadline)
}

// Waits until there's a job to save. Returns false if it's canceled first.
pub fn wait_for_job() -> Bool { job_added.wait_until(forever, () => not Backlog.is_empty()) }

// Waits until `test` holds, the backlog is stalled or the deadline has passed.
pub fn wait_until(deadline: Deadline, test: nonblocking fn() -> Bool) {
  // A wait times out early if the disk's clock stopped meanwhile.
  while not DiskClock.has_passed(deadline) and not tasks.is_canceled() {
    time_left = DiskClock.time_until(deadline)
    if save_ended.wait_until(time_left, () => test() or Backlog.is_stalled()) { return }
  }
}
