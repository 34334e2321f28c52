// Changes to the tallies that are waiting to be saved, in order. Listeners add them, and one task
// saves them. A save can't be abandoned once it has begun, so a listener that made its own would
// be stuck behind a slow disk.

// A panic in a shared type's method would end the whole process.
must only panic explicitly

import tasks
import ./tally { Booking }

pub const job_added = tasks.Notify.new()
pub const save_ended = tasks.Notify.new()

pub shared port Backlog = Jobs {
  add,
  is_empty,
  oldest,
  mark_saved,
  has_saved,
  mark_stalled,
  is_stalled,
}

pub type Job = hold(List<Booking>) | give_back(Booking) | count(Booking)

pub type Jobs {
  waiting: Deque<Job> = Deque(),
  saved: Size = 0,        // How many jobs came before those.
  stalled: Bool = false,  // Whether a save has failed or run late since the last one succeeded.
}

pub fn new() -> Jobs { Jobs {} }

// Returns a ticket for `has_saved`.
pub fn Jobs.add(edit self, take job: Job) -> Int {
  @waiting.push_back(job)
  job_added.wake_all()
  @saved + @waiting.size
}

pub fn Jobs.is_empty(self) -> Bool { @waiting.is_empty() }

pub fn Jobs.oldest(self, max_count: Size) -> List<Job> {
  var oldest = List<Job>()
  for index in 0..min(max_count, @waiting.size) { oldest.push(@waiting[index]) }

  oldest
}

// Removes the oldest `count` jobs.
pub fn Jobs.mark_saved(edit self, count: Size) {
  for _ in 0..count {
    if @waiting.pop_front() is not none { @saved += 1 }
  }

  @stalled = false
  save_ended.wake_all()
}

pub fn Jobs.has_saved(self, ticket: Int) -> Bool { @saved >= ticket }

pub fn Jobs.mark_stalled(edit self) {
  // With nothing left to save, nothing would clear it.
  @stalled = not @waiting.is_empty()
  save_ended.wake_all()
}

pub fn Jobs.is_stalled(self) -> Bool { @stalled }
