// Settlements that are waiting to be saved. A listener only adds to this, so the end of a clip
// never waits for the disk.

// A panic in a shared type's method would end the whole process.
must only panic explicitly

import tasks
import ./tally { Booking }

pub const settlement_added = tasks.Notify.new()

pub shared port Backlog = Settlements { add, is_empty, oldest, remove_oldest }

pub data Settlement { booking: Booking, was_played: Bool }

pub type Settlements { waiting: Deque<Settlement> = Deque() }

pub fn new() -> Settlements { Settlements {} }

pub fn Settlements.add(edit self, take booking: Booking, was_played: Bool) {
  @waiting.push_back(Settlement { booking, was_played })
  settlement_added.wake_all()
}

pub fn Settlements.is_empty(self) -> Bool { @waiting.is_empty() }

pub fn Settlements.oldest(self, max_count: Size) -> List<Settlement> {
  var oldest = List<Settlement>()
  for index in 0..min(max_count, @waiting.size) { oldest.push(@waiting[index]) }

  oldest
}

pub fn Settlements.remove_oldest(edit self, count: Size) {
  for _ in 0..count { _ = @waiting.pop_front() }
}
