// Counts the backlog's bookings that are waiting to be held, so that planning needn't search it.

// The backlog calls these methods, and a panic there would end the whole process.
must only panic explicitly

import ./tally { Booking }
import ./units { Name }

// By a clip's name. None of them is 0.
pub type ClipCounts = Map<Name, Int>

pub type WaitingHolds { for_all: ClipCounts = Map(), by_listener: Map<Name, ClipCounts> = Map() }

pub fn WaitingHolds.new() -> WaitingHolds { WaitingHolds {} }

pub fn WaitingHolds.add(edit self, bookings: [Booking]) { @count(bookings, 1) }

pub fn WaitingHolds.remove(edit self, bookings: [Booking]) { @count(bookings, -1) }

pub fn WaitingHolds.of_listener(self, listener: Name) -> ClipCounts {
  @by_listener.get(listener) else Map()
}

pub fn WaitingHolds.of_clip(self, clip: Name) -> Int { @for_all.get(clip) else 0 }

type Sign = Int where -1 <= it <= 1

fn WaitingHolds.count(edit self, bookings: [Booking], sign: Sign) {
  for booking in bookings {
    count_clip(edit @for_all, booking.clip, sign)
    edit own = @by_listener.get_or_insert_by(booking.listener, () => Map())
    count_clip(edit own, booking.clip, sign)
    if own.is_empty() { @by_listener.swap_remove(booking.listener) }
  }
}

fn count_clip(edit counts: ClipCounts, clip: Name, sign: Sign) {
  edit count = counts.get_or_insert(clip, 0)
  count = count.checked_add(sign) else panic("it only counts bookings that are in memory")
  if count == 0 { counts.swap_remove(clip) }
}
