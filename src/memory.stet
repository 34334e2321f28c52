// Decides whether there's room for another clip, another listener or a break's holds.
//
// The late frames after a pause can fill the feed, and leave every listener partway through a
// write. The show can't refuse that memory, and the runtime stops tasks when it runs out. So all
// that can be refused has to leave room for it.
import runtime
import server/config
import ./feed { Feed }
import ./seats { Seats }
import ./units { max_frame_size }

const small_batch = 4 << 10
const large_batch = 32 << 10

// These were measured, for a listener that's waiting. The runtime counts the first as long-lived.
const connection_size = 8 << 10
const session_size = 6 << 10

// Breaks are padded once memory is too short for new tallies, so clips have to leave some for them.
const memory_for_tallies = 32 << 20

// The store needs about this many times a clip's size to write it out, which it does when the clip
// is saved and again whenever the log is compacted.
const copies_to_write = 4

// Clips leave room for a full audience, and at least a sixteenth of the limit besides, or its
// breaks would be padded.
pub fn has_room_for_clip(size: Size, largest_stored: Size) -> Bool {
  to_write = copies_to_write * max(size, largest_stored)
  spare = max(to_write, share_of_limit(16))
  config.has_memory_for_growth(size + to_write + memory_for_tallies)
    and has_room(size + spare, listeners: Seats.capacity())
}

// The last listener to get in mustn't take the room for everyone's holds.
pub fn has_room_for_listener() -> Bool {
  has_room(share_of_limit(64), listeners: Seats.count_taken() + 1)
}

// Tallies are kept for good, so they mustn't take the room that a later audience needs to get in.
pub fn has_room_for_holds() -> Bool {
  config.has_memory_for_growth() and has_room(0, listeners: Seats.capacity() / 4)
}

// A listener that has several frames to catch up on gets about this many bytes in each write. Large
// writes are quicker, but no room is kept for them.
pub fn batch_size() -> Size {
  if has_room(Seats.count_taken() * 2 * large_batch, listeners: 0) {
    large_batch
  } else {
    small_batch
  }
}

// Whether the show would have all that it may need with `bytes` more in use, and with at least this
// many listeners.
fn has_room(bytes: Int, listeners: Int) -> Bool {
  // A simulation has no limit.
  limit = runtime.read(:memory_limit) else return true
  in_use = runtime.read(:memory) else return true
  long_lived = runtime.read(:memory_long_lived) else return true

  // Tasks are stopped from seven eighths of the limit, and the largest a little sooner.
  room = limit / 64 * 55 - bytes - Feed.room_to_grow()
  present = Seats.count_taken()
  for_this_show = in_use + present * write_size(Feed.frame_size())

  // A later show won't have this one's lineups, but it may have larger frames and more listeners.
  to_come = max(listeners - present, 0)
  for_any_show = long_lived
    + to_come * connection_size
    + (present + to_come) * (session_size + write_size(max_frame_size))
  max(for_this_show, for_any_show) <= room
}

fn share_of_limit(shares: Int) -> Int { (runtime.read(:memory_limit) else 0) / shares }

// The memory for one small write. Its buffer grows by doubling, and a frame is never split.
fn write_size(frame_size: Size) -> Int { 2 * small_batch + frame_size }
