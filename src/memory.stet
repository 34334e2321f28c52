// Decides whether there's room for another clip, another listener or a break's holds. There are two
// questions to ask.
//
// `leaves_room_for_show` is asked of everything that can be refused. The late frames after a pause
// can fill the feed, and leave every listener partway through a write. The show can't refuse that
// memory, and the runtime stops tasks when it runs out.
//
// `config.has_memory_for_growth` is also asked of what's stored, which is clips and holds.
// Long-lived data has a lower ceiling of its own, and the runtime stops a task that takes it much
// past that.
import runtime
import server/config
import ./feed { Feed }
import ./seats { Seats }
import ./units { max_frame_size }

const small_write = 4 << 10
const large_write = 32 << 10

// These were measured, for a listener that's waiting. The runtime counts the first as long-lived.
const connection_size = 8 << 10
const session_size = 6 << 10

// Breaks are padded once memory is too short for new tallies, so clips have to leave some for them.
const memory_for_tallies = 32 << 20

// The store needs about this many times a clip's size to write it out, which it does when the clip
// is saved and again whenever the log is compacted.
const copies_to_write = 4

// A clip and a listener each have to leave one part in so many of the limit spare, for everyone's
// holds. Otherwise the last one to be accepted would get the breaks padded.
const clip_spare_parts = 16
const listener_spare_parts = 64

// Tallies are kept for good, so holds have to leave room for one part in so many of a full audience
// to get in later.
const later_audience_parts = 4

// Clips leave room for a full audience.
pub fn has_room_for_clip(size: Size, largest_stored: Size) -> Bool {
  to_write = copies_to_write * max(size, largest_stored)
  spare = max(to_write, part_of_limit(clip_spare_parts))
  config.has_memory_for_growth(size + to_write + memory_for_tallies)
    and leaves_room_for_show(size + spare, newcomers: newcomers_to_reach(Seats.capacity()))
}

pub fn has_room_for_listener() -> Bool {
  leaves_room_for_show(part_of_limit(listener_spare_parts), newcomers: 1)
}

pub fn has_room_for_holds() -> Bool {
  newcomers = newcomers_to_reach(Seats.capacity() / later_audience_parts)
  config.has_memory_for_growth() and leaves_room_for_show(bytes: 0, newcomers: newcomers)
}

// A listener that has several frames to catch up on gets about this many bytes in each write. Large
// writes are quicker, but no room is kept for them.
pub fn write_size() -> Size {
  for_large_writes = Seats.count_taken() * buffer_for(large_write)
  if leaves_room_for_show(for_large_writes, newcomers: 0) { large_write } else { small_write }
}

fn newcomers_to_reach(audience: Int) -> Int { max(audience - Seats.count_taken(), 0) }

// Whether the show would have all that it may need with `bytes` more in use, and with this many
// listeners besides those that are there.
fn leaves_room_for_show(bytes: Int, newcomers: Int) -> Bool {
  // A simulation has no limit.
  limit = runtime.read(:memory_limit) else return true
  in_use = runtime.read(:memory) else return true
  long_lived = runtime.read(:memory_long_lived) else return true

  // Tasks are stopped from seven eighths of the limit, and the largest a little sooner.
  room = limit / 64 * 55 - bytes - Feed.room_to_grow()
  present = Seats.count_taken()
  for_this_show = in_use + present * memory_for_write(Feed.frame_size())

  // A later show won't have this one's lineups, but it may have larger frames and more listeners.
  for_any_show = long_lived
    + newcomers * connection_size
    + (present + newcomers) * (session_size + memory_for_write(max_frame_size))
  max(for_this_show, for_any_show) <= room
}

fn part_of_limit(parts: Int) -> Int { (runtime.read(:memory_limit) else 0) / parts }

// It's a small write, but a frame is never split.
fn memory_for_write(frame_size: Size) -> Int { buffer_for(small_write) + frame_size }

// A buffer grows by doubling.
fn buffer_for(write: Size) -> Int { 2 * write }
