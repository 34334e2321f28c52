// Times the disk. A listener's holds get two seconds by this clock to be saved, or else it gets
// padding. A broker that's only busy should be late and not padded, so the clock leaves out:
//
// 1. The time that it takes to plan a short lineup.
// 2. Any other time that the broker is busy, or is kept from running. That can't be measured, so
//    the clock is ticked often, and stops whenever the next tick is overdue.
//
// The second doesn't apply while a long lineup is waiting to be saved, since an audience of those
// could hold up the show for much longer.

// A panic in a shared type's method would end the whole process.
must only panic explicitly

import tasks

const max_wait = 2s
const max_short_lineup = 12  // In clips.
const tick_time = 10ms
const max_tick_time = 2 * tick_time

pub shared port DiskClock = Stopwatch {
  new_deadline,
  has_passed,
  time_until,
  tick,
  leave_out_planning,
  add_waiting_lineup,
  remove_waiting_lineup,
}

pub type Stopwatch {
  ticked_at: MonotonicTime,
  reading_at_tick: Duration = 0s,
  planning_since_tick: Duration = 0s,
  long_lineups: Int = 0,  // How many are waiting to be saved.
}

// It can only be compared with this clock, and not with the real one.
pub type Deadline { reading: Duration }

pub fn new() -> Stopwatch { Stopwatch { ticked_at: Clock.monotonic() } }

fn Stopwatch.reading(self) -> Duration {
  since_tick = Clock.monotonic() - @ticked_at - @planning_since_tick
  @reading_at_tick + if @long_lineups > 0 { since_tick } else { min(since_tick, max_tick_time) }
}

// When a wait for the disk that starts now will be too long.
pub fn Stopwatch.new_deadline(self) -> Deadline { Deadline { reading: @reading() + max_wait } }

pub fn Stopwatch.has_passed(self, deadline: Deadline) -> Bool { @reading() >= deadline.reading }

// More real time than this may pass first.
pub fn Stopwatch.time_until(self, deadline: Deadline) -> Duration { deadline.reading - @reading() }

// Lets the clock run on from where it is.
pub fn Stopwatch.tick(edit self) {
  @reading_at_tick = @reading()
  @ticked_at = Clock.monotonic()
  @planning_since_tick = 0s
}

// Call this as soon as a lineup of so many clips has been planned.
pub fn Stopwatch.leave_out_planning(edit self, clips: Size, time: Duration) {
  if clips <= max_short_lineup { @planning_since_tick += time }
}

pub fn Stopwatch.add_waiting_lineup(edit self, clips: Size) { @count_if_long(clips, 1) }

pub fn Stopwatch.remove_waiting_lineup(edit self, clips: Size) { @count_if_long(clips, -1) }

fn Stopwatch.count_if_long(edit self, clips: Size, change: Int) {
  if clips <= max_short_lineup { return }
  @tick()  // So that the reading doesn't jump.
  @long_lineups = @long_lineups.checked_add(change) else panic("each lineup is in memory")
}

// Ticks until it's canceled, but only while there's something to time. `wait_for_work` returns once
// there is, or returns false if it's canceled.
pub fn keep_time(wait_for_work: fn() -> Bool) {
  while wait_for_work() {
    DiskClock.tick()
    if tasks.sleep(tick_time) is not :woke { return }
  }
}
