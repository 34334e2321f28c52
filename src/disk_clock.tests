// The clock is tested with the backlog, which tells it about the lineups that are waiting.
import ./backlog { Backlog }
import ./tally { Booking, HoldId, Job }

with DiskClock = new(), Backlog = backlog.new()

fn booking() -> Booking { Booking { listener: "ann", clip: "tea", id: HoldId(1) } }

fn lineup_of(clips: Size) -> Job { :hold(List.filled(clips, booking())) }

// Lets time pass as it does for a broker with nothing to do.
fn idle_for(time: Duration) {
  tasks.limit_waits(time, () => keep_time(backlog.wait_for_job))
}

test "the backlog is stalled while its oldest job is late" {
  first = Backlog.add(:count(booking()))
  idle_for(1500ms)
  second = Backlog.add(:give_back(booking()))
  expect not Backlog.is_stalled()

  idle_for(1s)
  expect Backlog.is_stalled()

  Backlog.mark_saved(1)
  expect Backlog.has_saved(first) and not Backlog.has_saved(second) and not Backlog.is_stalled()
}

test "the clock stops while the broker is busy, unless a long lineup is waiting" {
  deadline = DiskClock.new_deadline()
  _ = Backlog.add(lineup_of(12))
  DiskClock.tick()
  _ = tasks.sleep(10s)
  _ = Backlog.add(lineup_of(13))
  expect DiskClock.time_until(deadline) == 2s - max_tick_time and not Backlog.is_stalled()

  _ = tasks.sleep(3s)
  expect Backlog.is_stalled()
  Backlog.mark_saved(2)
  expect DiskClock.time_until(deadline) == 2s - max_tick_time - 3s

  _ = tasks.sleep(10s)
  expect DiskClock.time_until(deadline) == 2s - 2 * max_tick_time - 3s
}

test "the time to plan a long lineup counts" {
  _ = Backlog.add(lineup_of(13))
  clips = each(12, 13)
  _ = tasks.sleep(3s)
  DiskClock.leave_out_planning(clips, 3s)
  expect Backlog.is_stalled() == (clips == 13)
}

// Waits for a job while short lineups are planned. Returns how long it waited, and if it was saved.
fn wait_through(clips: Size, planning: Duration, saving: Duration) -> (Duration, Bool) {
  started = Clock.monotonic()
  ticket = Backlog.add(lineup_of(clips))
  (outcome, _) = tasks.all(
    () => {
      backlog.wait_until(DiskClock.new_deadline(), () => Backlog.has_saved(ticket))
      (Clock.monotonic() - started, Backlog.has_saved(ticket))
    },
    () => {
      for _ in 0..1_000 {
        _ = tasks.sleep(planning / 1_000)
        DiskClock.leave_out_planning(clips: 12, time: planning / 1_000)
      }

      idle_for(saving)
      Backlog.mark_saved(1)
    },
  )

  outcome
}

test "however long an audience takes to plan, the disk still gets its two seconds" {
  planning = each(0s, 1s, 3s, 60s)
  clips = each(1, 13)
  (saving, waited, is_saved) = each((1900ms, 1900ms, true), (2100ms, 2s, false))
  expect wait_through(clips, planning, saving) == (planning + waited, is_saved)
}
