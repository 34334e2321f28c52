// Holds a listener's clips on disk before they're sent, and saves how each one ended.
import tasks
import server/rules
import server/saved_state
import ./backlog { Backlog }
import ./disk_clock { Deadline, DiskClock }
import ./lineup { Lineup, Slot }
import ./memory
import ./plans { plan_stretch }
import ./show_tallies { ShowTallies }
import ./state { database, State }
import ./tally { Booking, HoldId }
import ./units { Name, ShowId }

// A plan is made again if another connection with the listener's name took one of its clips first.
const max_plans = 4

const max_batch_size = 5_000  // In bookings, each of which edits a row.
const retry_delay = 1s
const max_finish_time = 10s

// A play that's held on disk. However this is dropped, the play is given back.
pub unique type Hold { pub readonly booking: Booking, show: ShowId }
  cleanup give_back(booking, show)

fn give_back(booking: Booking, show: ShowId) {
  claim before Backlog.add(job) { job == :give_back(booking) }
  claim before ShowTallies.give_back(from, given) { from == show and given == booking }

  ShowTallies.give_back(show, booking)
  _ = Backlog.add(:give_back(booking))
}

// Call this before sending the clip's last frame. The listener may then have heard all of it, so
// the play is never given back.
pub fn Hold.keep(take self) -> Booking {
  claim result == @booking
  claim if succeeds { give_back never returned _ }

  booking = copy @booking
  ShowTallies.keep(@show, booking)
  @cancel_cleanup()
  booking
}

pub fn count_as_played(take booking: Booking) {
  claim before Backlog.add(job) { job == :count(old booking) }
  claim Backlog.add.calls.size == 1

  _ = Backlog.add(:count(booking))
}

// Returns a listener's lineup for a stretch of a break, and a hold for each of its clips, in order.
// If holds can't be saved in time, the lineup is empty, since the listener's audio waits meanwhile.
pub fn book_stretch(listener: Name, show: ShowId, slot: Slot) -> (Lineup, List<Hold>) {
  claim result.0.slot == slot and result.1.size == result.0.clips.size
  claim if result.0.clips.size > 0 { last save_holds returned true }

  // Whatever is saved has first been counted in this show, within its order.
  claim before save_holds(saved, _) {
    last hold_in_show(counted_in, counted) returned true and counted_in == show and counted == saved
  }

  // Each clip has a hold in this listener's name, and that hold was seen on disk.
  claim every i in 0..result.1.size {
    spec booking = result.1[i].booking
    booking.listener == listener
      and booking.clip == result.0.clips[i].label.name
      and was_seen_on_disk(booking)
  }

  deadline = DiskClock.new_deadline()  // For all the plans together.
  for attempt in 0..max_plans {
    backlog.wait_until(deadline, () => Backlog.has_room(is_retry: attempt > 0))
    if DiskClock.has_passed(deadline) or Backlog.is_stalled() or not memory.has_room_for_holds() {
      break
    }

    lineup = plan_stretch(listener, show, slot)
    if lineup.clips.is_empty() { break }

    bookings = lineup.clips.map(clip => Booking {
      listener,
      clip: clip.label.name,
      id: HoldId(Random.below(1 << 62)),
    })

    // These come first, so that whatever is saved after this task gives up is given back.
    holds = bookings.map(booking => Hold { booking, show })
    prove every i in 0..bookings.size { bookings[i].listener == listener }
    prove every i in 0..bookings.size { bookings[i].clip == lineup.clips[i].label.name }
    prove every i in 0..holds.size { holds[i].booking == bookings[i] }
    if not hold_in_show(show, bookings) { break }
    if save_holds(bookings, deadline) { return (lineup, holds) }
  }

  (Lineup(slot), [])
}

// Returns false if the show is forgotten, or an order doesn't allow one of these again in it.
fn hold_in_show(show: ShowId, bookings: [Booking]) -> Bool {
  claim if result {
    every booking in bookings { ShowTallies.hold(show, booking, _) returned true }
  }

  claim before ShowTallies.hold(_, booking, per_show) {
    last saved_state.Database<State>.state(_) returned synced
      and per_show == synced.order(booking.clip)?.per_show
  }

  state = database.state()
  for booking in bookings {
    if not ShowTallies.hold(show, booking, state.order(booking.clip)?.per_show) { return false }
  }

  true
}

// Whether the store has given out a State that holds this booking. It only gives out what's synced.
pub spec fn was_seen_on_disk(booking: Booking) -> Bool {
  any saved_state.Database<State>.state(_) returned synced { synced.has_hold(booking) }
}

// Returns whether all of them are held on disk.
fn save_holds(bookings: List<Booking>, deadline: Deadline) -> Bool {
  claim before Backlog.add(job) { job == :hold(bookings) }
  claim if result {
    every booking in bookings { was_seen_on_disk(booking) }
  }

  ticket = Backlog.add(:hold(bookings))
  backlog.wait_until(deadline, () => Backlog.has_saved(ticket))

  // While the job is in the backlog it may be run again, which could hold a clip that's settled.
  Backlog.has_saved(ticket) and database.state().is_holding(bookings)
}

// Saves jobs as they come, until it's canceled.
pub fn keep_saving() {
  while backlog.wait_for_job() {
    if tasks.is_canceled() { return }
    if not save_batch() and tasks.sleep(retry_delay) is not :woke { return }
  }
}

// Saves what the last connections left behind.
pub fn finish_saving() {
  tasks.uncanceled(max_finish_time, () => {
    while not Backlog.is_empty() {
      if not save_batch() { return }
    }
  })
}

// Returns false if the batch may not have been saved. It's safe to try again.
fn save_batch() -> Bool {
  batch = Backlog.oldest(max_batch_size)
  Backlog.mark_saving(database.state())
  database.change(rules.no_caller(), (state, tx) => {
    tx.allow_when_full()  // `book_stretch` stops adding to the tallies before memory runs short.
    state.run_jobs(batch)
  }) catch e {
    if not tasks.is_canceled() { Log.line("can't save plays, so breaks are padded: {e}") }
    Backlog.mark_failed()
    return false
  }

  if Backlog.is_stalled() {
    Log.line("plays were saved late, so breaks may have been padded")
  }

  Backlog.mark_saved(batch.size)
  true
}
