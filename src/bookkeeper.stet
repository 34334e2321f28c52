// Holds a listener's clips on disk before they're sent, and saves how each one ended.
import error
import tasks
import server/rules
import ./backlog { Backlog }
import ./lineup { Lineup, Slot }
import ./planner
import ./state { database, Unavailable }
import ./tally { Booking, HoldId }
import ./units { Name }

// A listener's audio waits while its holds are saved. After this long, it gets padding instead.
const max_save_time = 2s

// A plan is made again if another connection with the listener's name took one of its clips first.
const max_plans = 4

const max_batch_size = 5_000
const retry_delay = 1s

// A play that's held on disk. However this is dropped, the play is given back.
pub unique type Hold { booking: Booking } cleanup Backlog.add(booking, false)

// Call this before sending the clip's last frame. The listener may then have heard all of it, so
// the play is never given back.
pub fn Hold.keep(take self) -> Booking {
  booking = copy @booking
  @cancel_cleanup()
  booking
}

pub fn count_as_played(take booking: Booking) { Backlog.add(booking, true) }

// Plans a listener's break. Returns the lineup, and a hold for each of its clips, in order.
pub fn book_break(listener: Name, slot: Slot) -> (Lineup, List<Hold>) {
  for _ in 0..max_plans {
    lineup = planner.plan(slot, database.state().clips_left_for(listener))
    if lineup.clips.is_empty() { break }

    bookings = lineup.clips.map(clip => Booking {
      listener,
      clip: clip.label.name,
      id: HoldId(Random.below(1 << 62)),
    })

    holds = hold_all(bookings) catch e {
      match e {
        Unavailable(_) => continue
        error.Error(failure) => {
          Log.line("padding a break, because its clips can't be held: {failure}")
          break
        }
      }
    }

    return (lineup, holds)
  }

  (Lineup(slot), [])
}

fn hold_all(bookings: [Booking]) -> List<Hold> {
  // These come first, since a change that fails or is stopped may still have been saved.
  holds = bookings.map(booking => Hold { booking })
  tasks.limit_waits(max_save_time, () => database.change(rules.no_caller(), (state, _) => {
    for booking in bookings { state.hold(booking) }
  })) catch error.Error(failure) {
    // Otherwise the backlog would keep growing for as long as the disk is broken.
    if failure.had_no_effect() {
      for hold in take holds { hold.cancel_cleanup() }
    }

    fail failure
  }

  holds
}

// Saves settlements as they come, until it's canceled.
pub fn keep_saving() {
  while backlog.settlement_added.wait_until(forever, () => not Backlog.is_empty()) {
    if not save_batch() and tasks.sleep(retry_delay) is not :woke { return }
  }
}

// Saves what the last connections left behind.
pub fn finish_saving() {
  while not Backlog.is_empty() {
    if not save_batch() { return }
  }
}

// Returns false if the batch may not have been saved. It's safe to try again.
fn save_batch() -> Bool {
  batch = Backlog.oldest(max_batch_size)
  database.change(rules.no_caller(), (state, tx) => {
    tx.allow_when_full()
    for settlement in batch { state.settle(settlement.booking, settlement.was_played) }
  }) catch e {
    if not tasks.is_canceled() { Log.line("can't save which clips were played: {e}") }
    return false
  }

  Backlog.remove_oldest(batch.size)
  true
}
