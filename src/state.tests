import random
import ./backlog
import ./catalog { Catalog }
import ./disk_clock { DiskClock }
import ./samples { clip }
import ./tally { HoldId }

fn with_clips() -> State {
  var state = State {}
  expect state.put_clip(clip("tea", 1, limit: 2)) and state.put_clip(clip("van", 1, limit: 1))
  state
}

fn booking(listener: Name, name: Name, id: Int) -> Booking {
  Booking { listener, clip: name, id: HoldId(id) }
}

fn left_for(state: State, listener: Name) -> Text {
  all = Catalog(state.all_clips())
  all.offers(state.used_by(listener))
    .map(each => "{all.clips[each.id].label.name}:{each.heard}")
    .join(" ")
}

test "holds use up a listener's limit, and nobody else's" {
  var state = with_clips()
  state.hold([booking("ann", "tea", 1)])
  expect left_for(state, "ann") == "tea:1 van:0"
  state.hold([booking("ann", "tea", 2)])
  expect left_for(state, "ann") == "van:0"
  expect left_for(state, "an") == "tea:0 van:0" and left_for(state, "anna") == "tea:0 van:0"
  expect state.total_played("tea") == 0
}

test "a break's clips are all held, once, or none are" {
  var state = with_clips()
  first = [booking("ann", "van", 1)]
  second = [booking("ann", "tea", 2)]
  for _ in 0..2 {
    state.hold(first)
    state.hold(second)
  }

  expect state.is_holding(first) and state.is_holding(second)

  refused = [booking("ann", "tea", 3), booking("ann", each("van", "gone"), 4)]
  state.hold(refused)
  expect not state.is_holding(refused)
  expect state.tally("ann", "tea").used() == 1 and state.tally("ann", "van").used() == 1
}

test "a hold is counted or given back just once" {
  var state = with_clips()
  for id in [1, 2] { state.hold([booking("ann", "tea", id)]) }
  for _ in 0..2 { state.settle(booking("ann", "tea", 1), was_played: true) }
  expect state.tally("ann", "tea").played == 1 and state.tally("ann", "tea").used() == 2

  for _ in 0..2 { state.settle(booking("ann", "tea", 2), was_played: false) }
  expect state.tally("ann", "tea").used() == 1 and state.total_played("tea") == 1
}

test "storing a clip again doesn't reset its limit" {
  var state = with_clips()
  state.hold([booking("ann", "van", 1)])
  expect state.remove_clip("van")
  state.settle(booking("ann", "van", 1), was_played: true)
  expect state.put_clip(clip("van", 5, limit: 1))
  expect left_for(state, "ann") == "tea:0"
}

test "a full store can still replace a clip" {
  var state = State {}
  for i in 0..max_clips { expect state.put_clip(clip("clip-{i}", 1)) }
  expect not state.put_clip(clip("another", 1))
  expect state.put_clip(clip("clip-0", 2))
}

fn order_of(total: Int) -> Order { Order { total, per_show: 9, rank: 1 } }

test "a full book of orders can still replace one" {
  var state = State {}
  for i in 0..max_orders { expect state.put_order("clip-{i}", order_of(1)) }
  expect not state.put_order("another", order_of(1))
  expect state.put_order("clip-0", order_of(2))
  expect state.cancel_order("clip-1") and state.put_order("another", order_of(1))
}

test "a break's clips are only held while their orders have plays left" {
  var state = with_clips()
  state.hold([booking("ann", "tea", 1)])
  state.settle(booking("ann", "tea", 1), was_played: true)
  expect state.put_order("tea", order_of(2))
  state.hold([booking("bo", "tea", 2)])

  third = [booking("cy", "van", 3), booking("cy", "tea", 4)]
  state.hold(third)
  expect left_for(state, "cy") == "tea:0 van:0"

  state.settle(booking("bo", "tea", 2), was_played: false)
  state.hold(third)
  expect state.is_holding(third)
}

test "holds that a crash left before there were orders are counted by the first order" {
  var state = with_clips()
  for id, listener in ["ann", "ann", "bo", "cy"] {
    state.hold([booking(Name(listener), "tea", id)])
  }

  state.hold([booking("bo", "van", 9)])
  state.settle(booking("cy", "tea", 3), was_played: true)

  // This is all that was saved in those days.
  state.totals.clear()
  state.totals.put("tea", Total { played: 1 })

  state.hold([booking("di", "tea", 4)])
  expect state.put_order("jam", order_of(5))
  expect state.total("tea") == Total { played: 1, held: 4 }
  expect state.total("van") == Total { played: 0, held: 1 }
}

// Returns whether the rules allow this edit, once Ann has had one of the van's two plays.
fn is_allowed(make_edit: fn(edit State)) -> Bool {
  var before = with_clips()
  expect before.put_order("van", order_of(2))
  before.hold([booking("ann", "van", 1)])
  before.settle(booking("ann", "van", 1), was_played: true)

  var after = copy before, tx = saved_state.fake_tx("", Moment.epoch())
  make_edit(edit after)
  saved_state.run_rules(before, after, edit tx)
  tx.broken_rule is none
}

test "the store refuses a hold that's over the limit, and the loss of a play" {
  expect is_allowed(state => state.hold([booking("bo", "van", 2)]))
  expect not is_allowed(state => state.tallies.remove(("ann", "van")))
  expect not is_allowed(state => {
    _ = state.tallies.update(("ann", "van"), tally => { _ = tally.hold(HoldId(2), 9) })
  })
}

test "the store refuses a play beyond an order's total, but lets the total be lowered" {
  expect not is_allowed(state => state.totals.put("van", Total { played: 1, held: 2 }))
  expect is_allowed(state => { _ = state.put_order("van", order_of(0)) })
}

// ## Running a batch again

test "a batch that gives back part of its own break can be run twice" {
  var state = State {}
  for name in ["tea", "wine"] { expect state.put_clip(clip(Name(name), 1, limit: 9)) }
  tea = booking("ann", "tea", 1)
  wine = booking("ann", "wine", 2)
  for _ in 0..2 { state.run_jobs([:hold([tea, wine]), :give_back(tea)]) }
  expect left_for(state, "ann") == "tea:0 wine:1" and state.is_holding([wine])

  state.run_jobs([:give_back(wine)])
  expect left_for(state, "ann") == "tea:0 wine:0"
}

test "a hold isn't refused in one run of a batch and made in the next" {
  var state = with_clips()
  first = booking("ann", "van", 1)
  second = booking("ann", "van", 2)
  state.run_jobs([:hold([first])])
  for _ in 0..2 {
    state.run_jobs([:hold([second]), :give_back(first)])
    expect state.tally("ann", "van").holds == [second.id]
  }
}

const listeners: List<Name> = ["ann", "bo"]
const clip_names: List<Name> = ["bank", "tea", "van", "wine"]

// Adds jobs to a real backlog as listeners' connections do, and saves them as the bookkeeper does.
type Office {
  state: State = State(),
  jobs: backlog.Jobs,
  unsettled: List<(Booking, Int)> = [],  // Each has the ticket of its break's job.
  counted: List<Booking> = [],
  last_id: Int = 0,
}

fn Office.book(edit self, listener: Name, names: [Name]) {
  @last_id += names.size
  bookings = List.filled_by(names.size, i => booking(listener, names[i], @last_id - i))
  ticket = @jobs.add(:hold(bookings))
  @unsettled += bookings.map(each => (copy each, ticket))
}

// A clip can be given back at any time, but it's only played once its hold has been seen saved.
fn Office.settle(edit self, index: Size, wants_to_play: Bool) {
  (settled, ticket) = @unsettled.remove(index)
  if wants_to_play and @jobs.has_saved(ticket) and @state.is_holding([settled]) {
    @counted.push(settled)
    _ = @jobs.add(:count(settled))
  } else {
    _ = @jobs.add(:give_back(settled))
  }
}

fn books(state: State) -> (List<Tally>, List<Total>) {
  tallies = listeners.flat_map(listener => clip_names.map(name => state.tally(listener, name)))
  (tallies, clip_names.map(name => state.total(name)))
}

// A batch that isn't confirmed stays in the backlog, and is run again with any jobs that came
// since.
fn Office.save(edit self, max_bookings: Size, is_confirmed: Bool) {
  batch = @jobs.oldest(max_bookings)
  @state.run_jobs(batch)
  var again = copy @state
  again.run_jobs(batch)
  expect books(again) == books(@state)
  for name in clip_names {
    tallies = listeners.map(listener => @state.tally(listener, name))
    expect @state.total(name).played == tallies.sum(tally => tally.played)
    expect @state.total(name).held == tallies.sum(tally => tally.holds.size)
  }

  if is_confirmed { @jobs.mark_saved(batch.size) } else { @jobs.mark_failed() }
}

test "any batch can be run again, and in the end no hold is left and no play is lost" (seed: u64)
    with DiskClock = disk_clock.new() {
  var rng = random.new(seed), office = Office { jobs: backlog.new() }
  for _ in 0..200 {
    name = clip_names[rng.below(clip_names.size)]
    match rng.below(23) {
      0..=4 => office.book(listeners[rng.below(2)], clip_names.filter(_ => rng.below(2) == 0))
      5..=14 => if office.unsettled.size > 0 {
        office.settle(rng.below(office.unsettled.size), wants_to_play: rng.below(8) == 0)
      }
      15..=16 => office.save(1 + rng.below(30), is_confirmed: rng.below(3) > 0)
      17..=18 => expect office.state.put_clip(clip(name, 1, limit: 1 + rng.below(4)))
      19 => _ = office.state.remove_clip(name)
      20..=21 => expect office.state.put_order(name, order_of(rng.below(6)))
      else => _ = office.state.cancel_order(name)
    }
  }

  while office.unsettled.size > 0 { office.settle(0, wants_to_play: false) }
  while not office.jobs.is_empty() { office.save(30, is_confirmed: true) }
  for listener in listeners {
    for name in clip_names {
      tally = office.state.tally(listener, name)
      expect tally.holds.is_empty()
      expect tally.played
        == office.counted.count(each => each.listener == listener and each.clip == name)
    }
  }
}
