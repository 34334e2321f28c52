// The stored data, and the rules that every change to it has to follow.
import server/saved_state
import server/store
import ./clips { Clip }
import ./orders { Order }
import ./tally { Booking, Job, Tally }
import ./units { Name }

const max_clips = 1_000
const max_orders = 1_000

// The sum of a clip's tallies.
pub data Total { played: Size, held: Size = 0 }

pub fn Total.used(self) -> Int { @played + @held }

// Tallies go by the clip's name, and stay when it's replaced or removed. Otherwise, storing a clip
// again would let everyone hear it again.
pub type State {
  clips: store.Table<Name, Clip> = store.Table(max_rows: max_clips),
  tallies: store.Table<(Name, Name), Tally> = store.Table(),  // By listener, and then by clip.
  totals: store.Table<Name, Total> = store.Table(),           // By clip, for all listeners.
  orders: store.Table<Name, Order> = store.Table(max_rows: max_orders),
  pub readonly clips_version: Size = 0,  // This goes up whenever the clips change.
}

pub State is store.Tables

pub fn State.new() -> State { State {} }

pub const database = saved_state.Database<State>.new()

pub State is saved_state.Stored {
  // This runs after every change, and nothing is saved if a rule is broken.
  fn rules(before: State, after: State, edit tx: saved_state.Tx) {
    within_limits = after.tallies.all_changes(before.tallies, ((_, name), earlier, later) => {
      used = later?.used() else 0
      used <= (earlier?.used() else 0)
        or (after.clips.get(name) is some(clip) and used <= clip.label.limit)
    })

    kept_within_limits =
      tx.keeps_rule("nobody is given a clip more often than its limit", within_limits)
    proved require kept_within_limits

    plays_stay = after.tallies.all_changes(
      before.tallies,
      (_, earlier, later) => (later?.played else 0) >= (earlier?.played else 0),
    )
    kept_plays_stay = tx.keeps_rule("a play is never forgotten", plays_stay)
    proved require kept_plays_stay

    within_totals = after.totals.all_changes(before.totals, (name, earlier, later) => {
      used = later?.used() else 0
      used <= (earlier?.used() else 0) or used <= (before.orders.get(name)?.total else used)
    })

    kept_within_totals =
      tx.keeps_rule("no clip is given out beyond its order's total", within_totals)
    proved require kept_within_totals
  }
}

// ## Clips

// Adds a clip, or replaces the one that has its name. Returns false if there's no room for it.
pub fn State.put_clip(edit self, clip: Clip) -> Bool {
  claim identical(@tallies, old @tallies) and identical(@totals, old @totals)

  if @clips.size() >= max_clips and not @clips.has(clip.label.name) { return false }
  @clips.put(clip.label.name, clip)
  @clips_version += 1
  true
}

// Returns false if there's no such clip.
pub fn State.remove_clip(edit self, name: Name) -> Bool {
  claim identical(@tallies, old @tallies) and identical(@totals, old @totals)

  if not @clips.has(name) { return false }
  @clips.remove(name)
  @clips_version += 1
  true
}

// In the order of their names.
pub fn State.all_clips(self) -> List<Clip> { @clips.all().values() }

// ## Orders

// Makes or replaces a clip's order. Returns false if there's no room for it.
pub fn State.put_order(edit self, clip: Name, order: Order) -> Bool {
  claim identical(@tallies, old @tallies)
  claim every name: Name { @played_by_all(name) == (old self).played_by_all(name) }

  if @orders.size() >= max_orders and not @orders.has(clip) { return false }
  if not @has_orders() { @recount_holds() }
  @orders.put(clip, order)
  true
}

// Data from before there were orders may have holds that a crash left, which its totals lack. Only
// orders need that count, so it's put right as the first one is made.
fn State.recount_holds(edit self) {
  var counts = Map<Name, Size>()
  for row in @tallies.all() {
    held = row.value().holds.size
    if held > 0 { counts.get_or_insert(row.key().1, 0) += held }
  }

  for clip, held in counts { @totals.put(clip, Total { ..@total(clip), held }) }
}

// Returns false if the clip has no order.
pub fn State.cancel_order(edit self, clip: Name) -> Bool {
  claim identical(@tallies, old @tallies) and identical(@totals, old @totals)

  if not @orders.has(clip) { return false }
  @orders.remove(clip)
  true
}

pub fn State.order(self, clip: Name) -> Order? { @orders.get(clip) }

pub fn State.has_orders(self) -> Bool { @orders.size() > 0 }

// In the order of their clips' names.
pub fn State.all_orders(self) -> List<(Name, Order)> { @orders.all().to_list() }

// ## Plays

pub fn State.tally(self, listener: Name, clip: Name) -> Tally {
  @tallies.get((listener, clip)) else Tally()
}

pub fn State.total(self, clip: Name) -> Total { @totals.get(clip) else Total { played: 0 } }

pub fn State.total_played(self, clip: Name) -> Size { @total(clip).played }

// How often a listener has had each clip, with those that are held.
pub fn State.used_by(self, listener: Name) -> Map<Name, Int> {
  var used = Map<Name, Int>()
  for row in @tallies.all().under(listener) { used[row.key().1] = row.read(tally => tally.used()) }
  used
}

// The rules above, in the form that a loop's proof needs.
spec fn follows_rules(before: State, after: State) -> Bool {
  keeps_limits(before, after) and keeps_totals(before, after)
}

spec fn keeps_totals(before: State, after: State) -> Bool {
  identical(after.orders, before.orders) and every name: Name {
    after.given_out(name) <= before.given_out(name)
      or if before.orders.row(name) is some(order) { after.given_out(name) <= order.total }
  }
}

spec fn keeps_limits(before: State, after: State) -> Bool {
  identical(after.clips, before.clips) and every key: (Name, Name) {
    spec earlier = before.tallies.row(key)
    spec later = after.tallies.row(key)
    (later?.played else 0) >= (earlier?.played else 0)
      and (used_in(later) <= used_in(earlier)
        or (after.clips.row(key.1) is some(clip) and used_in(later) <= clip.label.limit))
  }
}

spec fn used_in(row: Tally?) -> Int {
  if row is some(tally) { tally.played + tally.holds.size } else { 0 }
}

spec fn State.played(self, key: (Name, Name)) -> Int { @tallies.row(key)?.played else 0 }

spec fn State.played_by_all(self, clip: Name) -> Int { @totals.row(clip)?.played else 0 }

spec fn State.given_out(self, clip: Name) -> Int {
  if @totals.row(clip) is some(total) { total.played + total.held } else { 0 }
}

spec fn State.has_distinct_holds(self) -> Bool {
  every booking: Booking { @times_held(booking) <= 1 }
}

spec fn State.times_held(self, booking: Booking) -> Int {
  tally = @tallies.row((booking.listener, booking.clip)) else return 0
  tally.holds.count(id => id == booking.id)
}

spec fn settles(jobs: [Job], booking: Booking) -> Bool {
  jobs.has(:give_back(booking)) or jobs.has(:count(booking))
}

spec fn State.can_hold(self, booking: Booking) -> Bool {
  not @has_hold(booking)
    and @clips.row(booking.clip) is some(clip)
    and used_in(@tallies.row((booking.listener, booking.clip))) < clip.label.limit
    and if @orders.row(booking.clip) is some(order) { @given_out(booking.clip) < order.total }
}

// Whether there's nothing to hold of these bookings, or one of them can't be held.
spec fn State.refuses(self, bookings: [Booking]) -> Bool {
  bookings.size == 0 or any booking in bookings { not @can_hold(booking) }
}

// Whether a batch has nothing left to do.
spec fn State.has_run(self, jobs: [Job]) -> Bool {
  @has_settled(jobs) and every job in jobs { @refuses(left_to_hold(job, jobs)) }
}

spec fn State.has_settled(self, jobs: [Job]) -> Bool {
  every booking: Booking {
    if settles(jobs, booking) { not @has_hold(booking) }
  }
}

spec fn left_to_hold(job: Job, jobs: [Job]) -> [Booking] {
  if job is :hold(bookings) { bookings.filter(booking => not settles(jobs, booking)) } else { [] }
}

// Runs a batch from the backlog. A save that's reported as failed may have taken effect, so this
// has to be safe to repeat.
pub fn State.run_jobs(edit self, jobs: [Job]) {
  claim follows_rules(old self, self)

  // Only a job that counts a clip adds to its plays, for that listener and for all.
  claim every key: (Name, Name) {
    @played(key)
      <= (old self).played(key)
        + jobs.count(job => job is :count(booking) and (booking.listener, booking.clip) == key)
  }

  claim every name: Name {
    @played_by_all(name)
      <= (old self).played_by_all(name)
        + jobs.count(job => job is :count(booking) and booking.clip == name)
  }

  // Only a job that gives a clip back frees one of its order's plays.
  claim every name: Name {
    @given_out(name)
      >= (old self).given_out(name)
        - jobs.count(job => job is :give_back(booking) and booking.clip == name)
  }

  // A hold stays until a job settles that very booking.
  claim every booking: Booking {
    if (old self).has_hold(booking)
        and not jobs.has(:give_back(booking))
        and not jobs.has(:count(booking)) {
      @has_hold(booking)
    }
  }

  // One run leaves a batch nothing to do, so a second run changes nothing.
  claim if (old self).has_distinct_holds() { @has_distinct_holds() and @has_run(jobs) }
  claim if (old self).has_run(jobs) { identical(self, old self) }

  var settled = Set<Booking>()
  for at, job in jobs {
    invariant every booking: Booking { settled.has(booking) == settles(jobs[..at], booking) }
    invariant if (old self).has_distinct_holds() {
      @has_distinct_holds() and @has_settled(jobs[..at])
    }

    invariant if (old self).has_settled(jobs) { identical(self, old self) }

    match job {
      :hold(_) => {}
      :give_back(booking) | :count(booking) => {
        @settle(booking, was_played: job is :count(_))
        settled.add(booking)
      }
    }
  }

  // Holds come last, or a second run would find room for one that the first had refused. A booking
  // that the batch also settles is never held, since nothing would show that it had been.
  for job in jobs {
    invariant if (old self).has_distinct_holds() { @has_distinct_holds() and @has_settled(jobs) }

    :hold(bookings) = job else continue
    left = bookings.filter(booking => not settled.has(booking))
    prove left == left_to_hold(job, jobs)
    @hold(left)
  }
}

// Holds all of one lineup's bookings. It holds none if a clip has been removed, if its limit or its
// order is used up, or if any of them is already held.
fn State.hold(edit self, bookings: [Booking]) {
  claim follows_rules(old self, self)
  claim every key: (Name, Name) { @played(key) == (old self).played(key) }
  claim every name: Name { @played_by_all(name) == (old self).played_by_all(name) }
  claim every name: Name { @given_out(name) >= (old self).given_out(name) }
  claim every booking: Booking {
    if (old self).has_hold(booking) { @has_hold(booking) }
  }

  claim @refuses(bookings)
  claim if (old self).refuses(bookings) { identical(self, old self) }
  claim if (old self).has_distinct_holds() { @has_distinct_holds() }
  claim every booking: Booking {
    (if @can_hold(booking) { (old self).can_hold(booking) })
      and (if @has_hold(booking) { (old self).has_hold(booking) or bookings.has(booking) })
  }

  if bookings.any(booking => @held_tally(booking) is none) { return }

  for booking in bookings { @hold_one(booking) }
}

fn State.hold_one(edit self, booking: Booking) {
  // A booking is held whenever it may be, and then adds one to its clip's total and to no other.
  spec added = if (old self).can_hold(booking) { 1 } else { 0 }
  claim every other: Booking {
    @times_held(other) == (old self).times_held(other) + if other == booking { added } else { 0 }
  }

  claim every name: Name {
    @given_out(name) == (old self).given_out(name) + if name == booking.clip { added } else { 0 }
  }

  tally = @held_tally(booking) else return
  @tallies.put((booking.listener, booking.clip), tally)
  total = @total(booking.clip)
  @totals.put(booking.clip, Total { ..total, held: total.held + 1 })
}

// Returns what the tally would be with this booking held, or none if it can't be.
fn State.held_tally(self, booking: Booking) -> Tally? {
  clip = try @clips.get(booking.clip)
  if @order(booking.clip) is some(order) and @total(booking.clip).used() >= order.total {
    return none
  }

  var tally = @tally(booking.listener, booking.clip)
  if tally.holds.has(booking.id) { return none }
  if tally.hold(booking.id, clip.label.limit) { tally } else { none }
}

pub spec fn State.has_hold(self, booking: Booking) -> Bool {
  @tallies.row((booking.listener, booking.clip)) is some(tally) and tally.holds.has(booking.id)
}

pub fn State.is_holding(self, bookings: [Booking]) -> Bool {
  claim result == every booking in bookings { @has_hold(booking) }

  bookings.all(booking => @is_held(booking))
}

fn State.is_held(self, booking: Booking) -> Bool {
  @tally(booking.listener, booking.clip).holds.has(booking.id)
}

// Does nothing if the booking isn't held, so it's safe to repeat.
fn State.settle(edit self, booking: Booking, was_played: Bool) {
  claim follows_rules(old self, self)

  // A held play that's counted adds one to its listener's plays and to its clip's, and to no
  // others.
  spec added = if was_played and (old self).has_hold(booking) { 1 } else { 0 }
  claim every key: (Name, Name) {
    @played(key)
      == (old self).played(key) + if key == (booking.listener, booking.clip) { added } else { 0 }
  }

  claim every name: Name {
    @played_by_all(name)
      == (old self).played_by_all(name) + if name == booking.clip { added } else { 0 }
  }

  // Only a held play that's given back is free for its order again.
  spec freed = if not was_played and (old self).has_hold(booking) { 1 } else { 0 }
  claim every name: Name {
    @given_out(name) == (old self).given_out(name) - if name == booking.clip { freed } else { 0 }
  }

  claim every other: Booking {
    if other != booking and (old self).has_hold(other) { @has_hold(other) }
  }

  claim if not (old self).has_hold(booking) { identical(self, old self) }
  claim every other: Booking {
    @times_held(other)
      == max((old self).times_held(other) - if other == booking { 1 } else { 0 }, 0)
  }

  key = (booking.listener, booking.clip)
  var tally = @tallies.get(key) else return
  if not tally.settle(booking.id, was_played) { return }
  if tally.used() == 0 { @tallies.remove(key) } else { @tallies.put(key, tally) }
  total = @total(booking.clip)
  played = total.played + if was_played { 1 } else { 0 }
  @totals.put(booking.clip, Total { played, held: total.held - 1 })
}
