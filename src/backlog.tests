import ./tally { Booking, HoldId }

fn booking() -> Booking { Booking { listener: "ann", clip: "tea", id: HoldId(1) } }

test "a batch is limited by its bookings, but always has a job" {
  var jobs = new()
  for _ in 0..3 { _ = jobs.add(:hold([booking(), booking()])) }
  expect [1, 2, 3, 9].map(limit => jobs.oldest(Size(limit)).size) == [1, 1, 2, 3]
}

test "the backlog has room again once enough of its bookings are saved" {
  var jobs = new()
  _ = jobs.add(:hold(List.filled(max_waiting_bookings - 1, booking())))
  expect jobs.has_room(is_retry: false)
  _ = jobs.add(:count(booking()))
  expect not jobs.has_room(is_retry: false)
  jobs.mark_saved(1)
  expect jobs.has_room(is_retry: false)
}

test "a plan that's made again waits for more room than a first one" {
  var jobs = new()
  _ = jobs.add(:hold(List.filled(max_waiting_bookings / 2, booking())))
  expect jobs.has_room(is_retry: false) and not jobs.has_room(is_retry: true)
  jobs.mark_saved(1)
  expect jobs.has_room(is_retry: true)
}

test "the backlog knows which holds are waiting, until they're saved" {
  var jobs = new()
  van = Booking { ..booking(), clip: "van" }
  for_bo = Booking { ..booking(), listener: "bo" }
  _ = jobs.add(:hold([booking(), van]))
  _ = jobs.add(:hold([for_bo]))
  _ = jobs.add(:count(booking()))
  expect jobs.count_holds("tea") == 2
    and jobs.holds_for("ann") == Map.of_pairs([("tea", 1), ("van", 1)])

  jobs.mark_saved(1)
  expect jobs.count_holds("tea") == 1 and jobs.count_holds("van") == 0
  expect jobs.holds_for("ann").is_empty() and jobs.holds_for("bo") == Map.of_pairs([("tea", 1)])
}

// Lets time pass as it does for a broker with nothing to do.
fn Jobs.idle_for(edit self, time: Duration) {
  for _ in 0..time.ms() / tick_time.ms() {
    @tick()
    _ = tasks.sleep(tick_time)
  }
}

test "the backlog is stalled while its oldest job is late" {
  var jobs = new()
  first = jobs.add(:count(booking()))
  jobs.idle_for(1500ms)
  second = jobs.add(:give_back(booking()))
  expect not jobs.is_stalled()

  jobs.idle_for(1s)
  expect jobs.is_stalled()

  jobs.mark_saved(1)
  expect jobs.has_saved(first) and not jobs.has_saved(second) and not jobs.is_stalled()
}

test "the clock stops while the broker is busy, unless a long lineup is waiting" {
  var jobs = new()
  start = jobs.now()
  _ = jobs.add(:hold(List.filled(12, booking())))
  jobs.tick()
  _ = tasks.sleep(10s)
  _ = jobs.add(:hold(List.filled(13, booking())))
  expect jobs.now() - start == max_tick_time and not jobs.is_stalled()

  _ = tasks.sleep(3s)
  expect jobs.is_stalled()
  jobs.mark_saved(2)
  expect jobs.now() - start == max_tick_time + 3s
}

// Waits for a job while listeners are planned for. Returns how long it waited, and if it was saved.
fn wait_through(clips: Size, planning: Duration, saving: Duration) -> (Duration, Bool) {
  with Backlog = new() {
    started = Clock.monotonic()
    ticket = Backlog.add(:hold(List.filled(clips, booking())))
    (outcome, _) = tasks.all(
      () => {
        wait_until(Backlog.now() + max_wait, () => Backlog.has_saved(ticket))
        (Clock.monotonic() - started, Backlog.has_saved(ticket))
      },
      () => {
        for _ in 0..1_000 {
          _ = tasks.sleep(planning / 1_000)
          Backlog.excuse(planning / 1_000)
        }

        tasks.limit_waits(saving, keep_time)
        Backlog.mark_saved(1)
      },
    )

    outcome
  }
}

test "however long an audience takes to plan, the disk still gets its two seconds" {
  planning = each(0s, 1s, 3s, 60s)
  clips = each(1, 13)
  expect wait_through(clips, planning, saving: 1900ms) == (planning + 1900ms, true)
  expect wait_through(clips, planning, saving: 2100ms) == (planning + 2s, false)
}
