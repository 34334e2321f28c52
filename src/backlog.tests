import ./tally { Booking, HoldId }

with DiskClock = disk_clock.new()

fn booking() -> Booking { Booking { listener: "ann", clip: "tea", id: HoldId(1) } }

test "a batch is limited by its bookings, but always has a job" {
  var jobs = new()
  for _ in 0..3 { _ = jobs.add(:hold([booking(), booking()])) }
  expect [1, 2, 3, 9].map(limit => jobs.oldest(Size(limit)).size) == [1, 1, 2, 3]
}

test "the backlog has room again once enough of its bookings are saved" {
  var jobs = new()
  _ = jobs.add(:hold(List.filled(max_waiting_bookings - 1, booking())))
  expect jobs.has_room(is_retry: false)
  _ = jobs.add(:count(booking()))
  expect not jobs.has_room(is_retry: false)
  jobs.mark_saved(1)
  expect jobs.has_room(is_retry: false)
}

test "a plan that's made again waits for more room than a first one" {
  var jobs = new()
  _ = jobs.add(:hold(List.filled(max_waiting_bookings / 2, booking())))
  expect jobs.has_room(is_retry: false) and not jobs.has_room(is_retry: true)
  jobs.mark_saved(1)
  expect jobs.has_room(is_retry: true)
}

test "the backlog knows which holds are waiting, until they're saved" {
  var jobs = new()
  van = Booking { ..booking(), clip: "van" }
  for_bo = Booking { ..booking(), listener: "bo" }
  _ = jobs.add(:hold([booking(), van]))
  _ = jobs.add(:hold([for_bo]))
  _ = jobs.add(:count(booking()))
  expect jobs.count_holds("tea") == 2
    and jobs.holds_for("ann") == Map.of_pairs([("tea", 1), ("van", 1)])

  jobs.mark_saved(1)
  expect jobs.count_holds("tea") == 1 and jobs.count_holds("van") == 0
  expect jobs.holds_for("ann").is_empty() and jobs.holds_for("bo") == Map.of_pairs([("tea", 1)])
}
