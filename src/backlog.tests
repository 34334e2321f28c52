import ./tally { Booking, HoldId }

fn booking() -> Booking { Booking { listener: "ann", clip: "tea", id: HoldId(1) } }

test "a batch is limited by its bookings, but always has a job" {
  var jobs = new()
  for _ in 0..3 { _ = jobs.add(:hold([booking(), booking()])) }
  expect [1, 2, 3, 9].map(limit => jobs.oldest(Size(limit)).size) == [1, 1, 2, 3]
}

test "the backlog is stalled while its oldest job is late" {
  var jobs = new()
  first = jobs.add(:count(booking()))
  _ = tasks.sleep(1500ms)
  second = jobs.add(:give_back(booking()))
  expect not jobs.is_stalled()

  _ = tasks.sleep(1s)
  expect jobs.is_stalled()

  jobs.mark_saved(1)
  expect jobs.has_saved(first) and not jobs.has_saved(second) and not jobs.is_stalled()
}
