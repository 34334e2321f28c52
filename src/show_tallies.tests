fn tea(listener: Name, id: Int) -> Booking { Booking { listener, clip: "tea", id: HoldId(id) } }

test "each listener has its own count of each clip in each show" {
  var shows = new()
  expect shows.hold(1, tea("ann", 1), per_show: none)
  expect not shows.hold(1, tea("ann", 2), per_show: 1)
  expect shows.hold(1, Booking { ..tea("ann", 3), clip: "van" }, per_show: 1)
  expect shows.hold(1, tea("bo", 4), per_show: 1) and shows.hold(2, tea("ann", 5), per_show: 1)
  expect shows.used(1, "ann", "tea") == 1
}

test "a hold is given back just once, and not after it's kept" {
  var shows = new()
  for id in 1..=3 { expect shows.hold(1, tea("ann", id), per_show: 3) }
  shows.keep(1, tea("ann", 1))
  for id in [1, 2, 2, 4] { shows.give_back(1, tea("ann", id)) }
  expect shows.used(1, "ann", "tea") == 2
}

test "nothing is held in a show that's forgotten" {
  var shows = new()
  for show in 1..=2 { expect shows.hold(show, tea("ann", show), per_show: 1) }
  shows.forget_before(2)
  shows.give_back(1, tea("ann", 1))
  for show in 1..=2 { expect not shows.hold(show, tea("ann", 3), per_show: 1) }
  expect shows.shows.keys() == [2]
}
