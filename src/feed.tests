import ./show { Stretch }

test "a show is remembered until its end has left the feed" {
  var events = new()
  events.add(Frozen.of(Event.end))
  for _ in 0..max_events {
    expect events.oldest_show() == 1
    events.add(Frozen.of(Event.break_start(Stretch { length: 1, frame_size: 1, show: 2 })))
  }

  expect events.oldest_show() == 2
}
