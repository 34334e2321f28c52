import ./show { Frame, Stretch }

test "a show is remembered until its end has left the feed" {
  var events = new()
  events.add(Frozen.of(Event.end))
  for _ in 0..max_events {
    expect events.oldest_show() == 1
    events.add(Frozen.of(Event.break_start(Stretch { length: 1, frame_size: 1, show: 2 })))
  }

  expect events.oldest_show() == 2
}

test "the feed knows how much more audio it could hold" {
  var events = new()
  for size in [max_frame_size, 3] {
    for number in 0..max_events {
      events.add(Frozen.of(Event.show_frame(Frame {
        number,
        is_entry: true,
        audio: List.filled(size, 0),
      })))
    }

    expect events.frame_size() == size
    expect events.room_to_grow() == max_events * (max_frame_size - size)
  }
}
