// The latest events, which the studio adds and all listeners read. Each listener keeps its own
// position, so a slow one delays nobody else.

// A panic in a shared type's method would end the whole process.
must only panic explicitly

import tasks
import ./show { Event }
import ./units { max_frame_size, ShowId }

pub const max_events = 1_000  // That's 20 seconds of 20 ms frames.
pub const event_added = tasks.Notify.new()

pub shared port Feed = Events {
  go_on_air,
  go_off_air,
  add,
  start_position,
  end_position,
  get,
  has_show_ended_since,
  oldest_show,
  frame_size,
  room_to_grow,
}

pub type Events {
  events: Deque<Frozen<Event>> = Deque(),
  dropped: Size = 0,    // How many events came before those.
  audio_size: Int = 0,  // Of the events that are here, in bytes.
  latest_frame_size: Size = 0,
  shows_started: Size = 0,
  shows_dropped: Size = 0,  // How many ended in the events that were dropped.
  is_on_air: Bool = false,
  last_show_end: Int? = none,  // Its position, which is remembered after the event is dropped.
}

// The right to publish. However its connection ends, the listeners are told that the show is over.
pub unique type OnAir { pub readonly show_id: ShowId } cleanup Feed.go_off_air(show_id)

pub fn new() -> Events { Events {} }

pub fn OnAir.publish(self, take event: Event) { Feed.add(Frozen.of(event)) }

// Returns none if another show is on the air.
pub fn Events.go_on_air(edit self) -> OnAir? {
  if @is_on_air { return none }
  @is_on_air = true
  @shows_started += 1
  OnAir { show_id: @shows_started }
}

// A cleanup may run twice, and the second run mustn't end someone else's show.
pub fn Events.go_off_air(edit self, show_id: ShowId) {
  if not @is_on_air or show_id != @shows_started { return }
  @is_on_air = false
  @last_show_end = @end_position()
  @add(Frozen.of(Event.end))
}

pub fn Events.add(edit self, take event: Frozen<Event>) {
  // An event gets the next position, and keeps it for as long as it's here.
  claim @end_position() == old @end_position() + 1 and @get(old @end_position()) == event
  claim every position in @start_position()..old @end_position() {
    @get(position) == (old self).get(position)
  }

  if @events.size >= max_events {
    match @events.pop_front()?.value {
      some(:end) => @shows_dropped += 1
      some(:show_frame(frame)) => @count_audio(-frame.audio.size)
      else => {}
    }

    @dropped += 1
  }

  if event is :show_frame(frame) {
    @count_audio(frame.audio.size)
    @latest_frame_size = frame.audio.size
  }

  @events.push_back(event)
  event_added.wake_all()
}

fn Events.count_audio(edit self, change: Int) {
  @audio_size = @audio_size.checked_add(change) else panic("it only counts audio that's in memory")
}

pub fn Events.frame_size(self) -> Size { @latest_frame_size }

// How many more bytes of audio it would hold if it were full of the largest frames.
pub fn Events.room_to_grow(self) -> Int {
  (max_events * max_frame_size).checked_sub(@audio_size) else panic("a size isn't negative")
}

// The position of the oldest event that's still here.
pub fn Events.start_position(self) -> Int { @dropped }

// The position that the next event will have.
pub fn Events.end_position(self) -> Int { @dropped + @events.size }

// Whether a show ended at this position or a later one.
pub fn Events.has_show_ended_since(self, position: Int) -> Bool {
  @last_show_end is some(end) and end >= position
}

// A listener that's still in an earlier show than this one skips ahead, and hears no more of it.
pub fn Events.oldest_show(self) -> Int { @shows_dropped + 1 }

pub fn Events.get(self, position: Int) -> Frozen<Event>? {
  claim (result is not none) == (@dropped <= position < @dropped + @events.size)

  if position < @dropped { return none }
  try @events.get(position - @dropped)
}
