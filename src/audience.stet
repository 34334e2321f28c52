// Serves one listener.
import server/listener { Connection }
import ./bookkeeper { Hold }
import ./clips { Clip }
import ./feed { Feed }
import ./lineup { Slot }
import ./memory
import ./player { Output, Player }
import ./protocol
import ./seats { Seats }
import ./show { Event }
import ./tally { Booking }
import ./units { Name }

type Session {
  name: Name,
  region: Name,
  position: Int,  // In the feed.
  player: Player = Player(),
  holds: List<Hold> = [],  // One for each clip that the player has yet to finish, in order.
  unsent: List<u8> = [],
}

// Each clip that the player has yet to finish is for this listener's region, and has its own hold.
spec fn Session.is_booked(self) -> Bool {
  @holds.size == @player.upcoming.size and every i in 0..@holds.size {
    spec clip = @player.upcoming[i]
    is_play_of(@holds[i].booking, @name, clip) and is_meant_for(@region, clip)
  }
}

spec fn is_play_of(booking: Booking, name: Name, clip: Clip) -> Bool {
  booking.listener == name and booking.clip == clip.label.name
}

spec fn is_last_frame(output: Output) -> Bool {
  output is :clip_frame(_, clip, index) and index == clip.label.frames - 1
}

spec fn finishes(output: Output, booking: Booking, name: Name) -> Bool {
  is_last_frame(output) and output is :clip_frame(_, clip, _) and is_play_of(booking, name, clip)
}

spec fn is_meant_for(region: Name, clip: Clip) -> Bool {
  clip.label.regions.size == 0 or clip.label.regions.has(region)
}

pub fn serve(edit connection: Connection, name: Name, region: Name) {
  // Its breaks are planned for its own name and region, and it gets no other region's clips.
  claim before bookkeeper.book_stretch(listener, _, slot) {
    listener == name and slot.region == region
  }

  claim before protocol.write_output(_, output) {
    if output is :clip_frame(_, clip, _) { is_meant_for(region, clip) }
  }

  // It gets no frame of a clip until a play of that clip is held on disk in its name.
  claim before protocol.write_output(_, output) {
    if output is :clip_frame(_, clip, _) {
      any bookkeeper.book_stretch(_, _, _) returned booked {
        any hold in booked.1 {
          is_play_of(hold.booking, name, clip) and bookkeeper.was_seen_on_disk(hold.booking)
        }
      }
    }
  }

  claim before Hold.keep(hold) { bookkeeper.was_seen_on_disk(hold.booking) }

  if not memory.has_room_for_listener() { return connection.send("ERR busy\n") }
  _seat = Seats.take_seat() else return connection.send("ERR busy\n")
  var session = Session { name, region, position: Feed.end_position() }
  connection.send("OK\n")
  loop {
    invariant session.name == name and session.region == region and session.is_booked()

    connection.mark_idle()
    woken_by = connection.wait_for_input_or(
      feed.event_added,
      forever,
      () => Feed.end_position() > session.position,
    )
    if woken_by is :input { return connection.send("ERR syntax\n") }
    if session.position < Feed.start_position() { session.skip_ahead() }

    session.catch_up(edit connection)
  }
}

// Sends the listener the events that it hasn't had yet, or as many as make one write.
fn Session.catch_up(edit self, edit connection: Connection) {
  proved require @is_booked()

  // It takes the feed's events in order, and leaves none out.
  claim before Session.handle(_, _, event) {
    last Feed.get(position) returned some(next)
      and next.value == event
      and position == old @position + Session.handle.calls.size
  }

  claim if succeeds { @position == old @position + Session.handle.calls.size }

  write_size = memory.write_size()
  while @unsent.size < write_size and Feed.get(@position) is some(event) {
    invariant @is_booked()

    @position += 1
    @handle(edit connection, event.value)
  }

  @flush(edit connection)
}

// The feed has dropped events that this listener never got, so it starts again as a newcomer.
fn Session.skip_ahead(edit self) {
  @unsent.extend(protocol.skip_message)
  if Feed.has_show_ended_since(@position) { @unsent.extend(protocol.end_message) }

  @position = Feed.end_position()
  @player = Player()
  @holds.clear()
}

fn Session.handle(edit self, edit connection: Connection, event: Event) {
  proved require @is_booked()

  // The player gets the event once, and what it puts out is written once.
  claim before Player.play(_, played) { played == event }
  claim before protocol.write_output(_, output) {
    last Player.play returned some(made) and made == output
  }

  claim Player.play.calls.size <= 1 and protocol.write_output.calls.size <= 1
  claim if succeeds {
    Player.play returned none or protocol.write_output returned _
  }

  // The player's clips are booked for this very stretch, whenever the listener will hear it.
  claim before Player.start_stretch(_, lineup) {
    event.new_stretch() is some(stretch)
      and lineup.slot.length == stretch.length
      and lineup.slot.frame_size == stretch.frame_size
  }

  claim before bookkeeper.book_stretch(_, booked_for, _) {
    event.new_stretch() is some(stretch) and booked_for == stretch.show
  }

  claim if succeeds and event.new_stretch() is not none and old @player.has_entered {
    Player.start_stretch called
  }

  // A clip's last frame isn't sent until a hold for that clip is kept for good. So each time that
  // the listener may have heard a whole clip takes a hold of its own.
  claim before Connection.send(_, _) {
    after protocol.write_output(_, output) returned _ {
      if is_last_frame(output) {
        any Hold.keep(_) returned booking { finishes(output, booking, old @name) }
      }
    }
  }

  // A clip is counted for the listener that was just sent its last frame, and only then.
  claim before bookkeeper.count_as_played(booking) {
    last protocol.write_output(out, output) returned _
      and finishes(output, booking, old @name)
      and last Connection.send(_, bytes) returned _
      and bytes == out
  }

  claim before bookkeeper.count_as_played(_) {
    after Connection.send(_, _) returned _ { Connection.flush returned _ }
  }

  // It's counted once, unless the write fails.
  claim if succeeds {
    bookkeeper.count_as_played.calls.size
      == if any protocol.write_output(_, output) returned _ { is_last_frame(output) } {
        1
      } else {
        0
      }
  }

  if event.new_stretch() is some(stretch) and @player.has_entered {
    @flush(edit connection)
    slot = Slot {
      length: stretch.length,
      frame_size: stretch.frame_size,
      region: @region,
      earlier: @player.earlier,
    }

    (lineup, holds) = bookkeeper.book_stretch(@name, stretch.show, slot)
    @player.start_stretch(lineup)
    @holds = holds
  }

  output = @player.play(event) else return
  protocol.write_output(edit @unsent, output)
  match output {
    :clip_frame(_, clip, index) => if index + 1 == clip.label.frames {
      @finish_clip(edit connection)
    }
    :show_frame(_) | :padding(_, _) | :end => @holds.clear()
  }
}

// Sends the output that ends with a clip's last frame, and then counts the clip.
fn Session.finish_clip(edit self, edit connection: Connection) {
  claim before bookkeeper.count_as_played(_) {
    Connection.send returned _ and Connection.flush returned _
  }

  booking = @holds.remove(0).keep()
  @flush(edit connection)
  bookkeeper.count_as_played(booking)
}

fn Session.flush(edit self, edit connection: Connection) {
  // What's waiting is sent once, so no clip is heard again from the buffer.
  claim before Connection.send(_, bytes) { bytes == old @unsent and Connection.send never called }
  claim if succeeds { Connection.send returned _ and @unsent.size == 0 }

  connection.send(@unsent)
  connection.flush()
  @unsent = []  // Clearing it would keep its memory.
}
