// One show, from the studio's side. It checks what the studio publishes, and turns that into
// events.
//
// The studio goes on sending frames during a break, and each is replaced by one frame of a clip or
// of padding. So the studio is the only clock, and there's nothing to drift from.
import ./units { max_frames, FrameNumber, FrameSize, Length, ShowId }

// A decoder can start at an entry point, with none of the frames that came before it.
pub data Frame { number: FrameNumber, is_entry: Bool, audio: List<u8> }

// The broker can't make silence in a format that it doesn't know, so the studio supplies a frame.
pub type Padding = Frozen<List<u8>>

// Frames of a break that get one lineup: those of its BREAK, or some that were added.
pub data Stretch { length: Length, frame_size: FrameSize, show: ShowId }

pub type Event =
  | show_frame(Frame)
  | break_start(Stretch)
  | break_frame(number: FrameNumber, padding: Padding, added: Stretch?)  // If it's their first.
  | end

// The stretch that has to be planned before this event is played, if there is one.
pub fn Event.new_stretch(self) -> Stretch? {
  match self {
    :break_start(stretch) => stretch
    :break_frame(_, _, added) => added
    :show_frame(_) | :end => none
  }
}

pub type Show {
  id: ShowId,
  pub readonly frame_size: FrameSize,
  padding: Padding,
  last_number: FrameNumber? = none,
  break_length: Length? = none,  // With all that was added, for as long as more may be.
  stretch_frames_left: Size = 0,
  added_frames: Size = 0,  // They make the next stretch.
  // Each break is planned by itself, so the show has to come between two, or their clips might be
  // adjacent.
  is_after_show_frame: Bool = false,
}
  claim @break_frames_left() <= (@break_length else 0)
  claim if @break_length is not none { not @is_after_show_frame }

spec fn Show.break_frames_left(self) -> Int { @stretch_frames_left + @added_frames }

pub data OutOfOrder {}

pub type Refusal = no_break | too_long

pub fn Show.new(id: ShowId, frame_size: FrameSize, take padding: List<u8>) -> Show {
  require padding.size == frame_size

  Show { id, frame_size, padding: Frozen.of(padding) }
}

pub fn Show.add_frame(edit self, take frame: Frame) -> Event fails OutOfOrder {
  // A show may start at any number, and then has no gaps or repeats.
  claim fails == (old @last_number is some(last) and frame.number != last + 1)
  claim if succeeds { @last_number == frame.number }

  // A break replaces as many frames as it has left, and any other frame goes out as it came.
  claim if succeeds {
    if old @break_frames_left() > 0 {
      result is :break_frame(number, _, _)
        and number == frame.number
        and @break_frames_left() == old @break_frames_left() - 1
        and @break_length == old @break_length
    } else {
      result is :show_frame(sent) and sent == frame and @break_frames_left() == 0
    }
  }

  // A stretch runs to its end. All the frames that have been added by then make the next.
  claim if succeeds {
    if old @stretch_frames_left == 0 and old @added_frames > 0 {
      result.new_stretch()
          == Stretch { length: old @added_frames, frame_size: @frame_size, show: @id }
        and @added_frames == 0
    } else {
      result.new_stretch() is none and @added_frames == old @added_frames
    }
  }

  claim if succeeds { @is_after_show_frame == (result is :show_frame(_)) }

  if @last_number is some(last) and frame.number - 1 != last { fail OutOfOrder {} }
  @last_number = frame.number
  var added: Stretch? = none
  if @stretch_frames_left == 0 and @added_frames > 0 {
    @stretch_frames_left = replace(edit @added_frames, 0)
    added = Stretch { length: @stretch_frames_left, frame_size: @frame_size, show: @id }
  }

  if @stretch_frames_left > 0 {
    @stretch_frames_left -= 1
    return :break_frame(frame.number, @padding, added)
  }

  @break_length = none
  @is_after_show_frame = true
  :show_frame(frame)
}

// Makes the next `length` frames a break. Returns none unless it comes right after a frame of the
// show.
pub fn Show.start_break(edit self, length: Length) -> Event? {
  claim (result is not none) == old @is_after_show_frame
  claim if result is some(event) {
    event == :break_start(Stretch { length, frame_size: @frame_size, show: @id })
      and @stretch_frames_left == length
      and @break_frames_left() == length
      and @break_length == length
  }

  claim if result is none { identical(self, old self) }

  if not @is_after_show_frame { return none }
  @is_after_show_frame = false
  @break_length = length
  @stretch_frames_left = length
  :break_start(Stretch { length, frame_size: @frame_size, show: @id })
}

// Adds frames to the end of the break, even if it has had its last one.
pub fn Show.extend_break(edit self, frames: Length) -> Refusal? {
  claim match old @break_length {
    none => result == :no_break
    some(length) => if length + frames > 100_000 {
      result == :too_long
    } else {
      result is none and identical(self, Show {
        ..old self,
        break_length: length + frames,
        added_frames: old @added_frames + frames,
      })
    }
  }

  claim if result is not none { identical(self, old self) }

  length = @break_length else return :no_break
  if length + frames > max_frames { return :too_long }
  @break_length = length + frames
  @added_frames += frames
  none
}

// Ends the whole break early. The studio may ask just too late, so it's no mistake if there's no
// break.
pub fn Show.resume(edit self) {
  claim identical(self, Show {
    ..old self,
    break_length: none,
    stretch_frames_left: 0,
    added_frames: 0,
  })

  @break_length = none
  @stretch_frames_left = 0
  @added_frames = 0
}
