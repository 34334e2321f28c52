// One show, from the studio's side. It checks what the studio publishes, and turns that into
// events.
//
// The studio goes on sending frames during a break, and each is replaced by one frame of a clip or
// of padding. So the studio is the only clock, and there's nothing to drift from.
import ./units { FrameNumber, FrameSize, Length, ShowId }

// A decoder can start at an entry point, with none of the frames that came before it.
pub data Frame { number: FrameNumber, is_entry: Bool, audio: List<u8> }

// The broker can't make silence in a format that it doesn't know, so the studio supplies a frame.
pub type Padding = Frozen<List<u8>>

pub type Event =
  | show_frame(Frame)
  | break_start(length: Length, frame_size: FrameSize, show: ShowId)
  | break_frame(number: FrameNumber, padding: Padding)
  | end

pub type Show {
  id: ShowId,
  pub readonly frame_size: FrameSize,
  padding: Padding,
  last_number: FrameNumber? = none,
  break_frames_left: Size = 0,
  // Each break is planned by itself, so the show has to come between two, or their clips might be
  // adjacent.
  is_after_show_frame: Bool = false,
}
  claim if @break_frames_left > 0 { not @is_after_show_frame }

pub data OutOfOrder {}

pub fn Show.new(id: ShowId, frame_size: FrameSize, take padding: List<u8>) -> Show {
  require padding.size == frame_size

  Show { id, frame_size, padding: Frozen.of(padding) }
}

pub fn Show.add_frame(edit self, take frame: Frame) -> Event fails OutOfOrder {
  // A show may start at any number, and then has no gaps or repeats.
  claim fails == (old @last_number is some(last) and frame.number != last + 1)
  claim if succeeds { @last_number == frame.number }

  // A break replaces as many frames as it has left, and any other frame goes out as it came.
  claim if succeeds {
    if old @break_frames_left > 0 {
      result is :break_frame(number, _)
        and number == frame.number
        and @break_frames_left == old @break_frames_left - 1
    } else {
      result is :show_frame(sent) and sent == frame and @break_frames_left == 0
    }
  }

  claim if succeeds { @is_after_show_frame == (result is :show_frame(_)) }

  if @last_number is some(last) and frame.number - 1 != last { fail OutOfOrder {} }
  @last_number = frame.number
  if @break_frames_left > 0 {
    @break_frames_left -= 1
    return :break_frame(frame.number, @padding)
  }

  @is_after_show_frame = true
  :show_frame(frame)
}

// Makes the next `length` frames a break. Returns none unless it comes right after a frame of the
// show.
pub fn Show.start_break(edit self, length: Length) -> Event? {
  claim (result is not none) == old @is_after_show_frame
  claim if result is some(event) {
    event == :break_start(length, @frame_size, @id) and @break_frames_left == length
  }

  claim if result is none { identical(self, old self) }

  if not @is_after_show_frame { return none }
  @is_after_show_frame = false
  @break_frames_left = length
  :break_start(length, @frame_size, @id)
}

// Ends the break early. The studio may ask just too late, so it's no mistake if there's no break.
pub fn Show.resume(edit self) {
  claim identical(self, Show { ..old self, break_frames_left: 0 })

  @break_frames_left = 0
}
