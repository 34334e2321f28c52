// One show, from the studio's side. It checks what the studio publishes, and turns that into
// events.
import ./units { FrameNumber, FrameSize }

// A decoder can start at an entry point, with none of the frames that came before it.
pub data Frame { number: FrameNumber, is_entry: Bool, audio: List<u8> }

pub type Event = show_frame(Frame) | end

pub type Show { pub readonly frame_size: FrameSize, last_number: FrameNumber? = none }

pub data OutOfOrder {}

pub fn Show.new(frame_size: FrameSize) -> Show { Show { frame_size } }

pub fn Show.add_frame(edit self, take frame: Frame) -> Event fails OutOfOrder {
  // A show may start at any number, and then has no gaps or repeats.
  claim fails == (old @last_number is some(last) and frame.number != last + 1)
  claim if succeeds { @last_number == frame.number }

  if @last_number is some(last) and frame.number - 1 != last { fail OutOfOrder {} }
  @last_number = frame.number
  :show_frame(frame)
}
