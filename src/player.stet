// Decides what one listener is sent for each event. Nothing here waits.
import ./show { Event, Frame }
import ./units { FrameNumber }

pub type Output = show_frame(read Frame) | padding(number: FrameNumber, audio: [u8]) | end

pub type Player { pub readonly has_entered: Bool = false }

pub fn Player.new() -> Player { Player {} }

pub fn Player.play(edit self, event: Event) -> Output? {
  match event {
    :show_frame(frame) => {
      if frame.is_entry { @has_entered = true }
      if @has_entered { :show_frame(frame) } else { none }
    }
    :break_start(_, _) => none
    :break_frame(number, padding) => if @has_entered {
      :padding(number, padding.value)
    } else {
      none
    }
    :end => {
      @has_entered = false
      :end
    }
  }
}
