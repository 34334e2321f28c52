// Decides what one listener is sent for each event. Nothing here waits.
import ./show { Event, Frame }

pub type Output = show_frame(read Frame) | end

pub type Player { pub readonly has_entered: Bool = false }

pub fn Player.new() -> Player { Player {} }

pub fn Player.play(edit self, event: Event) -> Output? {
  match event {
    :show_frame(frame) => {
      if frame.is_entry { @has_entered = true }
      if @has_entered { :show_frame(frame) } else { none }
    }
    :end => {
      @has_entered = false
      :end
    }
  }
}
