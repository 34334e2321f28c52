// Names and sizes. Each one's range is part of its type, so it's checked once, where it's read. The
// spec gives no limits, so these are generous choices.

pub const max_frame_size = 16 << 10
pub const max_frames = 100_000  // Over half an hour of 20 ms frames.

// The name of a clip, a region, a group of rivals or a listener.
pub type Name = Text where is_name(it)
pub type Names = List<Name> where it.size <= 32

pub type FrameSize = Int where 1 <= it <= max_frame_size  // In bytes.
pub type Length = Int where 1 <= it <= max_frames         // Of a clip or a break, in frames.
pub type Limit = Int where 1 <= it <= 1_000_000_000       // How often one listener may hear a clip.
pub type FrameNumber = Int where 0 <= it
pub type ShowId = Size  // Each process counts its shows from 1.

fn is_name(text: Str) -> Bool {
  1 <= text.size <= 64
    and text[0] != '-'
    and text.bytes.all(c => c is 'a'..='z' | '0'..='9' | '-' | '_')
}
