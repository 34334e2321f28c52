// A stored clip, and the rules for where it may play.
import ./units { FrameSize, Length, Limit, Name, Names }

pub const max_clip_size = 16 << 20

// What the studio says about a clip.
pub data Label {
  name: Name,
  frames: Length,
  frame_size: FrameSize,
  limit: Limit,
  regions: Names = [],  // If this is empty, the clip plays everywhere.
  groups: Names = [],   // Clips that share a group mustn't be adjacent.
}

// The audio's size in bytes.
pub fn Label.size(self) -> Size { @frames * @frame_size }

pub fn Label.plays_in(self, region: Name) -> Bool { @regions.is_empty() or @regions.has(region) }

pub fn Label.is_in_any(self, groups: Names) -> Bool { @groups.any(group => groups.has(group)) }

pub data Recording { label: Label, audio: List<u8> }
  where audio.size == label.frames * label.frame_size

pub fn Recording.frame(self, index: Size) -> [u8] {
  require index < @label.frames
  claim result.size == @label.frame_size

  start = index * @label.frame_size
  @audio[start..start + @label.frame_size]
}

// The store and every listener share one copy of a clip.
pub type Clip = Frozen<Recording>
