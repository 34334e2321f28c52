// Clips for tests. Their frames are one byte each, and count up from 0.
import ./clips { Clip, Label, Recording }
import ./lineup { Lineup, Slot }
import ./units { Length, Limit, Name, Names }

pub fn clip(
  name: Name,
  frames: Length,
  groups: Names = [],
  regions: Names = [],
  limit: Limit = 1,
) -> Clip {
  label = Label { name, frames, frame_size: 1, limit, regions, groups }
  Frozen.of(Recording { label, audio: List.filled_by(frames, i => u8.wrap(i)) })
}

pub fn slot(length: Length) -> Slot { Slot { length, frame_size: 1, region: "uk" } }

pub fn names(lineup: Lineup) -> Text { lineup.clips.map(each => "{each.label.name}").join(" ") }
