// The clips that one listener gets in one stretch of a break. No Lineup can break the rules below,
// whatever code chooses its clips.
import ./clips { Clip, Label }
import ./earlier { Earlier }
import ./units { FrameSize, Length, Name }

// A stretch (show.stet), as one listener has it.
pub data Slot { length: Length, frame_size: FrameSize, region: Name, earlier: Earlier = Earlier {} }

pub type Lineup {
  pub readonly slot: Slot,
  pub readonly clips: List<Clip> = [],
  pub readonly filled: Size = 0,  // In frames. The rest of the slot is padding.
}
  // The clips fit in the slot.
  claim @filled == @clips.sum(clip => clip.label.frames) and @filled <= @slot.length

  // Each is meant for the listener's region, and has frames like the show's.
  claim every clip in @clips {
    (clip.label.regions.size == 0 or clip.label.regions.has(@slot.region))
      and clip.label.frame_size == @slot.frame_size
  }

  // Clips that share a group aren't adjacent.
  claim every i in 1..@clips.size {
    every group in @clips[i - 1].label.groups { not @clips[i].label.groups.has(group) }
  }

  claim if @clips.first() is some(first) {
    every group in @slot.earlier.last_groups { not first.label.groups.has(group) }
  }

  // No clip comes twice.
  claim every clip in @clips { not @slot.earlier.names.has(clip.label.name) }
  claim every i in 0..@clips.size {
    every j in 0..i { @clips[j].label.name != @clips[i].label.name }
  }

pub fn Slot.suits(self, label: Label) -> Bool {
  label.frames <= @length
    and label.frame_size == @frame_size
    and label.plays_in(@region)
    and not @earlier.names.has(label.name)
}

pub fn Lineup.new(slot: Slot) -> Lineup { Lineup { slot } }

// Whether a clip may be adjacent to the last one.
fn Lineup.can_follow(self, clip: Clip) -> Bool {
  last = @clips.last() else return not clip.label.is_in_any(@slot.earlier.last_groups)
  not last.label.is_in_any(clip.label.groups)
}

// Adds a clip at the end. Returns false, and changes nothing, if it may not go there.
pub fn Lineup.add(edit self, clip: Clip) -> Bool {
  claim @slot == old @slot
  claim @clips == if result { old @clips + [clip] } else { old @clips }

  if @filled + clip.label.frames > @slot.length { return false }
  if not @can_follow(clip) or not @slot.suits(clip.label) { return false }
  if @clips.any(earlier => earlier.label.name == clip.label.name) { return false }

  @clips.push(clip)
  @filled += clip.label.frames
  true
}
