// Decides what one listener is sent for each event. Nothing here waits.
import ./clips { Clip }
import ./earlier { Earlier }
import ./lineup { Lineup }
import ./show { Event, Frame }
import ./units { FrameNumber, Name }

pub type Output =
  | show_frame(read Frame)
  | clip_frame(number: FrameNumber, clip: Clip, index: Size)
  | padding(number: FrameNumber, audio: [u8])
  | end

// What proofs remember of an output.
pub type Sent = of_clip(name: Name, index: Int) | other

pub type Player {
  pub readonly has_entered: Bool = false,
  pub readonly upcoming: List<Clip> = [],  // The clip that's playing, and the rest of its lineup.
  offset: Size = 0,  // How many frames of the first of those have been sent.
  pub readonly earlier: Earlier = Earlier {},  // The clips that it has finished in this break.
  history: ProofOnly<List<Sent>> = proof_only([]),
}
  claim if @upcoming.size == 0 { @offset == 0 } else { @offset < @upcoming[0].label.frames }
  claim if @offset > 0 { ends_with_frames(@history, @upcoming[0].label.name, @offset) }

  // What's to come has no clip twice and no rivals side by side, counting those that it has
  // finished.
  claim every i in 0..@upcoming.size {
    spec label = @upcoming[i].label
    spec groups_before = if i == 0 { @earlier.last_groups } else { @upcoming[i - 1].label.groups }
    not @earlier.names.has(label.name)
      and (every j in 0..i { @upcoming[j].label.name != label.name })
      and every group in groups_before { not label.groups.has(group) }
  }

// Whether the latest outputs were a clip's first `count` frames, in order.
spec fn ends_with_frames(history: [Sent], name: Name, count: Int) -> Bool {
  count <= history.size and every i in 0..count {
    history[history.size - count + i] is :of_clip(sent, index) and sent == name and index == i
  }
}

spec fn Player.clip_frames_left(self) -> Int { @upcoming.sum(clip => clip.label.frames) - @offset }

pub fn Player.new() -> Player {
  claim not result.has_entered and result.upcoming.size == 0

  Player {}
}

// Gives the player its clips for the stretch of a break that's starting.
pub fn Player.start_stretch(edit self, lineup: Lineup) {
  proved require lineup.slot.earlier == @earlier
  claim identical(@earlier, old @earlier)
  claim @upcoming == lineup.clips and @clip_frames_left() <= lineup.slot.length
  claim @has_entered == old @has_entered

  @upcoming = lineup.clips
  @offset = 0
}

pub fn Player.play(edit self, event: Event) -> Output? {
  // **Entry.** A listener is sent no audio until an entry point, and then stays until the show
  // ends.
  claim @has_entered == match event {
    :show_frame(frame) => old @has_entered or frame.is_entry
    :break_start(_) | :break_frame(_, _, _) => old @has_entered
    :end => false
  }

  claim if not @has_entered { result is none or result is some(:end) }

  // **No drift.** From then on, it's sent one frame for each of the studio's, with the same number.
  claim match event {
    :show_frame(frame) => if @has_entered { result is some(:show_frame(sent)) and sent == frame }
    :break_frame(number, _, _) => if @has_entered {
      if old @clip_frames_left() > 0 {
        result is some(:clip_frame(sent, clip, _))
          and sent == number
          and clip == (old @upcoming)[0]
          and @clip_frames_left() == old @clip_frames_left() - 1
      } else {
        result is some(:padding(sent, _)) and sent == number and @clip_frames_left() == 0
      }
    }
    :break_start(_) => result is none
    :end => result is some(:end)
  }

  // **Whole clips.** A clip's frame only comes right after all of that clip's earlier ones.
  claim @history == match result {
    some(:clip_frame(_, clip, index)) => old @history + [:of_clip(clip.label.name, index)]
    some(_) => old @history + [:other]
    none => old @history
  }

  claim if result is some(:clip_frame(_, clip, index)) {
    index < clip.label.frames and ends_with_frames(@history, clip.label.name, index + 1)
  }

  // Its clips play in order, and each is used up by its last frame. Any other output cuts them off.
  claim match result {
    some(:clip_frame(_, clip, index)) => (old @upcoming).first() == clip
      and @upcoming
        == if index + 1 == clip.label.frames { (old @upcoming)[1..] } else { old @upcoming }
    some(_) => @upcoming.size == 0
    none => @upcoming == old @upcoming
  }

  // **No repeats or rivals.** It remembers each clip that it finishes until the break is over. It
  // plays none of those again, and no rival of the last of them.
  claim match result {
    some(:clip_frame(_, clip, index)) if index + 1 == clip.label.frames => @earlier.last_groups
        == clip.label.groups
      and every name: Name {
        @earlier.names.has(name) == (name == clip.label.name or (old @earlier).names.has(name))
      }
    some(:show_frame(_)) | some(:end) => @earlier == Earlier {}
    else => identical(@earlier, old @earlier)
  }

  claim if result is some(:clip_frame(_, clip, _)) {
    not (old @earlier).names.has(clip.label.name)
      and every group in (old @earlier).last_groups { not clip.label.groups.has(group) }
  }

  match event {
    :show_frame(frame) => {
      if not @has_entered and not frame.is_entry { return none }
      @has_entered = true
      @leave_break()
      :show_frame(frame)
    }
    :break_start(_) => none
    :break_frame(number, padding, _) => {
      if not @has_entered { return none }
      if not @upcoming.is_empty() { return @next_clip_frame(number) }
      @leave_clips()
      :padding(number, padding.value)
    }
    :end => {
      @has_entered = false
      @leave_break()
      :end
    }
  }
}

fn Player.next_clip_frame(edit self, number: FrameNumber) -> Output {
  require @upcoming.size > 0

  clip = copy @upcoming[0]
  index = @offset
  @history = proof_only(@history + [:of_clip(clip.label.name, index)])
  @offset += 1
  if @offset == clip.label.frames {
    @earlier.add(clip.label)
    _ = @upcoming.remove(0)
    @offset = 0
  }

  :clip_frame(number, clip, index)
}

// Something other than a clip is being sent, so any clips that are left have been cut.
fn Player.leave_clips(edit self) {
  @upcoming.clear()
  @offset = 0
  @history = proof_only(@history + [:other])
}

fn Player.leave_break(edit self) {
  @leave_clips()
  @earlier = Earlier {}
}
