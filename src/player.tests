import ./samples { clip, slot }
import ./show { Show }
import ./units { Length }

// A show and one listener. Its clips are "a", of two frames, and "b", of three.
type Rig {
  show: Show = Show(id: 1, frame_size: 1, padding: [0]),
  player: Player = Player(),
  next_number: Size = 0,
  heard: List<Text> = [],
}

fn Rig.hear(edit self, event: Event) {
  output = @player.play(event) else return
  @heard.push(match output {
    :show_frame(frame) => "s{frame.number}"
    :clip_frame(_, played, index) => "{played.label.name}{index}"
    :padding(_, _) => "."
    :end => "end"
  })
}

fn Rig.frames(edit self, count: Int, is_entry: Bool = false) {
  for _ in 0..count {
    @hear(@show.add_frame(Frame { number: @next_number, is_entry, audio: [1] }))
    @next_number += 1
  }
}

fn Rig.start_break(edit self, length: Length) {
  event = @show.start_break(length) else panic("the test's break is too soon")
  var lineup = Lineup(slot(length))
  for each in [clip("a", 2), clip("b", 3)] { _ = lineup.add(each) }

  @player.start_stretch(lineup)
  @hear(event)
}

test "clips play in order, and padding takes the rest of the break" {
  var rig = Rig {}
  rig.frames(1, is_entry: true)
  rig.start_break(7)
  rig.frames(8)
  expect rig.heard.join(" ") == "s0 a0 a1 b0 b1 b2 . . s8"
}

test "a clip that's cut off doesn't carry on in the next break" {
  var rig = Rig {}
  rig.frames(1, is_entry: true)
  rig.start_break(5)
  rig.frames(3)
  rig.show.resume()
  rig.frames(1)
  rig.start_break(3)
  rig.frames(4)
  expect rig.heard.join(" ") == "s0 a0 a1 b0 s4 a0 a1 . s8"
}

test "a listener that hasn't entered hears nothing of a break" {
  var rig = Rig {}
  rig.frames(1)
  rig.start_break(2)
  rig.frames(3)
  rig.frames(1, is_entry: true)
  expect rig.heard.join(" ") == "s4"
}
