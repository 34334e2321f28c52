import ./samples { clip, names, slot }
import ./units { Names }

test "it finds an exact fit where the first clip would leave a gap" {
  expect names(plan(slot(5), [clip("a", 4), clip("b", 3), clip("c", 2)])) == "b c"
}

test "earlier clips win a tie" {
  expect names(plan(slot(4), [clip("c", 2), clip("a", 2), clip("b", 2)])) == "c a"
}

test "a break that nothing fits has no clips" {
  expect plan(slot(3), []).filled == 0
  expect plan(slot(3), [clip("long", 4), clip("away", 3, regions: ["fr"])]).filled == 0
}

test "another clip goes between two rivals" {
  offered = [clip("tea", 1), clip("van", 2, groups: ["cars"]), clip("taxi", 2, groups: ["cars"])]
  expect names(plan(slot(5), offered)) == "van tea taxi"
  expect names(plan(slot(4), offered)) == "van tea"
}

test "a few other clips are found behind a crowd of rivals" {
  cars = List.filled_by(60, i => clip("car-{i}", 10, groups: ["cars"]))
  others = List.filled_by(4, i => clip("other-{i}", 10))
  expect plan(slot(90), cars + others).filled == 90
  expect plan(slot(200), cars + others).filled == 90
}

test "a break can have every clip that the store holds" {
  offered = List.filled_by(1_000, i => clip("clip-{i}", 2, groups: ["group-{i % 3}"]))
  expect plan(slot(2_000), offered).filled == 2_000
}

// ## Against a plain model

type Short = Int where 1 <= it <= 6
type Room = Int where 1 <= it <= 24
data Sketch { frames: Short, is_car: Bool, is_bank: Bool, is_loud: Bool, is_abroad: Bool }
type Sketches = List<Sketch> where it.size <= 6

fn clashes(a: Sketch, b: Sketch) -> Bool {
  (a.is_car and b.is_car) or (a.is_bank and b.is_bank) or (a.is_loud and b.is_loud)
}

// Tries every order of every choice of clips.
fn most_frames(left: [Sketch], room: Int, previous: Sketch?) -> Int {
  var most = 0
  for index, next in left {
    if next.is_abroad or next.frames > room { continue }
    if previous is some(last) and clashes(last, next) { continue }
    rest = left[..index] + left[index + 1..]
    most = max(most, next.frames + most_frames(rest, room - next.frames, next))
  }

  most
}

fn to_clip(index: Int, sketch: Sketch) -> Clip {
  var groups: Names = []
  if sketch.is_car { groups.push("cars") }
  if sketch.is_bank { groups.push("banks") }
  if sketch.is_loud { groups.push("loud") }
  clip("{index}", sketch.frames, groups, regions: if sketch.is_abroad { ["fr"] } else { [] })
}

test "with up to six clips, no lineup leaves less padding" (sketches: Sketches, room: Room) {
  offered = List.filled_by(sketches.size, i => to_clip(i, sketches[i]))
  expect plan(slot(room), offered).filled == most_frames(sketches, room, none)
}
