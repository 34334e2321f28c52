// Checks that a clip's room comes back once the broker no longer has the clip.
import random
import tasks
import ./rig { Client, Show, clip, sign_in, spot, with_broker }

const max_wait = 5s

fn largest_clip(name: Str) -> Text { clip(name, 1_024, 16_384) }

// Stores a clip, which may have to wait for its room. Returns false if there's none.
fn store_soon(edit studio: Client, command: Str) -> Bool {
  deadline = Clock.monotonic() + max_wait
  loop {
    reply = studio.ask(command)
    if reply == "OK" { return true }
    rig.check("a clip", reply, "ERR full")
    if Clock.monotonic() > deadline { return false }
    _ = tasks.sleep(100ms)
  }
}

fn removed_clips() {
  var studio = sign_in()
  for i in 0..6 {
    if not store_soon(edit studio, largest_clip("e{i}")) { panic("no room after {i} removals") }
    studio.request("REMOVE e{i}\n")
    studio.request("CLIPS\n", "OK 0")
  }
}

fn replaced_clip(command: Str, times: Size) {
  var studio = sign_in()
  for i in 0..times {
    if not store_soon(edit studio, command) { panic("no room after {i} uploads of one clip") }
  }
}

// ## Any history

const frame_size = 16_384
const break_length = 64

// In spots. The feed, the listeners and partly used pages take up to about 1.7 MB more than at
// first, however many clips or rounds there have been.
const slack = 4

type History { desk: Client, audience: List<Client>, stored: Set<Text> = Set() }

// A refusal is fine here, since the catalog may really be full.
fn History.store(edit self, name: Str, frames: Size, size: Size, groups: Str = "-") {
  if @desk.ask(clip(name, frames, size, groups: groups)) == "OK" { @stored.add(name) }
}

fn History.remove(edit self, name: Str) {
  expected = if @stored.has(name) { "OK" } else { "ERR missing" }
  @desk.request("REMOVE {name}\n", expected)
  @stored.swap_remove(name)
}

fn History.change_a_clip(edit self, edit rng: random.Rng) {
  name = "c{rng.below(6)}"
  if rng.below(3) == 0 { @remove(name) } else { @store(name, 16 + rng.below(48), frame_size) }
}

// These take their room for their labels, and not their audio.
fn History.store_many_groups(edit self) {
  for n in 0..990 {
    @store("g{n}", 1, 1, List.filled_by(32, i => (32 * n + i).zero_pad(64)).join(","))
  }
}

// The clips change as they play, and the break may be cut short.
fn History.run_show(edit self, edit rng: random.Rng) {
  var show = Show(frame_size)
  frames = 2 + rng.below(break_length + 8)
  for number in 0..frames {
    if number == 1 { show.studio.request("BREAK {break_length}\n") }
    show.publish(1)
    _ = rig.hear_all(edit @audience)
    if rng.below(8) == 0 { @change_a_clip(edit rng) }
  }

  @end_show(edit show.studio)
}

fn History.end_show(edit self, edit studio: Client) {
  studio.request("END\n")
  for edit member in @audience { rig.check("the show's end", member.read_line(), "END") }
}

// The broker also keeps the latest frames, so this replaces those with tiny ones.
fn History.empty(edit self) {
  var show = Show(1)
  for _ in 0..10 {
    show.publish(100)
    for _ in 0..100 { _ = rig.hear_all(edit @audience) }
  }

  @end_show(edit show.studio)
  for name in @stored.keys() { @remove(name) }
}

// However clips have come, played and gone, a broker that has none takes as many as it first did.
fn drawn_histories() {
  audience = List.filled_by(3, n => rig.must_listen("fan-{n}"))
  var history = History { desk: sign_in(), audience }, rng = random.new(1)

  var capacity = 0
  while history.desk.ask(spot("s{capacity}")) == "OK" { capacity += 1 }
  for n in 0..capacity { history.desk.request("REMOVE s{n}\n") }

  for round in 0..4 {
    for _ in 0..20 { history.change_a_clip(edit rng) }
    if round % 2 == 1 { history.store_many_groups() }
    history.run_show(edit rng)
    history.empty()

    for n in 0..capacity - slack {
      if not store_soon(edit history.desk, spot("s{n}")) {
        panic("{capacity} spots fitted at first, but {n} after round {round}")
      }
    }

    for n in 0..capacity - slack { history.desk.request("REMOVE s{n}\n") }
  }
}

fn main() {
  with_broker("drawn", "64M", drawn_histories)
  with_broker("removed", "256M", removed_clips)
  with_broker("replaced", "256M", () => replaced_clip(largest_clip("e"), 40))
  with_broker("replaced-spot", "64M", () => replaced_clip(spot("e"), 200))
}
