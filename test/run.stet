// Checks the built broker for what a simulation can't show: real sockets, many listeners and the
// largest sizes.
import ./rig { Client, check, clip }

// The studio lets the listeners catch up after this many frames, so none of them has to skip.
const frames_per_round = 500

// The listener counts the frames that it gets by their first byte, which shows where each came
// from.
type Listener { client: Client, sources: Map<Char, Int> = Map() }

fn Listener.hear(edit self, number: Int, frame_size: Size) {
  frame = @client.read_frame()
  check("a frame's number and size", "{frame.number} {frame.audio.size}", "{number} {frame_size}")
  @sources.increment(Char(frame.audio[0]))
}

// A show of one entry point, one break and another entry point. The studio asks for the break's
// frames `step` at a time, or else all at once.
data Episode {
  region: Str,
  frame_size: Size,
  break_length: Size,
  listeners: Size,
  step: Size? = none,
}

// Publishes an episode, and checks that each listener gets `expected`. A rig's Show would have a
// connection of its own, but here one connection goes on and off the air between its uploads.
fn broadcast(edit studio: Client, episode: Episode, expected: Str) {
  var audience = List.filled_by(episode.listeners, index => Listener {
    client: rig.must_listen("listener-{index}", episode.region),
  })

  studio.request("START {episode.frame_size}\n{".".repeat(episode.frame_size)}")
  audio = "s".repeat(episode.frame_size)
  frame_count = episode.break_length + 2
  step = episode.step else episode.break_length
  for first in 0..frame_count by frames_per_round {
    end = min(first + frames_per_round, frame_count)
    for number in first..end {
      if 1 <= number <= episode.break_length and (number - 1) % step == 0 {
        studio.request("{if number == 1 { "BREAK" } else { "EXTEND" }} {step}\n")
      }

      studio.connection.send("ENTRY {number}\n{audio}")
    }

    studio.connection.flush()
    for edit member in audience {
      for number in first..end { member.hear(number, episode.frame_size) }
    }
  }

  studio.request("END\n")
  for member in audience {
    heard = member.sources.map((source, count) => "{count}{source}").join(" ")
    check(episode.region, heard, expected)
  }
}

fn many_listeners(edit studio: Client) {
  studio.request(clip("tea", 100, 320, limit: 1, regions: "uk", letter: "t"))
  studio.request(clip("van", 40, 320, limit: 1, regions: "uk", letter: "v"))
  episode = Episode { region: "uk", frame_size: 320, break_length: 150, listeners: 400 }
  broadcast(edit studio, episode, "2s 100t 40v 10.")
}

fn largest_clip(edit studio: Client) {
  studio.request(clip("large", 1_024, 16_384, limit: 1, regions: "fr", letter: "l"))
  episode = Episode { region: "fr", frame_size: 16_384, break_length: 1_025, listeners: 3 }
  broadcast(edit studio, episode, "2s 1024l 1.")
}

// With the three clips above, this fills the store.
fn most_clips_and_longest_break(edit studio: Client) {
  for index in 0..997 {
    length = 100 + index % 37
    studio.request(clip("c{index}", length, 1, limit: 1, regions: "de", groups: "g{index % 5}"))
  }

  studio.request(clip("another", 1, 1, limit: 1), "ERR full")
  episode = Episode { region: "de", frame_size: 1, break_length: 100_000, listeners: 3 }
  broadcast(edit studio, episode, "2s 100000c")
}

// The longest break again, a frame at a time and then in two halves. No clip plays twice, though
// its limit would allow that.
fn extended_breaks(edit studio: Client) {
  episode = Episode { region: "de", frame_size: 1, break_length: 100_000, listeners: 3 }
  for index in 0..20 { studio.request(clip("c{index}", 1, 1, regions: "de")) }
  broadcast(edit studio, Episode { ..episode, step: 1 }, "2s 20c 99980.")

  for index in 0..1_000 {
    studio.request(clip("c{index}", 90, 1, regions: "de", groups: "g{index % 5}"))
  }

  broadcast(edit studio, Episode { ..episode, step: 50_000 }, "2s 90000c 10000.")
}

// Replaces small clips with large ones until one is refused. Breaks should still get their clips.
fn clips_fill_memory(edit studio: Client) {
  for index in 0..100 {
    reply = studio.ask(clip("c{index}", 256, 16_384, regions: "it", letter: "m"))
    if reply == "ERR full" {
      episode = Episode { region: "it", frame_size: 16_384, break_length: 256, listeners: 3 }
      return broadcast(edit studio, episode, "2s 256m")
    }

    check("a large clip", reply, "OK")
  }

  panic("400 MB of clips were stored in 256 MB")
}

// Stores one clip, and then clips of another size until one is refused. The store has to be able to
// write the first one again, to compact its log, however the rest of the memory is filled.
fn fill_memory(edit studio: Client, first_frames: Size, frames: Size) {
  studio.request(clip("first", first_frames, 16_384, limit: 1))
  for index in 0..256 {
    reply = studio.ask(clip("filler-{index}", frames, 16_384, limit: 1))
    if reply == "ERR full" and index > 0 { return }
    check("a clip of {frames} frames", reply, "OK")
  }

  panic("256 clips of {frames} frames were stored in 256 MB")
}

fn with_studio<E>(folder: Setting, work: fn(edit Client) fails E) {
  rig.with_broker(folder, "256M", () => {
    var studio = rig.sign_in()
    work(edit studio)
    studio
  })
}

fn main() {
  with_studio("data", studio => {
    many_listeners(edit studio)
    largest_clip(edit studio)
    most_clips_and_longest_break(edit studio)
  })

  with_studio("data", studio => {
    studio.request("PLAYS van\n", "OK 400")
    studio.request("PLAYS large listener-2\n", "OK 1 0")
    clips_fill_memory(edit studio)
  })

  with_studio("extended", extended_breaks)
  with_studio("large-then-small", studio => fill_memory(edit studio, 1024, 64))
  with_studio("small-then-middling", studio => fill_memory(edit studio, 64, 700))
  with_studio("all-large", studio => fill_memory(edit studio, 1024, 1024))
  with_studio("all-small", studio => fill_memory(edit studio, 64, 64))
}
