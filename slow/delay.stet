// Measures how far 1,000 listeners fall behind the studio as a break starts, for README.md.
//
//     stet build
//     stet build slow/delay.stet -o tmp/delay
//     (broker=$PWD/tmp/main script=$PWD/tmp/delay; cd $(mktemp -d); PROGRAM=$broker PORT=9000 $script)
import random
import tasks
import /test/rig { Client, Show, clip, many_groups }

const listeners = 1_000
const frame_size = 320
const frame_time = 20ms
const break_length = 6_000

// Each break begins at the show's real pace. The rest is hurried, in rounds that nobody has to
// skip.
const timed_frames = 25
const frames_per_round = 500

// With two groups, 23 and 25 were the slowest of the first 28.
const seeds = [1, 3, 23, 25]

// Publishes an entry point and a break, and reports the longest that a timed frame took to arrive.
fn time_break(edit show: Show, edit audience: [Client]) -> Text {
  show.publish(1)
  for edit member in audience { _ = member.read_frame() }

  start = Clock.monotonic()
  show.studio.request("BREAK {break_length}\n")
  var worst = 0ms, padded = 0
  for index in 0..timed_frames {
    due = start + frame_time * index
    _ = tasks.sleep(due - Clock.monotonic())
    show.publish(1)
    for edit member in audience {
      if member.read_frame().clip is none and index == 0 { padded += 1 }
    }

    worst = max(worst, Clock.monotonic() - due)
  }

  for done in timed_frames..break_length by frames_per_round {
    count = min(frames_per_round, break_length - done)
    show.publish(count)
    for edit member in audience {
      for _ in 0..count { _ = member.read_frame() }
    }
  }

  if padded == 0 { "{worst.ms()} ms" } else { "{worst.ms()} ms ({padded} got only padding)" }
}

// Twelve clips of 750, 1,500 or 3,000 frames, each up to `jitter` off, and in one of the groups.
data Catalog { title: Str, jitter: Int, groups: List<Text> }

// Times three breaks, since repeats only matter after the first. `name` is this run's region, and
// keeps its clips apart from those of other runs.
fn time_catalog(catalog: Catalog, name: Str, seed: u64) {
  var rng = random.new(seed), desk = rig.sign_in()
  for index in 0..12 {
    length = (750 << rng.below(3)) + rng.below(2 * catalog.jitter + 1) - catalog.jitter
    groups = rng.choice(catalog.groups) else "-"
    desk.request(clip("{name}-{index}", length, frame_size, regions: name, groups: groups))
  }

  var audience = List.filled_by(listeners, index => rig.must_listen("l{index}", name))
  var show = Show(frame_size)
  delays = List.filled_by(3, _ => time_break(edit show, edit audience))
  show.studio.request("END\n")

  // The desk may have been silent for too long by now.
  for index in 0..12 { show.studio.request("REMOVE {name}-{index}\n") }

  Console.print("{catalog.title}, seed {seed}: {delays.join(", ")}")
}

fn main() {
  catalogs = [
    Catalog { title: "no groups", jitter: 40, groups: [] },
    Catalog { title: "two groups, round lengths", jitter: 0, groups: ["cars", "banks"] },
    Catalog { title: "two groups", jitter: 40, groups: ["cars", "banks"] },
    Catalog {
      title: "two groups, mostly one",
      jitter: 40,
      groups: ["cars", "cars", "cars", "banks"],
    },
    Catalog {
      title: "32 groups each",
      jitter: 40,
      groups: [many_groups("cars"), many_groups("bank")],
    },
  ]

  rig.with_broker("delay", work: () => {
    for index, catalog in catalogs {
      for seed in seeds { time_catalog(catalog, "run{index}-{seed}", u64(seed)) }
    }
  })
}
