// Checks that planning for a whole audience doesn't cost anyone its clips, and that it delivers
// what was ordered. Work takes no time in a simulation, so only the built broker can show that.
import random
import ./rig { Client, Show, check, clip, many_groups }

// The aim is half a second, and the rest allows for a busy machine.
const max_delay = 1s

// A show with frames of one byte, and its audience. Listener n is in the region `region-n`.
type Trial { desk: Client, show: Show, audience: List<Client> }

fn Trial.store(edit self, name: Str, frames: Size, groups: Str, regions: Str = "*") {
  @desk.request(clip(name, frames, 1, regions: regions, groups: groups))
}

// Publishes a frame, and returns the clip that each listener hears, or "" if it hears none.
fn Trial.publish(edit self) -> List<Text> {
  @show.publish(1)
  var heard = List<Text>()
  for edit member in @audience { heard.push(member.read_frame().clip else "") }
  heard
}

// Checks that everyone's break begins with a clip, and in time, and then ends it.
fn Trial.check_break(edit self, title: Str, length: Int, time_limit: Duration) {
  _ = @start_break(title, length, time_limit)
  @show.studio.request("RESUME\n")
}

// Returns each listener's first clip.
fn Trial.start_break(edit self, title: Str, length: Int, time_limit: Duration) -> List<Text> {
  _ = @publish()
  @time_cue(title, "BREAK {length}\n", time_limit)
}

fn Trial.time_cue(edit self, title: Str, cue: Str, time_limit: Duration) -> List<Text> {
  start = Clock.monotonic()
  @show.studio.request(cue)
  heard = @publish()
  padded = heard.count(name => name.is_empty())
  delay = Clock.monotonic() - start
  report = "{title}: {delay.ms()} ms, and {padded} got only padding"
  if padded > 0 or delay > time_limit { panic("{report}") }

  Console.print("  {report}")
  heard
}

// Runs a trial on an empty broker, whose data is in `folder`.
fn with_trial<E>(folder: Setting, listeners: Size, work: fn(edit Trial) fails E) {
  rig.with_broker(folder, work: () => {
    audience = List.filled_by(listeners, n => rig.must_listen("listener-{n}", "region-{n}"))
    var trial = Trial { desk: rig.sign_in(), show: Show(1), audience }
    work(edit trial)
    trial
  })
}

fn twelve_spots(edit trial: Trial) {
  for frames in [767, 775, 1_501, 1_531, 3_010] {
    trial.store("bank{frames}", frames, many_groups("banks"))
  }

  for frames in [714, 721, 786, 1_525, 2_961, 3_037, 3_038] {
    trial.store("car{frames}", frames, many_groups("cars"))
  }

  trial.check_break("twelve spots with 32 groups each", 6_000, max_delay)
}

fn longest_break(edit trial: Trial) {
  for n in 0..1_000 {
    groups = many_groups(if n % 2 == 0 { "banks" } else { "cars" })
    trial.store("c{n.zero_pad(3)}", 90 + n % 21, groups)
  }

  trial.check_break("1,000 clips with 32 groups each", 100_000, max_delay)
}

// ## Orders

fn check_count(heard: [Text], name: Str, expected: Int) {
  check("the listeners with {name}", "{heard.count(each => each == name)}", "{expected}")
}

fn Trial.play_short_break(edit self, title: Str) -> List<Text> {
  heard = @start_break(title, 5, max_delay)
  for _ in 1..5 { _ = @publish() }
  heard
}

fn one_order(edit trial: Trial) {
  for name in ["promo", "tea"] { trial.store(name, 5, "-") }
  trial.desk.request("ORDER tea 300 1 1\n")
  first = trial.play_short_break("an order for 300 plays")
  check_count(first, "tea", 300)

  second = trial.play_short_break("a finished order")
  check_count(second, "promo", 1_000)
  trial.desk.request("ORDERS\n", "OK 1")
  check("the order", trial.desk.read_line(), "tea 300 1 1 300 0")

  trial.desk.request("ORDER tea 2000 1 1\n")
  for index, name in trial.play_short_break("a raised order") {
    check("listener {index}'s clip", name, if first[index] == "tea" { "promo" } else { "tea" })
  }
}

fn fifty_orders(edit trial: Trial) {
  names = List.filled_by(50, n => "s{(n + 1).zero_pad(2)}")
  trial.store("promo", 750, "-")
  for name in names {
    trial.store(name, 750, "-")
    trial.desk.request("ORDER {name} 15 1 1\n")
  }

  heard = trial.start_break("fifty orders that run out", 750, max_delay)
  for name in names { check_count(heard, name, 15) }
  check_count(heard, "promo", 250)
}

// ## Drawn catalogs, of which no thirteen clips fit

// The slowest of these take under a second, or under two with orders.
const max_drawn_delay = 4s
const max_ordered_delay = 8s

// Each clip is in `each` groups in a row, out of `of`.
data Grouping { each: Size, of: Size }

const groupings = [
  Grouping { each: 0, of: 1 },
  Grouping { each: 1, of: 2 },
  Grouping { each: 1, of: 100 },
  Grouping { each: 32, of: 48 },
  Grouping { each: 32, of: 80 },
  Grouping { each: 32, of: 4_000 },
]

// The names are as long as they can be, and only differ at the end.
fn draw_groups(edit rng: random.Rng, grouping: Grouping) -> Text {
  if grouping.each == 0 { return "-" }
  first = rng.below(grouping.of)
  List.filled_by(grouping.each, i => ((first + i) % grouping.of).zero_pad(64)).join(",")
}

fn draw_regions(edit rng: random.Rng) -> Text {
  List.filled_by(32, _ => "region-{rng.below(1_000)}").join(",")
}

// Plays go by name, so one-frame clips give each listener its own history of the later ones.
fn make_history(edit trial: Trial, edit rng: random.Rng) {
  for n in 0..300 { trial.store("c{n}", 1, "-", draw_regions(edit rng)) }
  for _ in 0..12 {
    _ = trial.publish()
    trial.show.studio.request("BREAK 3\n")
    for _ in 0..3 { _ = trial.publish() }
  }

  for n in 0..300 { trial.desk.request("REMOVE c{n}\n") }
}

fn drawn_catalogs(edit trial: Trial) {
  var rng = random.new(1)
  make_history(edit trial, edit rng)
  check_catalogs(
    edit trial,
    edit rng,
    [(12, 5_999), (300, 8_999), (1_000, 25), (1_000, 99_999)],
    max_drawn_delay,
  )
}

// There are as many orders as there can be. Every other one is for a clip, and some of those run
// out.
fn ordered_catalogs(edit trial: Trial) {
  var rng = random.new(2)
  make_history(edit trial, edit rng)
  for n in 0..1_000 {
    total = if n % 5 == 0 { 500 } else { 1_000_000_000 }
    trial.desk.request("ORDER c{2 * n} {total} 9 {1 + rng.below(9)}\n")
  }

  trial.desk.request("ORDER another 1 1 1\n", "ERR full")
  check_catalogs(edit trial, edit rng, [(300, 8_999), (1_000, 99_999)], max_ordered_delay)
}

// Each break starts with a clip of one frame, which has rivals among those for the added frames.
fn extended_catalogs(edit trial: Trial) {
  var rng = random.new(3)
  make_history(edit trial, edit rng)
  for (clips, length, orders) in [(300, 8_999, 0), (999, 99_999, 500)] {
    for n in 0..orders {
      trial.desk.request("ORDER c{2 * n} 1000000000 9 {1 + rng.below(9)}\n")
    }

    for index, grouping in groupings {
      title = store_catalog(edit trial, edit rng, clips, length, grouping)
      first = "first-{clips}-{index}"
      trial.store(first, 1, draw_groups(edit rng, Grouping { ..grouping, each: 1 }))
      _ = trial.start_break("the frame before", 1, max_ordered_delay)
      trial.desk.request("REMOVE {first}\n")

      time_limit = if orders == 0 { max_drawn_delay } else { max_ordered_delay }
      _ = trial.time_cue("{title} that are added", "EXTEND {length}\n", time_limit)
      trial.show.studio.request("RESUME\n")
    }
  }
}

fn check_catalogs(
  edit trial: Trial,
  edit rng: random.Rng,
  sizes: [(Int, Int)],
  time_limit: Duration,
) {
  for (clips, length) in sizes {
    for grouping in groupings {
      title = store_catalog(edit trial, edit rng, clips, length, grouping)
      trial.check_break(title, length, time_limit)
    }
  }
}

// The clips' lengths are even and the break's is odd, so no search ends early with an exact fit.
// Returns the catalog's title.
fn store_catalog(
  edit trial: Trial,
  edit rng: random.Rng,
  clips: Int,
  length: Int,
  grouping: Grouping,
) -> Text {
  shortest = length / 26 + 1
  spread = 1 + rng.below(3)
  for n in 0..clips {
    frames = 2 * (shortest + rng.below(spread * shortest))
    regions = if n % 4 == 3 { draw_regions(edit rng) } else { "*" }
    trial.store("c{n}", frames, draw_groups(edit rng, grouping), regions)
  }

  "{clips} clips in {grouping.each} of {grouping.of} groups, for {length} frames"
}

fn main() {
  with_trial("drawn", 1_000, drawn_catalogs)
  with_trial("ordered", 1_000, ordered_catalogs)
  with_trial("extended", 1_000, extended_catalogs)
  with_trial("one-order", 1_000, one_order)
  with_trial("fifty-orders", 1_000, fifty_orders)
  with_trial("twelve-spots", 1_000, twelve_spots)
  with_trial("longest-break", 1, longest_break)
}
