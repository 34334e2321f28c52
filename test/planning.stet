// Checks that planning for a whole audience doesn't cost anyone its clips, and that it delivers
// what was ordered. Work takes no time in a
// simulation, so only the built broker can show that.
import exec
import net
import random
import settings
import server/listener { Connection }

const token = "0123456789abcdef0123"

// The aim is half a second, and the rest allows for a busy machine.
const max_delay = 1s

type Client { socket: net.Conn, connection: Connection }

fn Client.new(port: net.Port, greeting: Str) -> Client {
  socket = net.connect("127.0.0.1", port)
  var client = Client { connection: listener.wrap_outgoing(socket.id(), 60s), socket }
  client.request("{greeting}\n")
  client
}

fn Client.request(edit self, text: Str) {
  @connection.send(text)
  reply = @connection.read_line(256).utf8_lossy()
  if reply != "OK" { panic("{text.first_bytes(40)}: got {reply}") }
}

// Reads a frame of one byte, and returns its clip's name, or "" if it isn't a clip's.
fn Client.hear(edit self) -> Text {
  line = @connection.read_line(256).utf8_lossy()
  _ = @connection.read_exact(1)
  if line.words().list() is ["CLIP", _, _, name, _] { name } else { "" }
}

// A show that's on the air. Listener n is in the region `region-n`.
type Show { desk: Client, studio: Client, audience: List<Client>, number: Int = 0 }

fn Show.store(edit self, name: Str, frames: Size, groups: Str, regions: Str = "*") {
  @desk.request("CLIP {name} {frames} 1 9 {regions} {groups}\n{"c".repeat(frames)}")
}

// Publishes a frame, and returns what each listener hears.
fn Show.publish(edit self) -> List<Text> {
  @studio.connection.send("ENTRY {@number}\ns")
  @studio.connection.flush()
  @number += 1

  var heard = List<Text>()
  for edit member in @audience { heard.push(member.hear()) }
  heard
}

// Checks that everyone's break begins with a clip, and in time, and then ends it.
fn Show.check_break(edit self, title: Str, length: Int, time_limit: Duration) {
  _ = @start_break(title, length, time_limit)
  @studio.request("RESUME\n")
}

// Returns each listener's first clip.
fn Show.start_break(edit self, title: Str, length: Int, time_limit: Duration) -> List<Text> {
  _ = @publish()
  @time_cue(title, "BREAK {length}\n", time_limit)
}

fn Show.time_cue(edit self, title: Str, cue: Str, time_limit: Duration) -> List<Text> {
  start = Clock.monotonic()
  @studio.request(cue)
  heard = @publish()
  padded = heard.count(name => name.is_empty())
  delay = Clock.monotonic() - start
  report = "{title}: {delay.ms()} ms, and {padded} got only padding"
  if padded > 0 or delay > time_limit { panic("{report}") }

  Console.print(report)
  heard
}

// Runs a show on an empty broker, whose data is in `folder`.
fn with_show(folder: Setting, listeners: Size, work: fn(edit Show) fails listener.EndReason) {
  port = settings.port("PORT") else panic("PORT isn't set")
  program = Env.get("PROGRAM") else panic("PROGRAM isn't set")
  options = exec.Start {
    output: :pipe,
    error: :inherit,
    settings: [
      exec.EnvVar { name: "STUDIO_TOKENS", value: "host:0123456789abcdef0123" },
      exec.EnvVar { name: "DATA", value: folder },
    ],
  }

  command = exec.any_program(program, ["--listen", "127.0.0.1:{port}"])
  :started(broker) = exec.start(command, options) else panic("the broker didn't start")
  if Exec.stream(broker, :output)?.next() is none { panic("the broker didn't start") }

  var show = Show {
    desk: Client(port, "STUDIO {token}"),
    studio: Client(port, "STUDIO {token}"),
    audience: List.filled_by(listeners, n => Client(port, "LISTEN listener-{n} region-{n}")),
  }

  show.studio.request("START 1\n.")
  work(edit show)
  if exec.stop(broker, :term, 30s) is not :exited(0) { panic("the broker didn't stop cleanly") }
}

fn many_groups(prefix: Str) -> Text { List.filled_by(32, i => "{prefix}{i + 1}").join(",") }

fn twelve_spots(edit show: Show) {
  for frames in [767, 775, 1_501, 1_531, 3_010] {
    show.store("bank{frames}", frames, many_groups("banks"))
  }

  for frames in [714, 721, 786, 1_525, 2_961, 3_037, 3_038] {
    show.store("car{frames}", frames, many_groups("cars"))
  }

  show.check_break("twelve spots with 32 groups each", 6_000, max_delay)
}

fn longest_break(edit show: Show) {
  for n in 0..1_000 {
    groups = many_groups(if n % 2 == 0 { "banks" } else { "cars" })
    show.store("c{n.zero_pad(3)}", 90 + n % 21, groups)
  }

  show.check_break("1,000 clips with 32 groups each", 100_000, max_delay)
}

// ## Orders

fn check(what: Str, is_true: Bool) {
  if not is_true { panic("it isn't true that {what}") }
}

fn Show.play_short_break(edit self, title: Str) -> List<Text> {
  heard = @start_break(title, 5, max_delay)
  for _ in 1..5 { _ = @publish() }
  heard
}

fn one_order(edit show: Show) {
  for name in ["promo", "tea"] { show.store(name, 5, "-") }
  show.desk.request("ORDER tea 300 1 1\n")
  first = show.play_short_break("an order for 300 plays")
  check("300 get the order's clip", first.count(name => name == "tea") == 300)

  second = show.play_short_break("a finished order")
  check("all get the promo", second.all(name => name == "promo"))
  show.desk.connection.send("ORDERS\n")
  lines = List.filled_by(2, _ => show.desk.connection.read_line(256).utf8_lossy())
  check("300 have been played", lines == ["OK 1", "tea 300 1 1 300 0"])

  show.desk.request("ORDER tea 2000 1 1\n")
  for index, name in show.play_short_break("a raised order") {
    check("just the others get the clip", (name == "tea") == (first[index] != "tea"))
  }
}

fn fifty_orders(edit show: Show) {
  names = List.filled_by(50, n => "s{(n + 1).zero_pad(2)}")
  show.store("promo", 750, "-")
  for name in names {
    show.store(name, 750, "-")
    show.desk.request("ORDER {name} 15 1 1\n")
  }

  heard = show.start_break("fifty orders that run out", 750, max_delay)
  check("each goes to 15", names.all(name => heard.count(each => each == name) == 15))
  check("250 get the promo", heard.count(each => each == "promo") == 250)
}

// ## Drawn catalogs, of which no thirteen clips fit

// The slowest of these take under a second, or under two with orders.
const max_drawn_delay = 4s
const max_ordered_delay = 8s

// Each clip is in `each` groups in a row, out of `of`.
data Grouping { each: Size, of: Size }

const groupings = [
  Grouping { each: 0, of: 1 },
  Grouping { each: 1, of: 2 },
  Grouping { each: 1, of: 100 },
  Grouping { each: 32, of: 48 },
  Grouping { each: 32, of: 80 },
  Grouping { each: 32, of: 4_000 },
]

// The names are as long as they can be, and only differ at the end.
fn draw_groups(edit rng: random.Rng, grouping: Grouping) -> Text {
  if grouping.each == 0 { return "-" }
  first = rng.below(grouping.of)
  List.filled_by(grouping.each, i => ((first + i) % grouping.of).zero_pad(64)).join(",")
}

fn draw_regions(edit rng: random.Rng) -> Text {
  List.filled_by(32, _ => "region-{rng.below(1_000)}").join(",")
}

// Plays go by name, so one-frame clips give each listener its own history of the later ones.
fn make_history(edit show: Show, edit rng: random.Rng) {
  for n in 0..300 { show.store("c{n}", 1, "-", draw_regions(edit rng)) }
  for _ in 0..12 {
    _ = show.publish()
    show.studio.request("BREAK 3\n")
    for _ in 0..3 { _ = show.publish() }
  }

  for n in 0..300 { show.desk.request("REMOVE c{n}\n") }
}

fn drawn_catalogs(edit show: Show) {
  var rng = random.new(1)
  make_history(edit show, edit rng)
  check_catalogs(
    edit show,
    edit rng,
    [(12, 5_999), (300, 8_999), (1_000, 25), (1_000, 99_999)],
    max_drawn_delay,
  )
}

// There are as many orders as there can be. Every other one is for a clip, and some of those run
// out.
fn ordered_catalogs(edit show: Show) {
  var rng = random.new(2)
  make_history(edit show, edit rng)
  for n in 0..1_000 {
    total = if n % 5 == 0 { 500 } else { 1_000_000_000 }
    show.desk.request("ORDER c{2 * n} {total} 9 {1 + rng.below(9)}\n")
  }

  show.desk.connection.send("ORDER another 1 1 1\n")
  check("another order is refused", show.desk.connection.read_line(256) == "ERR full".bytes)
  check_catalogs(edit show, edit rng, [(300, 8_999), (1_000, 99_999)], max_ordered_delay)
}

// Each break starts with a clip of one frame, which has rivals among those for the added frames.
fn extended_catalogs(edit show: Show) {
  var rng = random.new(3)
  make_history(edit show, edit rng)
  for (clips, length, orders) in [(300, 8_999, 0), (999, 99_999, 500)] {
    for n in 0..orders {
      show.desk.request("ORDER c{2 * n} 1000000000 9 {1 + rng.below(9)}\n")
    }

    for index, grouping in groupings {
      title = store_catalog(edit show, edit rng, clips, length, grouping)
      first = "first-{clips}-{index}"
      show.store(first, 1, draw_groups(edit rng, Grouping { ..grouping, each: 1 }))
      _ = show.start_break("the frame before", 1, max_ordered_delay)
      show.desk.request("REMOVE {first}\n")

      time_limit = if orders == 0 { max_drawn_delay } else { max_ordered_delay }
      _ = show.time_cue("{title} that are added", "EXTEND {length}\n", time_limit)
      show.studio.request("RESUME\n")
    }
  }
}

fn check_catalogs(
  edit show: Show,
  edit rng: random.Rng,
  sizes: [(Int, Int)],
  time_limit: Duration,
) {
  for (clips, length) in sizes {
    for grouping in groupings {
      title = store_catalog(edit show, edit rng, clips, length, grouping)
      show.check_break(title, length, time_limit)
    }
  }
}

// The clips' lengths are even and the break's is odd, so no search ends early with an exact fit.
// Returns the catalog's title.
fn store_catalog(
  edit show: Show,
  edit rng: random.Rng,
  clips: Int,
  length: Int,
  grouping: Grouping,
) -> Text {
  shortest = length / 26 + 1
  spread = 1 + rng.below(3)
  for n in 0..clips {
    frames = 2 * (shortest + rng.below(spread * shortest))
    regions = if n % 4 == 3 { draw_regions(edit rng) } else { "*" }
    show.store("c{n}", frames, draw_groups(edit rng, grouping), regions)
  }

  "{clips} clips in {grouping.each} of {grouping.of} groups, for {length} frames"
}

fn main() {
  with_show("drawn", 1_000, drawn_catalogs)
  with_show("ordered", 1_000, ordered_catalogs)
  with_show("extended", 1_000, extended_catalogs)
  with_show("one-order", 1_000, one_order)
  with_show("fifty-orders", 1_000, fifty_orders)
  with_show("twelve-spots", 1_000, twelve_spots)
  with_show("longest-break", 1, longest_break)
}
