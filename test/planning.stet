// Checks that planning for a whole audience doesn't cost anyone its clips. Work takes no time in a
// simulation, so only the built broker can show that.
import exec
import net
import random
import settings
import server/listener { Connection }

const token = "0123456789abcdef0123"

// The aim is half a second, and the rest allows for a busy machine.
const max_delay = 1s

type Client { socket: net.Conn, connection: Connection }

fn Client.new(port: net.Port, greeting: Str) -> Client {
  socket = net.connect("127.0.0.1", port)
  var client = Client { connection: listener.wrap_outgoing(socket.id(), 60s), socket }
  client.request("{greeting}\n")
  client
}

fn Client.request(edit self, text: Str) {
  @connection.send(text)
  reply = @connection.read_line(256).utf8_lossy()
  if reply != "OK" { panic("{text.first_bytes(40)}: got {reply}") }
}

// Reads a frame of one byte, and returns whether it's a clip's.
fn Client.hear(edit self) -> Bool {
  line = @connection.read_line(256)
  _ = @connection.read_exact(1)
  line.starts_with("CLIP")
}

// A show that's on the air. Listener n is in the region `region-n`.
type Show { desk: Client, studio: Client, audience: List<Client>, number: Int = 0 }

fn Show.store(edit self, name: Str, frames: Size, groups: Str, regions: Str = "*") {
  @desk.request("CLIP {name} {frames} 1 9 {regions} {groups}\n{"c".repeat(frames)}")
}

// Publishes a frame, and returns how many listeners got a clip's in its place.
fn Show.publish(edit self) -> Int {
  @studio.connection.send("ENTRY {@number}\ns")
  @studio.connection.flush()
  @number += 1

  var with_clips = 0
  for edit member in @audience {
    if member.hear() { with_clips += 1 }
  }

  with_clips
}

// Checks that everyone's break begins with a clip, and in time, and then ends it.
fn Show.check_break(edit self, title: Str, length: Int, time_limit: Duration) {
  _ = @publish()
  start = Clock.monotonic()
  @studio.request("BREAK {length}\n")
  padded = @audience.size - @publish()
  delay = Clock.monotonic() - start
  report = "{title}: {delay.ms()} ms, and {padded} got only padding"
  if padded > 0 or delay > time_limit { panic("{report}") }

  Console.print(report)
  @studio.request("RESUME\n")
}

// Runs a show on an empty broker, whose data is in `folder`.
fn with_show(folder: Setting, listeners: Size, work: fn(edit Show) fails listener.EndReason) {
  port = settings.port("PORT") else panic("PORT isn't set")
  program = Env.get("PROGRAM") else panic("PROGRAM isn't set")
  options = exec.Start {
    output: :pipe,
    error: :inherit,
    settings: [
      exec.EnvVar { name: "STUDIO_TOKENS", value: "host:0123456789abcdef0123" },
      exec.EnvVar { name: "DATA", value: folder },
    ],
  }

  command = exec.any_program(program, ["--listen", "127.0.0.1:{port}"])
  :started(broker) = exec.start(command, options) else panic("the broker didn't start")
  if Exec.stream(broker, :output)?.next() is none { panic("the broker didn't start") }

  var show = Show {
    desk: Client(port, "STUDIO {token}"),
    studio: Client(port, "STUDIO {token}"),
    audience: List.filled_by(listeners, n => Client(port, "LISTEN listener-{n} region-{n}")),
  }

  show.studio.request("START 1\n.")
  work(edit show)
  if exec.stop(broker, :term, 30s) is not :exited(0) { panic("the broker didn't stop cleanly") }
}

fn many_groups(prefix: Str) -> Text { List.filled_by(32, i => "{prefix}{i + 1}").join(",") }

fn twelve_spots(edit show: Show) {
  for frames in [767, 775, 1_501, 1_531, 3_010] {
    show.store("bank{frames}", frames, many_groups("banks"))
  }

  for frames in [714, 721, 786, 1_525, 2_961, 3_037, 3_038] {
    show.store("car{frames}", frames, many_groups("cars"))
  }

  show.check_break("twelve spots with 32 groups each", 6_000, max_delay)
}

fn longest_break(edit show: Show) {
  for n in 0..1_000 {
    groups = many_groups(if n % 2 == 0 { "banks" } else { "cars" })
    show.store("c{n.zero_pad(3)}", 90 + n % 21, groups)
  }

  show.check_break("1,000 clips with 32 groups each", 100_000, max_delay)
}

// ## Drawn catalogs, of which no thirteen clips fit

// The slowest of these take under a second.
const max_drawn_delay = 4s

// Each clip is in `each` groups in a row, out of `of`.
data Grouping { each: Size, of: Size }

const groupings = [
  Grouping { each: 0, of: 1 },
  Grouping { each: 1, of: 2 },
  Grouping { each: 1, of: 100 },
  Grouping { each: 32, of: 48 },
  Grouping { each: 32, of: 80 },
  Grouping { each: 32, of: 4_000 },
]

// The names are as long as they can be, and only differ at the end.
fn draw_groups(edit rng: random.Rng, grouping: Grouping) -> Text {
  if grouping.each == 0 { return "-" }
  first = rng.below(grouping.of)
  List.filled_by(grouping.each, i => ((first + i) % grouping.of).zero_pad(64)).join(",")
}

fn draw_regions(edit rng: random.Rng) -> Text {
  List.filled_by(32, _ => "region-{rng.below(1_000)}").join(",")
}

// Plays go by name, so one-frame clips give each listener its own history of the later ones.
fn make_history(edit show: Show, edit rng: random.Rng) {
  for n in 0..300 { show.store("c{n}", 1, "-", draw_regions(edit rng)) }
  for _ in 0..12 {
    _ = show.publish()
    show.studio.request("BREAK 3\n")
    for _ in 0..3 { _ = show.publish() }
  }

  for n in 0..300 { show.desk.request("REMOVE c{n}\n") }
}

// The clips' lengths are even and the break's is odd, so no search ends early with an exact fit.
fn drawn_catalogs(edit show: Show) {
  var rng = random.new(1)
  make_history(edit show, edit rng)
  for (clips, length) in [(12, 5_999), (300, 8_999), (1_000, 25), (1_000, 99_999)] {
    for grouping in groupings {
      shortest = length / 26 + 1
      spread = 1 + rng.below(3)
      for n in 0..clips {
        frames = 2 * (shortest + rng.below(spread * shortest))
        regions = if n % 4 == 3 { draw_regions(edit rng) } else { "*" }
        show.store("c{n}", frames, draw_groups(edit rng, grouping), regions)
      }

      title = "{clips} clips in {grouping.each} of {grouping.of} groups, for {length} frames"
      show.check_break(title, length, max_drawn_delay)
    }
  }
}

fn main() {
  with_show("drawn", 1_000, drawn_catalogs)
  with_show("twelve-spots", 1_000, twelve_spots)
  with_show("longest-break", 1, longest_break)
}
