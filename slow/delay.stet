// Measures how far 1,000 listeners fall behind the studio as a break starts, for README.md.
//
//     stet build
//     PROGRAM=$PWD/tmp/main PORT=9000 DATA=$(mktemp -d) stet run slow/delay.stet
import exec
import net
import random
import settings
import tasks
import server/listener { Connection }

const token = "0123456789abcdef0123"
const listeners = 1_000
const frame_size = 320
const frame_time = 20ms
const break_length = 6_000

// Each break begins at the show's real pace. The rest is hurried, in rounds that nobody has to
// skip.
const timed_frames = 25
const frames_per_round = 500

// With two groups, 23 and 25 were the slowest of the first 28.
const seeds = [1, 3, 23, 25]

type Client { socket: net.Conn, connection: Connection }

fn Client.new(port: net.Port, greeting: Str) -> Client {
  socket = net.connect("127.0.0.1", port)
  var client = Client { connection: listener.wrap_outgoing(socket.id(), 120s), socket }
  client.request("{greeting}\n")
  client
}

fn Client.request(edit self, text: Str) {
  @connection.send(text)
  reply = @connection.read_line(256).utf8_lossy()
  if reply != "OK" { panic("{text.first_bytes(40)}: got {reply}") }
}

fn Client.publish(edit self, first: Int, count: Int) {
  audio = "s".repeat(frame_size)
  for number in first..first + count { @connection.send("ENTRY {number}\n{audio}") }
  @connection.flush()
}

// Reads one frame, and returns whether it's a clip's.
fn Client.hear(edit self) -> Bool {
  line = @connection.read_line(256)
  if line.words().count() < 3 { panic("got {line.utf8_lossy()}") }
  _ = @connection.read_exact(frame_size)
  line.starts_with("CLIP")
}

// Publishes an entry point and a break, and reports the longest that a timed frame took to arrive.
fn time_break(edit studio: Client, edit audience: [Client], first: Int) -> Text {
  studio.publish(first, 1)
  for edit member in audience { _ = member.hear() }

  start = Clock.monotonic()
  studio.request("BREAK {break_length}\n")
  var worst = 0ms, padded = 0
  for index in 0..timed_frames {
    due = start + frame_time * index
    _ = tasks.sleep(due - Clock.monotonic())
    studio.publish(first + 1 + index, 1)
    for edit member in audience {
      if not member.hear() and index == 0 { padded += 1 }
    }

    worst = max(worst, Clock.monotonic() - due)
  }

  for done in timed_frames..break_length by frames_per_round {
    count = min(frames_per_round, break_length - done)
    studio.publish(first + 1 + done, count)
    for edit member in audience {
      for _ in 0..count { _ = member.hear() }
    }
  }

  if padded == 0 { "{worst.ms()} ms" } else { "{worst.ms()} ms ({padded} got only padding)" }
}

// Twelve clips of 750, 1,500 or 3,000 frames, each up to `jitter` off, and in one of the groups.
data Catalog { title: Str, jitter: Int, groups: List<Text> }

// Times three breaks, since repeats only matter after the first. `name` is this run's region, and
// keeps its clips apart from those of other runs.
fn time_catalog(port: net.Port, catalog: Catalog, name: Str, seed: u64) {
  var rng = random.new(seed), studio = Client(port, "STUDIO {token}")
  for index in 0..12 {
    length = (750 << rng.below(3)) + rng.below(2 * catalog.jitter + 1) - catalog.jitter
    group = rng.choice(catalog.groups) else "-"
    label = "{name}-{index} {length} {frame_size} 9 {name} {group}"
    studio.request("CLIP {label}\n{"c".repeat(length * frame_size)}")
  }

  var audience = List.filled_by(listeners, index => Client(port, "LISTEN l{index} {name}"))
  studio.request("START {frame_size}\n{".".repeat(frame_size)}")
  delays =
    List.filled_by(3, round => time_break(edit studio, edit audience, round * (break_length + 1)))
  studio.request("END\n")
  for index in 0..12 { studio.request("REMOVE {name}-{index}\n") }

  Console.print("{catalog.title}, seed {seed}: {delays.join(", ")}")
}

fn many_groups(prefix: Str) -> Text { List.filled_by(32, i => "{prefix}-{i}").join(",") }

fn main() {
  port = settings.port("PORT") else panic("PORT isn't set")
  program = Env.get("PROGRAM") else panic("PROGRAM isn't set")
  options = exec.Start {
    output: :pipe,
    error: :inherit,
    settings: [
      exec.EnvVar { name: "STUDIO_TOKENS", value: "host:0123456789abcdef0123" },
      exec.EnvVar { name: "DATA", value: Env.get("DATA") else panic("DATA isn't set") },
    ],
  }

  command = exec.any_program(program, ["--listen", "127.0.0.1:{port}"])
  :started(broker) = exec.start(command, options) else panic("the broker didn't start")
  if Exec.stream(broker, :output)?.next() is none { panic("the broker didn't start") }

  catalogs = [
    Catalog { title: "no groups", jitter: 40, groups: [] },
    Catalog { title: "two groups, round lengths", jitter: 0, groups: ["cars", "banks"] },
    Catalog { title: "two groups", jitter: 40, groups: ["cars", "banks"] },
    Catalog {
      title: "two groups, mostly one",
      jitter: 40,
      groups: ["cars", "cars", "cars", "banks"],
    },
    Catalog {
      title: "32 groups each",
      jitter: 40,
      groups: [many_groups("cars"), many_groups("bank")],
    },
  ]

  for index, catalog in catalogs {
    for seed in seeds { time_catalog(port, catalog, "run{index}-{seed}", u64(seed)) }
  }

  if exec.stop(broker, :term, 30s) is not :exited(0) { panic("the broker didn't stop cleanly") }
}
