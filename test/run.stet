// Checks the built broker for what a simulation can't show: real sockets, many listeners and the
// largest sizes. It starts in an empty folder, with the program in PROGRAM and a free port in PORT.
import error
import exec
import io
import net
import settings
import server/listener { Connection }

const token = "0123456789abcdef0123"
const log_path: Path = "broker.log"

// The studio lets the listeners catch up after this many frames, so none of them has to skip.
const frames_per_round = 500

fn check(what: Str, actual: Str, expected: Str) {
  if actual != expected { panic("{what}: got {actual}, but expected {expected}") }
}

fn read_line(edit connection: Connection) -> Text { connection.read_line(256).utf8_lossy() }

fn request(edit connection: Connection, text: Str, expected: Str = "OK") {
  connection.send(text)
  check(text.first_bytes(40), read_line(edit connection), expected)
}

fn greet(socket: net.Conn, greeting: Str) -> Connection {
  var connection = listener.wrap_outgoing(socket.id(), 60s)
  request(edit connection, "{greeting}\n")
  connection
}

// The listener counts the frames that it gets by their first byte, which shows where each came
// from.
type Listener { socket: net.Conn, connection: Connection, sources: Map<Char, Int> = Map() }

fn Listener.hear(edit self, number: Int, frame_size: Size) {
  line = read_line(edit @connection)
  [_, sent_number, size, ..] = line.words().list() else panic("got {line}")
  check("a frame's number and size", "{sent_number} {size}", "{number} {frame_size}")
  @sources.increment(Char(@connection.read_exact(frame_size)[0]))
}

// A show of one entry point, one break and another entry point. The studio asks for the break's
// frames `step` at a time, or else all at once.
data Episode {
  region: Str,
  frame_size: Size,
  break_length: Size,
  listeners: Size,
  step: Size? = none,
}

// Publishes an episode, and checks that each listener gets `expected`.
fn broadcast(port: net.Port, edit studio: Connection, episode: Episode, expected: Str) {
  var audience = List<Listener>()
  for index in 0..episode.listeners {
    socket = net.connect("127.0.0.1", port)
    connection = greet(socket, "LISTEN listener-{index} {episode.region}")
    audience.push(Listener { socket, connection })
  }

  request(edit studio, "START {episode.frame_size}\n{".".repeat(episode.frame_size)}")
  audio = "s".repeat(episode.frame_size)
  frame_count = episode.break_length + 2
  step = episode.step else episode.break_length
  for first in 0..frame_count by frames_per_round {
    end = min(first + frames_per_round, frame_count)
    for number in first..end {
      if 1 <= number <= episode.break_length and (number - 1) % step == 0 {
        request(edit studio, "{if number == 1 { "BREAK" } else { "EXTEND" }} {step}\n")
      }

      studio.send("ENTRY {number}\n{audio}")
    }

    studio.flush()
    for edit member in audience {
      for number in first..end { member.hear(number, episode.frame_size) }
    }
  }

  request(edit studio, "END\n")
  for member in audience {
    heard = member.sources.map((source, count) => "{count}{source}").join(" ")
    check(episode.region, heard, expected)
  }
}

fn many_listeners(port: net.Port, edit studio: Connection) {
  request(edit studio, "CLIP tea 100 320 1 uk -\n{"t".repeat(32_000)}")
  request(edit studio, "CLIP van 40 320 1 uk -\n{"v".repeat(12_800)}")
  episode = Episode { region: "uk", frame_size: 320, break_length: 150, listeners: 400 }
  broadcast(port, edit studio, episode, "2s 100t 40v 10.")
}

fn largest_clip(port: net.Port, edit studio: Connection) {
  request(edit studio, "CLIP large 1024 16384 1 fr -\n{"l".repeat(16 << 20)}")
  episode = Episode { region: "fr", frame_size: 16_384, break_length: 1_025, listeners: 3 }
  broadcast(port, edit studio, episode, "2s 1024l 1.")
}

// With the three clips above, this fills the store.
fn most_clips_and_longest_break(port: net.Port, edit studio: Connection) {
  for index in 0..997 {
    length = 100 + index % 37
    request(edit studio, "CLIP c{index} {length} 1 1 de g{index % 5}\n{"c".repeat(length)}")
  }

  request(edit studio, "CLIP another 1 1 1 * -\na", "ERR full")
  episode = Episode { region: "de", frame_size: 1, break_length: 100_000, listeners: 3 }
  broadcast(port, edit studio, episode, "2s 100000c")
}

// The longest break again, a frame at a time and then in two halves. No clip plays twice, though
// its limit would allow that.
fn extended_breaks(port: net.Port, edit studio: Connection) {
  episode = Episode { region: "de", frame_size: 1, break_length: 100_000, listeners: 3 }
  for index in 0..20 { request(edit studio, "CLIP c{index} 1 1 9 de -\nc") }
  broadcast(port, edit studio, Episode { ..episode, step: 1 }, "2s 20c 99980.")

  for index in 0..1_000 {
    request(edit studio, "CLIP c{index} 90 1 9 de g{index % 5}\n{"c".repeat(90)}")
  }

  broadcast(port, edit studio, Episode { ..episode, step: 50_000 }, "2s 90000c 10000.")
}

// Replaces small clips with large ones until one is refused. Breaks should still get their clips.
fn clips_fill_memory(port: net.Port, edit studio: Connection) {
  audio = "m".repeat(4 << 20)
  for index in 0..100 {
    studio.send("CLIP c{index} 256 16384 9 it -\n{audio}")
    reply = read_line(edit studio)
    if reply == "ERR full" {
      episode = Episode { region: "it", frame_size: 16_384, break_length: 256, listeners: 3 }
      return broadcast(port, edit studio, episode, "2s 256m")
    }

    check("a large clip", reply, "OK")
  }

  panic("400 MB of clips were stored in 256 MB")
}

fn upload(edit studio: Connection, name: Str, frames: Size) -> Text {
  studio.send("CLIP {name} {frames} 16384 1 * -\n{"m".repeat(frames << 14)}")
  read_line(edit studio)
}

// Stores one clip, and then clips of another size until one is refused. The store has to be able to
// write the first one again, to compact its log, however the rest of the memory is filled.
fn fill_memory(edit studio: Connection, first_frames: Size, frames: Size) {
  check("the first clip", upload(edit studio, "first", first_frames), "OK")
  for index in 0..256 {
    reply = upload(edit studio, "filler-{index}", frames)
    if reply == "ERR full" and index > 0 { return }
    check("a clip of {frames} frames", reply, "OK")
  }

  panic("256 clips of {frames} frames were stored in 256 MB")
}

fn start_broker(port: net.Port, folder: Setting) -> exec.Child {
  program = Env.get("PROGRAM") else panic("PROGRAM isn't set")
  command = exec.any_program(program, ["--listen", "127.0.0.1:{port}"])
  options = exec.Start {
    output: :pipe,
    error: :file(log_path, :truncate),
    settings: [
      exec.EnvVar { name: "STUDIO_TOKENS", value: "host:0123456789abcdef0123" },
      exec.EnvVar { name: "DATA", value: folder },
      exec.EnvVar { name: "STET_MEMORY", value: "256M" },
    ],
  }

  :started(broker) = exec.start(command, options) else panic("the broker didn't start")
  if Exec.stream(broker, :output)?.next() is none { panic("the broker didn't start") }
  broker
}

// Runs a broker on a folder's data for as long as `work` takes.
fn with_studio(
  port: net.Port,
  folder: Setting,
  work: fn(edit Connection) fails listener.EndReason | error.Error,
) {
  broker = start_broker(port, folder)
  socket = net.connect("127.0.0.1", port)
  var studio = greet(socket, "STUDIO {token}")
  work(edit studio)
  if exec.stop(broker, :term, 30s) is not :exited(0) { panic("the broker didn't stop cleanly") }

  // A task that runs out of memory or time is only logged, and it may be one that no client sees.
  for line in io.read(log_path).utf8_lossy().lines() {
    if line.starts_with("task stopped") { panic("the broker logged: {line}") }
  }
}

fn main() {
  port = settings.port("PORT") else panic("PORT isn't set")
  with_studio(port, "data", studio => {
    many_listeners(port, edit studio)
    largest_clip(port, edit studio)
    most_clips_and_longest_break(port, edit studio)
  })

  with_studio(port, "data", studio => {
    request(edit studio, "PLAYS van\n", "OK 400")
    request(edit studio, "PLAYS large listener-2\n", "OK 1 0")
    clips_fill_memory(port, edit studio)
  })

  with_studio(port, "extended", studio => extended_breaks(port, edit studio))
  with_studio(port, "large-then-small", studio => fill_memory(edit studio, 1024, 64))
  with_studio(port, "small-then-middling", studio => fill_memory(edit studio, 64, 700))
  with_studio(port, "all-large", studio => fill_memory(edit studio, 1024, 1024))
  with_studio(port, "all-small", studio => fill_memory(edit studio, 64, 64))
}
