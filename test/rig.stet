// Starts the built broker for a script, and talks to it. A script starts in an empty folder, with
// the program in PROGRAM and a free port in PORT.
import exec
import io
import net
import settings
import tasks
import server/listener { Connection }

const token: Literal = "0123456789abcdef0123"
const log_path: Path = "broker.log"

pub fn check(what: Str, actual: Str, expected: Str) {
  if actual != expected { panic("{what}: got {actual}, but expected {expected}") }
}

pub type Client { socket: net.Conn, pub connection: Connection }

pub fn connect() -> Client {
  socket = net.connect("127.0.0.1", port())
  Client { connection: listener.wrap_outgoing(socket.id(), 60s), socket }
}

pub fn sign_in() -> Client {
  var studio = connect()
  studio.request("STUDIO {token}\n")
  studio
}

// Returns none if the broker is too busy for another listener.
pub fn listen(name: Str, region: Str = "uk") -> Client? {
  var member = connect()
  reply = member.ask("LISTEN {name} {region}\n")
  if reply == "ERR busy" { return none }
  check("a listener's greeting", reply, "OK")
  member
}

pub fn must_listen(name: Str, region: Str = "uk") -> Client {
  listen(name, region) else panic("{name} was turned away")
}

pub fn Client.read_line(edit self) -> Text { @connection.read_line(256).utf8_lossy() }

pub fn Client.ask(edit self, text: Str) -> Text {
  @connection.send(text)
  @read_line()
}

pub fn Client.request(edit self, text: Str, expected: Str = "OK") {
  check(text.cut('\n').0, @ask(text), expected)
}

// `clip` is the name of the clip that the frame is from, if it's from one.
pub data Frame { number: Int, clip: Text?, audio: List<u8> }

// Reads a frame, and panics at anything else.
pub fn Client.read_frame(edit self) -> Frame { @read_frame_after(@read_line()) }

// Reads a frame or a SKIP, and returns its line.
pub fn Client.hear(edit self) -> Text {
  line = @read_line()
  if line != "SKIP" { _ = @read_frame_after(line) }
  line
}

fn Client.read_frame_after(edit self, line: Str) -> Frame {
  words = line.words().list()
  (some(number), some(size)) =
    (words.get(1)?.to_int(), words.get(2)?.to_int()) else panic("a listener got {line}")
  clip: Text? = if words is ["CLIP", _, _, name, _] { name } else { none }
  Frame { number, clip, audio: @connection.read_exact(size) }
}

// A studio that's on the air. Its frames are numbered from 0, and each is an entry point.
pub type Show { pub studio: Client, pub readonly frame_size: Size, pub readonly sent: Size = 0 }

pub fn Show.new(frame_size: Size) -> Show {
  var studio = sign_in()
  studio.request("START {frame_size}\n{".".repeat(frame_size)}")
  Show { studio, frame_size }
}

// Sends this many frames together.
pub fn Show.publish(edit self, count: Size) {
  audio = "s".repeat(@frame_size)
  @studio.connection.send(List.filled_by(count, i => "ENTRY {@sent + i}\n{audio}").join(""))
  @studio.connection.flush()
  @sent += count
}

// Sends a frame every 20 ms for as long as `work` takes.
pub fn Show.go_on_during<R>(edit self, work: fn() -> R fails listener.EndReason) -> R {
  tasks.cancel_when_with(edit self, work, show => {
    var due = Clock.monotonic()
    while tasks.sleep(due - Clock.monotonic()) is :woke {
      as_cleanup(() => show.publish(1)) catch e { panic("the studio was cut off: {e}") }
      due += 20ms
    }
  })
}

// Reads each listener's next frame, and returns their lines.
pub fn hear_all(edit audience: [Client]) -> List<Text> {
  var lines = List<Text>()
  for edit member in audience { lines.push(member.hear()) }
  lines
}

// The command that stores a clip. Each byte of its audio is `letter`.
pub fn clip(
  name: Str,
  frames: Size,
  frame_size: Size,
  limit: Int = 9,
  regions: Str = "*",
  groups: Str = "-",
  letter: Str = "c",
) -> Text {
  audio = letter.repeat(frames * frame_size)
  "CLIP {name} {frames} {frame_size} {limit} {regions} {groups}\n{audio}"
}

// A clip of 30 seconds.
pub fn spot(name: Str) -> Text { clip(name, 1_500, 320) }

// As many groups as a clip may have.
pub fn many_groups(prefix: Str) -> Text { List.filled_by(32, i => "{prefix}{i + 1}").join(",") }

fn port() -> net.Port {
  settings.port("PORT") catch _ { none } else panic("PORT isn't set")
}

// Runs a broker on a folder's data for as long as `work` takes. Any clients that `work` returns are
// still connected when the broker is told to stop.
pub fn with_broker<R, E>(
  folder: Setting,
  memory: Setting? = none,
  cpus: List<Int>? = none,
  work: fn() -> R fails E,
) {
  program = Env.get("PROGRAM") else panic("PROGRAM isn't set")
  var options = exec.Start {
    output: :pipe,
    error: :file(log_path, :truncate),
    cpus,
    settings: [
      exec.EnvVar { name: "STUDIO_TOKENS", value: "host:{token}" },
      exec.EnvVar { name: "DATA", value: folder },
    ],
  }

  if memory is some(value) {
    options.settings.push(exec.EnvVar { name: "STET_MEMORY", value })
  }

  command = exec.any_program(program, ["--listen", "127.0.0.1:{port()}"])
  :started(broker) = exec.start(command, options) else panic("the broker didn't start")
  if Exec.stream(broker, :output)?.next() is none { panic("the broker didn't start") }

  Console.print("{folder}")
  _still_connected = work()
  if exec.stop(broker, :term, 30s) is not :exited(0) { panic("the broker didn't stop cleanly") }

  // A task that runs out of memory or time is only logged, and it may be one that no client sees.
  for line in io.read(log_path).utf8_lossy().lines() {
    if line.starts_with("task stopped") { panic("the broker logged: {line}") }
  }
}
