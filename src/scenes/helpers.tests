// What the scenes share. A scene runs the real main on a simulated network, disk and clock, and
// talks to it on connections that it gives names to.
import server/scenarios { close, send_sigterm, start, wait, write_bytes }
import /src/main

pub const token = "0123456789abcdef0123"

// ## Starting the broker

// Starts the broker, with two connections that have signed in. "studio" is for the show, and "desk"
// is for the clips and the orders.
pub fn with_broker(scenario: fn()) { with_seats(3, scenario) }

pub fn with_seats(seats: Int, scenario: fn()) {
  scenarios.run(
    main.main,
    settings: [
      "--listen",
      "127.0.0.1:8090",
      "--max-listeners",
      "{seats}",
      "STUDIO_TOKENS=host:{token}",
    ],
    () => {
      for connection in ["studio", "desk"] { sign_in(connection) }
      scenario()
    },
  )
}

// Ann listens to a show that has just started.
pub fn with_ann_listening(scenario: fn()) {
  with_broker(() => {
    listen("ann")
    start_show()
    scenario()
  })
}

// Ann has heard the tea's clip once, and the next frame's number is 3.
pub fn with_tea_heard(scenario: fn()) {
  with_ann_listening(() => {
    store("tea", 2)
    run_break(0, 2)
    expect spots_heard("ann") == "tea"
    scenario()
  })
}

// Ann has heard all of the bank's clip and half of the tea's, with the van's still to come.
pub fn with_break_half_done(scenario: fn()) {
  with_broker(() => {
    store("bank", 1, limit: 1)
    store("tea", 2, limit: 1)
    store("van", 1, limit: 1)
    listen("ann")
    start_show()
    cue(entry(0) + "BREAK 4\n" + frames(1, 2))
    expect hear("ann") == "s0 b1 t1"
    scenario()
  })
}

// Connects the studio and Ann afresh, and starts a show.
pub fn reconnect() {
  for name in ["studio", "ann"] {
    _ = receive(name)  // This opens the connection if the test has closed it.
    close(name)
  }

  wait(1s)
  sign_in("studio")
  listen("ann")
  start_show()
}

// ## Connections

// Sends text on the named connection, which stays open, and returns what comes back soon after.
pub fn send(connection: Str, text: Str) -> Text {
  write_bytes(connection, text, 500ms).bytes().utf8_lossy()
}

// Sends text that the broker should close the connection for, and returns its last words.
pub fn send_last(connection: Str, text: Str) -> Text {
  reply = write_bytes(connection, text, 500ms)
  expect reply.is_closed()
  reply.bytes().utf8_lossy()
}

pub fn receive(connection: Str) -> Text { send(connection, "") }

pub fn sign_in(connection: Str) { expect send(connection, "STUDIO {token}\n") == "OK\n" }

// A restart leaves the old connection dead.
pub fn sign_in_again(connection: Str) {
  close(connection)
  sign_in(connection)
}

// Connects a listener, on a connection that has its name.
pub fn listen(name: Str, region: Str = "uk") {
  expect send(name, "LISTEN {name} {region}\n") == "OK\n"
}

// Connects listeners whose names may be the same, and returns their connections.
pub fn gather(names: [Text]) -> List<Text> {
  devices = List.filled_by(names.size, i => "device-{i}")
  for i, device in devices { expect send(device, "LISTEN {names[i]} uk\n") == "OK\n" }
  devices
}

// ## The studio

// Most frames in these tests are three bytes, and end with a newline so that they're easy to read.
pub fn start_show(studio: Str = "studio") { expect send(studio, "START 3\n..\n") == "OK\n" }

pub fn entry(number: Int) -> Text { "ENTRY {number}\ns{number % 10}\n" }

pub fn frames(first: Int, last: Int) -> Text {
  List.filled_by(last - first + 1, i => "FRAME {first + i}\ns{(first + i) % 10}\n").join("")
}

// Sends frames, which get no reply.
pub fn publish(text: Str) { expect send("studio", text) == "" }

// Sends frames and markers together. The broker should accept each of the markers.
pub fn cue(text: Str) {
  markers = ["START ", "BREAK ", "EXTEND ", "RESUME\n", "END\n"].sum(word => text.count(word))
  expect send("studio", text) == "OK\n".repeat(markers)
}

// Publishes `ENTRY 0`, after which a break may start.
pub fn let_ann_enter() {
  publish(entry(0))
  expect hear("ann") == "s0"
}

// Publishes an entry point with this number, and then a whole break.
pub fn run_break(number: Int, length: Int) {
  cue(entry(number) + "BREAK {length}\n" + frames(number + 1, number + length))
}

pub type Interruption = resume | end | studio_leaves | listener_leaves | shutdown

// Ends Ann's break early, and gives the broker time to notice.
pub fn cut_short(how: Interruption, next_frame: Int) {
  match how {
    :resume => cue("RESUME\n" + entry(next_frame))
    :end => cue("END\n")
    :studio_leaves => close("studio")
    :listener_leaves => close("ann")
    :shutdown => {
      send_sigterm()
      start([])
    }
  }

  wait(100ms)
}

// ## The desk

// Sends a command from the desk, which the broker should accept.
pub fn request(command: Str) { expect send("desk", command) == "OK\n" }

// Stores a clip whose frames are its name's first letter and a digit, as in "t1" and "t2".
pub fn store(name: Str, length: Int, limit: Int = 9, regions: Str = "*", groups: Str = "-") {
  audio = List.filled_by(length, i => "{name[..1]}{(i + 1) % 10}\n").join("")
  request("CLIP {name} {length} 3 {limit} {regions} {groups}\n{audio}")
}

pub fn store_cab_and_van() {
  for name in ["cab", "van"] { store(name, 2, groups: "cars") }
}

pub fn order(words: Str) { request("ORDER {words}\n") }

pub fn list_orders() -> Text { send("desk", "ORDERS\n") }

// Asks on a connection of its own, since the studio's may be on the air.
pub fn plays(words: Str) -> Text {
  reply = send("report", "STUDIO {token}\nPLAYS {words}\n")
  close("report")
  reply.trim_prefix("OK\nOK ").trim_end()
}

// ## What a listener hears

// What a listener has been sent since it last looked, without the frames' headers.
pub fn hear(connection: Str) -> Text {
  receive(connection).lines().filter(line => not line.contains(" ")).join(" ")
}

// The names of the clips that a listener has started, in order, and its frames of padding.
pub data Heard { clips: List<Text> = [], padding: Int = 0 }

// Adds what the listener has been sent since it last looked.
pub fn Heard.catch_up(edit self, connection: Str) {
  for line in receive(connection).lines() {
    match line.words().list() {
      ["CLIP", _, _, name, place] if place.starts_with("1/") => @clips.push(name)
      ["PAD", ..] => @padding += 1
      else => {}
    }
  }
}

// The clips that a listener has been sent since it last looked, sorted, with "pad" for each frame
// of padding.
pub fn spots_heard(connection: Str) -> Text {
  var heard = Heard {}
  heard.catch_up(connection)
  (heard.clips + List.filled(heard.padding, Text("pad"))).sorted().join(" ")
}
