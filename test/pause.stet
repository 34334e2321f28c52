// Checks that a full broker gets through a pause from the studio, and the late frames after it.
import tasks
import ./rig { Client, Show, check, spot, with_broker }

// Stores clips until one is refused.
fn fill_catalog(command: fn(Int) -> Text) {
  var desk = rig.sign_in(), count = 0
  loop {
    reply = desk.ask(command(count))
    if reply == "ERR full" { return Console.print("  {count} clips") }
    check("a clip", reply, "OK")
    count += 1
  }
}

// Connects this many listeners, or as many as are accepted.
fn gather(most: Size, prefix: Str = "fan") -> List<Client> {
  var audience = List<Client>()
  while audience.size < most {
    audience.push(rig.listen("{prefix}-{audience.size}") else break)
  }

  Console.print("  {audience.size} listeners")
  audience
}

// Sends frames together, and checks that everyone gets each with the line that `header` gives.
fn broadcast(
  edit show: Show,
  edit audience: [Client],
  count: Size,
  audio: Str,
  header: fn(Int) -> Text,
) {
  frame = audio.repeat(show.frame_size)
  expected = List.filled_by(count, i => "{header(show.sent + i)}\n{frame}").join("")
  show.publish(count)
  for edit member in audience {
    if member.connection.read_exact(expected.size) != expected.bytes { panic("frames were missed") }
  }
}

fn play_show(edit show: Show, edit audience: [Client], count: Size) {
  broadcast(edit show, edit audience, count, "s", number => "ENTRY {number} 320")
}

fn get_through(edit show: Show, edit audience: [Client], pause: Duration, late_frames: Size) {
  play_show(edit show, edit audience, 1)
  _ = tasks.sleep(pause)
  play_show(edit show, edit audience, late_frames)
  play_show(edit show, edit audience, 1)
  show.studio.request("RESUME\n")
}

fn clips_first() {
  fill_catalog(n => spot("c{n}"))
  var audience = gather(2_000), show = Show(320)
  get_through(edit show, edit audience, 3s, late_frames: 150)
}

// These are the late frames of a pause of 14 seconds. main.tests waits that long.
fn listeners_first() {
  var audience = gather(2_000)
  fill_catalog(n => spot("c{n}"))
  var show = Show(320)
  get_through(edit show, edit audience, 0s, late_frames: 700)
}

fn two_hundred_spots() {
  var desk = rig.sign_in()
  for n in 0..200 { desk.request(spot("c{n}")) }
  var audience = List.filled_by(2_000, n => rig.must_listen("fan-{n}")), show = Show(320)
  get_through(edit show, edit audience, 0s, late_frames: 150)

  show.studio.request("BREAK 1500\n")
  before = show.sent - 1
  for _ in 0..3 {
    broadcast(edit show, edit audience, 500, "c", n => "CLIP {n} 320 c0 {n - before}/1500")
  }
}

fn main() {
  with_broker("clips-first", "256M", work: clips_first)
  with_broker("listeners-first", "256M", work: listeners_first)
  with_broker("two-hundred-spots", "256M", work: two_hundred_spots)
}
