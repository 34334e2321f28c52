// Checks that a full broker gets through a pause from the studio, and the late frames after it.
import tasks
import ./rig { Client, Show, check, clip, spot, with_broker }

// Stores clips until one is refused.
fn fill_catalog(edit desk: Client, command: fn(Int) -> Text) {
  var count = 0
  loop {
    reply = desk.ask(command(count))
    if reply == "ERR full" { return Console.print("  {count} clips") }
    check("a clip", reply, "OK")
    count += 1
  }
}

// Connects this many listeners, or as many as are accepted.
fn gather(most: Size, prefix: Str = "fan") -> List<Client> {
  var audience = List<Client>()
  while audience.size < most {
    audience.push(rig.listen("{prefix}-{audience.size}") else break)
  }

  if audience.size < most { Console.print("  {audience.size} listeners") }
  audience
}

fn full_audience() -> List<Client> { List.filled_by(2_000, n => rig.must_listen("fan-{n}")) }

// Sends frames together, and checks that everyone gets each with the line that `header` gives.
fn broadcast(
  edit show: Show,
  edit audience: [Client],
  count: Size,
  audio: Str,
  header: fn(Int) -> Text,
) {
  frame = audio.repeat(show.frame_size)
  expected = List.filled_by(count, i => "{header(show.sent + i)}\n{frame}").join("")
  show.publish(count)
  for edit member in audience {
    if member.connection.read_exact(expected.size) != expected.bytes { panic("frames were missed") }
  }
}

fn play_show(edit show: Show, edit audience: [Client], count: Size) {
  broadcast(edit show, edit audience, count, "s", number => "ENTRY {number} 320")
}

fn get_through(edit show: Show, edit audience: [Client], pause: Duration, late_frames: Size) {
  play_show(edit show, edit audience, 1)
  _ = tasks.sleep(pause)
  play_show(edit show, edit audience, late_frames)
  play_show(edit show, edit audience, 1)
  show.studio.request("RESUME\n")
}

fn clips_first() {
  var desk = rig.sign_in()
  fill_catalog(edit desk, n => spot("c{n}"))
  var audience = full_audience(), show = Show(320)
  get_through(edit show, edit audience, 3s, late_frames: 150)
}

// These are the late frames of a pause of 14 seconds. The scenes in show.tests wait that long.
fn listeners_first() {
  var audience = full_audience(), desk = rig.sign_in()
  fill_catalog(edit desk, n => spot("c{n}"))
  var show = Show(320)
  get_through(edit show, edit audience, 0s, late_frames: 700)
}

fn two_hundred_spots() {
  var desk = rig.sign_in()
  for n in 0..200 { desk.request(spot("c{n}")) }
  var audience = full_audience(), show = Show(320)
  get_through(edit show, edit audience, 0s, late_frames: 150)

  show.studio.request("BREAK 1500\n")
  before = show.sent - 1
  for _ in 0..3 {
    broadcast(edit show, edit audience, 500, "c", n => "CLIP {n} 320 c0 {n - before}/1500")
  }
}

// ## However it's filled

type Filler = spots | small_clips | listeners | names

// Each break holds many clips for many new names, and they're all played. It ends once a break is
// all padding.
fn fill_with_names(edit desk: Client) {
  for n in 0..100 { desk.request(clip("{n}".pad_end(64, 'x'), 1, 1)) }
  for round in 0..100 {
    var audience = gather(100, prefix: round.zero_pad(60)), show = Show(1), has_clips = false
    show.publish(1)
    show.studio.request("BREAK 100\n")
    show.publish(100)
    for _ in 0..101 {
      if rig.hear_all(edit audience).any(line => line.starts_with("CLIP")) { has_clips = true }
    }

    show.studio.request("END\n")
    if not has_clips { return }
  }

  panic("a million tallies were stored")
}

// This is the most that a show can ask for. Its frames are the largest, and so many come at once,
// in a break, that they fill the feed and leave everyone partway through a write.
fn get_through_worst(fillers: [Filler]) {
  var audience = List<Client>(), desk = rig.sign_in()
  for filler in fillers {
    match filler {
      :spots => fill_catalog(edit desk, n => spot("c{n}"))
      :small_clips => fill_catalog(edit desk, n => clip("c{n}", 1, 16_384))
      :listeners => audience = gather(Size.largest())
      :names => {
        fill_with_names(edit desk)
        _ = tasks.sleep(3s)  // The runtime takes a moment to free what those connections used.
      }
    }
  }

  if audience.size < 100 { panic("only {audience.size} listeners were accepted") }

  var show = Show(16_384)
  show.publish(1)
  _ = rig.hear_all(edit audience)
  show.studio.request("BREAK 9000\n")
  show.publish(1)
  _ = rig.hear_all(edit audience)
  show.publish(1_500)
  show.studio.request("RESUME\n")

  // They weren't reading, so they have to skip. But they all stay, and get the next frame.
  for edit member in audience {
    while member.hear() != "SKIP" {}
  }

  show.publish(1)
  for line in rig.hear_all(edit audience) { check("the next frame", line, "ENTRY 1502 16384") }
}

fn main() {
  with_broker("spots", "128M", work: () => get_through_worst([:spots, :listeners]))
  with_broker("audience", "128M", work: () => get_through_worst([:listeners, :spots]))
  with_broker("long-lineups", "128M", work: () => get_through_worst([:small_clips, :listeners]))
  with_broker("names", "64M", work: () => get_through_worst([:names, :listeners]))
  with_broker("clips-first", "256M", work: clips_first)
  with_broker("listeners-first", "256M", work: listeners_first)
  with_broker("two-hundred-spots", "256M", work: two_hundred_spots)
}
