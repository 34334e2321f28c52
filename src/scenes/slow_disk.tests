// A break waits two seconds for the disk, and no longer. disk_clock.stet says how that's timed.
import tasks
import server/scenarios { checkpoint, set_disk_fault, wait, write_bytes_until }
import ./helpers {
  cue, entry, frames, gather, hear, let_ann_enter, listen, plays, publish, run_break, start_show,
  store, with_ann_listening, with_broker, with_seats,
}

with scenarios

test "if the disk is full or slow, the break is padded and the show goes on" {
  with_broker(() => {
    store("tea", 1, limit: 1)
    listen("ann")
    start_show()
    set_disk_fault(if each(true, false) { :full } else { :slow(5s) })
    cue(entry(1) + "BREAK 1\n" + frames(2, 2))
    wait(2s)
    expect hear("ann") == "s1 .."

    // The next break doesn't wait at all.
    run_break(3, 1)
    expect hear("ann") == "s3 .."

    set_disk_fault(:ok)
    wait(10s)
    run_break(5, 1)
    expect hear("ann") == "s5 t1"
  })
}

test "if the disk fails, added frames are padded, and later ones still get the clip" {
  with_ann_listening(() => {
    store("jam", 2)
    store("tea", 3)
    let_ann_enter()
    cue("BREAK 3\n" + frames(1, 3) + "EXTEND 2\n")
    set_disk_fault(if each(true, false) { :full } else { :slow(5s) })
    publish(frames(4, 5))
    wait(2s)
    expect hear("ann") == "t1 t2 t3 .. .."

    set_disk_fault(:ok)
    wait(10s)
    cue("EXTEND 2\n" + frames(6, 7) + entry(8))
    expect hear("ann") == "j1 j2 s8" and plays("jam ann") == "1 0"
  })
}

// ## How long a break waits

// Starts a break for several connections with one name, and returns the longest that any of them
// waits for its first frame. They all want the same clip, so all but one are planned again.
fn longest_wait(connections: Size, sync_time: Duration) -> Duration {
  for name in ["bank", "cab", "tea", "van", "wine"] { store(name, 1, limit: 1) }
  devices = gather(List.filled(connections, Text("ann")))
  start_show()
  set_disk_fault(:slow(sync_time))
  started = checkpoint().at
  run_break(1, 1)
  replies = tasks.map(devices, device => write_bytes_until(device, "", 20s, has_second_frame))
  expect replies.all(has_second_frame)
  Duration.from_ms(checkpoint().at - started)
}

fn has_second_frame(reply: scenarios.Reply) -> Bool { reply.bytes().contains(" 2 3") }

// The broker's two seconds, and the time that the test takes to read a reply.
const max_break_wait = 2200ms

test "however slow the disk and however often it's planned, a break starts within two seconds" {
  connections = each(1..=5)
  sync_time = each(10ms, 450ms, 600ms, 900ms, 1300ms, 1900ms, 2100ms, 9s)
  with_seats(5, () => {
    expect longest_wait(connections, sync_time) <= max_break_wait
  })
}

// ## A broker that's held up

// Starts a break of this many one-frame clips, and keeps the broker from running for a while, as a
// busy processor does. Returns whether Ann gets them.
fn gets_clips(count: Int, sync_time: Duration, held_up: Duration, times: Int) -> Bool {
  for n in 0..count { store("c{n}", 1) }
  set_disk_fault(:slow(sync_time))
  cue(entry(0) + "BREAK {count}\n" + frames(1, 1))
  for _ in 0..times {
    scenarios.main_host().pause(held_up)
    wait(held_up + 3ms)
  }

  wait(2200ms)
  heard = hear("ann")
  expect heard is "s0 c1" | "s0 .."
  heard == "s0 c1"
}

test "however long the broker is held up, only a slow disk costs a short lineup its clips" {
  (held_up, times) = each((0s, 0), (3s, 1), (12s, 1), (700ms, 8), (100ms, 40))
  sync_time = each(300ms, 1s, 1900ms, 30s)
  count = each(1, 12)
  with_ann_listening(() => {
    expect gets_clips(count, sync_time, held_up, times) == (sync_time < 2s)
  })
}

test "a disk that takes just over two seconds pads the break" {
  with_ann_listening(() => {
    expect not gets_clips(1, sync_time: 2100ms, held_up: 0s, times: 0)
  })
}
