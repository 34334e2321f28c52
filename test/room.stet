// Checks that a clip's room comes back once the broker no longer has the clip.
import tasks
import ./rig { Client, clip, sign_in, with_broker }

const max_wait = 5s

fn spot(name: Str) -> Text { clip(name, 1_500, 320) }

fn largest_clip(name: Str) -> Text { clip(name, 1_024, 16_384) }

// Stores a clip, which may have to wait for its room. Returns false if there's none.
fn store_soon(edit studio: Client, command: Str) -> Bool {
  deadline = Clock.monotonic() + max_wait
  loop {
    reply = studio.ask(command)
    if reply == "OK" { return true }
    rig.check("a clip", reply, "ERR full")
    if Clock.monotonic() > deadline { return false }
    _ = tasks.sleep(100ms)
  }
}

fn removed_clips() {
  var studio = sign_in()
  for i in 0..6 {
    if not store_soon(edit studio, largest_clip("e{i}")) { panic("no room after {i} removals") }
    studio.request("REMOVE e{i}\n")
    studio.request("CLIPS\n", "OK 0")
  }
}

fn replaced_clip(command: Str, times: Size) {
  var studio = sign_in()
  for i in 0..times {
    if not store_soon(edit studio, command) { panic("no room after {i} uploads of one clip") }
  }
}

fn main() {
  with_broker("removed", "256M", removed_clips)
  with_broker("replaced", "256M", () => replaced_clip(largest_clip("e"), 40))
  with_broker("replaced-spot", "64M", () => replaced_clip(spot("e"), 200))
}
