// Crashes, power cuts and disk faults in the middle of a step.
import tasks
import server/scenarios { close, write_bytes, write_bytes_until }
import ./helpers {
  cue, entry, frames, gather, list_orders, listen, order, plays, receive, reconnect, run_break,
  send, sign_in_again, start_show, store, with_broker,
}

with scenarios

// What a connection got. If it was reset, `reset_after` is how many of the break's frames the
// studio had published by then.
data Reception { text: Text = "", reset_after: Int? = none }

// A power cut can reset a connection between the sending of a frame and its reading.
fn Reception.may_have_lost_end(self, clip: Str, length: Int) -> Bool {
  @reset_after is some(published)
    and published >= length
    and not @text.contains("{clip} {length}/{length}")
}

// Publishes a break of up to three frames, and returns what each device gets meanwhile. They read
// each frame as it comes, since a reset discards what was sent but hasn't been read.
fn publish_break(length: Int, devices: [Text]) -> List<Reception> {
  publish_after(entry(1) + "BREAK {length}\n", devices)
}

fn publish_after(marker: Str, devices: [Text]) -> List<Reception> {
  var heard = devices.map(_ => Reception {})
  for published, text in [Text(marker), frames(2, 2), frames(3, 3), frames(4, 4)] {
    (_, replies) = tasks.all(
      () => send("studio", text),
      () => tasks.map(devices, device => write_bytes(device, "", 500ms)),
    )
    for index, reply in replies {
      edit got = heard[index]
      got.text += reply.bytes().utf8_lossy()
      if reply.end is :truncated and got.reset_after is none { got.reset_after = published }
    }
  }

  heard
}

// A broker that was paused sends its frames late.
fn receive_late(connection: Str) -> Text {
  write_bytes_until(connection, "", 10s, _ => false).bytes().utf8_lossy()
}

// Adds whatever else comes for each device, and disconnects it.
fn hear_out(edit heard: [Reception], devices: [Text]) {
  for index, device in devices {
    heard[index].text += receive_late(device)
    close(device)
  }
}

fn publish_tea_break() -> Reception { publish_break(2, ["ann"])[0] }

// ## One connection

// Checks the rules around a break that `first_break` publishes with faults. Returns whether a clip
// was counted but never read.
fn check_limit_and_count(first_break: fn() -> Reception) -> ignorable Bool {
  var has_unread_play = false
  with_broker(() => {
    store("tea", 2, limit: 1)
    listen("ann")
    start_show()
    var first = first_break()
    first.text += receive_late("ann")

    reconnect()
    run_break(1, 2)
    times_heard = (first.text + receive("ann")).count("tea 2/2")
    expect times_heard <= 1
    may_have_been_sent = times_heard == 1 or first.may_have_lost_end("tea", 2)
    expect plays("tea") == "0" or (plays("tea") == "1" and may_have_been_sent)
    has_unread_play = plays("tea") == "1" and times_heard == 0
  })

  has_unread_play
}

// This runs many times, each with a crash, a power loss or a disk fault at a different point.
test "whatever fails, the limit holds and only whole clips count" {
  check_limit_and_count(() => simulate(() => publish_tea_break()))
}

test "whatever fails in added frames, the limit holds and only whole clips count" {
  check_limit_and_count(() => {
    cue(entry(0) + "BREAK 1\n" + frames(1, 1))
    simulate(() => publish_after("EXTEND 2\n", ["ann"])[0])
  })
}

// Any change to a scene's steps can move a replay's faults, so each of these expects the case that
// it's for. To find that case again, have the test above refuse it, and run that with `--for`.
test "a clip that's sent late, after the broker was paused, counts once" {
  pause = "random_fault(step, 1), random_fault(step, 6), order(3225557824), dice(537954)"
  check_limit_and_count(() => {
    in_time = simulate(replay: pause, () => publish_tea_break())
    expect in_time.text == ""
    in_time
  })
}

test "a clip that's sent just before a power cut counts once, though it's never read" {
  cut = "random_fault(step, 1), random_fault(step, 3), order(4246051648), dice(524642)"
  expect check_limit_and_count(() => simulate(replay: cut, () => publish_tea_break()))
}

// ## Several connections

// The same, for two connections with one name.
fn check_shared_limits(first_break: fn([Text]) -> List<Reception>) -> ignorable Bool {
  var has_unread_play = false
  with_broker(() => {
    store("bank", 1, limit: 2)
    store("tea", 2, limit: 1)
    devices = gather(["ann", "ann"])
    start_show()
    var heard = first_break(devices)
    hear_out(edit heard, devices)
    reconnect()
    run_break(1, 3)
    heard.push(Reception { text: receive("ann") })
    for (clip, length, limit) in [("bank", 1, 2), ("tea", 2, 1)] {
      times_heard = heard.sum(got => got.text.count("{clip} {length}/{length}"))
      maybe_unread = heard.count(got => got.may_have_lost_end(clip, length))
      [played, held] = plays("{clip} ann").words().filter_map(word => word.to_int())
        else panic("PLAYS has two numbers")

      // Every whole clip uses up the limit, and only whole clips count.
      expect times_heard <= played + held <= limit
      expect played <= times_heard + maybe_unread
      expect plays(clip) == "{played}"
      if played > times_heard { has_unread_play = true }
    }
  })

  has_unread_play
}

test "whatever fails, two connections with one name keep to its limits between them" {
  check_shared_limits(devices => simulate(() => publish_break(3, devices)))
}

test "a power cut may stop one of a name's connections from reading a clip that counts" {
  cut = "random_fault(step, 1), random_fault(step, 2), random_fault(step, 5), random_fault(step, 6), random_fault(step, 9), order(4066293472), dice(211267)"
  expect check_shared_limits(devices => simulate(replay: cut, () => publish_break(3, devices)))
}

// Ann's two connections and Bo all want the clip, in a break with faults and then in a new show.
test "whatever fails, a clip keeps to its order" {
  with_broker(() => {
    store("tea", 2)
    order("tea 3 1 1")
    devices = gather(["ann", "ann", "bo"])
    start_show()
    var heard = simulate(() => publish_break(2, devices))
    hear_out(edit heard, devices)
    expect (heard[0].text + heard[1].text).count("tea 2/2") <= 1

    reconnect()
    listen("bo")
    run_break(1, 2)
    times_heard =
      (heard.map(got => got.text) + ["ann", "bo"].map(receive)).sum(text => text.count("tea 2/2"))
    sign_in_again("desk")
    [.., played, held] =
      list_orders().words().filter_map(word => word.to_int()) else panic("there's an order")
    expect times_heard <= played + held <= 3
  })
}
