// Listeners that fall behind.
import tasks
import server/scenarios { wait }
import /src/feed
import ./helpers {
  cue, entry, frames, gather, listen, order, plays, publish, receive, request, start_show,
  with_broker,
}

with scenarios

// A frame of 1 KB.
const audio: Text = "x".repeat(1023) + "\n"

// Publishes frames of 1 KB, and returns how many of them one listener gets, reading as they come.
fn publish_large(first: Int, count: Int, reader: Str = "bo") -> Int {
  text = List.filled_by(count, i => "FRAME {first + i}\n{audio}").join("")
  tasks.all(() => publish(text), () => receive(reader)).1.count(audio)
}

test "a listener that stops reading delays nobody, and skips ahead to an entry point" {
  with_broker(() => {
    request("CLIP tea 200 1024 1 * -\n{audio.repeat(200)}")
    for name in ["ann", "bo"] { listen(name) }
    cue("START 1024\n{audio}")
    cue("ENTRY 0\n{audio}BREAK 200\n")
    expect receive("bo") == "ENTRY 0 1024\n{audio}"
    for round in 0..12 { expect publish_large(1 + 100 * round, 100) == 100 }

    caught_up = receive("ann")
    expect caught_up.contains("tea 1/200\n") and not caught_up.contains("tea 200/200\n")
    expect caught_up.ends_with("{audio}SKIP\n")
    expect plays("tea ann") == "0 0" and plays("tea bo") == "1 0"

    publish("FRAME 1201\n{audio}ENTRY 1202\n{audio}")
    expect receive("ann") == "ENTRY 1202 1024\n{audio}"
  })
}

test "a listener that skips ahead in a break hears none of its added frames" {
  with_broker(() => {
    for name in ["ann", "bo"] { listen(name) }
    cue("START 1024\n{audio}")
    cue("ENTRY 0\n{audio}BREAK 1200\n")
    expect receive("bo") == "ENTRY 0 1024\n{audio}"
    for round in 0..12 { expect publish_large(1 + 100 * round, 100) == 100 }
    expect receive("ann").ends_with("SKIP\n")

    request("CLIP tea 1 1024 9 * -\n{audio}")
    cue("EXTEND 1\nFRAME 1201\n{audio}ENTRY 1202\n{audio}")
    expect receive("ann") == "ENTRY 1202 1024\n{audio}"
    expect plays("tea ann") == "0 0" and plays("tea bo") == "1 0"
  })
}

test "a listener that skips past the end of the show is still told that it's over" {
  with_broker(() => {
    for name in ["ann", "bo"] { listen(name) }
    cue("START 1024\n{audio}")
    publish("ENTRY 0\n{audio}")
    expect receive("bo") == "ENTRY 0 1024\n{audio}"
    for round in 0..12 { expect publish_large(1 + 100 * round, 100) == 100 }
    cue("END\n")
    expect receive("ann").last_bytes(11) == "x\nSKIP\nEND\n"
  })
}

test "a listener that's still in the last show keeps to each show's own count" {
  with_broker(() => {
    request("CLIP tea 1 1024 9 * -\n{audio}")
    order("tea 100 2 1")
    [slow, quick] = gather(["ann", "ann"]) else panic("there are two connections")
    cue("START 1024\n{audio}")
    publish("ENTRY 0\n{audio}")
    expect receive(quick) == "ENTRY 0 1024\n{audio}"

    // Ann's first connection stops reading, and her second goes on into the next show.
    expect publish_large(1, 100, quick) == 100
    breaks =
      List.filled_by(3, i => "BREAK 1\nFRAME {101 + 2 * i}\n{audio}ENTRY {102 + 2 * i}\n{audio}")
    in_first_show = each(1, 3)
    for text in breaks[..in_first_show] { cue(text) }
    expect receive(quick).count("tea 1/1") == min(in_first_show, 2)

    cue("END\n")
    cue("START 1024\n{audio}ENTRY 100\n{audio}")
    cue(breaks[0])
    expect receive(quick).count("tea 1/1") == 1

    (first_show, second_show) = receive(slow).cut_text("END\n")
    expect first_show.count("tea 1/1") == 2 - min(in_first_show, 2)
    expect second_show?.count("tea 1/1") == 1
  })
}

test "a clip doesn't count if the write of its last frame fails" {
  with_broker(() => {
    largest = "x".repeat(16_384)
    request("CLIP tea 4 16384 1 * -\n{largest.repeat(4)}")
    listen("ann")
    cue("START 16384\n{largest}")
    cue("ENTRY 0\n{largest}BREAK 4\n")
    expect receive("ann") == "ENTRY 0 16384\n{largest}"

    // The simulated network takes 64 KB that Ann hasn't read, which is just short of the clip.
    for number in 1..=4 { publish("FRAME {number}\n{largest}") }
    wait(2m)
    expect plays("tea ann") == "0 1"
  })
}

test "a burst from the studio doesn't make a listener skip" {
  with_broker(() => {
    listen("ann")
    start_show()
    publish(entry(0) + frames(1, 3 * feed.max_events))
    expect receive("ann").count("FRAME") == 3 * feed.max_events
  })
}

// ## However far behind

// A flood is more than the network and the feed hold together.
type Turn = frame | flood | next_show | catch_up
type Turns = List<Turn> where it.size <= 8

// Each show's audio is its own number, so that a listener's stream tells them apart.
type Series { show: Int = 0, number: Int = 0, received: Text = "" }

fn Series.audio(self) -> Text { "{@show.zero_pad(99)}\n" }

fn Series.publish(edit self, count: Int) {
  publish(List.filled_by(count, i => "ENTRY {@number + i}\n{@audio()}").join(""))
  @number += count
}

// Checks all that Ann has been sent, once she has caught up. An END comes between any two shows
// and after the last, and never inside one.
fn Series.check_ends(edit self, is_on_air: Bool) {
  @received += receive("ann")
  var last_show = -1, is_playing = false
  for line in @received.lines() {
    if line == "END" { is_playing = false }
    if line.to_int() is some(show) {
      expect is_playing == (show == last_show)
      last_show = show
      is_playing = true
    }
  }

  expect is_playing == (is_on_air and last_show == @show)
}

test "however far behind a listener falls, it's told when its show ends" (turns: Turns) {
  with_broker(() => {
    listen("ann")
    var series = Series {}
    cue("START 100\n{series.audio()}")
    for turn in turns {
      match turn {
        :frame => series.publish(1)
        :flood => series.publish(2 * feed.max_events)
        :next_show => {
          cue("END\n")
          series.show += 1
          cue("START 100\n{series.audio()}")
        }
        :catch_up => series.check_ends(is_on_air: true)
      }
    }

    cue("END\n")
    series.check_ends(is_on_air: false)
  })
}
