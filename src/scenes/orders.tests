// Making orders, and what they do to a break.
import server/scenarios { close, kill, power_loss, set_disk_fault, start, wait }
import /src/feed
import ./helpers {
  cue, entry, frames, gather, hear, list_orders, listen, order, plays, publish, receive, reconnect,
  request, run_break, send, send_last, sign_in_again, spots_heard, start_show, store,
  with_ann_listening, with_break_half_done, with_broker, with_seats, with_tea_heard,
}

with scenarios

// Publishes an entry point with this number and a break, and returns what Ann hears in it.
fn next_break(edit number: Int, length: Int = 5) -> Text {
  run_break(number, length)
  number += length + 1
  spots_heard("ann")
}

const silence = "pad pad pad pad pad"

fn next_show() {
  cue("END\n")
  start_show()
}

// ## The commands

test "orders can be listed, replaced and canceled, and survive a power failure" {
  with_broker(() => {
    expect send("studio", "ORDERS\nORDER van 1 1 1\nORDER tea 5 2 3\n") == "OK 0\nOK\nOK\n"
    expect send("studio", "ORDER tea 1000000000 1000000000 9\nORDER ale 0 1 1\n") == "OK\nOK\n"
    expect send("studio", "CANCEL van\nCANCEL van\n") == "OK\nERR missing\n"

    power_loss()
    start([])
    sign_in_again("desk")
    expect list_orders() == "OK 2\nale 0 1 1 0 0\ntea 1000000000 1000000000 9 0 0\n"
  })
}

test "a bad order closes the connection" {
  with_broker(() => {
    words = each(
      "tea 5 0 1",
      "tea 5 1 10",
      "tea 5 1 0",
      "tea -1 1 1",
      "tea 1000000001 1 1",
      "tea 5 1000000001 1",
      "tea 5 1",
      "tea 5 1 1 1",
      "Tea 5 1 1",
    )
    expect send_last("studio", "ORDER {words}\n") == "ERR syntax\n"
  })
}

test "only the studio can use the orders, and not on a connection that's on the air" {
  with_ann_listening(() => {
    command = each("ORDER tea 1 1 1\n", "CANCEL tea\n", "ORDERS\n")
    expect send_last(each("stranger", "ann", "studio"), command) == "ERR syntax\n"
    expect list_orders() == "OK 0\n"
  })
}

test "the studio is told if a change to the orders wasn't saved" {
  with_ann_listening(() => {
    order("tea 1 1 1")
    set_disk_fault(:full)
    expect send("desk", each("ORDER tea 2 2 2\n", "CANCEL tea\n")) == "ERR not_saved\n"
    expect list_orders() == "OK 1\ntea 1 1 1 0 0\n"
  })
}

test "an order shows its clip's plays and holds, with those from before it" {
  with_break_half_done(() => {
    for name in ["bank", "tea"] { order("{name} 5 1 1") }
    expect list_orders() == "OK 2\nbank 5 1 1 1 0\ntea 5 1 1 0 1\n"
    cue("RESUME\n" + entry(3))
    expect list_orders() == "OK 2\nbank 5 1 1 1 0\ntea 5 1 1 0 0\n"
  })
}

// ## An order's total

test "a finished order's clip doesn't play until the order is canceled or raised" {
  with_ann_listening(() => {
    var number = 0
    store("tea", 5)
    expect next_break(edit number) == "tea"
    order("tea 1 9 1")
    order("jam 5 1 2")
    expect list_orders() == "OK 2\njam 5 1 2 0 0\ntea 1 9 1 1 0\n"
    expect next_break(edit number) == silence

    request("REMOVE tea\n")
    store("tea", 5)
    expect next_break(edit number) == silence

    request("CANCEL tea\n")
    expect next_break(edit number) == "tea"
    expect send("desk", "CANCEL tea\n") == "ERR missing\n"

    order("tea 3 9 1")
    expect next_break(edit number) == "tea" and next_break(edit number) == silence
  })
}

test "however many orders run out in a break, all their plays go out and nobody is padded" {
  with_seats(9, () => {
    for name in ["a", "b", "c", "d", "e", "f"] {
      store(name, 1, limit: 1)
      order("{name} 1 1 1")
    }

    store("promo", 1, limit: 1)
    devices = gather(List.filled_by(9, i => "fan-{i}"))
    start_show()
    simulate(only: [], () => run_break(1, 1))
    expect devices.map(spots_heard).sorted().join(" ") == "a b c d e f promo promo promo"
  })
}

test "a name's second connection doesn't keep a play that it can't have from someone else" {
  with_broker(() => {
    store("tea", 1, limit: 1)
    order("tea 2 9 1")
    devices = gather(["ann", "ann", "bo"])
    start_show()
    simulate(only: [], () => run_break(1, 1))
    heard = devices.map(spots_heard)
    expect heard[..2].sorted() == ["pad", "tea"] and heard[2] == "tea"
  })
}

test "a play that's given back is free for a later break" {
  with_ann_listening(() => {
    store("tea", 5)
    order("tea 1 9 1")
    cue(entry(0) + "BREAK 5\n" + frames(1, 2))
    cue("RESUME\n" + entry(3))
    expect hear("ann") == "s0 t1 t2 s3"

    var number = 4
    expect next_break(edit number) == "tea" and next_break(edit number) == silence
  })
}

test "a break that comes before a listener's first entry point takes none of an order's plays" {
  with_broker(() => {
    request("CLIP tea 2 1 9 * -\nab")
    order("tea 1 1 1")
    listen("ann")
    cue("START 1\n.")
    cue("FRAME 0\nsBREAK 2\nENTRY 1\ns")
    expect receive("ann") == "" and list_orders() == "OK 1\ntea 1 1 1 0 0\n"

    cue("FRAME 2\nsENTRY 3\nsBREAK 2\nFRAME 4\nsFRAME 5\ns")
    expect receive("ann") == "ENTRY 3 1\nsCLIP 4 1 tea 1/2\naCLIP 5 1 tea 2/2\nb"
    expect list_orders() == "OK 1\ntea 1 1 1 1 0\n"
  })
}

test "a break that's planned as an order is lowered keeps to the new total" {
  with_ann_listening(() => {
    for name in ["ale", "promo"] { store(name, 2) }
    order("ale 9 9 1")

    // The change is still on its way to the disk as the break is planned.
    set_disk_fault(:slow(800ms))
    expect send("desk", "ORDER ale 0 9 1\n") == ""
    run_break(0, 2)
    wait(5s)
    expect spots_heard("ann") == "promo" and plays("ale ann") == "0 0"
  })
}

test "holds that a crash left use up an order's total" {
  with_broker(() => {
    for name in ["promo", "tea"] { store(name, 5) }
    order("tea 3 9 1")
    for name in ["ann", "bo"] { listen(name) }
    start_show()
    cue(entry(0) + "BREAK 5\n" + frames(1, 2))
    expect ["ann", "bo"].map(hear) == ["s0 t1 t2", "s0 t1 t2"]

    if each(true, false) { kill() } else { power_loss() }
    start([])
    sign_in_again("desk")
    expect list_orders() == "OK 1\ntea 3 9 1 0 2\n"

    reconnect()
    close("bo")
    listen("bo")
    run_break(0, 5)
    expect ["ann", "bo"].map(spots_heard).sorted() == ["promo", "tea"]
    expect list_orders() == "OK 1\ntea 3 9 1 1 2\n"
  })
}

// ## Each show

test "plays from before an order count in their own show, and not in the next" {
  with_tea_heard(() => {
    var number = 3
    order("tea 100 2 1")
    expect next_break(edit number, 2) == "tea" and next_break(edit number, 2) == "pad pad"
    next_show()
    expect next_break(edit number, 2) == "tea" and next_break(edit number, 2) == "tea"
    expect next_break(edit number, 2) == "pad pad"
  })
}

test "connections that share a name share its plays for the show" {
  with_seats(6, () => {
    for name in ["ale", "promo"] { store(name, 1) }
    order("ale 100 2 1")
    devices = gather(List.filled(6, Text("ann")))
    start_show()
    simulate(only: [], () => {
      run_break(1, 1)
      run_break(3, 1)
    })

    heard = devices.map(spots_heard).join(" ")
    expect heard.count("ale") == 2 and heard.count("promo") == 9
  })
}

test "a long show remembers its plays, after the last show is forgotten" {
  with_tea_heard(() => {
    var number = 0
    order("tea 100 1 1")
    next_show()
    expect next_break(edit number, 2) == "tea"
    for _ in 0..3 {
      publish(frames(number, number + feed.max_events / 2 - 1))
      number += feed.max_events / 2
      expect next_break(edit number, 2) == "pad pad"
    }

    order("tea 100 2 1")
    expect next_break(edit number, 2) == "tea"
  })
}

test "an order's plays for a show span connections, and leave out a clip that's cut off" {
  with_broker(() => {
    store("promo", 5)
    store("tea", 5, limit: 2)
    order("tea 100 1 1")
    listen("ann")
    start_show()
    cue(entry(0) + "BREAK 5\n" + frames(1, 2))
    cue("RESUME\n" + entry(3))
    expect hear("ann") == "s0 t1 t2 s3"

    var number = 4
    expect next_break(edit number) == "tea"
    close("ann")
    listen("ann")
    expect next_break(edit number) == "promo"

    next_show()
    expect next_break(edit number) == "tea" and next_break(edit number) == "promo"
    next_show()
    expect next_break(edit number) == "promo"
  })
}

// ## Ordered clips come first

test "an order puts its clip in the break, at the cost of some padding" {
  with_ann_listening(() => {
    var number = 0
    for (name, length) in [("filler", 10), ("promo", 3), ("tea", 6)] { store(name, length) }
    expect next_break(edit number, 10) == "filler"
    order("tea 100 9 1")
    expect next_break(edit number, 10) == "pad promo tea"
    expect list_orders() == "OK 1\ntea 100 9 1 1 0\n"
  })
}

test "ordered clips go by rank, then the least heard, and then by name" {
  with_ann_listening(() => {
    var number = 0
    for name in ["ale", "jam", "tea"] { store(name, 5) }
    for words in ["ale 100 9 2", "jam 100 9 2", "tea 100 9 1"] { order(words) }
    for expected in ["ale tea", "jam tea", "ale tea"] {
      expect next_break(edit number, 10) == expected
    }
  })
}

test "two ordered rivals both play if another clip can go between them" {
  with_ann_listening(() => {
    for name in ["car1", "car2"] {
      store(name, 4, groups: "cars")
      order("{name} 100 9 1")
    }

    store("promo", 6)
    store("sting", 1)
    run_break(0, 10)
    heard = receive("ann")
    expect heard.contains("CLIP 5 3 sting 1/1") and heard.ends_with("PAD 10 3\n..\n")
    expect heard.contains("car1 4/4") and heard.contains("car2 4/4")

    var number = 11
    expect next_break(edit number, 8) == "car1 pad pad pad sting"
  })
}
