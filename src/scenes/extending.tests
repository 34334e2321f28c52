// Adding frames to a break.
import server/scenarios { set_disk_fault, wait }
import /src/feed
import ./helpers {
  cue, cut_short, entry, frames, hear, let_ann_enter, list_orders, listen, order, plays, publish,
  receive, request, run_break, send, send_last, spots_heard, start_show, store, store_cab_and_van,
  with_ann_listening, with_broker, Interruption,
}

with scenarios

test "added frames get more clips and padding, and a newcomer hears none of them" {
  with_ann_listening(() => {
    store("jam", 3)
    store("tea", 5)
    let_ann_enter()
    cue("BREAK 5\n" + frames(1, 2))
    listen("bo")
    cue("EXTEND 4\n" + frames(3, 9) + entry(10))
    heard = receive("ann")
    expect heard.starts_with("CLIP 1 3 tea 1/5\nt1\n")
    expect heard.ends_with(
      "CLIP 5 3 tea 5/5\nt5\nCLIP 6 3 jam 1/3\nj1\nCLIP 7 3 jam 2/3\nj2\nCLIP 8 3 jam 3/3\nj3\n"
        + "PAD 9 3\n..\nENTRY 10 3\ns0\n"
    )
    expect receive("bo") == "ENTRY 10 3\ns0\n"
    expect plays("jam ann") == "1 0" and plays("jam bo") == "0 0"
  })
}

test "a break can be extended after its last frame, and again, and no clip comes twice" {
  with_ann_listening(() => {
    store("jam", 3)
    store("tea", 4)
    let_ann_enter()
    cue(
      "BREAK 5\n"
        + frames(1, 5)
        + "EXTEND 3\n"
        + frames(6, 8)
        + "EXTEND 4\n"
        + frames(9, 12)
        + entry(13)
    )
    expect hear("ann") == "t1 t2 t3 t4 .. j1 j2 j3 .. .. .. .. s3"
  })
}

test "extensions add up until the first added frame comes" {
  with_ann_listening(() => {
    store("promo", 2)
    store("tea", 6)
    let_ann_enter()
    cue("BREAK 2\n" + "EXTEND 3\n" + frames(1, 1) + "EXTEND 3\n" + frames(2, 8) + entry(9))
    expect hear("ann") == "p1 p2 t1 t2 t3 t4 t5 t6 s9"
  })
}

test "resuming ends the whole break, with all that was added" {
  with_ann_listening(() => {
    store("jam", 3)
    store("tea", 5)
    let_ann_enter()
    cue("BREAK 5\n" + "EXTEND 3\n" + frames(1, 7) + "RESUME\n" + entry(8))
    expect hear("ann") == "t1 t2 t3 t4 t5 j1 j2 s8"
    expect plays("tea ann") == "1 0" and plays("jam ann") == "0 0"

    cue("BREAK 5\n" + "EXTEND 3\n" + frames(9, 10) + "RESUME\n" + frames(11, 17))
    expect hear("ann") == "t1 t2 s1 s2 s3 s4 s5 s6 s7"
    expect plays("tea ann") == "1 0" and plays("jam ann") == "0 0"
  })
}

test "added frames get the orders as they are when the first of them comes" {
  with_broker(() => {
    for (name, length) in [("jam", 4), ("promo", 5), ("tea", 3)] { store(name, length) }
    for name in ["ann", "bo"] { listen(name) }
    start_show()
    cue(entry(0) + "BREAK 5\n" + frames(1, 1) + "EXTEND 4\n")
    order("tea 1 1 1")
    simulate(only: [], () => publish(frames(2, 9)))
    expect ["ann", "bo"].map(hear).sorted()
      == ["s0 p1 p2 p3 p4 p5 j1 j2 j3 j4", "s0 p1 p2 p3 p4 p5 t1 t2 t3 .."]
    expect list_orders() == "OK 1\ntea 1 1 1 1 0\n"
  })
}

test "an extension is refused with no break, or if the break would be too long" {
  with_ann_listening(() => {
    let_ann_enter()
    expect send("studio", "EXTEND 5\n") == "ERR no_break\n"
    cue("BREAK 1\n" + frames(1, 2))
    expect hear("ann") == ".. s2"
    expect send("studio", "EXTEND 5\n") == "ERR no_break\n"

    cue("BREAK 99999\n" + frames(3, 3) + "EXTEND 1\n")
    expect send("studio", "EXTEND 1\nBREAK 5\n") == "ERR too_long\nERR too_soon\n"
    expect send("studio", "RESUME\nEXTEND 5\n") == "OK\nERR no_break\n"
    expect send_last("studio", "EXTEND 0\n") == "ERR syntax\n"
    expect receive("ann") == "PAD 3 3\n..\nEND\n"
  })
}

test "a bad extension closes the connection, as does any that's off the air" {
  with_ann_listening(() => {
    let_ann_enter()
    cue("BREAK 5\n")
    expect send_last(each("desk", "ann", "stranger"), "EXTEND 1\n") == "ERR syntax\n"
    expect send_last("studio", "EXTEND{each("", " 100001", " -1", " x", " 1 1")}\n")
      == "ERR syntax\n"
  })
}

test "padding doesn't part a rival from the last clip before the added frames, but a clip does" {
  with_ann_listening(() => {
    store_cab_and_van()
    length = each(2, 3)
    run_break(0, length)
    expect spots_heard("ann").starts_with("cab")

    // The van's clip is still a rival of what Ann heard.
    request(each("REMOVE cab\n", "CLIP cab 2 3 9 * -\nxx\nxx\n"))
    cue("EXTEND 2\n" + frames(length + 1, length + 2))
    expect spots_heard("ann") == "pad pad"

    store("tea", 1)
    cue("EXTEND 3\n" + frames(length + 3, length + 5))
    heard = receive("ann")
    expect heard.starts_with("CLIP {length + 3} 3 tea 1/1\n") and heard.ends_with("van 2/2\nv2\n")
  })
}

test "added frames hold nothing until the first of them comes, and only whole clips count" {
  with_ann_listening(() => {
    store("jam", 2)
    store("tea", 3)
    let_ann_enter()
    cue("BREAK 3\n" + "EXTEND 2\n" + frames(1, 3))
    expect plays("jam ann") == "0 0"
    publish(frames(4, 4))
    expect hear("ann") == "t1 t2 t3 j1" and plays("jam ann") == "0 1"

    cut_short(each(Interruption.all), next_frame: 5)
    expect plays("tea ann") == "1 0" and plays("jam ann") == "0 0"
  })
}

test "a break that's extended at every frame keeps a listener that's behind in step" {
  with_ann_listening(() => {
    store("jam", 1)
    store("tea", 1)
    let_ann_enter()
    set_disk_fault(:slow(500ms))
    count = feed.max_events - 10
    var text = "BREAK 1\n" + frames(1, 1)
    for number in 2..=count { text += "EXTEND 1\n" + frames(number, number) }
    cue(text + entry(count + 1))
    wait(5s)
    expect hear("ann") == "j1 t1 {".. ".repeat(count - 2)}s{(count + 1) % 10}"
  })
}
