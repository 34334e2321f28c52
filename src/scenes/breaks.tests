// Breaks, and the clips that go in them.
import server/scenarios { close, set_disk_fault, wait }
import ./helpers {
  cue, entry, frames, gather, hear, listen, order, plays, publish, receive, request, run_break,
  send, spots_heard, start_show, store, with_ann_listening, with_broker, with_seats,
}

with scenarios

test "a break with no clips is padded, frame for frame" {
  with_broker(() => {
    listen("ann")
    start_show()
    cue(entry(1) + "BREAK 2\n" + frames(2, 3) + entry(4))
    expect receive("ann") == "ENTRY 1 3\ns1\nPAD 2 3\n..\nPAD 3 3\n..\nENTRY 4 3\ns4\n"
  })
}

test "the studio can end a break early, and it does no harm to ask too late" {
  with_broker(() => {
    listen("ann")
    start_show()
    cue(entry(1) + "BREAK 9\n" + frames(2, 2))
    cue("RESUME\n" + entry(3))
    cue("RESUME\n" + frames(4, 4))
    expect hear("ann") == "s1 .. s3 s4"
  })
}

test "a newcomer in a break starts at the first entry point after it" {
  with_broker(() => {
    start_show()
    cue(entry(1) + "BREAK 3\n" + frames(2, 2))
    listen("ann")
    publish(entry(3) + frames(4, 5) + entry(6))
    expect hear("ann") == "s6"
  })
}

test "a break has to follow a frame of the show" {
  with_broker(() => {
    listen("ann")
    start_show()
    expect send("studio", "BREAK 5\n") == "ERR too_soon\n"
    cue(entry(1) + "BREAK 2\n")
    expect send("studio", frames(2, 2) + "BREAK 5\n") == "ERR too_soon\n"
    expect send("studio", frames(3, 3) + "BREAK 5\n") == "ERR too_soon\n"
    cue(entry(4) + "BREAK 1\n" + frames(5, 6))
    expect hear("ann") == "s1 .. .. s4 .. s6"
  })
}

// ## Clips in breaks

test "each listener gets its own region's clips, and they all rejoin the show together" {
  with_broker(() => {
    store("tea", 2, limit: 1, regions: "uk,ie")
    store("van", 1, limit: 1)
    store("wine", 3, limit: 1, regions: "fr")
    request("CLIP other-format 1 4 1 * -\nxxx\n")
    listen("ann", "uk")
    listen("bo", "fr")
    start_show()
    run_break(1, 4)
    publish(entry(6))
    expect hear("bo") == "s1 v1 w1 w2 w3 s6"
    expect receive("ann")
      == "ENTRY 1 3\ns1\nCLIP 2 3 tea 1/2\nt1\nCLIP 3 3 tea 2/2\nt2\nCLIP 4 3 van 1/1\nv1\n"
        + "PAD 5 3\n..\nENTRY 6 3\ns6\n"
  })
}

test "clips take turns, until their limits are used up" {
  with_broker(() => {
    store("tea", 1, limit: 3)
    store("van", 1, limit: 2)
    listen("ann")
    start_show()
    for round in 0..6 { run_break(2 * round, 1) }
    expect hear("ann") == "s0 t1 s2 v1 s4 t1 s6 v1 s8 t1 s0 .."
  })
}

test "rivals aren't adjacent, even with padding to spare" {
  with_broker(() => {
    for name in ["taxi", "van"] { store(name, 1, limit: 1, groups: "cars") }
    listen("ann")
    start_show()
    run_break(1, 3)
    expect hear("ann") == "s1 t1 .. .."
  })
}

test "a clip that's cut off doesn't use up its limit" {
  with_broker(() => {
    store("bank", 1, limit: 1)
    store("tea", 2, limit: 1)
    store("van", 1, limit: 1)
    listen("ann")
    start_show()
    cue(entry(0) + "BREAK 4\n" + frames(1, 2))
    cue("RESUME\n")
    publish(entry(3))
    run_break(4, 4)
    expect hear("ann") == "s0 b1 t1 s3 s4 t1 t2 v1 .."
  })
}

test "connections that share a name share its limits" {
  with_broker(() => {
    store("tea", 1, limit: 2)
    devices = gather(["ann", "ann", "ann"])
    start_show()
    simulate(only: [], () => run_break(1, 1))
    expect devices.map(hear).sorted() == ["s1 ..", "s1 t1", "s1 t1"]
  })
}

test "a connection that loses its clips to its own name four times gets padding" {
  with_seats(5, () => {
    for name in ["bank", "cab", "tea", "van", "wine"] { store(name, 1, limit: 1) }
    devices = gather(List.filled(5, Text("ann")))
    start_show()
    set_disk_fault(:slow(100ms))
    run_break(1, 1)
    wait(2s)
    expect devices.map(hear).sorted() == ["s1 ..", "s1 b1", "s1 c1", "s1 t1", "s1 v1"]
  })
}

test "a break is planned again if its clip is withdrawn before its hold is saved" {
  with_ann_listening(() => {
    store("tea", 2)
    run_break(0, 2)
    expect spots_heard("ann") == "tea"
    store("van", 1)

    // The change is still on its way to the disk as the break is planned.
    set_disk_fault(:slow(800ms))
    expect send("desk", each("REMOVE tea\n", "CLIP tea 2 3 1 * -\nxx\nxx\n")) == ""
    run_break(3, 2)
    wait(5s)
    expect spots_heard("ann") == "pad van"
    expect plays("tea ann") == "1 0" and plays("van ann") == "1 0"
  })
}

test "a clip that's just been cut off is held until its return is saved" {
  with_broker(() => {
    store("tea", 2, limit: 1)
    listen("ann")
    start_show()
    cue(entry(0) + "BREAK 2\n" + frames(1, 1))
    expect send("studio", "RESUME\n" + entry(2) + "BREAK 2\n" + frames(3, 4)) == "OK\nOK\n"
    run_break(5, 2)
    expect hear("ann") == "s0 t1 s2 .. .. s5 t1 t2"
  })
}

test "a clip that's removed or replaced during a break plays to its end" {
  with_broker(() => {
    store("tea", 2, limit: 1)
    listen("ann")
    start_show()
    cue(entry(1) + "BREAK 2\n" + frames(2, 2))
    request(each("REMOVE tea\n", "CLIP tea 1 3 1 * -\nxx\n"))
    publish(frames(3, 3))
    expect hear("ann") == "s1 t1 t2"
  })
}

test "each show gets the clips that have its own frame size" {
  with_broker(() => {
    request("CLIP tea 2 1 9 * -\nab")
    request("CLIP wide 2 2 9 * -\nwwxx")
    order("wide 5 1 1")
    listen("ann")
    cue("START 1\n.")
    cue("ENTRY 0\nsBREAK 2\nFRAME 1\nsFRAME 2\ns")
    cue("END\n")
    expect receive("ann") == "ENTRY 0 1\nsCLIP 1 1 tea 1/2\naCLIP 2 1 tea 2/2\nbEND\n"

    cue("START 2\n..")
    cue("ENTRY 0\nssBREAK 2\nFRAME 1\nssFRAME 2\nss")
    cue("END\n")
    expect receive("ann") == "ENTRY 0 2\nssCLIP 1 2 wide 1/2\nwwCLIP 2 2 wide 2/2\nxxEND\n"
    expect send("studio", "ORDERS\n") == "OK 1\nwide 5 1 1 1 0\n"
  })
}

// Bo's region and history are what Ann's were, so only the audio tells his plan from hers.
test "a clip that's stored again with the same label plays its new audio" {
  with_broker(() => {
    request("CLIP tea 2 1 9 * -\nab")
    listen("ann")
    cue("START 1\n.")
    cue("ENTRY 0\nsBREAK 2\nFRAME 1\nsFRAME 2\ns")
    expect receive("ann") == "ENTRY 0 1\nsCLIP 1 1 tea 1/2\naCLIP 2 1 tea 2/2\nb"
    close("ann")

    request("CLIP tea 2 1 9 * -\nxy")
    listen("bo")
    cue("ENTRY 3\nsBREAK 2\nFRAME 4\nsFRAME 5\ns")
    expect receive("bo") == "ENTRY 3 1\nsCLIP 4 1 tea 1/2\nxCLIP 5 1 tea 2/2\ny"
    expect plays("tea") == "2"
  })
}
