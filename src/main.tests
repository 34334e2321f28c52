// These tests run the real main on a simulated network, disk and clock.
import net
import tasks
import server/scenarios {
  checkpoint, close, kill, power_loss, send_sigterm, set_disk_fault, start, wait, write_bytes,
}
import ./scenes/helpers {
  cue, cut_short, entry, frames, gather, hear, listen, order, plays, publish, receive, reconnect,
  request, run_break, send, send_last, sign_in, spots_heard, start_show, store, store_cab_and_van,
  token, with_ann_listening, with_break_half_done, with_broker, with_seats, with_tea_heard, Heard,
  Interruption,
}

with scenarios

// ## Clips

test "only the studio can store a clip" {
  with_broker(() => {
    upload = "CLIP tea 2 3 1 * -\nt1\nt2\n"
    expect send_last("guesser", "STUDIO wrong\n{upload}") == "ERR denied\n"
    expect send_last("stranger", upload) == "ERR syntax\n"
    expect send("studio", upload) == "OK\n"
  })
}

test "a clip with a bad label closes the connection" {
  with_broker(() => {
    label =
      each("Tea 1 3 1 * -", "tea 0 3 1 * -", "tea 1 0 1 * -", "tea 1 3 0 * -", "tea 1 3 1 a,,b -")
    expect send_last("studio", "CLIP {label}\nt1\n") == "ERR syntax\n"
  })
}

test "a clip that's too large is refused before its audio is read" {
  with_broker(() => {
    expect send_last("studio", "CLIP tea 1025 16384 1 * -\n") == "ERR too_large\n"
  })
}

test "the studio is told if a clip wasn't saved" {
  with_broker(() => {
    set_disk_fault(:full)
    expect send("studio", "CLIP tea 1 3 1 * -\nt1\n") == "ERR not_saved\n"
  })
}

test "clips can be listed, replaced and removed, and survive a power failure" {
  with_broker(() => {
    expect send("studio", "CLIP tea 1 3 1 * -\nt1\nCLIP van 1 3 1 * -\nv1\n") == "OK\nOK\n"
    expect send("studio", "CLIP tea 2 3 5 uk,ie drinks\nt1\nt2\n") == "OK\n"
    expect send("studio", "CLIP bank 1 3 1 * -\nb1\n") == "OK\n"
    expect send("studio", "REMOVE van\nREMOVE van\n") == "OK\nERR missing\n"

    power_loss()
    start([])
    sign_in("later")
    expect send("later", "CLIPS\n") == "OK 2\nbank 1 3 1 * -\ntea 2 3 5 uk,ie drinks\n"
  })
}

// ## The show

test "every listener gets a copy of the show" {
  with_broker(() => {
    listen("ann")
    start_show()
    listen("bo")
    expect send("studio", entry(7) + frames(8, 8) + "END\n") == "OK\n"
    expect receive(each("ann", "bo")) == "ENTRY 7 3\ns7\nFRAME 8 3\ns8\nEND\n"
  })
}

test "a newcomer starts at the next entry point" {
  with_broker(() => {
    start_show()
    publish(entry(1) + frames(2, 2))
    listen("ann")
    publish(frames(3, 4) + entry(5) + frames(6, 6))
    expect receive("ann") == "ENTRY 5 3\ns5\nFRAME 6 3\ns6\n"
  })
}

test "a listener stays for the next show, and starts at its first entry point" {
  with_broker(() => {
    listen("ann")
    start_show()
    publish(entry(5) + "FRAME 6\ns")
    close("studio")
    expect receive("ann") == "ENTRY 5 3\ns5\nEND\n"

    sign_in("studio")
    start_show()
    publish(frames(1, 1) + entry(2))
    expect receive("ann") == "ENTRY 2 3\ns2\n"
  })
}

test "a frame that's out of order ends the show" {
  with_broker(() => {
    listen("ann")
    start_show()
    expect send_last("studio", entry(5) + entry(each(4, 5, 7))) == "ERR out_of_order\n"
    expect receive("ann") == "ENTRY 5 3\ns5\nEND\n"
  })
}

test "a show can't go on past the largest frame number" {
  with_broker(() => {
    listen("ann")
    cue("START 1\n.")
    sent = "ENTRY 9223372036854775806\naFRAME 9223372036854775807\nbFRAME 0\nc"
    expect send_last("studio", sent) == "ERR out_of_order\n"
    expect receive("ann") == "ENTRY 9223372036854775806 1\naFRAME 9223372036854775807 1\nbEND\n"
  })
}

test "a listener can't publish" {
  with_broker(() => {
    for name in ["ann", "bo"] { listen(name) }
    expect send_last("bo", "START 3\n..\n" + entry(1)) == "ERR syntax\n"
    expect receive("ann") == ""
  })
}

test "a full audience turns listeners away, but not the studio" {
  with_broker(() => {
    for name in ["ann", "bo"] { listen(name) }
    replies =
      simulate(only: [], () => tasks.map(["cy", "di"], name => send(name, "LISTEN {name} uk\n")))
    expect replies.sorted() == ["ERR busy\n", "OK\n"]
    sign_in("other")

    close("ann")
    listen("eve")
  })
}

test "a line that's too long or isn't understood closes the connection" {
  with_broker(() => {
    expect send_last("long", "x".repeat(10_000)) == "ERR syntax\n"
    expect send_last("nameless", "LISTEN uk\n") == "ERR syntax\n"
    start_show()
    expect send_last("studio", each("CLIPS\n", "BREAK 0\n", "BREAK 100001\n", "FRAME -1\n"))
      == "ERR syntax\n"
  })
}

test "when two studios start at once, only one goes on the air" {
  with_broker(() => {
    sign_in("other")
    replies =
      simulate(only: [], () => tasks.map(["studio", "other"], name => send(name, "START 3\n..\n")))
    expect replies.sorted() == ["ERR on_air\n", "OK\n"]
  })
}

test "each token signs in, and a studio that's refused the air can go on and try again" {
  with_broker(() => {
    send_sigterm()
    start(["STUDIO_TOKENS=host:{token},producer:fedcba9876543210fedc"])
    sign_in("host")
    expect send("producer", "STUDIO fedcba9876543210fedc\n") == "OK\n"

    expect send("host", "START 1\n.") == "OK\n"
    expect send("producer", "START 3\n...") == "ERR on_air\n"
    expect send("producer", "CLIPS\n") == "OK 0\n"
    expect send("host", "END\n") == "OK\n"
    expect send("producer", "START 3\n...") == "OK\n"
  })
}

test "off the air, a studio may be silent for a minute, and a listener for longer" {
  with_broker(() => {
    listen("ann")
    wait(58s)
    expect receive("studio") == ""
    wait(2s)
    expect send_last("studio", "") == "ERR idle\n"

    wait(5s)
    reply = write_bytes("ann", "", 500ms)
    expect reply.bytes().is_empty() and not reply.is_closed()
  })
}

test "a silent studio loses the air, but a listener may wait for as long as it likes" {
  with_broker(() => {
    listen("ann")
    start_show()
    wait(16s)
    expect send_last("studio", "") == "ERR idle\n"
    wait(5m)

    sign_in("other")
    start_show("other")
    expect send("other", entry(1)) == ""
    expect receive("ann") == "END\nENTRY 1 3\ns1\n"
  })
}

// A studio may stop anywhere in this.
const studio_script = "ENTRY 1\ns1\nBREAK 2\nEXTEND 1\nFRAME 2\ns2\nRESUME\nFRAME 3\ns3\n"

// Sends text from a studio that never reads its replies.
fn send_unheard(link: net.Conn, text: Str) {
  _ = tasks.limit_waits(100ms, () => Net.write(link, text))
}

// With enough unread replies, the network takes no more of them.
test "wherever the studio stops, and whatever it hasn't read, its show ends after 15 seconds" {
  sent = each(0..=studio_script.size)
  unread_replies = each(0, 25_000)
  with_broker(() => {
    listen("ann")
    link = net.connect("127.0.0.1", scenarios.port)
    send_unheard(link, "STUDIO {token}\nSTART 3\n..\n")
    send_unheard(link, "RESUME\n".repeat(unread_replies) + studio_script[..sent])
    wait(14s)
    expect not receive("ann").contains("END")
    wait(1s)
    expect receive("ann") == "END\n"
    start_show()
  })
}

test "wherever the studio pauses for under 15 seconds, and however often, its show goes on" {
  step = each(1, 2, 5, 11)
  with_broker(() => {
    listen("ann")
    start_show()
    for at in 0..studio_script.size by step {
      wait(14s)
      expect not send("studio", studio_script[at..].first_bytes(step)).contains("ERR")
    }

    expect hear("ann") == "s1 .. s3"
  })
}

test "a studio that keeps sending isn't taken for silent if the broker is held up" {
  sent = each(0..studio_script.size)
  with_broker(() => {
    listen("ann")
    start_show()
    _ = send("studio", studio_script[..sent])
    scenarios.main_host().pause(18s)
    _ = send("studio", studio_script[sent..])
    wait(20s)
    expect hear("ann") == "s1 .. s3"
  })
}

test "on the air, a reply doesn't wait for the next message, and a long line is refused" {
  with_broker(() => {
    start_show()
    cue("RESUME\nFRA")
    cue("ME 1\ns1\nRESUME\nFRAME 2\ns")
    expect send_last("studio", "2\n" + "x".repeat(10_000)) == "ERR syntax\n"
  })
}

test "a shutdown doesn't wait for the studio or the listeners" {
  with_broker(() => {
    listen("ann")
    start_show()
    since = checkpoint()
    send_sigterm()
    expect since.exit_codes() == [0]
    elapsed_ms = checkpoint().at - since.at
    expect elapsed_ms < 1000
    expect send_last("studio", "") == "ERR stopping\n"
  })
}

// ## Breaks

test "a break with no clips is padded, frame for frame" {
  with_broker(() => {
    listen("ann")
    start_show()
    cue(entry(1) + "BREAK 2\n" + frames(2, 3) + entry(4))
    expect receive("ann") == "ENTRY 1 3\ns1\nPAD 2 3\n..\nPAD 3 3\n..\nENTRY 4 3\ns4\n"
  })
}

test "the studio can end a break early, and it does no harm to ask too late" {
  with_broker(() => {
    listen("ann")
    start_show()
    cue(entry(1) + "BREAK 9\n" + frames(2, 2))
    cue("RESUME\n" + entry(3))
    cue("RESUME\n" + frames(4, 4))
    expect hear("ann") == "s1 .. s3 s4"
  })
}

test "a newcomer in a break starts at the first entry point after it" {
  with_broker(() => {
    start_show()
    cue(entry(1) + "BREAK 3\n" + frames(2, 2))
    listen("ann")
    publish(entry(3) + frames(4, 5) + entry(6))
    expect hear("ann") == "s6"
  })
}

test "a break has to follow a frame of the show" {
  with_broker(() => {
    listen("ann")
    start_show()
    expect send("studio", "BREAK 5\n") == "ERR too_soon\n"
    cue(entry(1) + "BREAK 2\n")
    expect send("studio", frames(2, 2) + "BREAK 5\n") == "ERR too_soon\n"
    expect send("studio", frames(3, 3) + "BREAK 5\n") == "ERR too_soon\n"
    cue(entry(4) + "BREAK 1\n" + frames(5, 6))
    expect hear("ann") == "s1 .. .. s4 .. s6"
  })
}

// ## Clips in breaks

test "each listener gets its own region's clips, and they all rejoin the show together" {
  with_broker(() => {
    store("tea", 2, limit: 1, regions: "uk,ie")
    store("van", 1, limit: 1)
    store("wine", 3, limit: 1, regions: "fr")
    request("CLIP other-format 1 4 1 * -\nxxx\n")
    listen("ann", "uk")
    listen("bo", "fr")
    start_show()
    run_break(1, 4)
    publish(entry(6))
    expect hear("bo") == "s1 v1 w1 w2 w3 s6"
    expect receive("ann")
      == "ENTRY 1 3\ns1\nCLIP 2 3 tea 1/2\nt1\nCLIP 3 3 tea 2/2\nt2\nCLIP 4 3 van 1/1\nv1\n"
        + "PAD 5 3\n..\nENTRY 6 3\ns6\n"
  })
}

test "clips take turns, until their limits are used up" {
  with_broker(() => {
    store("tea", 1, limit: 3)
    store("van", 1, limit: 2)
    listen("ann")
    start_show()
    for round in 0..6 { run_break(2 * round, 1) }
    expect hear("ann") == "s0 t1 s2 v1 s4 t1 s6 v1 s8 t1 s0 .."
  })
}

test "rivals aren't adjacent, even with padding to spare" {
  with_broker(() => {
    for name in ["taxi", "van"] { store(name, 1, limit: 1, groups: "cars") }
    listen("ann")
    start_show()
    run_break(1, 3)
    expect hear("ann") == "s1 t1 .. .."
  })
}

test "a clip that's cut off doesn't use up its limit" {
  with_broker(() => {
    store("bank", 1, limit: 1)
    store("tea", 2, limit: 1)
    store("van", 1, limit: 1)
    listen("ann")
    start_show()
    cue(entry(0) + "BREAK 4\n" + frames(1, 2))
    cue("RESUME\n")
    publish(entry(3))
    run_break(4, 4)
    expect hear("ann") == "s0 b1 t1 s3 s4 t1 t2 v1 .."
  })
}

test "connections that share a name share its limits" {
  with_broker(() => {
    store("tea", 1, limit: 2)
    devices = gather(["ann", "ann", "ann"])
    start_show()
    simulate(only: [], () => run_break(1, 1))
    expect devices.map(hear).sorted() == ["s1 ..", "s1 t1", "s1 t1"]
  })
}

test "a connection that loses its clips to its own name four times gets padding" {
  with_seats(5, () => {
    for name in ["bank", "cab", "tea", "van", "wine"] { store(name, 1, limit: 1) }
    devices = gather(List.filled(5, Text("ann")))
    start_show()
    set_disk_fault(:slow(100ms))
    run_break(1, 1)
    wait(2s)
    expect devices.map(hear).sorted() == ["s1 ..", "s1 b1", "s1 c1", "s1 t1", "s1 v1"]
  })
}

test "a break is planned again if its clip is withdrawn before its hold is saved" {
  with_ann_listening(() => {
    store("tea", 2)
    run_break(0, 2)
    expect spots_heard("ann") == "tea"
    store("van", 1)

    // The change is still on its way to the disk as the break is planned.
    set_disk_fault(:slow(800ms))
    expect send("desk", each("REMOVE tea\n", "CLIP tea 2 3 1 * -\nxx\nxx\n")) == ""
    run_break(3, 2)
    wait(5s)
    expect spots_heard("ann") == "pad van"
    expect plays("tea ann") == "1 0" and plays("van ann") == "1 0"
  })
}

test "a clip that's just been cut off is held until its return is saved" {
  with_broker(() => {
    store("tea", 2, limit: 1)
    listen("ann")
    start_show()
    cue(entry(0) + "BREAK 2\n" + frames(1, 1))
    expect send("studio", "RESUME\n" + entry(2) + "BREAK 2\n" + frames(3, 4)) == "OK\nOK\n"
    run_break(5, 2)
    expect hear("ann") == "s0 t1 s2 .. .. s5 t1 t2"
  })
}

test "a clip that's removed or replaced during a break plays to its end" {
  with_broker(() => {
    store("tea", 2, limit: 1)
    listen("ann")
    start_show()
    cue(entry(1) + "BREAK 2\n" + frames(2, 2))
    request(each("REMOVE tea\n", "CLIP tea 1 3 1 * -\nxx\n"))
    publish(frames(3, 3))
    expect hear("ann") == "s1 t1 t2"
  })
}

test "each show gets the clips that have its own frame size" {
  with_broker(() => {
    request("CLIP tea 2 1 9 * -\nab")
    request("CLIP wide 2 2 9 * -\nwwxx")
    order("wide 5 1 1")
    listen("ann")
    cue("START 1\n.")
    cue("ENTRY 0\nsBREAK 2\nFRAME 1\nsFRAME 2\ns")
    cue("END\n")
    expect receive("ann") == "ENTRY 0 1\nsCLIP 1 1 tea 1/2\naCLIP 2 1 tea 2/2\nbEND\n"

    cue("START 2\n..")
    cue("ENTRY 0\nssBREAK 2\nFRAME 1\nssFRAME 2\nss")
    cue("END\n")
    expect receive("ann") == "ENTRY 0 2\nssCLIP 1 2 wide 1/2\nwwCLIP 2 2 wide 2/2\nxxEND\n"
    expect send("studio", "ORDERS\n") == "OK 1\nwide 5 1 1 1 0\n"
  })
}

// Bo's region and history are what Ann's were, so only the audio tells his plan from hers.
test "a clip that's stored again with the same label plays its new audio" {
  with_broker(() => {
    request("CLIP tea 2 1 9 * -\nab")
    listen("ann")
    cue("START 1\n.")
    cue("ENTRY 0\nsBREAK 2\nFRAME 1\nsFRAME 2\ns")
    expect receive("ann") == "ENTRY 0 1\nsCLIP 1 1 tea 1/2\naCLIP 2 1 tea 2/2\nb"
    close("ann")

    request("CLIP tea 2 1 9 * -\nxy")
    listen("bo")
    cue("ENTRY 3\nsBREAK 2\nFRAME 4\nsFRAME 5\ns")
    expect receive("bo") == "ENTRY 3 1\nsCLIP 4 1 tea 1/2\nxCLIP 5 1 tea 2/2\ny"
    expect plays("tea") == "2"
  })
}

// ## Sparing listeners a repeat

test "a clip isn't repeated if one that's never been heard fits as well" {
  with_tea_heard(() => {
    store_cab_and_van()
    store("wine", 4)
    run_break(3, 4)
    expect spots_heard("ann") == "wine"
  })
}

test "a clip is repeated if the new one would leave padding, or is for another region" {
  with_tea_heard(() => {
    store_cab_and_van()
    if each(true, false) { store("wine", 3) } else { store("wine", 4, regions: "fr") }
    run_break(3, 4)
    expect spots_heard("ann") is "cab tea" | "tea van"
  })
}

test "a clip that's been heard once goes before one that's been heard twice" {
  with_tea_heard(() => {
    run_break(3, 2)
    expect spots_heard("ann") == "tea"
    request("REMOVE tea\n")
    store_cab_and_van()
    store("wine", 4)
    run_break(6, 8)
    expect spots_heard("ann") == "cab van wine"

    store("tea", 2)
    run_break(15, 4)
    expect spots_heard("ann") == "wine"
  })
}

test "each listener is spared its own repeats" {
  with_ann_listening(() => {
    listen("bo", "fr")
    store("tea", 2, regions: "uk")
    store("wine", 4, regions: "fr")
    run_break(0, 4)
    expect spots_heard("ann") == "pad pad tea" and spots_heard("bo") == "wine"

    store("tea", 2)
    store("wine", 4)
    store_cab_and_van()
    run_break(5, 4)
    expect spots_heard("ann") == "wine"
    expect spots_heard("bo") is "cab tea" | "tea van"
  })
}

test "a repeat is spared among more than six clips" {
  with_tea_heard(() => {
    for number in 1..=8 { store("car{number}", 2, groups: "cars") }
    for name in ["wine", "yarn"] { store(name, 4) }
    run_break(3, 8)
    spots = spots_heard("ann")
    expect not spots.contains("tea") and not spots.contains("pad")
    expect 2 * spots.count("car") + 4 * (spots.count("wine") + spots.count("yarn")) == 8
  })
}

// ## Two large groups

// Stores thirty bank spots of 15 seconds and thirty car spots of 30. All but the first two of the
// cars are for `later_car_regions`.
fn store_banks_and_cars(later_car_regions: Str) {
  for number in 1..=30 {
    store("bank{number.zero_pad(2)}", 750, groups: "banks")
    regions = if number <= 2 { "*" } else { later_car_regions }
    store("car{number.zero_pad(2)}", 1_500, regions: regions, groups: "cars")
  }
}

fn Heard.kinds(self) -> Text { @clips.map(name => name[..name.size - 2]).join(" ") }

// Publishes an entry point with this number and a break of two minutes, in rounds that nobody has
// to skip.
fn hear_long_break(number: Int, listeners: [Text]) -> List<Heard> {
  cue(entry(number) + "BREAK 6000\n")
  var all = listeners.map(_ => Heard {})
  for done in 0..6_000 by 500 {
    publish(frames(number + done + 1, number + done + 500))
    for index, listener in listeners { all[index].catch_up(listener) }
  }

  all
}

test "two large groups fill a break, and then fill the next with other clips" {
  with_ann_listening(() => {
    store_banks_and_cars(later_car_regions: "*")
    first = hear_long_break(0, ["ann"])[0]
    expect first.kinds() == "car bank car bank car" and first.padding == 0

    second = hear_long_break(6_001, ["ann"])[0]
    expect second.padding == 0 and not second.clips.any(name => first.clips.has(name))
  })
}

test "each region's break is as full as its own clips can make it" {
  with_ann_listening(() => {
    listen("bo", "fr")
    store_banks_and_cars(later_car_regions: "fr")
    [ann, bo] = hear_long_break(0, ["ann", "bo"]) else panic("there are two listeners")
    expect ann.kinds() == "bank car bank car bank" and ann.padding == 750
    expect ann.clips.has("car01") and ann.clips.has("car02")
    expect bo.padding == 0
  })
}

// ## Counting plays

test "a clip counts once its last frame is sent" {
  with_break_half_done(() => {
    expect plays("bank ann") == "1 0" and plays("tea ann") == "0 1" and plays("tea") == "0"
    publish(frames(3, 3))
    expect plays("tea ann") == "1 0" and plays("tea") == "1" and plays("tea bo") == "0 0"
  })
}

test "however a break is cut short, only its finished clips count" {
  with_break_half_done(() => {
    how = each(Interruption.all)
    cut_short(how, next_frame: 3)
    if how is :listener_leaves { publish(frames(3, 4)) }

    expect ["bank", "tea", "van"].map(name => plays("{name} ann")) == ["1 0", "0 0", "0 0"]
    reconnect()
    run_break(1, 4)
    expect hear("ann") == "s1 t1 t2 v1 .."
  })
}

test "a listener that closes its sending side gives up its holds and its seat" {
  with_seats(1, () => {
    request("CLIP tea 2 1 9 * -\nab")
    ann = net.connect("127.0.0.1", scenarios.port)
    expect Net.write(ann, "LISTEN ann uk\n") is :sent
    wait(100ms)
    cue("START 1\n.")
    cue("ENTRY 0\nsBREAK 2\nFRAME 1\ns")
    var heard = List<u8>()
    expect tasks.limit_waits(1s, () => Net.read(ann, edit heard, 1_000)) is :ok(_)
    expect heard.utf8_lossy() == "OK\nENTRY 0 1\nsCLIP 1 1 tea 1/2\na"
    expect plays("tea ann") == "0 1"
    expect send_last("early", "LISTEN bo uk\n") == "ERR busy\n"

    Net.shutdown(ann)
    expect tasks.limit_waits(1s, () => Net.read(ann, edit heard, 1_000)) is :closed
    wait(100ms)
    expect plays("tea ann") == "0 0"
    listen("bo")
  })
}

test "after a crash, a break's unsettled clips use up their limits but aren't plays" {
  with_break_half_done(() => {
    if each(true, false) { kill() } else { power_loss() }
    start([])
    expect ["bank", "tea", "van"].map(name => plays("{name} ann")) == ["1 0", "0 1", "0 1"]
    reconnect()
    run_break(1, 2)
    expect hear("ann") == "s1 .. .."
  })
}

test "a play that can't be saved yet is saved later" {
  with_break_half_done(() => {
    set_disk_fault(:full)
    publish(frames(3, 4))
    expect hear("ann") == "t2 v1"
    wait(3s)
    set_disk_fault(:ok)
    wait(3s)
    expect plays("tea ann") == "1 0" and plays("van") == "1"
  })
}

test "a shutdown saves the plays that are still waiting for a slow disk" {
  with_break_half_done(() => {
    set_disk_fault(:slow(each(2s, 6s)))
    publish(frames(3, 3))
    publish(frames(4, 4))
    send_sigterm()
    set_disk_fault(:ok)
    start([])
    expect plays("tea ann") == "1 0" and plays("van ann") == "1 0"
  })
}
