// Counting plays, and giving back the holds of clips that weren't finished.
import net
import tasks
import server/scenarios { checkpoint, kill, power_loss, send_sigterm, set_disk_fault, start, wait }
import ./helpers {
  cue, cut_short, frames, hear, listen, plays, publish, reconnect, request, run_break, send_last,
  with_break_half_done, with_seats, Interruption,
}

with scenarios

test "a clip counts once its last frame is sent" {
  with_break_half_done(() => {
    expect plays("bank ann") == "1 0" and plays("tea ann") == "0 1" and plays("tea") == "0"
    publish(frames(3, 3))
    expect plays("tea ann") == "1 0" and plays("tea") == "1" and plays("tea bo") == "0 0"
  })
}

test "however a break is cut short, only its finished clips count" {
  with_break_half_done(() => {
    how = each(Interruption.all)
    cut_short(how, next_frame: 3)
    if how is :listener_leaves { publish(frames(3, 4)) }

    expect ["bank", "tea", "van"].map(name => plays("{name} ann")) == ["1 0", "0 0", "0 0"]
    reconnect()
    run_break(1, 4)
    expect hear("ann") == "s1 t1 t2 v1 .."
  })
}

test "a listener that closes its sending side gives up its holds and its seat" {
  with_seats(1, () => {
    request("CLIP tea 2 1 9 * -\nab")
    ann = net.connect("127.0.0.1", scenarios.port)
    expect Net.write(ann, "LISTEN ann uk\n") is :sent
    wait(100ms)
    cue("START 1\n.")
    cue("ENTRY 0\nsBREAK 2\nFRAME 1\ns")
    var heard = List<u8>()
    expect tasks.limit_waits(1s, () => Net.read(ann, edit heard, 1_000)) is :ok(_)
    expect heard.utf8_lossy() == "OK\nENTRY 0 1\nsCLIP 1 1 tea 1/2\na"
    expect plays("tea ann") == "0 1"
    expect send_last("early", "LISTEN bo uk\n") == "ERR busy\n"

    Net.shutdown(ann)
    expect tasks.limit_waits(1s, () => Net.read(ann, edit heard, 1_000)) is :closed
    wait(100ms)
    expect plays("tea ann") == "0 0"
    listen("bo")
  })
}

test "after a crash, a break's unsettled clips use up their limits but aren't plays" {
  with_break_half_done(() => {
    if each(true, false) { kill() } else { power_loss() }
    start([])
    expect ["bank", "tea", "van"].map(name => plays("{name} ann")) == ["1 0", "0 1", "0 1"]
    reconnect()
    run_break(1, 2)
    expect hear("ann") == "s1 .. .."
  })
}

test "a play that can't be saved yet is saved later" {
  with_break_half_done(() => {
    set_disk_fault(:full)
    publish(frames(3, 4))
    expect hear("ann") == "t2 v1"
    wait(3s)
    set_disk_fault(:ok)
    wait(3s)
    expect plays("tea ann") == "1 0" and plays("van") == "1"
  })
}

test "a shutdown saves the plays that are still waiting for a slow disk" {
  with_break_half_done(() => {
    set_disk_fault(:slow(each(2s, 6s)))
    publish(frames(3, 3))
    publish(frames(4, 4))
    send_sigterm()
    set_disk_fault(:ok)
    start([])
    expect plays("tea ann") == "1 0" and plays("van ann") == "1 0"
  })
}

test "a shutdown while the disk is failing leaves its plays on hold, and still exits with 0" {
  with_break_half_done(() => {
    set_disk_fault(:full)
    publish(frames(3, 3))
    since = checkpoint()
    send_sigterm()
    expect since.exit_codes() == [0]

    set_disk_fault(:ok)
    start([])
    expect ["bank", "tea", "van"].map(name => plays("{name} ann")) == ["1 0", "0 1", "0 1"]
  })
}
