// Connecting, going on the air, and copying the show to its listeners.
import net
import tasks
import server/scenarios { checkpoint, close, send_sigterm, start, wait, write_bytes }
import ./helpers {
  cue, entry, frames, hear, listen, publish, receive, send, send_last, sign_in, start_show, token,
  with_broker,
}

with scenarios

test "every listener gets a copy of the show" {
  with_broker(() => {
    listen("ann")
    start_show()
    listen("bo")
    expect send("studio", entry(7) + frames(8, 8) + "END\n") == "OK\n"
    expect receive(each("ann", "bo")) == "ENTRY 7 3\ns7\nFRAME 8 3\ns8\nEND\n"
  })
}

test "a newcomer starts at the next entry point" {
  with_broker(() => {
    start_show()
    publish(entry(1) + frames(2, 2))
    listen("ann")
    publish(frames(3, 4) + entry(5) + frames(6, 6))
    expect receive("ann") == "ENTRY 5 3\ns5\nFRAME 6 3\ns6\n"
  })
}

test "a listener stays for the next show, and starts at its first entry point" {
  with_broker(() => {
    listen("ann")
    start_show()
    publish(entry(5) + "FRAME 6\ns")
    close("studio")
    expect receive("ann") == "ENTRY 5 3\ns5\nEND\n"

    sign_in("studio")
    start_show()
    publish(frames(1, 1) + entry(2))
    expect receive("ann") == "ENTRY 2 3\ns2\n"
  })
}

test "a frame that's out of order ends the show" {
  with_broker(() => {
    listen("ann")
    start_show()
    expect send_last("studio", entry(5) + entry(each(4, 5, 7))) == "ERR out_of_order\n"
    expect receive("ann") == "ENTRY 5 3\ns5\nEND\n"
  })
}

test "a show can't go on past the largest frame number" {
  with_broker(() => {
    listen("ann")
    cue("START 1\n.")
    sent = "ENTRY 9223372036854775806\naFRAME 9223372036854775807\nbFRAME 0\nc"
    expect send_last("studio", sent) == "ERR out_of_order\n"
    expect receive("ann") == "ENTRY 9223372036854775806 1\naFRAME 9223372036854775807 1\nbEND\n"
  })
}

test "a listener can't publish" {
  with_broker(() => {
    for name in ["ann", "bo"] { listen(name) }
    expect send_last("bo", "START 3\n..\n" + entry(1)) == "ERR syntax\n"
    expect receive("ann") == ""
  })
}

test "a full audience turns listeners away, but not the studio" {
  with_broker(() => {
    for name in ["ann", "bo"] { listen(name) }
    replies =
      simulate(only: [], () => tasks.map(["cy", "di"], name => send(name, "LISTEN {name} uk\n")))
    expect replies.sorted() == ["ERR busy\n", "OK\n"]
    sign_in("other")

    close("ann")
    listen("eve")
  })
}

test "a line that's too long or isn't understood closes the connection" {
  with_broker(() => {
    expect send_last("long", "x".repeat(10_000)) == "ERR syntax\n"
    expect send_last("nameless", "LISTEN uk\n") == "ERR syntax\n"
    start_show()
    expect send_last("studio", each("CLIPS\n", "BREAK 0\n", "BREAK 100001\n", "FRAME -1\n"))
      == "ERR syntax\n"
  })
}

test "when two studios start at once, only one goes on the air" {
  with_broker(() => {
    sign_in("other")
    replies =
      simulate(only: [], () => tasks.map(["studio", "other"], name => send(name, "START 3\n..\n")))
    expect replies.sorted() == ["ERR on_air\n", "OK\n"]
  })
}

test "each token signs in, and a studio that's refused the air can go on and try again" {
  with_broker(() => {
    send_sigterm()
    start(["STUDIO_TOKENS=host:{token},producer:fedcba9876543210fedc"])
    sign_in("host")
    expect send("producer", "STUDIO fedcba9876543210fedc\n") == "OK\n"

    expect send("host", "START 1\n.") == "OK\n"
    expect send("producer", "START 3\n...") == "ERR on_air\n"
    expect send("producer", "CLIPS\n") == "OK 0\n"
    expect send("host", "END\n") == "OK\n"
    expect send("producer", "START 3\n...") == "OK\n"
  })
}

test "a shutdown doesn't wait for the studio or the listeners" {
  with_broker(() => {
    listen("ann")
    start_show()
    since = checkpoint()
    send_sigterm()
    expect since.exit_codes() == [0]
    elapsed_ms = checkpoint().at - since.at
    expect elapsed_ms < 1000
    expect send_last("studio", "") == "ERR stopping\n"
  })
}

// ## A silent studio

test "off the air, a studio may be silent for a minute, and a listener for longer" {
  with_broker(() => {
    listen("ann")
    wait(58s)
    expect receive("studio") == ""
    wait(2s)
    expect send_last("studio", "") == "ERR idle\n"

    wait(5s)
    reply = write_bytes("ann", "", 500ms)
    expect reply.bytes().is_empty() and not reply.is_closed()
  })
}

test "a silent studio loses the air, but a listener may wait for as long as it likes" {
  with_broker(() => {
    listen("ann")
    start_show()
    wait(16s)
    expect send_last("studio", "") == "ERR idle\n"
    wait(5m)

    sign_in("other")
    start_show("other")
    expect send("other", entry(1)) == ""
    expect receive("ann") == "END\nENTRY 1 3\ns1\n"
  })
}

// A studio may stop anywhere in this.
const studio_script = "ENTRY 1\ns1\nBREAK 2\nEXTEND 1\nFRAME 2\ns2\nRESUME\nFRAME 3\ns3\n"

// Sends text from a studio that never reads its replies.
fn send_unheard(link: net.Conn, text: Str) {
  _ = tasks.limit_waits(100ms, () => Net.write(link, text))
}

// With enough unread replies, the network takes no more of them.
test "wherever the studio stops, and whatever it hasn't read, its show ends after 15 seconds" {
  sent = each(0..=studio_script.size)
  unread_replies = each(0, 25_000)
  with_broker(() => {
    listen("ann")
    link = net.connect("127.0.0.1", scenarios.port)
    send_unheard(link, "STUDIO {token}\nSTART 3\n..\n")
    send_unheard(link, "RESUME\n".repeat(unread_replies) + studio_script[..sent])
    wait(14s)
    expect not receive("ann").contains("END")
    wait(1s)
    expect receive("ann") == "END\n"
    start_show()
  })
}

test "wherever the studio pauses for under 15 seconds, and however often, its show goes on" {
  step = each(1, 2, 5, 11)
  with_broker(() => {
    listen("ann")
    start_show()
    for at in 0..studio_script.size by step {
      wait(14s)
      expect not send("studio", studio_script[at..].first_bytes(step)).contains("ERR")
    }

    expect hear("ann") == "s1 .. s3"
  })
}

test "a studio that keeps sending isn't taken for silent if the broker is held up" {
  sent = each(0..studio_script.size)
  with_broker(() => {
    listen("ann")
    start_show()
    _ = send("studio", studio_script[..sent])
    scenarios.main_host().pause(18s)
    _ = send("studio", studio_script[sent..])
    wait(20s)
    expect hear("ann") == "s1 .. s3"
  })
}

test "on the air, a reply doesn't wait for the next message, and a long line is refused" {
  with_broker(() => {
    start_show()
    cue("RESUME\nFRA")
    cue("ME 1\ns1\nRESUME\nFRAME 2\ns")
    expect send_last("studio", "2\n" + "x".repeat(10_000)) == "ERR syntax\n"
  })
}
