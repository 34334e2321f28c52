// Storing, listing and removing clips.
import server/scenarios { power_loss, set_disk_fault, start }
import ./helpers { send, send_last, sign_in, with_broker }

with scenarios

test "only the studio can store a clip" {
  with_broker(() => {
    upload = "CLIP tea 2 3 1 * -\nt1\nt2\n"
    expect send_last("guesser", "STUDIO wrong\n{upload}") == "ERR denied\n"
    expect send_last("stranger", upload) == "ERR syntax\n"
    expect send("studio", upload) == "OK\n"
  })
}

test "a clip with a bad label closes the connection" {
  with_broker(() => {
    label =
      each("Tea 1 3 1 * -", "tea 0 3 1 * -", "tea 1 0 1 * -", "tea 1 3 0 * -", "tea 1 3 1 a,,b -")
    expect send_last("studio", "CLIP {label}\nt1\n") == "ERR syntax\n"
  })
}

test "a clip that's too large is refused before its audio is read" {
  with_broker(() => {
    expect send_last("studio", "CLIP tea 1025 16384 1 * -\n") == "ERR too_large\n"
  })
}

test "the studio is told if a clip wasn't saved" {
  with_broker(() => {
    set_disk_fault(:full)
    expect send("studio", "CLIP tea 1 3 1 * -\nt1\n") == "ERR not_saved\n"
  })
}

test "clips can be listed, replaced and removed, and survive a power failure" {
  with_broker(() => {
    expect send("studio", "CLIP tea 1 3 1 * -\nt1\nCLIP van 1 3 1 * -\nv1\n") == "OK\nOK\n"
    expect send("studio", "CLIP tea 2 3 5 uk,ie drinks\nt1\nt2\n") == "OK\n"
    expect send("studio", "CLIP bank 1 3 1 * -\nb1\n") == "OK\n"
    expect send("studio", "REMOVE van\nREMOVE van\n") == "OK\nERR missing\n"

    power_loss()
    start([])
    sign_in("later")
    expect send("later", "CLIPS\n") == "OK 2\nbank 1 3 1 * -\ntea 2 3 5 uk,ie drinks\n"
  })
}
