// Serves one listener.
import server/listener { Connection }
import ./feed { Feed }
import ./player { Player }
import ./protocol

// A listener that has several frames to catch up on gets about this many bytes in each write.
const batch_size = 32 << 10

pub fn serve(edit connection: Connection) {
  var player = Player.new(), position = Feed.end_position()
  connection.send("OK\n")
  loop {
    connection.mark_idle()
    woken_by =
      connection.wait_for_input_or(feed.event_added, forever, () => Feed.end_position() > position)
    if woken_by is :input { return connection.send("ERR syntax\n") }
    if position < Feed.start_position() { return connection.send("ERR behind\n") }

    var batch = List<u8>()
    while batch.size < batch_size and Feed.get(position) is some(event) {
      position += 1
      if player.play(event.value) is some(output) { protocol.write_output(edit batch, output) }
    }

    connection.send(batch)
  }
}
