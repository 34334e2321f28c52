// Reads a connection's first line, and hands the connection to the code for that kind of caller.
import net
import tasks
import server/auth_throttle
import server/config
import server/listener { Connection }
import ./audience
import ./clips
import ./protocol
import ./studio

pub const options: listener.Options = listener.Options {
  files_per_connection: 0,
  memory_per_connection: 64 << 10,
  shutdown_timeout: 4s,
  limits: tasks.Limits { cpu: :per_slice(10s), memory: 8 * clips.max_clip_size },
}

pub fn handle_connection(edit connection: Connection, tokens: config.Tokens) {
  connection.mark_idle()
  line = connection.read_line(protocol.max_line_size)
  greeting = protocol.parse_greeting(line) else return connection.send("ERR syntax\n")
  match greeting {
    :studio(token) => match auth_throttle.verify_token_text(connection.socket, token, tokens) {
      :valid(_) => {
        connection.send("OK\n")
        studio.serve(edit connection)
      }
      :invalid => connection.send("ERR denied\n")
      :try_later => connection.send("ERR try_later\n")
    }
    :listen(name, region) => audience.serve(edit connection, name, region)
  }
}

// The listener calls this whenever a connection ends, unless handle_connection returned normally.
pub fn send_goodbye(socket: net.Conn, reason: listener.EndReason) {
  _ = match reason {
    :full => Net.write(socket, "ERR busy\n")
    :too_long => Net.write(socket, "ERR syntax\n")
    :idle => Net.write(socket, "ERR idle\n")
    :draining => Net.write(socket, "ERR stopping\n")
    :stopped(_) | :closed | :aborted => return
  }
}
