// Serves a studio that has signed in.
import server/listener { Connection }
import server/rules
import ./clips { Label, Recording }
import ./protocol
import ./state { database }

pub fn serve(edit connection: Connection) {
  loop {
    connection.mark_idle()
    line = connection.read_line(protocol.max_line_size)

    // Audio may follow a bad line, and it mustn't be read as commands.
    command = protocol.parse_command(line) else return connection.send("ERR syntax\n")
    reply = match command {
      :put_clip(label) => {
        if label.size() > clips.max_clip_size { return connection.send("ERR too_large\n") }
        put_clip(label, connection.read_exact(label.size()))
      }
    }

    connection.send("{reply}\n")
  }
}

fn put_clip(label: Label, take audio: List<u8>) -> Str {
  clip = Frozen.of(Recording { label, audio })
  had_room = database.change(rules.no_caller(), (state, _) => state.put_clip(clip)) catch e {
    Log.line("can't save a clip: {e}")
    return if e.had_no_effect() { "ERR not_saved" } else { "ERR maybe_saved" }
  }

  if had_room { "OK" } else { "ERR full" }
}
