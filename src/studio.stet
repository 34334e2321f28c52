// Serves a studio that has signed in.
import error
import server/listener { Connection }
import server/rules
import ./clips { Recording }
import ./protocol { Command }
import ./state { database }

pub fn serve(edit connection: Connection) {
  loop {
    connection.mark_idle()
    line = connection.read_line(protocol.max_line_size)

    // Audio may follow a bad line, and it mustn't be read as commands.
    command = protocol.parse_command(line) else return connection.send("ERR syntax\n")
    if command is :put_clip(label) and label.size() > clips.max_clip_size {
      return connection.send("ERR too_large\n")
    }

    reply = run(edit connection, command) catch error.Error(e) {
      Log.line("can't save a change to the clips: {e}")
      if e.had_no_effect() { "ERR not_saved" } else { "ERR maybe_saved" }
    }

    connection.send("{reply}\n")
  }
}

// Returns the reply.
fn run(edit connection: Connection, command: Command) -> Text {
  match command {
    :put_clip(label) => {
      clip = Frozen.of(Recording { label, audio: connection.read_exact(label.size()) })
      had_room = database.change(rules.no_caller(), (state, _) => state.put_clip(clip))
      if had_room { "OK" } else { "ERR full" }
    }
    :remove_clip(name) => {
      was_there = database.change(rules.no_caller(), (state, _) => state.remove_clip(name))
      if was_there { "OK" } else { "ERR missing" }
    }
    :list_clips => {
      lines = database.state().all_clips().map(clip => "\n{protocol.format_label(clip.label)}")
      "OK {lines.size}{lines.join("")}"
    }
  }
}
