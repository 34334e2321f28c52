// Serves a studio that has signed in.
import tasks
import server/listener { Connection }
import server/rules
import ./clips { Label, Recording }
import ./feed { Feed, OnAir }
import ./memory
import ./plans
import ./protocol
import ./show { Event, Frame, Show }
import ./show_tallies { ShowTallies }
import ./state { database, State }
import ./units { FrameSize }

// A studio that goes silent loses the air after this long, so that it can connect again. It
// has to be less than the connection's `idle_timeout`, or it's stretched as that is.
const on_air_timeout = 15s
const never_woken = tasks.Notify.new()

// A studio that sends a burst lets the listeners read the feed after this many frames.
const frames_per_turn = 64

// A mistake that closes the connection. Audio may follow it, which mustn't be read as commands.
type Mistake = syntax | too_large | out_of_order

pub fn serve(edit connection: Connection) {
  loop {
    connection.mark_idle()
    reply = run_command(edit connection) catch Mistake(mistake) {
      return connection.send("ERR {mistake.name}\n")
    }

    connection.send("{reply}\n")
  }
}

// Reads a command, carries it out and returns the reply.
fn run_command(edit connection: Connection) -> Text {
  line = connection.read_line(protocol.max_line_size)
  match protocol.parse_command(line) else fail Mistake.syntax {
    :put_clip(label) => {
      if label.size() > clips.max_clip_size { fail Mistake.too_large }
      audio = connection.read_exact(label.size())
      if not has_memory_for(label) { return "ERR full" }
      clip = Frozen.of(Recording { label, audio })
      save_clips(state => if state.put_clip(clip) { "OK" } else { "ERR full" })
    }
    :remove_clip(name) =>
      save_clips(state => if state.remove_clip(name) { "OK" } else { "ERR missing" })
    :list_clips => {
      lines = database.state().all_clips().map(clip => "\n{protocol.format_label(clip.label)}")
      "OK {lines.size}{lines.join("")}"
    }
    :put_order(clip, order) =>
      save(state => if state.put_order(clip, order) { "OK" } else { "ERR full" })
    :cancel_order(clip) =>
      save(state => if state.cancel_order(clip) { "OK" } else { "ERR missing" })
    :list_orders => list_orders(database.state())
    :total_plays(clip) => "OK {database.state().total_played(clip)}"
    :listener_plays(clip, listener) => {
      tally = database.state().tally(listener, clip)
      "OK {tally.played} {tally.holds.size}"
    }
    :start_show(frame_size) => run_show(edit connection, frame_size)
  }
}

fn list_orders(state: State) -> Text {
  lines = state.all_orders().map(((clip, order)) => {
    total = state.total(clip)
    "\n{protocol.format_order(clip, order)} {total.played} {total.held}"
  })

  "OK {lines.size}{lines.join("")}"
}

fn has_memory_for(label: Label) -> Bool {
  largest_stored = database.state().all_clips().map(clip => clip.label.size()).max() else 0
  memory.has_room_for_clip(label.size(), largest_stored)
}

// Returns the reply that `make_change` gave, once its edits are on disk.
fn save(make_change: pure fn(edit State) -> Text uses nothing) -> Text {
  database.change(rules.no_caller(), (state, _) => make_change(edit state)) catch e {
    Log.line("can't save a change to the clips or the orders: {e}")
    if e.had_no_effect() { "ERR not_saved" } else { "ERR maybe_saved" }
  }
}

fn save_clips(make_change: pure fn(edit State) -> Text uses nothing) -> Text {
  reply = save(make_change)
  plans.release_old_clips()
  reply
}

// Publishes a show until it ends, and returns the last reply.
fn run_show(edit connection: Connection, frame_size: FrameSize) -> Text {
  padding = connection.read_exact(frame_size)
  on_air = Feed.go_on_air() else return "ERR on_air"
  var show = Show(on_air.show_id, frame_size, padding)
  off_air_timeout = replace(edit connection.write_timeout, on_air_timeout)
  connection.send("OK\n")
  loop {
    connection.mark_idle()
    wait_on_air(
      edit connection,
      input => input.has('\n') or input.size > protocol.max_line_size + 1,
    )
    line = connection.read_line(protocol.max_line_size)
    match protocol.parse_cue(line) else fail Mistake.syntax {
      :frame(number, is_entry) => {
        wait_on_air(edit connection, input => input.size >= show.frame_size)
        frame = Frame { number, is_entry, audio: connection.read_exact(show.frame_size) }
        publish(on_air, show.add_frame(frame) catch _ { fail Mistake.out_of_order })
        if number % frames_per_turn == 0 { _ = tasks.yield_now() }
      }
      :start_break(length) => if show.start_break(length) is some(event) {
        ShowTallies.forget_before(Feed.oldest_show())
        publish(on_air, event)
        connection.send("OK\n")
      } else {
        connection.send("ERR too_soon\n")
      }
      :extend_break(frames) => match show.extend_break(frames) {
        none => connection.send("OK\n")
        some(refusal) => connection.send("ERR {refusal.name}\n")
      }
      :resume => {
        show.resume()
        connection.send("OK\n")
      }
      :end_show => {
        connection.write_timeout = off_air_timeout
        return "OK"
      }
    }
  }
}

// Waits until enough has arrived that the next read needn't wait. A read's own timeout doesn't run
// while a reply is still on its way, as one always is once the link has died.
fn wait_on_air(edit connection: Connection, is_enough: fn([u8]) -> Bool) {
  while not is_enough(connection.buffered()) {
    woken_by = connection.wait_for_more_input_or(never_woken, on_air_timeout, () => false)

    // If the broker was held up, the time may have run out with input waiting.
    if woken_by is :timed_out and Net.peek(connection.socket) is :quiet {
      fail listener.EndReason.idle
    }
  }
}

fn publish(on_air: OnAir, take event: Event) {
  if event.new_stretch() is not none and not memory.has_room_for_holds() {
    Log.line("memory is short, so this break is padded")
  }

  on_air.publish(event)
}
