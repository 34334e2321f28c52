// broker --listen HOST:PORT [--max-listeners N]
//
// Copies a live show to its listeners, and fills each break with clips that suit each of them.
// STUDIO_TOKENS holds the studio's `name:token` pairs, and DATA names the folder for saved data.
import cli
import net
import system
import tasks
import server/auth_throttle
import server/config
import server/listener
import server/saved_state
import ./audience
import ./backlog { Backlog }
import ./bookkeeper
import ./disk_clock { DiskClock }
import ./feed { Feed }
import ./plans { PlanCache }
import ./protocol
import ./seats { Seats }
import ./show_tallies { ShowTallies }
import ./state { database, State }
import ./studio
import ./talk

// The studio's commands are only read on a connection that has given a valid token, and nothing
// else can go on the air or change the clips or the orders.
claim before studio.serve(_) inside talk.handle_connection {
  auth_throttle.verify_token_text returned :valid(_)
}

claim never uses Feed.go_on_air except [studio.serve]
claim never uses Feed.add except [studio.serve]
claim never uses State.put_clip except [studio.serve]
claim never uses State.remove_clip except [studio.serve]
claim never uses State.put_order except [studio.serve]
claim never uses State.cancel_order except [studio.serve]

// Only `audience.serve` writes audio, and it's given the name and the region that the listener
// gave.
claim never uses protocol.write_output except [audience.Session.handle]
claim never uses audience.Session.handle except [audience.Session.catch_up]
claim never uses audience.Session.catch_up except [audience.serve]

claim before audience.serve(_, name, region) inside talk.handle_connection {
  last protocol.parse_greeting returned some(:listen(given_name, given_region))
    and name == given_name
    and region == given_region
}

// There's one way for a clip to be counted, which is after it has been sent.
claim never uses bookkeeper.count_as_played except [audience.Session.finish_clip]
claim never uses audience.Session.finish_clip except [audience.Session.handle]

// The tallies only change by the jobs that these three add to the backlog.
claim never uses Backlog.add except [
  bookkeeper.save_holds,
  bookkeeper.give_back,
  bookkeeper.count_as_played,
]

claim never uses State.run_jobs except [bookkeeper.save_batch]
claim never uses State.settle except [State.run_jobs]

// A listener's count for a show only goes down when a clip is given back.
claim never uses ShowTallies.give_back except [bookkeeper.give_back]

// Listeners leave this many connections free for the studio.
const studio_connections = 16

data Options is cli.Cli {
  listen: net.Address,   // where the studio and the listeners connect
  max_listeners: Size?,  // by default, as many as fit
}

fn serve(address: net.Address, tokens: config.Tokens) {
  has_listened = listener.serve(
    address.host,
    address.port,
    talk.options,
    port => Console.line("listening on {address.line_with_port(port)}"),
    connection => talk.handle_connection(edit connection, tokens),
    talk.send_goodbye,
    background: () => {
      _ = tasks.all(bookkeeper.keep_saving, () => disk_clock.keep_time(backlog.wait_for_job))
    },
  )
  if not has_listened { tasks.quit(1) }
  bookkeeper.finish_saving()
}

fn main() {
  system.private_file_modes()  // so that this machine's other users can't read what it saves
  options = cli.read<Options>("broker")
  tokens = config.tokens_from_env("STUDIO_TOKENS")
  room = talk.options.effective_max_connections() - studio_connections
  with saved_state.Store = database.open(),
      Feed = feed.new(),
      DiskClock = disk_clock.new(),
      Backlog = backlog.new(),
      ShowTallies = show_tallies.new(),
      PlanCache = plans.new_cache(),
      Seats = seats.new(min(room, options.max_listeners else room)) {
    database.upkeep().run(() => serve(options.listen, tokens))
  }
}
