// Checks that connections that share a name don't hold up a break.
import tasks
import ./rig { Client, Show, check, clip, with_broker }

const guests = 5_000

// The aim is two seconds, and the rest allows for a busy machine.
const max_delay = 5s

// The first frame that everyone got in a break, with Ann's last.
type Break {
  show: Show,
  audience: List<Client>,
  heard: List<Text>,
  ann_delay: Duration,
  delay: Duration,
}

fn start_break(names: [Text], length: Int) -> Break {
  var audience = (names + ["ann"]).map(name => rig.must_listen(name)), show = Show(320)
  show.publish(1)
  _ = rig.hear_all(edit audience)

  start = Clock.monotonic()
  show.studio.request("BREAK {length}\n")
  (ann_delay, heard) = show.go_on_during(() => {
    anns = audience[guests].hear()
    (Clock.monotonic() - start, rig.hear_all(edit audience[..guests]) + [anns])
  })

  delay = Clock.monotonic() - start
  Console.print("  {ann_delay.ms()} ms for Ann, and {delay.ms()} ms for all")
  Break { show, audience, heard, ann_delay, delay }
}

// Ends the break, and waits for a clip's holds to be given back.
fn Break.resume(edit self, edit desk: Client, name: Str) {
  @show.studio.request("RESUME\n")
  @show.publish(1)
  deadline = Clock.monotonic() + max_delay
  while desk.ask("PLAYS c0 {name}\n") != "OK 0 0" {
    if Clock.monotonic() > deadline { panic("the holds weren't given back in time") }
    _ = tasks.sleep(20ms)
  }
}

// Ann gets a clip, as do `served` of the guests, and the guests hold each clip `held` times.
fn check_guests(clips: Size, limit: Int, served: Int, held: Int) {
  var desk = rig.sign_in()
  for i in 0..clips { desk.request(clip("c{i}", 750, 320, limit)) }
  desk.request("ORDER other 100 1 1\n")

  var started = start_break(List.filled(guests, Text("guest")), 6_000)
  if started.delay > max_delay { panic("the break was late") }
  check("Ann's first frame", started.heard[guests], "CLIP 1 320 c0 1/750")
  with_clips = started.heard.count(line => line.starts_with("CLIP 1 "))
  padded = started.heard.count(line => line == "PAD 1 320")
  check("clips and padding", "{with_clips} {padded}", "{served + 1} {guests - served}")
  for i in 0..clips { desk.request("PLAYS c{i} guest\n", "OK 0 {held}") }

  started.resume(edit desk, "guest")
}

// ## Against different names

// Each of the clips has 750 frames, and the first `orders` of them have an order.
data Catalog { clips: Size, limit: Int, orders: Size }

// How long it takes to start a break, and then to give its holds back.
fn time_break(catalog: Catalog, names: [Text]) -> Duration {
  var desk = rig.sign_in()
  for i in 0..catalog.clips { desk.request(clip("c{i}", 750, 320, catalog.limit)) }
  for i in 0..catalog.orders { desk.request("ORDER c{i} 1000000000 1000000000 1\n") }

  var started = start_break(names, 6_000)
  if not started.heard[guests].starts_with("CLIP 1 ") { panic("Ann got no clip") }
  resumed = Clock.monotonic()
  started.resume(edit desk, names[guests - 1])

  // With no orders, a name's own connections may each be planned four times.
  delay = if catalog.orders == 0 { started.ann_delay } else { started.delay }
  delay + (Clock.monotonic() - resumed)
}

// Whatever the catalog, sharing a name costs little. The margin is for a busy machine.
fn compare_names(catalog: Catalog, apart_in: Setting, shared_in: Setting) {
  var apart = 0s, shared = 0s
  with_broker(
    apart_in,
    work: () => apart = time_break(catalog, List.filled_by(guests, n => "guest-{n}")),
  )
  with_broker(
    shared_in,
    work: () => shared = time_break(catalog, List.filled(guests, Text("guest"))),
  )
  if shared > apart * 2 + 2s { panic("one name took {shared}, and different names {apart}") }
}

fn main() {
  compare_names(Catalog { clips: 8, limit: 10_000, orders: 8 }, "ordered", "ordered-shared")
  compare_names(Catalog { clips: 300, limit: 10_000, orders: 300 }, "many", "many-shared")
  compare_names(Catalog { clips: 8, limit: 10_000, orders: 0 }, "house", "house-shared")
  compare_names(Catalog { clips: 300, limit: 100, orders: 0 }, "scarce", "scarce-shared")
  with_broker("high-limit", work: () => check_guests(8, limit: 10_000, served: 5_000, held: 5_000))
  with_broker("low-limit", work: () => check_guests(8, limit: 100, served: 100, held: 100))
  with_broker("many-clips", work: () => check_guests(300, limit: 100, served: 3_750, held: 100))
}
