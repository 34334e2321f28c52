// Checks that connections that share a name don't hold up a break.
import tasks
import ./rig { Client, Show, check, clip, with_broker }

const guests = 5_000

// The aim is two seconds, and the rest allows for a busy machine.
const max_delay = 5s

// Each of the clips has 750 frames, and the first `orders` of them have an order.
data Catalog { clips: Size, limit: Int, orders: Size }

// Connecting takes seconds, so one audience has all the breaks. Each is cut short in its first
// clip, which leaves no plays behind. Ann is the last of the audience.
type Venue { desk: Client, audience: List<Client>, last_guest: Text }

fn Venue.new(names: [Text]) -> Venue {
  audience = (names + ["ann"]).map(name => rig.must_listen(name))
  Venue { desk: rig.sign_in(), audience, last_guest: names[guests - 1] }
}

// The first frame that everyone got in a break, and how long it took to come.
type Break { show: Show, heard: List<Text>, ann_delay: Duration, delay: Duration }

fn Venue.start_break(edit self, catalog: Catalog) -> Break {
  for i in 0..catalog.clips { @desk.request(clip("c{i}", 750, 320, catalog.limit)) }
  for i in 0..catalog.orders { @desk.request("ORDER c{i} 1000000000 1000000000 1\n") }
  var show = Show(320)
  show.publish(1)
  _ = rig.hear_all(edit @audience)

  start = Clock.monotonic()
  show.studio.request("BREAK 6000\n")
  (ann_delay, heard) = show.go_on_during(() => {
    anns = @audience[guests].hear()
    (Clock.monotonic() - start, rig.hear_all(edit @audience[..guests]) + [anns])
  })

  delay = Clock.monotonic() - start
  Console.print("  {catalog}: {ann_delay.ms()} ms for Ann, and {delay.ms()} ms for all")
  Break { show, heard, ann_delay, delay }
}

// Ends the break and its show, and empties the catalog. Returns how long it took for the holds to
// be given back.
fn Venue.resume(edit self, edit show: Show, catalog: Catalog) -> Duration {
  start = Clock.monotonic()
  show.studio.request("RESUME\n")
  show.publish(1)
  while @desk.ask("PLAYS c0 {@last_guest}\n") != "OK 0 0" {
    if Clock.monotonic() - start > max_delay { panic("the holds weren't given back in time") }
    _ = tasks.sleep(20ms)
  }

  taken = Clock.monotonic() - start
  show.studio.request("END\n")
  for edit member in @audience {
    while not member.connection.read_line(1_024).ends_with("END") {}
  }

  for i in 0..catalog.clips { @desk.request("REMOVE c{i}\n") }
  for i in 0..catalog.orders { @desk.request("CANCEL c{i}\n") }
  taken
}

// Ann gets a clip, as do `served` of the guests, and the guests hold each clip `held` times.
fn Venue.check_guests(edit self, clips: Size, limit: Int, served: Int, held: Int) {
  catalog = Catalog { clips, limit, orders: 0 }
  var started = @start_break(catalog)
  if started.delay > max_delay { panic("the break was late") }
  check("Ann's first frame", started.heard[guests], "CLIP 1 320 c0 1/750")
  with_clips = started.heard.count(line => line.starts_with("CLIP 1 "))
  padded = started.heard.count(line => line == "PAD 1 320")
  check("clips and padding", "{with_clips} {padded}", "{served + 1} {guests - served}")
  for i in 0..clips { @desk.request("PLAYS c{i} guest\n", "OK 0 {held}") }

  _ = @resume(edit started.show, catalog)
}

fn one_order_and_one_name() {
  var venue = Venue(List.filled(guests, Text("guest")))
  venue.desk.request("ORDER other 100 1 1\n")
  venue.check_guests(8, limit: 10_000, served: 5_000, held: 5_000)
  venue.check_guests(8, limit: 100, served: 100, held: 100)
  venue.check_guests(300, limit: 100, served: 3_750, held: 100)
}

// ## Against different names

// Ann is only sure to be planned last in the first break, so the one that times her comes first.
const catalogs = [
  Catalog { clips: 300, limit: 100, orders: 0 },
  Catalog { clips: 8, limit: 10_000, orders: 8 },
  Catalog { clips: 300, limit: 10_000, orders: 300 },
  Catalog { clips: 8, limit: 10_000, orders: 0 },
]

// How long it takes to start a break with each catalog, and then to give its holds back.
fn time_breaks(names: [Text]) -> List<Duration> {
  var venue = Venue(names), times = List<Duration>()
  for catalog in catalogs {
    var started = venue.start_break(catalog)
    if not started.heard[guests].starts_with("CLIP 1 ") { panic("Ann got no clip") }

    // With no orders, a name's own connections may each be planned four times.
    delay = if catalog.orders == 0 { started.ann_delay } else { started.delay }
    times.push(delay + venue.resume(edit started.show, catalog))
  }

  times
}

// Whatever the catalog, sharing a name costs little. The margin is for a busy machine.
fn compare_names() {
  var apart = List<Duration>(), shared = List<Duration>()
  with_broker("apart", work: () => apart = time_breaks(List.filled_by(guests, n => "guest-{n}")))
  with_broker("shared", work: () => shared = time_breaks(List.filled(guests, Text("guest"))))
  for i in 0..catalogs.size {
    if shared[i] > apart[i] * 2 + 2s { panic("one name took {shared}, and many took {apart}") }
  }
}

fn main() {
  with_broker("one-order", work: one_order_and_one_name)
  compare_names()
}
