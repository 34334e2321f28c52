// Checks that a break on a busy processor is late, and not padded. It takes over a core, which
// would upset the timed scripts in test/.
//
//     stet build
//     stet build slow/busy.stet -o tmp/busy
//     (broker=$PWD/tmp/main script=$PWD/tmp/busy; cd $(mktemp -d); PROGRAM=$broker PORT=9000 $script)
import exec
import /test/rig { Show, check, clip }

const core: List<Int> = [0]
const groups = ["a,b", "b,c", "a,c"]

// It's killed when it's dropped.
fn start_busy_loop() -> exec.Child {
  command = exec.any_program("/bin/sh", ["-c", "while :; do :; done"])
  :started(child) = exec.start(command, exec.Start { cpus: core }) else panic("sh didn't start")
  child
}

// With two regions in turn, no listener can reuse the plan of the one before it.
fn break_beside(loops: Size, regions: [Text]) {
  var desk = rig.sign_in()
  for i in 0..1_000 {
    desk.request(clip("c{i}", 700 + 2 * i, 1, groups: groups[i % 3]))
  }

  for i in 0..500 { desk.request("ORDER c{i} 1000000000 9 1\n") }

  var audience = List.filled_by(1_000, n => rig.must_listen("fan-{n}", regions[n % regions.size]))
  var show = Show(1)
  show.publish(1)
  _ = rig.hear_all(edit audience)

  _busy = List.filled_by(loops, _ => start_busy_loop())
  start = Clock.monotonic()
  show.studio.request("BREAK 8999\n")
  heard = show.go_on_during(() => rig.hear_all(edit audience))
  Console.print("{(Clock.monotonic() - start).ms()} ms")
  check("the listeners with c0", "{heard.count(line => line == "CLIP 1 1 c0 1/700")}", "1000")
}

fn main() {
  rig.with_broker("seven-loops", cpus: core, () => break_beside(7, ["uk"]))
  rig.with_broker("two-loops", cpus: core, () => break_beside(2, ["uk"]))
  rig.with_broker("two-regions", cpus: core, () => break_beside(4, ["uk", "fr"]))
}
