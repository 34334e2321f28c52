// The rules hold under any order of events.
import random
import server/scenarios
import ./driver { judge_run, Action, Area, Few, Group, Region, Sale, Spot, Stop, Upload, Who }

with scenarios

type Actions = List<Action> where it.size <= 40

const first_uploads: List<Action> = [
  :store(Upload { spot: :bank, length: 1, limit: 4, area: :anywhere, group: :ungrouped }),
  :store(Upload { spot: :cab, length: 1, limit: 3, area: :uk, group: :cars }),
  :store(Upload { spot: :van, length: 2, limit: 2, area: :anywhere, group: :cars }),
  :store(Upload { spot: :wine, length: 3, limit: 2, area: :fr, group: :ungrouped }),
]

test "whatever the studio and the listeners do, the rules hold" (actions: Actions) {
  judge_run(first_uploads + [Action.entry_point] + actions)
}

// Short clips, mostly for everyone and often rivals, so that a break has many lineups.
fn draw_upload(edit rng: random.Rng, spot: Spot) -> Action {
  area: Area = if rng.below(4) > 0 { :anywhere } else { Area.all[rng.below(3)] }
  group: Group = if rng.below(2) > 0 { :cars } else { Group.all[rng.below(3)] }
  :store(Upload { spot, length: 1 + rng.below(4), limit: 1 + rng.below(6), area, group })
}

fn draw_action(edit rng: random.Rng) -> Action {
  spot = Spot.all[rng.below(6)]
  match rng.below(20) {
    0..=7 => :whole_break(3 + rng.below(4))
    8..=10 => :start_break(1 + rng.below(6), rng.below(3))
    11..=13 => :entry_point
    14..=16 => draw_upload(edit rng, spot)
    17 => :remove(spot)
    18 => :rejoin(Who.all[rng.below(Who.all.size)], Region.all[rng.below(2)])
    else => :restart(Stop.all[rng.below(3)])
  }
}

// Generated lists seldom have enough breaks for the repeats to matter, so these runs are mostly
// breaks.
test "the rules hold through many breaks, from any catalog" (seed: u64) {
  var rng = random.new(seed)
  uploads = Spot.all.map(spot => draw_upload(edit rng, spot))
  judge_run(uploads + List.filled_by(30, _ => draw_action(edit rng)))
}

fn draw_sale(edit rng: random.Rng) -> Action {
  spot = Spot.all[rng.below(6)]
  :sell(Sale { spot, total: rng.below(7), per_show: 1 + rng.below(2), rank: 1 + rng.below(2) })
}

test "the rules hold through many breaks, as orders come and go" (seed: u64) {
  var rng = random.new(seed)
  uploads = Spot.all.map(spot => draw_upload(edit rng, spot))
  actions = List.filled_by(36, i => match if i < 3 { 0 } else { rng.below(12) } {
    0..=1 => draw_sale(edit rng)
    2 => Action.cancel(Spot.all[rng.below(6)])
    3 => Action.next_show
    else => draw_action(edit rng)
  })

  judge_run(uploads + actions)
}

test "the rules hold as breaks are extended again and again" (seed: u64) {
  var rng = random.new(seed)
  uploads = Spot.all.map(spot => draw_upload(edit rng, spot))
  actions = List.filled_by(36, _ => {
    length: Few = 1 + rng.below(4)
    match rng.below(12) {
      0..=1 => Action.whole_break(length)
      2..=6 => Action.extend(length, frames: length)
      7..=8 => Action.extend(length, frames: rng.below(3))
      9 => draw_sale(edit rng)
      else => draw_action(edit rng)
    }
  })

  judge_run(uploads + actions)
}
