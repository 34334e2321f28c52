// Carries out a list of actions on the broker, and has judge.tests check all that comes back.
import server/scenarios { close, kill, power_loss, send_sigterm, start }
import ./helpers {
  cue, entry, frames, list_orders, order, publish, receive, request, send, sign_in_again,
  start_show, with_broker,
}
import ./judge { Advert, Beat, Deal, Judge }

// Runs of frames are short, so that breaks are often cut, joined and left partway.
pub type Few = Int where 1 <= it <= 6
pub type FewOrNone = Int where 0 <= it <= 6
pub type Region = uk | fr
pub type Stop = shutdown | crash | power_cut

// Each is a connection. Ann has two, and the first judge is hers.
pub table Who | judge: Size | device: Size {
  ann_phone   | 0           | 0
  ann_radio   | 0           | 1
  bo          | 1           | 0
}

// The planner is exact for up to six clips.
pub type Spot = bank | cab | van | wine | tea | yarn

pub table Area | word: Str {
  anywhere     | "*"
  uk           | "uk"
  fr           | "fr"
}

pub table Group | word: Str {
  ungrouped     | "-"
  cars          | "cars"
  drinks        | "drinks"
}

pub data Upload { spot: Spot, length: Few, limit: Few, area: Area, group: Group }

pub data Sale { spot: Spot, total: FewOrNone, per_show: Few, rank: Few }

pub type Action =
  | show_frames(Few)
  | entry_point
  | start_break(length: Few, frames: FewOrNone)
  | whole_break(Few)
  | extend(length: Few, frames: FewOrNone)
  | resume
  | store(Upload)
  | remove(Spot)
  | sell(Sale)
  | cancel(Spot)
  | next_show
  | rejoin(Who, Region)
  | restart(Stop)

// Drives the broker, and shows the judges all that it sends.
type Run {
  judges: List<Judge> = [Judge("ann"), Judge("bo")],
  catalog: List<Advert> = [],
  sales: List<Sale> = [],  // By name.
  uploads: Int = 0,
  number: Int = 0,
  break_left: Int = 0,
  added: Int = 0,
  may_break: Bool = false,
  may_extend: Bool = false,
}

fn Run.join(edit self, who: Who, region: Region) {
  edit judge = @judges[who.judge]
  expect send(who.name, "LISTEN {judge.name} {region.name}\n") == "OK\n"
  judge.join(who.device, region.name)
}

fn Run.connect(edit self) {
  for who in Who.all {
    @join(who, if who is :bo { :fr } else { :uk })
  }

  @start_show()
}

fn Run.start_show(edit self) {
  start_show()
  for edit judge in @judges { judge.start_show() }
  @end_break()
  @may_break = false
}

fn Run.end_break(edit self) {
  @break_left = 0
  @added = 0
  @may_extend = false
}

fn Run.publish(edit self, count: Int, is_entry: Bool = false) {
  for _ in 0..count {
    publish(if is_entry { entry(@number) } else { frames(@number, @number) })
    if @break_left == 0 and @added > 0 { @start_lineups(replace(edit @added, 0)) }

    beat = Beat { number: @number, is_entry, break_left: @break_left }
    for who in Who.all {
      @judges[who.judge].check_frame(who.device, receive(who.name), beat)
    }

    @number += 1
    @may_break = @break_left == 0
    if @break_left > 0 { @break_left -= 1 } else { @end_break() }
  }
}

fn Run.start_break(edit self, length: Int) {
  expect send("studio", "BREAK {length}\n") == if @may_break { "OK\n" } else { "ERR too_soon\n" }
  if not @may_break { return }

  @may_break = false
  @may_extend = true
  @start_lineups(length)
}

fn Run.extend(edit self, length: Int) {
  expect send("studio", "EXTEND {length}\n") == if @may_extend { "OK\n" } else { "ERR no_break\n" }
  if @may_extend { @added += length }
}

fn Run.start_lineups(edit self, length: Int) {
  @break_left = length
  deals = @sales.map(sale => @to_deal(sale))
  for edit judge in @judges { judge.start_break(@catalog, deals, length) }
}

// Call this once a break's clips are held, to learn whether they've used up the order.
fn Run.to_deal(self, sale: Sale) -> Deal {
  clip = sale.spot.name
  replies = send("desk", "PLAYS {clip} ann\nPLAYS {clip} bo\n")
  now = replies.words().filter_map(word => word.to_int()).sum()
  before = @judges.sum(judge => judge.times_played(clip) + judge.times_held(clip))
  expect now <= max(sale.total, before)
  Deal {
    clip,
    per_show: sale.per_show,
    rank: sale.rank,
    is_finished: before >= sale.total,
    runs_out: now == sale.total,
  }
}

fn Run.store(edit self, upload: Upload) {
  advert = Advert {
    name: upload.spot.name,
    length: upload.length,
    limit: upload.limit,
    region: upload.area.word,
    group: upload.group.word,
    mark: Char(u8('a' + @uploads % 26)),
  }

  label = "{advert.name} {advert.length} 3 {advert.limit} {advert.region} {advert.group}"
  audio = List.filled_by(upload.length, i => advert.frame(i + 1)).join("")
  request("CLIP {label}\n{audio}")
  @uploads += 1
  @catalog.retain(other => other.name != advert.name)
  @catalog.push(advert)
}

fn Run.act(edit self, action: Action) {
  match action {
    :show_frames(count) => @publish(count)
    :entry_point => @publish(1, is_entry: true)
    :start_break(length, count) => {
      @start_break(length)
      @publish(count)
    }
    :whole_break(length) => {
      @act(:resume)
      @publish(1, is_entry: true)
      @start_break(length)
      @publish(length)
    }
    :extend(length, count) => {
      @extend(length)
      @publish(count)
    }
    :resume => {
      cue("RESUME\n")
      @end_break()
    }
    :store(upload) => @store(upload)
    :remove(spot) => {
      is_stored = @catalog.any(advert => advert.name == spot.name)
      expect send("desk", "REMOVE {spot.name}\n")
        == if is_stored { "OK\n" } else { "ERR missing\n" }
      @catalog.retain(advert => advert.name != spot.name)
    }
    :sell(sale) => {
      order("{sale.spot.name} {sale.total} {sale.per_show} {sale.rank}")
      @sales.retain(other => other.spot != sale.spot)
      @sales.push(sale)
      @sales.sort_by(each => each.spot.name)
    }
    :cancel(spot) => {
      is_sold = @sales.any(sale => sale.spot == spot)
      expect send("desk", "CANCEL {spot.name}\n") == if is_sold { "OK\n" } else { "ERR missing\n" }
      @sales.retain(sale => sale.spot != spot)
    }
    :next_show => {
      cue("END\n")
      for who in Who.all {
        expect receive(who.name) == "END\n"
        @judges[who.judge].end_show(who.device)
      }

      @start_show()
    }
    :rejoin(who, region) => {
      close(who.name)
      @join(who, region)
    }
    :restart(stop) => {
      match stop {
        :shutdown => send_sigterm()
        :crash => kill()
        :power_cut => power_loss()
      }

      if stop is not :shutdown {
        for edit judge in @judges { judge.crash() }
      }

      start([])
      for name in ["studio", "desk"] { sign_in_again(name) }
      for who in Who.all { close(who.name) }
      @connect()
    }
  }
}

// The broker's plays are the clips that were heard whole, and its holds are those still to come.
fn Run.check_books(edit self) {
  var questions = ""
  for spot in Spot.all {
    for judge in @judges { questions += "PLAYS {spot.name} {judge.name}\n" }
    questions += "PLAYS {spot.name}\n"
  }

  text = send("desk", questions)
  var replies = text.lines()
  for spot in Spot.all {
    for edit judge in @judges { judge.check_books(spot.name, replies.remove(0)) }
    expect replies.remove(0) == "OK {@judges.sum(judge => judge.times_played(spot.name))}"
  }

  lines = @sales.map(sale => {
    played = @judges.sum(judge => judge.times_played(sale.spot.name))
    held = @judges.sum(judge => judge.times_held(sale.spot.name))
    "{sale.spot.name} {sale.total} {sale.per_show} {sale.rank} {played} {held}\n"
  })

  expect list_orders() == "OK {lines.size}\n{lines.join("")}"
}

pub fn judge_run(actions: [Action]) {
  with_broker(() => {
    var run = Run {}
    run.connect()
    for action in actions {
      run.act(action)
      run.check_books()
    }

    // The end of the show leaves nothing on hold, but for what a crash left.
    cue("END\n")
    for who in Who.all { run.judges[who.judge].give_back(who.device) }
    run.check_books()
  })
}
