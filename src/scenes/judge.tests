// Judges what a listener is sent, by the rules in NOTES.md. It shares no code with the broker.
//
// Several lineups may be equally good, and a break may be cut before it shows which one was chosen.
// So the judge lists all that are fair, and strikes out those that don't fit what it then sees.

// `mark` begins each of its frames, and tells it from an advert that it replaced.
pub data Advert { name: Text, length: Int, limit: Int, region: Text, group: Text, mark: Char = 'a' }

// The advert's frame at this place, counting from 1.
pub fn Advert.frame(self, place: Int) -> Text { "{@mark}{place}\n" }

fn Advert.plays_in(self, region: Str) -> Bool { @region == "*" or @region == region }

fn Advert.may_follow(self, last: Advert?) -> Bool { @group == "-" or last?.group != @group }

// An order, as a break finds it. If it `runs_out` in that break, any listener may have to do
// without.
pub data Deal {
  clip: Text,
  per_show: Int,
  rank: Int,
  is_finished: Bool = false,
  runs_out: Bool = false,
}

// ## Fair lineups

// The adverts of one lineup, in any order.
type Choice = List<Advert>

fn has_an_order(left: [Advert], last: Advert?) -> Bool {
  for index, next in left {
    if next.may_follow(last) and has_an_order(left[..index] + left[index + 1..], next) {
      return true
    }
  }

  left.is_empty()
}

// Less is better: first the padding, and then how often the most-heard house advert has been heard.
fn demerits(choice: Choice, length: Int, used: [Text], deals: [Deal]) -> (Int, Int) {
  house = choice.filter(advert => not deals.any(deal => deal.clip == advert.name))
  most_heard = house.map(advert => used.count(name => name == advert.name)).max() else 0
  (length - choice.sum(advert => advert.length), most_heard)
}

// `used` has an advert's name once for each time that it's been played or is held. `earlier` has
// those that have played in this break.
fn fair_choices(
  catalog: [Advert],
  region: Str,
  length: Int,
  used: [Text],
  deals: [Deal] = [],
  earlier: [Advert] = [],
) -> List<Choice> {
  var choices: List<Choice> = [[]]
  for advert in catalog {
    if earlier.any(played => played.name == advert.name) { continue }
    if advert.plays_in(region) and used.count(name => name == advert.name) < advert.limit {
      choices += choices.map(choice => choice + [advert])
    }
  }

  choices.retain(
    choice => demerits(choice, length, used, deals).0 >= 0
      and has_an_order(choice, copy earlier.last())
  )
  for deal in deals.sorted_by(
    each => (each.rank, used.count(name => name == each.clip), each.clip[..])
  ) {
    with_it = choices.filter(choice => choice.any(advert => advert.name == deal.clip))
    if not with_it.is_empty() { choices = with_it }
  }

  best = choices.map(choice => demerits(choice, length, used, deals)).min()
  choices.filter(choice => demerits(choice, length, used, deals) == best)
}

// ## One listener

// One of the studio's frames. `break_left` is 0 outside a break. It counts this frame, but not
// added frames that have yet to start.
pub data Beat { number: Int, is_entry: Bool, break_left: Int }

// One of a listener's connections.
type Device {
  region: Text = "",
  has_entered: Bool = false,
  previous: (Advert, Int)? = none,  // The last frame, if it was a clip's, and its place from 1.
  in_break: List<Advert> = [],      // Those that it has started since the show's last frame.
}

// What each device may have on hold.
type Guess = List<Choice>

// Judges all that's sent to one name, on up to two devices.
pub type Judge {
  pub readonly name: Text,
  devices: List<Device> = [Device {}, Device {}],
  played: List<Text> = [],
  played_in_show: List<Text> = [],
  stranded: List<Text> = [],          // Held for good, by a crash.
  guesses: List<Guess> = [[[], []]],  // One of these has to be right.
}

pub fn Judge.new(name: Str) -> Judge { Judge { name } }

// The device starts afresh, on a new connection or in a new show.
pub fn Judge.join(edit self, device: Size, region: Str) {
  @devices[device] = Device { region }
  @give_back(device)
}

pub fn Judge.end_show(edit self, device: Size) { @join(device, copy @devices[device].region) }

pub fn Judge.start_show(edit self) { @played_in_show.clear() }

pub fn Judge.give_back(edit self, device: Size) {
  for edit guess in @guesses { guess[device].clear() }
}

// Call this after `check_books`, when the guesses agree about what's on hold.
pub fn Judge.crash(edit self) {
  @stranded += (@guesses[0][0] + @guesses[0][1]).map(advert => advert.name)
  @guesses = [[[], []]]
}

// Both devices may be planned from the same counts, or either may be planned after the other's
// clips are held. Together they have to keep within the limits. Call this for added frames too.
pub fn Judge.start_break(edit self, catalog: [Advert], deals: [Deal], length: Int) {
  var guesses = List<Guess>()
  for first in 0..2 {
    second = 1 - first
    for early in @choices(first, catalog, deals, length, held: []) {
      for late in @choices(second, catalog, deals, length, held: [])
          + @choices(second, catalog, deals, length, held: early) {
        used = @used(held: early + late)
        if late.all(advert => used.count(name => name == advert.name) <= advert.limit)
            and deals.all(
              deal => @used_in_show(deal.clip, early + late)
                <= max(deal.per_show, @used_in_show(deal.clip, []))
            ) {
          guesses.push_unique(if first == 0 { [early, late] } else { [late, early] })
        }
      }
    }
  }

  @guesses = guesses
}

fn Judge.choices(
  self,
  device: Int,
  catalog: [Advert],
  deals: [Deal],
  length: Int,
  held: Choice,
) -> List<Choice> {
  if not @devices[device].has_entered { return [[]] }

  var catalogs: List<List<Advert>> = [copy catalog]
  for deal in deals {
    without = catalogs.map(each => each.filter(advert => advert.name != deal.clip))
    if deal.is_finished or @used_in_show(deal.clip, held) >= deal.per_show {
      catalogs = without
    } else if deal.runs_out {
      catalogs += without
    }
  }

  Device { region, in_break, .. } = @devices[device]
  catalogs.flat_map(each => fair_choices(each, region, length, @used(held), deals, in_break))
}

fn Judge.used_in_show(self, clip: Str, held: Choice) -> Int {
  @played_in_show.count(name => name == clip) + held.count(advert => advert.name == clip)
}

fn Judge.used(self, held: Choice) -> List<Text> {
  @played + @stranded + held.map(advert => advert.name)
}

pub fn Judge.check_frame(edit self, device: Size, received: Str, beat: Beat) {
  previous = @devices[device].previous.take()
  if beat.break_left == 0 and beat.is_entry { @devices[device].has_entered = true }
  if not @devices[device].has_entered {
    expect received == ""
  } else if beat.break_left == 0 {
    kind = if beat.is_entry { "ENTRY" } else { "FRAME" }
    expect received == "{kind} {beat.number} 3\ns{beat.number % 10}\n"
    @give_back(device)
    @devices[device].in_break.clear()
  } else if previous is some((advert, place)) and place < advert.length {
    @check_clip_frame(device, received, beat, advert, place + 1)
  } else if received.words().list() is ["CLIP", _, _, name, ..] {
    @guesses.retain(guess => guess[device].any(advert => advert.name == name))
    fitting = @guesses.first() else panic("no fair lineup goes on with {received}")
    advert = copy fitting[device].filter(advert => advert.name == name)[0]
    expect advert.length <= beat.break_left
    expect advert.plays_in(@devices[device].region)
    edit in_break = @devices[device].in_break
    expect advert.may_follow(copy in_break.last())
      and not in_break.any(played => played.name == name)
    in_break.push(advert)
    @check_clip_frame(device, received, beat, advert, 1)
  } else {
    expect received == "PAD {beat.number} 3\n..\n"

    // Padding only comes after all the clips of a fair lineup.
    @guesses.retain(guess => guess[device].is_empty())
    expect not @guesses.is_empty()
  }
}

fn Judge.check_clip_frame(
  edit self,
  device: Size,
  received: Str,
  beat: Beat,
  advert: Advert,
  place: Int,
) {
  expect received
    == "CLIP {beat.number} 3 {advert.name} {place}/{advert.length}\n{advert.frame(place)}"
  @devices[device].previous = (advert, place)
  if place < advert.length { return }

  @played.push(advert.name)
  @played_in_show.push(advert.name)
  expect @times_played(advert.name) <= advert.limit
  for edit guess in @guesses { guess[device].retain(held => held.name != advert.name) }
}

pub fn Judge.times_played(self, clip: Str) -> Int { @played.count(name => name == clip) }

// Call this when the guesses agree about what's on hold, as they do between breaks.
pub fn Judge.times_held(self, clip: Str) -> Int {
  @used(held: @guesses[0][0] + @guesses[0][1]).count(name => name == clip) - @times_played(clip)
}

// Checks the broker's reply to `PLAYS clip listener`.
pub fn Judge.check_books(edit self, clip: Str, reply: Str) {
  expect @guesses.map(guess => @books(clip, guess)).has(reply)
  @guesses = @guesses.filter(guess => @books(clip, guess) == reply)
}

fn Judge.books(self, clip: Str, guess: Guess) -> Text {
  used = @used(held: guess[0] + guess[1]).count(name => name == clip)
  "OK {@times_played(clip)} {used - @times_played(clip)}"
}

// ## The judge itself

const tea = Advert { name: "tea", length: 2, limit: 2, region: "*", group: "-" }
const cab = Advert { name: "cab", length: 1, limit: 2, region: "uk", group: "cars" }
const van = Advert { name: "van", length: 1, limit: 2, region: "*", group: "cars" }

fn fair_names(
  region: Str,
  length: Int,
  used: [Text],
  deals: [Deal] = [],
  earlier: [Advert] = [],
) -> Text {
  choices = fair_choices([tea, cab, van], region, length, used, deals, earlier)
  choices.map(choice => choice.map(advert => advert.name).join(" ")).join(", ")
}

test "the fair lineups are the fullest, and then the least heard" {
  expect fair_names("uk", 2, []) == "tea"
  expect fair_names("uk", 3, []) == "tea cab, tea van"
  expect fair_names("uk", 3, ["cab"]) == "tea van"
  expect fair_names("fr", 3, ["van"]) == "tea van"
  expect fair_names("uk", 4, ["tea", "tea"]) == "cab, van"
}

test "the fair lineups have the ordered adverts that come first" {
  deals = [Deal { clip: "van", per_show: 1, rank: 1 }, Deal { clip: "cab", per_show: 1, rank: 1 }]
  expect fair_names("uk", 2, [], deals) == "cab"
  expect fair_names("uk", 3, ["cab"], deals) == "tea van"
  expect fair_names("uk", 4, [], deals) == "tea cab van"
}

test "the fair lineups for added frames have no earlier advert, and may follow the last" {
  expect fair_names("uk", 1, [], earlier: [cab]) == ""
  expect fair_names("uk", 4, [], earlier: [cab]) == "tea van"
  expect fair_names("uk", 4, [], earlier: [cab, tea]) == "van"
}
