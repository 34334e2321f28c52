// Judges what a listener is sent, by the rules in NOTES.md. It shares no code with the broker.
//
// Several lineups may be equally good, and a break may be cut before it shows which one was chosen.
// So the judge lists all that are fair, and strikes out those that don't fit what it then sees.

// `mark` begins each of its frames, and tells it from an advert that it replaced.
pub data Advert { name: Text, length: Int, limit: Int, region: Text, group: Text, mark: Char = 'a' }

// The advert's frame at this place, counting from 1.
pub fn Advert.frame(self, place: Int) -> Text { "{@mark}{place}\n" }

fn Advert.plays_in(self, region: Str) -> Bool { @region == "*" or @region == region }

fn Advert.may_follow(self, last: Advert?) -> Bool { @group == "-" or last?.group != @group }

// ## Fair lineups

// The adverts of one lineup, in any order.
type Choice = List<Advert>

fn has_an_order(left: [Advert], last: Advert?) -> Bool {
  for index, next in left {
    if next.may_follow(last) and has_an_order(left[..index] + left[index + 1..], next) {
      return true
    }
  }

  left.is_empty()
}

// Less is better: first the padding, and then how often the most-heard advert has been heard.
fn demerits(choice: Choice, length: Int, used: [Text]) -> (Int, Int) {
  most_heard = choice.map(advert => used.count(name => name == advert.name)).max() else 0
  (length - choice.sum(advert => advert.length), most_heard)
}

// `used` has an advert's name once for each time that it's been played or is held.
fn fair_choices(catalog: [Advert], region: Str, length: Int, used: [Text]) -> List<Choice> {
  var choices: List<Choice> = [[]]
  for advert in catalog {
    if advert.plays_in(region) and used.count(name => name == advert.name) < advert.limit {
      choices += choices.map(choice => choice + [advert])
    }
  }

  choices.retain(choice => demerits(choice, length, used).0 >= 0 and has_an_order(choice, none))
  best = choices.map(choice => demerits(choice, length, used)).min()
  choices.filter(choice => demerits(choice, length, used) == best)
}

// ## One listener

// One of the studio's frames. `break_left` counts this frame, and is 0 outside a break.
pub data Beat { number: Int, is_entry: Bool, break_left: Int }

pub type Judge {
  pub readonly name: Text,
  pub readonly region: Text,
  has_entered: Bool = false,
  previous: (Advert, Int)? = none,  // The last frame, if it was a clip's, and its place from 1.
  played: List<Text> = [],
  guesses: List<Choice> = [[]],  // What may be on hold. One of these has to be right.
}

pub fn Judge.new(name: Str, region: Str) -> Judge { Judge { name, region } }

// The show has ended, or the connection has.
pub fn Judge.leave(edit self) {
  @has_entered = false
  @previous = none
  @guesses = [[]]
}

pub fn Judge.start_break(edit self, catalog: [Advert], length: Int) {
  if @has_entered { @guesses = fair_choices(catalog, @region, length, @played) }
}

pub fn Judge.check_frame(edit self, received: Str, beat: Beat) {
  previous = @previous.take()
  if beat.break_left == 0 and beat.is_entry { @has_entered = true }
  if not @has_entered {
    expect received == ""
  } else if beat.break_left == 0 {
    kind = if beat.is_entry { "ENTRY" } else { "FRAME" }
    expect received == "{kind} {beat.number} 3\ns{beat.number % 10}\n"
    @guesses = [[]]
  } else if previous is some((advert, place)) and place < advert.length {
    @check_clip_frame(received, beat, advert, place + 1)
  } else if received.words().list() is ["CLIP", _, _, name, ..] {
    @guesses.retain(guess => guess.any(advert => advert.name == name))
    advert = @guesses.first()?.first_where(advert => advert.name == name)
      else panic("no fair lineup goes on with {received}")
    expect advert.length <= beat.break_left
    expect advert.plays_in(@region) and advert.may_follow(previous?.0)
    @check_clip_frame(received, beat, copy advert, 1)
  } else {
    expect received == "PAD {beat.number} 3\n..\n"

    // Padding only comes after all the clips of a fair lineup.
    @guesses.retain(guess => guess.is_empty())
    expect not @guesses.is_empty()
  }
}

fn Judge.check_clip_frame(edit self, received: Str, beat: Beat, advert: Advert, place: Int) {
  expect received
    == "CLIP {beat.number} 3 {advert.name} {place}/{advert.length}\n{advert.frame(place)}"
  @previous = (advert, place)
  if place < advert.length { return }

  @played.push(advert.name)
  expect @times_played(advert.name) <= advert.limit
  for edit guess in @guesses { guess.retain(held => held.name != advert.name) }
}

pub fn Judge.times_played(self, clip: Str) -> Int { @played.count(name => name == clip) }

// Checks the broker's reply to `PLAYS clip listener`.
pub fn Judge.check_books(edit self, clip: Str, reply: Str) {
  played = @times_played(clip)
  replies = @guesses.map(guess => "OK {played} {guess.count(held => held.name == clip)}")
  expect replies.has(reply)
  @guesses.retain(guess => reply == "OK {played} {guess.count(held => held.name == clip)}")
}

// ## The judge itself

const tea = Advert { name: "tea", length: 2, limit: 2, region: "*", group: "-" }
const cab = Advert { name: "cab", length: 1, limit: 2, region: "uk", group: "cars" }
const van = Advert { name: "van", length: 1, limit: 2, region: "*", group: "cars" }

fn fair_names(region: Str, length: Int, used: [Text]) -> Text {
  choices = fair_choices([tea, cab, van], region, length, used)
  choices.map(choice => choice.map(advert => advert.name).join(" ")).join(", ")
}

test "the fair lineups are the fullest, and then the least heard" {
  expect fair_names("uk", 2, []) == "tea"
  expect fair_names("uk", 3, []) == "tea cab, tea van"
  expect fair_names("uk", 3, ["cab"]) == "tea van"
  expect fair_names("fr", 3, ["van"]) == "tea van"
  expect fair_names("uk", 4, ["tea", "tea"]) == "cab, van"
}
