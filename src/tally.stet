// How often one listener has had one clip.
//
// A send and a save can't happen as one step, and a crash may come between them. So a play is held
// on disk before its first frame is sent, and is settled after its last. A hold uses up the limit
// but isn't a play, and so one that's never settled can neither let the listener hear too much nor
// count something that wasn't sent.
import server/store
import ./units { Limit, Name }

// Each hold has a random id, so that settling it twice does no harm.
pub type HoldId = distinct Int

// One play of a clip that's set aside for a listener.
pub data Booking { listener: Name, clip: Name, id: HoldId }

// A change to the tallies. A lineup's bookings are held together, and settled one by one.
pub type Job = hold(List<Booking>) | give_back(Booking) | count(Booking)

pub type Tally { pub readonly played: Size = 0, pub readonly holds: List<HoldId> = [] }

pub Tally is store.Row

pub fn Tally.new() -> Tally { Tally {} }

// The most times that the listener may have heard the whole clip.
pub fn Tally.used(self) -> Int { @played + @holds.size }

// Returns false if the limit is used up.
pub fn Tally.hold(edit self, id: HoldId, limit: Limit) -> Bool {
  claim result == (old @played + old @holds.size < limit)
  claim @holds == if result { old @holds + [id] } else { old @holds }
  claim @played == old @played

  if @used() >= limit { return false }
  @holds.push(id)
  true
}

// Turns a hold into a play, or else gives it back. Returns false if there's no such hold.
pub fn Tally.settle(edit self, id: HoldId, was_played: Bool) -> Bool {
  claim result == (old @holds).has(id)
  claim @played == old @played + if result and was_played { 1 } else { 0 }
  claim @holds.size == old @holds.size - if result { 1 } else { 0 }
  claim every other in old @holds { other == id or @holds.has(other) }
  claim every other: HoldId {
    @holds.count(each => each == other)
      == (old @holds).count(each => each == other) - if result and other == id { 1 } else { 0 }
  }

  index = @holds.find(id) else return false
  _ = @holds.remove(index)
  if was_played { @played += 1 }
  true
}
