// Clips for tests. Their frames are one byte each, and count up from 0.
import ./catalog { Catalog, Offer }
import ./clips { Clip, Label, Recording }
import ./earlier { Earlier }
import ./lineup { Lineup, Slot }
import ./orders { Rank }
import ./planner
import ./units { Length, Limit, Name, Names }

pub fn clip(
  name: Name,
  frames: Length,
  groups: Names = [],
  regions: Names = [],
  limit: Limit = 1,
) -> Clip {
  label = Label { name, frames, frame_size: 1, limit, regions, groups }
  Frozen.of(Recording { label, audio: List.filled_by(frames, i => u8.wrap(i)) })
}

pub fn slot(length: Length) -> Slot { Slot { length, frame_size: 1, region: "uk" } }

// Frames that were added to a break, in which these clips have played.
pub fn slot_after(played: [Clip], length: Length) -> Slot {
  var earlier = Earlier {}
  for each in played { earlier.add(each.label) }
  Slot { ..slot(length), earlier }
}

// An offer, with the clip that it's for.
pub data Choice { clip: Clip, heard: Int, rank: Rank? = none }

pub fn unheard(spot: Clip, rank: Rank? = none) -> Choice { Choice { clip: spot, heard: 0, rank } }

// The catalog also has the `others`, which aren't offered.
pub fn plan_offers(room: Slot, choices: [Choice], others: [Clip] = []) -> Lineup {
  offers = List.filled_by(choices.size, i => Offer {
    id: others.size + i,
    heard: choices[i].heard,
    rank: choices[i].rank,
  })

  planner.plan(room, offers, Catalog(others + choices.map(choice => choice.clip)))
}

pub fn plan_unheard(room: Slot, offered: [Clip]) -> Lineup {
  plan_offers(room, offered.map(each => unheard(each)))
}

pub fn names(lineup: Lineup) -> Text { lineup.clips.map(each => "{each.label.name}").join(" ") }
