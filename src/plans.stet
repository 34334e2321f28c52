// Plans a listener's stretch from the stored clips. A whole audience is planned for at once, so the
// catalog and the last plan are kept for as long as the clips stay the same.
import ./catalog { Catalog, Offer }
import ./disk_clock { DiskClock }
import ./lineup { Lineup, Slot }
import ./offers { offers_for }
import ./planner
import ./state { database, State }
import ./units { Name, ShowId }

pub fn plan_stretch(listener: Name, show: ShowId, slot: Slot) -> Lineup {
  claim result.slot == slot

  started = Clock.monotonic()
  state = database.state()
  stored = catalog_of(state)
  lineup = plan_or_reuse(slot, offers_for(state, stored, listener, show), stored)
  DiskClock.leave_out_planning(lineup.clips.size, Clock.monotonic() - started)
  lineup
}

// Frees the room of any clips that have been removed or replaced, without waiting for a break.
pub fn release_old_clips() { PlanCache.drop_if_stale(database.state().clips_version) }

fn catalog_of(state: State) -> Frozen<Catalog> {
  PlanCache.drop_if_stale(state.clips_version)
  if PlanCache.catalog() is some(stored) { return stored }

  stored = Frozen.of(Catalog(state.all_clips()))
  PlanCache.put_catalog(stored)
  stored
}

// Listeners often have the same region and history, and the planner would give them the same
// lineup. `stored` has to have come from `catalog_of`, with no wait since.
fn plan_or_reuse(slot: Slot, take offers: List<Offer>, stored: Catalog) -> Lineup {
  claim result.slot == slot

  if PlanCache.last_plan() is some(last) and last.lineup.slot == slot and last.offers == offers {
    return last.lineup
  }

  lineup = planner.plan(slot, offers, stored)
  PlanCache.put_plan(Frozen.of(Plan { offers, lineup: copy lineup }))
  lineup
}

// ## The cache

pub shared port PlanCache = Cache { drop_if_stale, catalog, put_catalog, last_plan, put_plan }

// All that it holds was made from this version of the clips.
pub type Cache {
  clips_version: Size = 0,
  stored: Frozen<Catalog>? = none,
  plan: Frozen<Plan>? = none,
}

// The lineup that the planner made from some offers.
pub type Plan { offers: List<Offer>, lineup: Lineup }

pub fn new_cache() -> Cache { Cache {} }

pub fn Cache.drop_if_stale(edit self, clips_version: Size) {
  if clips_version != @clips_version { self = Cache { clips_version } }
}

pub fn Cache.catalog(self) -> Frozen<Catalog>? { @stored }

pub fn Cache.put_catalog(edit self, take stored: Frozen<Catalog>) { @stored = stored }

pub fn Cache.last_plan(self) -> Frozen<Plan>? { @plan }

pub fn Cache.put_plan(edit self, take plan: Frozen<Plan>) { @plan = plan }
