import ./samples { clip, names, slot, slot_after }

// Each differs from the first in one thing that a plan depends on.
type Request = plain | longer | other_region | after_tea | tea_heard | van_ordered | tea_replaced

test "a plan is only reused if the planner would make it again" with PlanCache = new_cache() {
  var state = State(), stored_length = 0
  expect state.put_clip(clip("van", 2))
  for request in [each(Request.all), each(Request.all)] {
    tea = clip("tea", if request is :tea_replaced { 1 } else { 2 }, regions: ["uk"], limit: 9)
    if tea.label.frames != stored_length { expect state.put_clip(tea) }
    stored_length = tea.label.frames
    room = match request {
      :longer => slot(4)
      :other_region => Slot { ..slot(2), region: "fr" }
      :after_tea => slot_after([tea], 2)
      else => slot(2)
    }

    offers: List<Offer> = [
      Offer { id: 0, heard: if request is :tea_heard { 1 } else { 0 } },
      Offer { id: 1, heard: 0, rank: if request is :van_ordered { 1 } else { none } },
    ]

    planned = plan_or_reuse(room, offers, catalog_of(state))
    expect names(planned) == names(planner.plan(room, offers, Catalog(state.all_clips())))
  }
}
