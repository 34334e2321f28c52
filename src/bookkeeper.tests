import ./orders { Order }
import ./samples { clip, names, slot, slot_after }
import ./tally { Job }

type Stage = waiting | being_saved | on_disk | confirmed

test "a booking counts once, however far its save has got"
    with DiskClock = disk_clock.new(), Backlog = backlog.new(), ShowTallies = show_tallies.new() {
  var state = State()
  expect state.put_clip(clip("tea", 1, limit: 2)) and state.put_clip(clip("van", 1, limit: 1))
  expect state.put_order("tea", Order { total: 2, per_show: 9, rank: 1 })
  job = Job.hold([
    Booking { listener: "ann", clip: "tea", id: HoldId(1) },
    Booking { listener: "ann", clip: "van", id: HoldId(2) },
  ])

  stage = each(Stage.all)
  _ = Backlog.add(job)
  if stage is not :waiting { Backlog.mark_saving(Frozen.of(copy state)) }
  if stage is :on_disk | :confirmed { state.run_jobs([job]) }
  if stage is :confirmed { Backlog.mark_saved(1) }

  offers = offers_for(Frozen.of(copy state), Catalog(state.all_clips()), "ann", show: 1)
  expect offers == [Offer { id: 0, heard: 1, rank: 1 }]
}

// Each differs from the first in one thing that a plan depends on.
type Request = plain | longer | other_region | after_tea | tea_heard | van_ordered | tea_replaced

test "a plan is only reused if the planner would make it again"
    with CatalogCache = catalog.new_cache() {
  for request in [each(Request.all), each(Request.all)] {
    tea = clip("tea", if request is :tea_replaced { 1 } else { 2 }, regions: ["uk"], limit: 9)
    stored = Catalog([tea, clip("van", 2)])
    room = match request {
      :longer => slot(4)
      :other_region => Slot { ..slot(2), region: "fr" }
      :after_tea => slot_after([tea], 2)
      else => slot(2)
    }

    offers: List<Offer> = [
      Offer { id: 0, heard: if request is :tea_heard { 1 } else { 0 } },
      Offer { id: 1, heard: 0, rank: if request is :van_ordered { 1 } else { none } },
    ]

    planned = plan_or_reuse(room, offers, stored, if request is :tea_replaced { 2 } else { 1 })
    expect names(planned) == names(planner.plan(room, offers, stored))
  }
}
