import ./disk_clock { DiskClock }
import ./orders { Order }
import ./samples { clip }
import ./tally { Booking, HoldId, Job }

type Stage = waiting | being_saved | on_disk | confirmed

test "a booking counts once, however far its save has got"
    with DiskClock = disk_clock.new(), Backlog = backlog.new(), ShowTallies = show_tallies.new() {
  var state = State()
  expect state.put_clip(clip("tea", 1, limit: 2)) and state.put_clip(clip("van", 1, limit: 1))
  expect state.put_order("tea", Order { total: 2, per_show: 9, rank: 1 })
  job = Job.hold([
    Booking { listener: "ann", clip: "tea", id: HoldId(1) },
    Booking { listener: "ann", clip: "van", id: HoldId(2) },
  ])

  stage = each(Stage.all)
  _ = Backlog.add(job)
  if stage is not :waiting { Backlog.mark_saving(Frozen.of(copy state)) }
  if stage is :on_disk | :confirmed { state.run_jobs([job]) }
  if stage is :confirmed { Backlog.mark_saved(1) }

  offers = offers_for(Frozen.of(copy state), Catalog(state.all_clips()), "ann", show: 1)
  expect offers == [Offer { id: 0, heard: 1, rank: 1 }]
}
