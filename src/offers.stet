// Works out which clips a listener may still be given, under their limits and their orders.
import ./backlog { Backlog }
import ./catalog { Catalog, Offer }
import ./show_tallies { ShowTallies }
import ./state { State }
import ./units { Name, ShowId }

// With orders, the holds in the backlog count as made. Otherwise the whole audience would be
// planned for an order's last play, or a plan that's going to be refused might keep it from
// everyone else.
pub fn offers_for(
  state: Frozen<State>,
  stored: Catalog,
  listener: Name,
  show: ShowId,
) -> List<Offer> {
  if not state.has_orders() { return stored.offers(state.used_by(listener)) }

  saved = Backlog.state_before_save() else state
  var used = saved.used_by(listener)
  for clip, waiting in Backlog.holds_for(listener) { used.get_or_insert(clip, 0) += waiting }

  var offers = List<Offer>()
  for offer in stored.offers(used) {
    name = stored.clips[offer.id].label.name
    order = state.order(name)
    if order is some(sold) {
      if saved.total(name).used() + Backlog.count_holds(name) >= sold.total { continue }
      if ShowTallies.used(show, listener, name) >= sold.per_show { continue }
    }

    offers.push(Offer { ..offer, rank: order?.rank })
  }

  offers
}
