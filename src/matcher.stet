// Finds all the offers that a reader accepts at once. Asking `Reader.accepts` for each offer
// compares every name with every other, which is too slow for a whole brand.
import ./names { Name }
import ./offer { Offer, Terms }
import ./offer_set { OfferSet, max_offers, no_offers }
import ./reader { Reader }

// The three lists have an entry for each segment, at its slot.
pub type Matcher {
  every_offer: OfferSet = no_offers,
  with_any_of: OfferSet = no_offers,
  slots: Map<Text, Size> = Map(),
  all_of: List<OfferSet> = [],
  any_of: List<OfferSet> = [],
  none_of: List<OfferSet> = [],
  by_partner: Map<Text, OfferSet> = Map(),
  by_category: Map<Text, OfferSet> = Map(),
}

pub fn Matcher.new(offers: [Offer]) -> Matcher {
  require offers.size <= max_offers

  var matcher = Matcher {}
  for position, offer in offers { matcher.add(position, offer.terms) }
  matcher
}

fn Matcher.add(edit self, offer: Size, terms: Terms) {
  @every_offer.add(offer)
  @by_partner.get_or_insert(terms.partner, no_offers).add(offer)
  @by_category.get_or_insert(terms.category, no_offers).add(offer)
  if not terms.audience.any_of.is_empty() { @with_any_of.add(offer) }
  for slot in @slots_for(terms.audience.all_of) { @all_of[slot].add(offer) }
  for slot in @slots_for(terms.audience.any_of) { @any_of[slot].add(offer) }
  for slot in @slots_for(terms.audience.none_of) { @none_of[slot].add(offer) }
}

// Gives a slot to each segment that has none.
fn Matcher.slots_for(edit self, segments: [Name]) -> List<Size> {
  slots = segments.map(segment => @slots.get_or_insert(segment, @slots.size))
  @all_of.grow_to(@slots.size, no_offers)
  @any_of.grow_to(@slots.size, no_offers)
  @none_of.grow_to(@slots.size, no_offers)
  slots
}

pub fn Matcher.accepted_by(self, reader: Reader) -> OfferSet {
  if reader.opt_outs.everything { return no_offers }

  var accepted = @every_offer, still_needs_any = @with_any_of, still_needs = copy @all_of
  for segment in reader.segments {
    slot = @slots.get(segment) else continue
    still_needs[slot] = no_offers
    still_needs_any.remove_all(@any_of[slot])
    accepted.remove_all(@none_of[slot])
  }

  accepted.remove_all(still_needs_any)
  for offers in still_needs { accepted.remove_all(offers) }
  for partner in reader.opt_outs.partners {
    accepted.remove_all(@by_partner.get(partner) else no_offers)
  }

  for category in reader.opt_outs.categories {
    accepted.remove_all(@by_category.get(category) else no_offers)
  }

  accepted
}
