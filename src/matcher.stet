// Finds all the offers that a reader accepts at once, as a bit for each. Asking `Reader.accepts`
// for each offer compares every name with every other, which is too slow for a whole brand.
import ./names { Name }
import ./offer { Offer, Terms }
import ./reader { Reader }
import ./sampling { max_offers }

// Each u64 is a set of offers. The three lists have an entry for each segment, at its slot.
pub type Matcher {
  every_offer: u64 = 0,
  with_any_of: u64 = 0,
  slots: Map<Text, Size> = Map(),
  all_of: List<u64> = [],
  any_of: List<u64> = [],
  none_of: List<u64> = [],
  by_partner: Map<Text, u64> = Map(),
  by_category: Map<Text, u64> = Map(),
}

pub fn Matcher.new(offers: [Offer]) -> Matcher {
  require offers.size <= max_offers

  var matcher = Matcher {}
  for position, offer in offers { matcher.add(u64(1) << position, offer.terms) }
  matcher
}

fn Matcher.add(edit self, bit: u64, terms: Terms) {
  @every_offer |= bit
  @by_partner.get_or_insert(terms.partner, 0) |= bit
  @by_category.get_or_insert(terms.category, 0) |= bit
  if not terms.audience.any_of.is_empty() { @with_any_of |= bit }
  for slot in @slots_for(terms.audience.all_of) { @all_of[slot] |= bit }
  for slot in @slots_for(terms.audience.any_of) { @any_of[slot] |= bit }
  for slot in @slots_for(terms.audience.none_of) { @none_of[slot] |= bit }
}

// Gives a slot to each segment that has none.
fn Matcher.slots_for(edit self, segments: [Name]) -> List<Size> {
  slots = segments.map(segment => @slots.get_or_insert(segment, @slots.size))
  @all_of.grow_to(@slots.size, 0)
  @any_of.grow_to(@slots.size, 0)
  @none_of.grow_to(@slots.size, 0)
  slots
}

pub fn Matcher.accepted_by(self, reader: Reader) -> u64 {
  if reader.opt_outs.everything { return 0 }

  var barred: u64 = 0, still_needs_any = @with_any_of, still_needs = copy @all_of
  for segment in reader.segments {
    slot = @slots.get(segment) else continue
    still_needs[slot] = 0
    still_needs_any &= ~@any_of[slot]
    barred |= @none_of[slot]
  }

  for offers in still_needs { barred |= offers }
  for partner in reader.opt_outs.partners { barred |= @by_partner.get(partner) else 0 }
  for category in reader.opt_outs.categories { barred |= @by_category.get(category) else 0 }
  @every_offer & ~barred & ~still_needs_any
}
