// A second look at the showings in each change, for `State.rules`. It's written apart from
// placement.stet on purpose, so that it holds for any route, and one slip can't get past both.
import time { Date }
import ./offer { Offer }
import ./reader { Reader }

// Returns the ids of the offers that a change counted for this reader, or none if it shouldn't
// have. `open_offer` finds an offer as it was before the change.
pub fn counted_offers(
  was: Reader,
  reader: Reader,
  today: Date,
  open_offer: fn(Str) -> Offer?,
) -> List<Text>? {
  for id, _ in was.showings {
    if not reader.showings.has(id) and open_offer(id) is not none { return none }
  }

  // Showings are counted only as a page is added, and for just the offers on it.
  on_new_page = if reader.pages.size > was.pages.size {
    copy reader.pages[was.pages.size].offers
  } else {
    List<Text>()
  }

  var counted = List<Text>(), categories = Set<Text>()
  for id, days in reader.showings {
    if days == was.days_shown(id) { continue }
    offer = try open_offer(id)
    is_one_more = days == was.days_shown(id) + [today] and on_new_page.has(id)
    if not is_one_more or not is_allowed(reader, offer, days, today) { return none }
    if categories.has(offer.terms.category) { return none }
    categories.add(offer.terms.category)
    counted.push(id)
  }

  if counted.size == on_new_page.size { counted } else { none }
}

fn is_allowed(reader: Reader, offer: Offer, days: [Date], today: Date) -> Bool {
  terms = offer.terms
  has_opted_out = reader.opt_outs.everything
    or reader.opt_outs.partners.has(terms.partner)
    or reader.opt_outs.categories.has(terms.category)

  not has_opted_out
    and terms.audience.includes(reader.segments)
    and terms.starts <= today <= terms.ends
    and days.size <= terms.max_per_reader
    and days.count(day => day == today) <= terms.max_per_reader_per_day
}
