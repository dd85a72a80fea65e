// A second look at the showings and visits in each change, for `State.rules`. It's written apart
// from placement.stet on purpose, so that it holds for any route, and one slip can't get past both.
import time { Date }
import ./offer { Offer }
import ./reader { Reader }

// Returns the ids of the offers that a change counted for this reader, or none if it shouldn't
// have. `stored_offer` finds an offer as it was before the change.
pub fn counted_offers(
  was: Reader,
  reader: Reader,
  today: Date,
  stored_offer: fn(Str) -> Offer?,
) -> List<Text>? {
  for id, _ in was.showings {
    if not reader.showings.has(id) and stored_offer(id)?.stage is some(:open | :reinstatable(_)) {
      return none
    }
  }

  // Showings are counted only as a page is added, and for just the offers on it.
  on_new_page = if reader.pages.size > was.pages.size {
    copy reader.pages[was.pages.size].offers
  } else {
    List<Text>()
  }

  var counted = List<Text>(), categories = Set<Text>()
  for id, days in reader.showings {
    if days == was.days_shown(id) { continue }
    offer = try stored_offer(id)
    is_one_more = days == was.days_shown(id) + [today] and on_new_page.has(id)
    if not is_one_more or not is_allowed(reader, offer, days, today) { return none }
    if categories.has(offer.terms.category) { return none }
    categories.add(offer.terms.category)
    counted.push(id)
  }

  if counted.size == on_new_page.size { counted } else { none }
}

fn is_allowed(reader: Reader, offer: Offer, days: [Date], today: Date) -> Bool {
  terms = offer.terms
  has_opted_out = reader.opt_outs.everything
    or reader.opt_outs.partners.has(terms.partner)
    or reader.opt_outs.categories.has(terms.category)

  offer.stage is :open
    and not has_opted_out
    and terms.audience.includes(reader.segments)
    and terms.starts <= today <= terms.ends
    and days.size <= terms.max_per_reader
    and days.count(day => day == today) <= terms.max_per_reader_per_day
}

// A reload is known by the visit's pages. So they keep their offers, are added one at a time, and
// are dropped only for a new visit, when the reader has been away for over half an hour.
pub fn keeps_visit(was: Reader, reader: Reader, now: Moment) -> Bool {
  is_new = reader.visit_id != was.visit_id
  is_look = is_new or reader.last_seen != was.last_seen or reader.pages != was.pages
  if not is_look { return true }
  if reader.last_seen != now { return false }
  if is_new {
    return reader.pages.is_empty() and (was.visit_id is none or now > was.last_seen + 30m)
  }

  if not (was.pages.size <= reader.pages.size <= was.pages.size + 1) { return false }
  for index, page in was.pages {
    if reader.pages[index].offers != page.offers { return false }
  }

  true
}
