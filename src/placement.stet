// Decides which offers go on a page, and counts their showings.
import time { Date }
import ./offer { Offer, Terms, is_same_but_for_count }
import ./pacing { haste, pressing_come_first }
import ./reader { Reader, times_on }

pub const places_per_page = 2

pub spec fn is_meant_for(reader: Reader, terms: Terms, today: Date) -> Bool {
  not reader.opt_outs.everything
    and not reader.opt_outs.partners.has(terms.partner)
    and not reader.opt_outs.categories.has(terms.category)
    and terms.audience.includes(reader.segments)
    and terms.starts <= today <= terms.ends
}

// Whether pacing calls for the offer, and the reader may be shown it once more.
pub spec fn is_due_for(reader: Reader, offer: Offer, today: Date) -> Bool {
  offer.delivered < pacing.target(offer, today)
    and is_meant_for(reader, offer.terms, today)
    and reader.days_shown(offer.id).size < offer.terms.max_per_reader
    and times_on(reader.days_shown(offer.id), today) < offer.terms.max_per_reader_per_day
}

// Whether `shown` is that offer, or competes with it.
spec fn takes_place_of(shown: Offer, offer: Offer) -> Bool {
  shown.id == offer.id or shown.terms.category == offer.terms.category
}

// Whether each place that the offer could have had is held by a showing that's at least as
// pressing. `uncounted` is 1 until the page's showings have been counted, and then 0.
spec fn yields_only_to_pressing(offer: Offer, page: [Offer], uncounted: Int, today: Date) -> Bool {
  own = haste(offer, offer.delivered + 1, today)
  page.size >= 1
    and haste(page[0], page[0].delivered + uncounted, today) >= own
    and (takes_place_of(page[0], offer)
      or (page.size == 2 and haste(page[1], page[1].delivered + uncounted, today) >= own))
}

// Loads the page at `index` of the reader's visit, and returns its offers with their new counts.
// `open` is all of the brand's open offers.
pub fn load_page(
  edit reader: Reader,
  open: [Offer],
  index: Size,
  last_post: Str,
  now: Moment,
) -> List<Offer> {
  require index <= reader.pages.size
  spec today = time.date(now)
  spec is_reload = index < (old reader).pages.size

  // Opt-outs, audiences and dates hold on every page, new or reloaded.
  claim every offer in result { is_meant_for(old reader, offer.terms, today) }

  // Competing offers never share a page.
  claim result.size <= 2
  claim if result.size == 2 {
    result[0].id != result[1].id and result[0].terms.category != result[1].terms.category
  }

  // A reload counts nothing, and shows nothing that the page didn't already have.
  claim if is_reload {
    identical(reader.showings, (old reader).showings)
      and identical(reader.usage, (old reader).usage)
      and every offer in result {
        open.has(offer) and (old reader).pages[index].offers.has(offer.id)
      }
  }

  // A new page counts each of its offers once, and leaves the reader within that offer's limits.
  claim if not is_reload {
    every offer in result {
      reader.days_shown(offer.id) == (old reader).days_shown(offer.id) + [today]
        and reader.days_shown(offer.id).size <= offer.terms.max_per_reader
        and times_on(reader.days_shown(offer.id), today) <= offer.terms.max_per_reader_per_day
        and offer.delivered <= offer.terms.showings
        and any was in open {
          was.id == offer.id and was.terms == offer.terms and offer.delivered == was.delivered + 1
        }
    }
  }

  // Nothing else about an offer changes.
  claim every offer in result {
    any was in open { is_same_but_for_count(was, offer) }
  }

  // An offer that isn't on the page gains no showing, and loses none.
  claim every id: Text {
    result.any(offer => offer.id == id) or reader.days_shown(id) == (old reader).days_shown(id)
  }

  // Neither place on a new page is left empty while an offer is due that the reader may be shown,
  // and that competes with none on the page.
  claim if not is_reload and result.size < 2 {
    every offer in open {
      if is_due_for(old reader, offer, today) {
        any shown in result { takes_place_of(shown, offer) }
      }
    }
  }

  // A pressing offer never loses its place to one that isn't, nor an urgent one to one that isn't
  // urgent.
  claim if not is_reload {
    every offer in open {
      if is_due_for(old reader, offer, today) { yields_only_to_pressing(offer, result, 0, today) }
    }
  }

  // A reload doesn't leave out one of the page's offers that's still meant for the reader.
  claim if is_reload and result.size < 2 {
    every id in (old reader).pages[index].offers {
      if open.first_where(each => each.id == id) is some(offer)
          and is_meant_for(old reader, offer.terms, today) {
        any shown in result { takes_place_of(shown, offer) }
      }
    }
  }

  // The visit then has the page and its offers for good, so loading it again is a reload.
  claim index < reader.pages.size
  claim if not is_reload {
    reader.pages[index].offers == result.map(offer => copy offer.id)
  }

  claim reader.pages.size == max((old reader).pages.size, index + 1)
  claim every earlier in 0..(old reader).pages.size {
    reader.pages[earlier].offers == (old reader).pages[earlier].offers
  }

  // Every load is a look at the feed, which keeps the visit going.
  claim reader.last_seen == now and reader.visit_id == (old reader).visit_id
  claim reader.opt_outs == (old reader).opt_outs and reader.segments == (old reader).segments

  day = time.date(now)
  if index < reader.pages.size {
    shown = pick(still_showable(reader, open, reader.pages[index].offers, day))
    reader.reload_page(index, last_post, now)
    return shown
  }

  candidates = pacing.wanting(open, day).filter(offer => reader.may_be_shown(offer, day))
  chosen = pick(pacing.ranked(candidates, day))
  prove every offer in open {
    if is_due_for(old reader, offer, today) {
      candidates.has(offer) and yields_only_to_pressing(offer, chosen, 1, today)
    }
  }

  reader.add_page(chosen.map(offer => copy offer.id), last_post, now)
  prove index < reader.pages.size
  match chosen {
    [first, second] => [show(edit reader, first, day), show(edit reader, second, day)]
    [only] => [show(edit reader, only, day)]
    else => []
  }
}

// Counts one showing, for both the reader and the offer.
fn show(edit reader: Reader, offer: Offer, today: Date) -> Offer {
  reader.count_showing(offer, today)
  Offer { ..offer, delivered: offer.delivered + 1 }
}

// An offer drops off a page that it was on if it has since stopped, or the reader has opted out of
// it or left its audience. Nothing takes its place.
fn still_showable(reader: Reader, open: [Offer], ids: [Text], today: Date) -> List<Offer> {
  claim every offer in result {
    open.has(offer)
      and ids.has(offer.id)
      and offer.terms.runs_on(today)
      and reader.accepts(offer.terms)
  }

  claim every id in ids {
    if open.first_where(each => each.id == id) is some(offer)
        and offer.terms.runs_on(today)
        and reader.accepts(offer.terms) {
      result.has(offer)
    }
  }

  var kept = List<Offer>()
  for id in ids {
    offer = open.first_where(each => each.id == id) else continue
    if offer.terms.runs_on(today) and reader.accepts(offer.terms) { kept.push(offer) }
  }

  kept
}

// The first candidate, and the next that doesn't compete with it.
fn pick(candidates: [Offer]) -> List<Offer> {
  claim result.size <= 2 and result.is_empty() == candidates.is_empty()
  claim every offer in result { candidates.has(offer) }
  claim if result.size == 1 {
    every offer in candidates { takes_place_of(result[0], offer) }
  }

  claim if result.size == 2 {
    result[0].id != result[1].id and result[0].terms.category != result[1].terms.category
  }

  claim every today: Date {
    if pressing_come_first(candidates, today) {
      every offer in candidates { yields_only_to_pressing(offer, result, 1, today) }
    }
  }

  first = candidates.first() else return []
  second = candidates.first_where(other => {
    other.id != first.id and other.terms.category != first.terms.category
  })

  if second is some(found) { [first, found] } else { [first] }
}
