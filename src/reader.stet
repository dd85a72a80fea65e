// What the service knows about one reader.
import json { Json }
import time { Date }
import server/store
import ./names { Names }
import ./offer { Offer, Terms }
import ./usage { Usage }

// The offers that a reader has declined. No field has a default, so a request that leaves one out
// is refused, and doesn't clear it.
pub data OptOuts is Json { everything: Bool, partners: Names, categories: Names }

// A page that has been loaded. The next one goes on from its last post.
pub data Page { offers: List<Text>, last_post: Text }

// Coming back within this time continues a visit.
const visit_gap = 30m

pub type Reader {
  pub segments: Names = [],
  pub opt_outs: OptOuts = OptOuts { everything: false, partners: [], categories: [] },
  pub usage: Usage = Usage.new(),

  // The day of each showing, by the offer's id.
  pub readonly showings: Map<Text, List<Date>> = Map(),

  // Only the latest visit is kept, so the pages of an earlier one can't be loaded again.
  pub readonly visit_id: Text? = none,
  pub readonly pages: List<Page> = [],
  pub readonly last_seen: Moment = Moment.epoch(),
}

pub Reader is store.Row, Equal

pub fn Reader.new() -> Reader { Reader {} }

// Returns the id of the visit that's under way, or else begins one with `new_id`.
pub fn Reader.start_visit(edit self, new_id: Str, now: Moment) -> Text {
  // A visit goes on with all of its pages, unless the last look was over half an hour ago.
  claim if old @visit_id is some(id) and now <= old @last_seen + 30m {
    result == id and identical(self, Reader { ..old self, last_seen: now })
  } else {
    result == new_id
      and identical(self, Reader { ..old self, visit_id: result, pages: [], last_seen: now })
  }

  is_recent = now - @last_seen <= visit_gap
  @last_seen = now
  if @visit_id is some(id) and is_recent { return id }

  @visit_id = new_id
  @pages.clear()
  new_id
}

pub fn Reader.add_page(edit self, take offers: List<Text>, last_post: Str, now: Moment) {
  @last_seen = now
  @pages.push(Page { offers, last_post })
  @usage.record(now, 1)
  @usage.forget_old(now)
}

// A page with no posts counts nothing, but the reader has still looked at the feed.
pub fn Reader.see_empty_page(edit self, now: Moment) { @last_seen = now }

// A page's ordinary posts are fresh at each load, but its offers stay as they were.
pub fn Reader.reload_page(edit self, index: Size, last_post: Str, now: Moment) {
  require index < @pages.size

  @last_seen = now
  @pages[index].last_post = last_post
}

// Whether the reader is in the audience, and hasn't opted out.
pub fn Reader.accepts(self, terms: Terms) -> Bool {
  not @opt_outs.everything
    and not @opt_outs.partners.has(terms.partner)
    and not @opt_outs.categories.has(terms.category)
    and terms.audience.includes(@segments)
}

pub fn Reader.days_shown(self, offer_id: Str) -> [Date] { @showings.get(offer_id) else return [] }

pub fn times_on(days: [Date], day: Date) -> Size {
  claim result <= days.size and (result > 0) == days.has(day)

  days.count(each => each == day)
}

// How many more times the offer's limits let the reader see it, in all and on one day. A reader may
// be over a limit that has been lowered, and then has none left.
pub fn Reader.showings_left(self, offer: Offer) -> Size {
  max(offer.terms.max_per_reader - @days_shown(offer.id).size, 0)
}

pub fn Reader.showings_left_on(self, offer: Offer, day: Date) -> Size {
  max(offer.terms.max_per_reader_per_day - times_on(@days_shown(offer.id), day), 0)
}

pub fn Reader.may_be_shown(self, offer: Offer, today: Date) -> Bool {
  offer.terms.runs_on(today)
    and @accepts(offer.terms)
    and @showings_left(offer) > 0
    and @showings_left_on(offer, today) > 0
}

pub fn Reader.count_showing(edit self, offer: Offer, today: Date) {
  claim identical(self, Reader { ..old self, showings: @showings })
  claim @days_shown(offer.id) == (old self).days_shown(offer.id) + [today]
  claim times_on(@days_shown(offer.id), today)
    == times_on((old self).days_shown(offer.id), today) + 1
  claim every other: Text {
    other == offer.id or @days_shown(other) == (old self).days_shown(other)
  }

  @showings.get_or_insert(offer.id, []).push(today)
}

// An offer that has closed for good is never shown again, so its showings needn't be kept.
pub fn Reader.forget_closed(edit self, is_closed: fn(Str) -> Bool) {
  claim every id: Text {
    @days_shown(id) == (old self).days_shown(id) or ((old @showings).has(id) and is_closed(id))
  }

  @showings.retain((id, _) => not is_closed(id))
}
