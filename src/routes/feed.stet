// The routes by which a brand's app fetches a reader's feed.
import error
import json { Json }
import time { Date }
import server/http { Request, Response, SignedIn, WithSlashes }
import server/rules
import server/verbs { Verbs }
import ../access { Viewer }
import ../offer { Offer, is_same_but_for_count }
import ../placement { is_due_for, is_meant_for }
import ../reader { Reader, times_on }
import ../state { Post, State, database }

pub fn add_routes(edit router: http.Router<Text>) {
  router.write("POST /readers/:reader_id*/visits", start_visit)
  router.write("PUT /readers/:reader_id*/visits/:visit_id/pages/:number", load_page)
}

const posts_per_page = 10

// How many ordinary posts come before each of a page's offers, if it has that many.
const posts_before_place: [Size; placement.places_per_page] = [2, 7]

// A visit's pages are stored in the reader's row, so there has to be a last one.
const max_pages = 500
type PageNumber = Int where 1 <= it <= max_pages

data VisitJson is Json { id: Text }

fn start_visit(caller: SignedIn<Text>, request: Request, reader_id: WithSlashes) -> Response {
  // A repeat gets the visit that's under way, and a key for each would use up the app's quota.
  database.write(request, rules.caller(caller).ignore_idempotency_key(), (state, tx) => {
    viewer = access.writer_for(state, tx, :app)
    var reader = viewer.reader(state, reader_id.text)
    id = reader.start_visit(tx.new_id(), tx.now)
    reader.forget_closed(offer_id => viewer.is_closed_for_good(state, offer_id))
    state.readers.put(viewer.key(reader_id.text), viewer.own(reader))
    http.json_of(200, VisitJson { id })
  })
}

data PostItem { id: Text, title: Text, body: Text, posted_at: Moment }
data OfferItem { id: Text, partner: Text, category: Text, title: Text, body: Text }
type Item = post(PostItem) | offer(OfferItem)
Item is Json { tag = :member("type") }
data PageJson is Json { items: List<Item>, has_more: Bool }

// Returns the newest posts that are older than `last_post`, and whether there are more.
fn posts_after(state: State, viewer: Viewer, last_post: Text?) -> (List<PostItem>, Bool) {
  start = last_post.map(id => viewer.key(id))
  rows = state.posts.all().under(viewer.brand()).before(start).reversed().limit(posts_per_page + 1)
  var posts = rows.to_list().map((((_, id), row)) => {
    post = viewer.open(row)
    PostItem { id, title: post.title, body: post.body, posted_at: post.posted_at }
  })

  has_more = posts.size > posts_per_page
  posts.truncate(posts_per_page)
  (posts, has_more)
}

fn offer_item(state: State, viewer: Viewer, offer: Offer) -> OfferItem {
  Post { title, body, .. } = viewer.promoted_post(state, offer.id)
  OfferItem {
    id: offer.id,
    partner: offer.terms.partner,
    category: offer.terms.category,
    title,
    body,
  }
}

spec fn offers_among(items: [Item]) -> [OfferItem] {
  items.filter_map(item => if item is :offer(offer) { some(offer) } else { none })
}

fn interleave(posts: [PostItem], offers: [OfferItem]) -> List<Item> {
  claim offers_among(result) == offers

  var items = List<Item>(), posts_done = 0
  for place, offer in offers {
    until = min(posts_before_place[place], posts.size)
    add_posts(edit items, posts[posts_done..until])
    items.push(:offer(offer))
    posts_done = until
  }

  add_posts(edit items, posts[posts_done..])
  items
}

fn add_posts(edit items: List<Item>, posts: [PostItem]) {
  claim offers_among(items) == offers_among(old items)

  for post in posts { items.push(:post(post)) }
}

fn load_page(
  caller: SignedIn<Text>,
  request: Request,
  reader_id: WithSlashes,
  visit_id: Str,
  number: PageNumber,
) -> Response {
  // The path already makes this safe to repeat, and a stored response could undo an opt-out.
  database.write(request, rules.caller(caller).ignore_idempotency_key(), (state, tx) => {
    viewer = access.writer_for(state, tx, :app)
    http.json_of(200, serve_page(edit state, viewer, reader_id.text, visit_id, number, tx.now))
  })
}

spec fn belongs_on(reader: Reader, index: Int, offer: Offer, today: Date) -> Bool {
  page = reader.pages.get(index) else return is_due_for(reader, offer, today)
  page.offers.has(offer.id) and is_meant_for(reader, offer.terms, today)
}

spec fn only_counts_differ(viewer: Viewer, before: State, after: State) -> Bool {
  every brand: Text {
    every id: Text {
      identical(after.offers.row((brand, id)), before.offers.row((brand, id)))
        or (brand == viewer.brand()
          and viewer.stored_offer(before, id) is some(was)
          and viewer.stored_offer(after, id) is some(offer)
          and offer.id == id
          and is_same_but_for_count(was, offer))
    }
  }
}

// Returns the page that's sent, and saves what it counted.
fn serve_page(
  edit state: State,
  viewer: Viewer,
  reader_id: Str,
  visit_id: Str,
  number: PageNumber,
  now: Moment,
) -> PageJson {
  spec today = time.date(now)
  spec was = viewer.stored_reader(old state, reader_id)
  spec is_reload = number <= was.pages.size

  // It refuses only a visit that isn't the reader's latest, and a page that's out of turn.
  claim fails == (was.visit_id != visit_id or number > was.pages.size + 1)

  // Each offer that's sent is one of the brand's open ones, and is meant for the reader.
  claim if succeeds {
    every item in offers_among(result.items) {
      viewer.stored_offer(old state, item.id) is some(offer)
        and offer.stage is :open
        and is_meant_for(was, offer.terms, today)
        and item.partner == offer.terms.partner
        and item.category == offer.terms.category
    }
  }

  // Competing offers are never sent together.
  claim if succeeds {
    sent = offers_among(result.items)
    sent.size <= 2 and (sent.size < 2 or sent[0].category != sent[1].category)
  }

  // A reload sends only offers that the page had when it was counted.
  claim if succeeds and is_reload {
    every item in offers_among(result.items) { was.pages[number - 1].offers.has(item.id) }
  }

  // A new page's offers are each saved with one more showing, within the reader's limits.
  claim if succeeds and not is_reload {
    saved = viewer.stored_reader(state, reader_id)
    every item in offers_among(result.items) {
      viewer.stored_offer(state, item.id) is some(offer)
        and viewer.stored_offer(old state, item.id) is some(earlier)
        and offer.delivered == earlier.delivered + 1
        and saved.days_shown(item.id) == was.days_shown(item.id) + [today]
        and saved.days_shown(item.id).size <= earlier.terms.max_per_reader
        and times_on(saved.days_shown(item.id), today) <= earlier.terms.max_per_reader_per_day
    }
  }

  // Nothing else is counted, so a reload counts nothing.
  claim if succeeds {
    saved = viewer.stored_reader(state, reader_id)
    every id: Text {
      if is_reload or not offers_among(result.items).any(item => item.id == id) {
        viewer.stored_offer(state, id) == viewer.stored_offer(old state, id)
          and saved.days_shown(id) == was.days_shown(id)
      }
    }
  }

  // No place is left empty while an offer belongs on the page, and competes with none that's there.
  claim if succeeds and not result.items.is_empty() {
    sent = offers_among(result.items)
    every id: Text {
      if viewer.stored_offer(old state, id) is some(offer)
          and offer.stage is :open
          and belongs_on(was, number - 1, offer, today) {
        sent.size == 2 or sent.any(item => item.id == id or item.category == offer.terms.category)
      }
    }
  }

  // The visit goes on, and keeps its pages' offers. A new page is saved with those that were sent.
  claim if succeeds {
    saved = viewer.stored_reader(state, reader_id)
    was.visit_id == visit_id
      and saved.visit_id == visit_id
      and saved.last_seen == now
      and saved.pages.size >= was.pages.size
      and every i, page in was.pages { saved.pages[i].offers == page.offers }
  }

  claim if succeeds and not is_reload and not result.items.is_empty() {
    viewer.stored_reader(state, reader_id).pages.get(number - 1) is some(page)
      and page.offers == offers_among(result.items).map(item => copy item.id)
  }

  // Only the brand's own offers change, and only in their counts.
  claim only_counts_differ(viewer, old state, state)

  var reader = viewer.reader(state, reader_id)
  if reader.visit_id != visit_id { fail error.not_found("that isn't the reader's latest visit") }

  index = number - 1
  if index > reader.pages.size {
    fail error.conflict("load the page before this one first", code: "page_skipped")
  }

  previous = reader.pages.get(index - 1)?.last_post
  (posts, has_more) = posts_after(state, viewer, previous)
  last = posts.last() else {
    reader.see_empty_page(now)
    state.readers.put(viewer.key(reader_id), viewer.own(reader))
    return PageJson { items: [], has_more: false }
  }

  offers = placement.load_page(edit reader, viewer.open_offers(state), index, last.id, now)
  spec loaded = reader
  save_offers(edit state, viewer, offers)
  state.readers.put(viewer.key(reader_id), viewer.own(reader))
  prove identical(viewer.stored_reader(state, reader_id), loaded)
  prove every id: Text {
    viewer.stored_reader(state, reader_id).days_shown(id) == loaded.days_shown(id)
  }

  items = interleave(posts, offers.map(offer => offer_item(state, viewer, offer)))
  PageJson { items, has_more: has_more and number < max_pages }
}

fn save_offers(edit state: State, viewer: Viewer, offers: [Offer]) {
  proved require every i, first in offers {
    every j in 0..i { offers[j].id != first.id }
  }

  proved require every offer in offers {
    viewer.stored_offer(state, offer.id) is some(was) and is_same_but_for_count(was, offer)
  }

  claim only_counts_differ(viewer, old state, state)
  claim identical(state.readers, (old state).readers)
  claim every offer in offers { viewer.stored_offer(state, offer.id) == offer }
  claim every id: Text {
    offers.any(offer => offer.id == id)
      or viewer.stored_offer(state, id) == viewer.stored_offer(old state, id)
  }

  for offer in offers {
    invariant only_counts_differ(viewer, old state, state)

    state.offers.put(viewer.key(offer.id), viewer.own(offer))
  }
}
