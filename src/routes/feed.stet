// The routes by which a brand's app fetches a reader's feed.
import error
import json { Json }
import server/http { Request, Response, SignedIn }
import server/rules
import server/verbs { Verbs }
import ../access { Viewer }
import ../names { ReaderId }
import ../offer { Offer }
import ../placement
import ../state { Post, State, database }

pub fn add_routes(edit router: http.Router<Text>) {
  router.write("POST /readers/:reader_id/visits", start_visit)
  router.write("PUT /readers/:reader_id/visits/:visit_id/pages/:number", load_page)
}

const posts_per_page = 10

// How many ordinary posts come before each of a page's offers, if it has that many.
const posts_before_place: [Size; placement.places_per_page] = [2, 7]

// A visit's pages are stored in the reader's row, so there has to be a last one.
const max_pages = 500
type PageNumber = Int where 1 <= it <= max_pages

data VisitJson is Json { id: Text }

fn start_visit(caller: SignedIn<Text>, request: Request, reader_id: ReaderId) -> Response {
  database.write(request, caller, (state, tx) => {
    viewer = access.viewer_for(state, caller, [:app])
    var reader = viewer.reader(state, reader_id)
    id = reader.start_visit(tx.new_id(), tx.now)
    reader.forget_closed(viewer.open_offers(state))
    state.readers.put(viewer.key(reader_id), viewer.own(reader))
    http.json_of(200, VisitJson { id })
  })
}

data PostItem { id: Text, title: Text, body: Text, posted_at: Moment }
data OfferItem { id: Text, partner: Text, category: Text, title: Text, body: Text }
type Item = post(PostItem) | offer(OfferItem)
Item is Json { tag = :member("type") }
data PageJson is Json { items: List<Item>, has_more: Bool }

// Returns the newest posts that are older than `last_post`, and whether there are more.
fn posts_after(state: State, viewer: Viewer, last_post: Text?) -> (List<PostItem>, Bool) {
  start = last_post.map(id => viewer.key(id))
  rows = state.posts.all().under(viewer.brand()).before(start).reversed().limit(posts_per_page + 1)
  var posts = rows.to_list().map((((_, id), row)) => {
    post = viewer.open(row)
    PostItem { id, title: post.title, body: post.body, posted_at: post.posted_at }
  })

  has_more = posts.size > posts_per_page
  posts.truncate(posts_per_page)
  (posts, has_more)
}

fn offer_item(state: State, viewer: Viewer, offer: Offer) -> OfferItem {
  Post { title, body, .. } = viewer.promoted_post(state, offer.id)
  OfferItem {
    id: offer.id,
    partner: offer.terms.partner,
    category: offer.terms.category,
    title,
    body,
  }
}

fn interleave(posts: [PostItem], offers: [OfferItem]) -> List<Item> {
  var items = posts.map(post => Item.post(post))
  for place, offer in offers {
    items.insert(min(posts_before_place[place], posts.size) + place, :offer(offer))
  }

  items
}

fn load_page(
  caller: SignedIn<Text>,
  request: Request,
  reader_id: ReaderId,
  visit_id: Str,
  number: PageNumber,
) -> Response {
  // The path already makes this safe to repeat, and a stored response could undo an opt-out.
  database.write(request, rules.caller(caller).ignore_idempotency_key(), (state, tx) => {
    viewer = access.viewer_for(state, caller, [:app])
    var reader = viewer.reader(state, reader_id)
    if reader.visit_id != visit_id { fail error.not_found("that isn't the reader's latest visit") }

    index = number - 1
    if index > reader.pages.size {
      fail error.conflict("load the page before this one first", code: "page_skipped")
    }

    previous = reader.pages.get(index - 1)?.last_post
    (posts, has_more) = posts_after(state, viewer, previous)
    last = posts.last() else {
      reader.see_empty_page(tx.now)
      state.readers.put(viewer.key(reader_id), viewer.own(reader))
      return http.json_of(200, PageJson { items: [], has_more: false })
    }

    offers = placement.load_page(edit reader, viewer.open_offers(state), index, last.id, tx.now)
    for offer in offers { state.offers.put(viewer.key(offer.id), viewer.own(offer)) }
    state.readers.put(viewer.key(reader_id), viewer.own(reader))

    items = interleave(posts, offers.map(offer => offer_item(state, viewer, offer)))
    http.json_of(200, PageJson { items, has_more: has_more and number < max_pages })
  })
}
