// The routes by which managers post offers and follow them.
import error
import json { Json }
import time { Date }
import server/http { Created, Reply, Request, Response, SignedIn }
import server/verbs { Verbs }
import ../access { Viewer }
import ../names { Body, Title }
import ../offer { Offer, Status, Terms }
import ../paging { Paging }
import ../state { Post, State, database }

pub fn add_routes(edit router: http.Router<Text>) {
  router.write("POST /offers", add_offer)
  router.read("GET /offers", list_offers)
  router.read("GET /offers/:id", show_offer)
  router.write("POST /offers/:id/withdrawal", withdraw_offer)
}

// These bound the work of a forecast.
const max_open_offers = 60
const max_days_ahead = 180

data NewOffer is Json { title: Title, body: Body = "", terms: Terms }

data OfferJson is Json {
  id: Text,
  title: Text,
  body: Text,
  terms: Terms,
  status: Status,
  delivered: Size,
}

data OfferList is Json { offers: List<OfferJson>, next: Text? }

fn offer_json(state: State, viewer: Viewer, offer: Offer, today: Date) -> OfferJson {
  post = viewer.promoted_post(state, offer.id)
  OfferJson {
    id: offer.id,
    title: post.title,
    body: post.body,
    terms: offer.terms,
    status: offer.status(today),
    delivered: offer.delivered,
  }
}

fn check_limits(terms: Terms, open_offers: [Offer], today: Date) {
  if terms.starts < today {
    fail error.bad_request("starts is in the past", code: "bad_dates")
  }

  if time.days_between(today, terms.ends) > max_days_ahead {
    fail error.bad_request("ends is more than 180 days away", code: "bad_dates")
  }

  if open_offers.size >= max_open_offers {
    fail error.conflict("the brand has too many open offers", code: "over_quota")
  }
}

fn add_offer(caller: SignedIn<Text>, request: Request, new: NewOffer) -> Response {
  database.write(request, caller, (state, tx) => {
    viewer = access.viewer_for(state, caller, [:manager])
    today = time.date(tx.now)
    check_limits(new.terms, viewer.open_offers(state), today)

    offer = Offer { id: tx.new_id(), terms: new.terms }
    post = Post { title: new.title, body: new.body, posted_at: tx.now }
    state.offers.insert(viewer.key(offer.id), viewer.own(offer))
    state.promoted_posts.insert(viewer.key(offer.id), viewer.own(post))
    Created(offer_json(state, viewer, offer, today)).respond()
  })
}

fn list_offers(caller: SignedIn<Text>, request: Request, paging: Paging) -> OfferList {
  today = time.date(Clock.now())
  database.read(request, state => {
    viewer = access.viewer_for(state, caller, [:manager])
    rows = state.offers.all().under(viewer.brand()).reversed()
    page = rows.page(paging.from, paging.limit, (_, row) => {
      offer_json(state, viewer, viewer.open(row), today)
    })

    OfferList { offers: page.items, next: page.next }
  })
}

fn show_offer(caller: SignedIn<Text>, request: Request, id: Str) -> OfferJson {
  today = time.date(Clock.now())
  database.read(request, state => {
    viewer = access.viewer_for(state, caller, [:manager])
    offer_json(state, viewer, viewer.offer(state, id), today)
  })
}

// Stops an offer and frees its room. It stays on record, with what it had delivered.
fn withdraw_offer(caller: SignedIn<Text>, request: Request, id: Str) -> Response {
  database.write(request, caller, (state, tx) => {
    tx.allow_when_full()
    viewer = access.viewer_for(state, caller, [:manager])
    today = time.date(tx.now)
    var offer = viewer.offer(state, id)
    if offer.status(today) is :fell_short { fail error.conflict("it has ended", code: "ended") }
    if offer.stage is :open { offer.stage = :withdrawn }
    state.offers.put(viewer.key(id), viewer.own(offer))
    http.json_of(200, offer_json(state, viewer, offer, today))
  })
}
