// The routes by which managers post offers and follow them.
import json { Json }
import time { Date }
import server/http { Created, Reply, Request, Response, SignedIn }
import server/saved_state { Tx }
import server/verbs { Verbs }
import ../access { Viewer }
import ../names { Body, Title }
import ../offer { Offer, Terms }
import ../paging { Paging }
import ../refusals { check_end, check_quota, check_start, has_ended }
import ../reviews
import ../state { Post, State, database }
import ./offer_json { OfferJson, offer_json, offer_reply }
import ./room { Proposal }

pub fn add_routes(edit router: http.Router<Text>) {
  router.with(room.assessing, group => group.write("POST /offers", add_offer))

  router.read("GET /offers", list_offers)
  router.read("GET /offers/:id", show_offer)
  router.write("POST /offers/:id/withdrawal", withdraw_offer)
  router.read("GET /warnings", list_warnings)
}

data NewOffer is Json { title: Title, body: Body = "", terms: Terms }

data OfferList is Json { offers: List<OfferJson>, next: Text? }

fn add_offer(caller: SignedIn<Text>, request: Request, new: NewOffer) -> Response {
  room.save_if_it_fits(
    caller,
    request,
    (state, viewer, now) => propose(state, viewer, new.terms, time.date(now)),
    (state, tx, viewer, terms) => save(edit state, edit tx, viewer, new, terms),
  )
}

fn propose(state: State, viewer: Viewer, terms: Terms, today: Date) -> Proposal {
  check_start(terms.starts, today)
  check_end(terms.ends, today)
  check_quota(viewer.open_offers(state))
  Proposal { existing: none, terms, needs_room: true }
}

fn save(edit state: State, edit tx: Tx, viewer: Viewer, new: NewOffer, terms: Terms) -> Response {
  offer = Offer { id: tx.new_id(), terms }
  post = Post { title: new.title, body: new.body, posted_at: tx.now }
  insert_offer(edit state, viewer, offer)
  state.promoted_posts.insert(viewer.key(offer.id), viewer.own(post))
  reviews.request(edit tx, viewer.brand())
  Created(offer_json(state, viewer, offer, time.date(tx.now))).respond()
}

fn insert_offer(edit state: State, viewer: Viewer, offer: Offer) {
  claim (old state).offers.row(viewer.key(offer.id)) is none
  claim identical(viewer.stored_offer(state, offer.id), some(offer))
  claim state.offers.differs_only_at((old state).offers, viewer.key(offer.id))
  claim every terms: Terms {
    every day: Date {
      if (old state).was_found_to_fit(viewer.brand(), offer.id, true, terms, day) {
        state.was_found_to_fit(viewer.brand(), offer.id, true, terms, day)
      }
    }
  }

  state.offers.insert(viewer.key(offer.id), viewer.own(offer))
}

fn list_offers(caller: SignedIn<Text>, request: Request, paging: Paging) -> OfferList {
  today = time.date(Clock.now())
  database.read(request, state => {
    viewer = access.viewer_for(state, caller, [:manager])
    rows = state.offers.all().under(viewer.brand()).reversed()
    page = rows.page(paging.from, paging.limit, (_, row) => {
      offer_json(state, viewer, viewer.open(row), today)
    })

    OfferList { offers: page.items, next: page.next }
  })
}

fn show_offer(caller: SignedIn<Text>, request: Request, id: Str) -> OfferJson {
  today = time.date(Clock.now())
  database.read(request, state => {
    viewer = access.viewer_for(state, caller, [:manager])
    offer_json(state, viewer, viewer.offer(state, id), today)
  })
}

// Stops an offer and frees its room. It stays on record, with what it had delivered.
fn withdraw_offer(caller: SignedIn<Text>, request: Request, id: Str) -> Response {
  database.write(request, caller, (state, tx) => {
    tx.allow_when_full()
    viewer = access.writer_for(state, tx, :manager)
    today = time.date(tx.now)
    var offer = viewer.offer(state, id)
    if offer.status(today) is :fell_short { fail has_ended() }
    if offer.stage is :open { offer.stage = :reinstatable(tx.now) }
    viewer.put_offer(edit state, offer)
    reviews.request(edit tx, viewer.brand())
    offer_reply(state, viewer, offer, today)
  })
}

data Warning {
  offer: Text,
  title: Text,
  promised: Size,
  delivered: Size,
  likely_short_by: Size,
  rivals: List<Text>,
  since: Moment,
  reviewed_at: Moment,
}

data WarningList is Json { warnings: List<Warning> }

fn list_warnings(caller: SignedIn<Text>, request: Request) -> WarningList {
  database.read(request, state => {
    viewer = access.viewer_for(state, caller, [:manager])
    warnings = viewer.open_offers(state).filter_map(offer => {
      outlook = try offer.outlook
      shortfall = try outlook.shortfall
      if offer.owed() == 0 { return none }

      Warning {
        offer: offer.id,
        title: viewer.promoted_post(state, offer.id).title,
        promised: offer.terms.showings,
        delivered: offer.delivered,
        likely_short_by: min(shortfall.showings, offer.owed()),  // It may have gained since.
        rivals: shortfall.rivals,
        since: shortfall.since,
        reviewed_at: outlook.made_at,
      }
    })

    WarningList { warnings }
  })
}
