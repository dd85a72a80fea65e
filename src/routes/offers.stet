// The routes by which managers post offers and follow them.
import error
import json { Json }
import time { Date }
import server/http { Created, Reply, Request, Response, SignedIn }
import server/verbs { Verbs }
import ../access { Viewer }
import ../assessment { Assessment, assess, if_current }
import ../names { Body, Title }
import ../offer { Offer, Status, Terms }
import ../paging { Paging }
import ../refusals { check_end, check_quota, check_start, has_ended }
import ../reviews
import ../state { Post, State, database }

// The longest text and the largest audience come to just over 100 KB.
pub const assessing = http.Options { max_body: 131_072, cpu: 30s, memory: 1 << 30, time_limit: 2m }

pub fn add_routes(edit router: http.Router<Text>) {
  router.with(assessing, group => group.write("POST /offers", add_offer))

  router.read("GET /offers", list_offers)
  router.read("GET /offers/:id", show_offer)
  router.write("POST /offers/:id/withdrawal", withdraw_offer)
  router.read("GET /warnings", list_warnings)
}

data NewOffer is Json { title: Title, body: Body = "", terms: Terms }

pub data OfferJson is Json {
  id: Text,
  title: Text,
  body: Text,
  terms: Terms,
  status: Status,
  delivered: Size,
}

data OfferList is Json { offers: List<OfferJson>, next: Text? }

pub fn offer_json(state: State, viewer: Viewer, offer: Offer, today: Date) -> OfferJson {
  post = viewer.promoted_post(state, offer.id)
  OfferJson {
    id: offer.id,
    title: post.title,
    body: post.body,
    terms: offer.terms,
    status: offer.status(today),
    delivered: offer.delivered,
  }
}

fn check_limits(terms: Terms, open_offers: [Offer], today: Date) {
  check_start(terms.starts, today)
  check_end(terms.ends, today)
  check_quota(open_offers)
}

// Returns none for an offer that `check_limits` refuses.
fn assess_if_valid(state: State, viewer: Viewer, terms: Terms, now: Moment) -> Assessment? {
  check_limits(terms, viewer.open_offers(state), time.date(now)) catch _ { return none }
  assess(state, viewer, terms, now)
}

const max_attempts = 5

pub fn changed_meanwhile() -> error.Error {
  error.conflict("the brand's offers changed meanwhile", code: "try_again")
}

// The flow is solved outside the change, since readers' pages would have to wait for it. If the
// brand's offers change meanwhile, it's solved again.
pub fn with_retries(assess_and_save: fn() -> Response fails error.Error) -> Response {
  var attempts = 0
  loop {
    attempts += 1
    return assess_and_save() catch e {
      if e.client_code() == "try_again" and attempts < max_attempts { continue }
      fail e
    }
  }
}

fn add_offer(caller: SignedIn<Text>, request: Request, new: NewOffer) -> Response {
  with_retries(() => {
    now = Clock.now()
    assessment = database.read(request, state => {
      assess_if_valid(state, access.viewer_for(state, caller, [:manager]), new.terms, now)
    })

    save_offer(caller, request, new, assessment)
  })
}

data NoRoom is Json { error: Text, message: Text, room: Size }

pub fn no_room(room: Size) -> Response {
  message = "the forecast has room for only {room} of these showings"
  http.json(409, json.encode(NoRoom { error: "no_room", message, room }))
}

// Refusals are made here too, so that a repeat of a request that was accepted gets its first reply.
fn save_offer(
  caller: SignedIn<Text>,
  request: Request,
  new: NewOffer,
  assessment: Assessment?,
) -> Response {
  database.write(request, caller, (state, tx) => {
    viewer = access.writer_for(state, tx, :manager)
    today = time.date(tx.now)
    check_limits(new.terms, viewer.open_offers(state), today)

    made = if_current(assessment, state, viewer, new.terms, today) else {
      tx.rollback()
      fail changed_meanwhile()
    }

    if made.only_room_for is some(room) { return no_room(room) }

    offer = Offer { id: tx.new_id(), terms: new.terms }
    post = Post { title: new.title, body: new.body, posted_at: tx.now }
    prove state.others_are_among(viewer.brand(), offer.id, made.beside)
    insert_offer(edit state, viewer, offer)
    prove state.others_are_among(viewer.brand(), offer.id, made.beside)
    state.assessments.put(viewer.brand(), viewer.own(made))
    state.promoted_posts.insert(viewer.key(offer.id), viewer.own(post))
    reviews.request(edit tx, viewer.brand())
    Created(offer_json(state, viewer, offer, today)).respond()
  })
}

fn insert_offer(edit state: State, viewer: Viewer, offer: Offer) {
  claim (old state).offers.row(viewer.key(offer.id)) is none
  claim identical(viewer.stored_offer(state, offer.id), some(offer))
  claim state.offers.differs_only_at((old state).offers, viewer.key(offer.id))
  claim every key in viewer.open_keys(state) {
    key.1 == offer.id or viewer.open_keys(old state).has(key)
  }

  state.offers.insert(viewer.key(offer.id), viewer.own(offer))
}

fn list_offers(caller: SignedIn<Text>, request: Request, paging: Paging) -> OfferList {
  today = time.date(Clock.now())
  database.read(request, state => {
    viewer = access.viewer_for(state, caller, [:manager])
    rows = state.offers.all().under(viewer.brand()).reversed()
    page = rows.page(paging.from, paging.limit, (_, row) => {
      offer_json(state, viewer, viewer.open(row), today)
    })

    OfferList { offers: page.items, next: page.next }
  })
}

fn show_offer(caller: SignedIn<Text>, request: Request, id: Str) -> OfferJson {
  today = time.date(Clock.now())
  database.read(request, state => {
    viewer = access.viewer_for(state, caller, [:manager])
    offer_json(state, viewer, viewer.offer(state, id), today)
  })
}

// Stops an offer and frees its room. It stays on record, with what it had delivered.
fn withdraw_offer(caller: SignedIn<Text>, request: Request, id: Str) -> Response {
  database.write(request, caller, (state, tx) => {
    tx.allow_when_full()
    viewer = access.writer_for(state, tx, :manager)
    today = time.date(tx.now)
    var offer = viewer.offer(state, id)
    if offer.status(today) is :fell_short { fail has_ended() }
    if offer.stage is :open { offer.stage = :reinstatable(tx.now) }
    viewer.put_offer(edit state, offer)
    reviews.request(edit tx, viewer.brand())
    http.json_of(200, offer_json(state, viewer, offer, today))
  })
}

data Warning {
  offer: Text,
  title: Text,
  promised: Size,
  delivered: Size,
  likely_short_by: Size,
  rivals: List<Text>,
  since: Moment,
  reviewed_at: Moment,
}

data WarningList is Json { warnings: List<Warning> }

fn list_warnings(caller: SignedIn<Text>, request: Request) -> WarningList {
  database.read(request, state => {
    viewer = access.viewer_for(state, caller, [:manager])
    warnings = viewer.open_offers(state).filter_map(offer => {
      outlook = try offer.outlook
      shortfall = try outlook.shortfall
      if offer.owed() == 0 { return none }

      Warning {
        offer: offer.id,
        title: viewer.promoted_post(state, offer.id).title,
        promised: offer.terms.showings,
        delivered: offer.delivered,
        likely_short_by: min(shortfall.showings, offer.owed()),  // It may have gained since.
        rivals: shortfall.rivals,
        since: shortfall.since,
        reviewed_at: outlook.made_at,
      }
    })

    WarningList { warnings }
  })
}
