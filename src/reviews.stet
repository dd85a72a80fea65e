// Reviews each brand's open offers against a fresh forecast, every hour and whenever they change.
import cores
import error
import tasks
import time
import server/http
import server/jobs
import server/saved_state { Tx }
import ./access
import ./forecast { forecast }
import ./offer { Offer, Outlook, Terms }
import ./outlook { outlooks }
import ./state { State, database }

// A job's owner and its value are both a brand's id.
data Reviews {}
Reviews is jobs.Queue { name = "reviews" }

pub fn run_in_background(edit router: http.Router<Text>) {
  router.background(() => jobs.every(database, "hourly review", 1h, start_hour))
  router.background(() => {
    options = jobs.Options {
      max_concurrent: 2,
      max_concurrent_per_owner: 1,
      try_timeout: 5m,
      limits: tasks.Limits { cpu: :total(60s) },
    }

    Reviews {}.run(database, :exact, review, save_review, options)
  })
}

// This replaces a review that's waiting, or one that has begun on the offers as they were.
pub fn request(edit tx: Tx, brand: Str) {
  Reviews {}.remove_for(edit tx, brand)
  Reviews {}.add(edit tx, brand, brand)
}

// A review changes nothing of an offer but its outlook, and closes it only after its last day, or
// when it's too late to reinstate.
spec fn is_reviewed(was: Offer, offer: Offer, now: Moment) -> Bool {
  offer.terms == was.terms
    and offer.delivered == was.delivered
    and offer.paced_from == was.paced_from
    and (offer.stage == was.stage
      or (was.stage is :open and offer.stage is :ended and was.terms.ends < time.date(now))
      or (was.stage is :reinstatable(_)
        and offer.stage is :withdrawn
        and not was.is_in_time_to_reinstate(now)))
}

spec fn only_reviews_differ(before: State, after: State, now: Moment) -> Bool {
  every brand: Text {
    every id: Text {
      identical(after.offers.row((brand, id)), before.offers.row((brand, id)))
        or (access.viewer_for_review(brand).stored_offer(before, id) is some(was)
          and access.viewer_for_review(brand).stored_offer(after, id) is some(offer)
          and offer.id == id
          and is_reviewed(was, offer, now))
    }
  }
}

// Closes the offers whose last day is over or whose withdrawal can no longer be undone, and asks
// for a review of the open ones.
fn start_hour(edit state: State, edit tx: Tx) {
  require tx.user_id == ""  // A review has no caller.
  claim only_reviews_differ(old state, state, tx.now)

  for brand in state.brands.all().keys() {
    invariant only_reviews_differ(old state, state, tx.now)

    viewer = access.viewer_for_review(brand)
    open = viewer.open_offers(state)
    for offer in open {
      if offer.terms.ends < time.date(tx.now) {
        state.offers.put(viewer.key(offer.id), viewer.own(Offer { ..offer, stage: :ended }))
      }
    }

    for id in viewer.reinstatable_ids(state) {
      invariant only_reviews_differ(old state, state, tx.now)

      offer = viewer.offer(state, id)
      if offer.stage is :reinstatable(_) and not offer.is_in_time_to_reinstate(tx.now) {
        viewer.put_offer(edit state, Offer { ..offer, stage: :withdrawn })
      }
    }

    if not open.is_empty() { request(edit tx, brand) }
  }
}

// An outlook holds only for the terms that were reviewed.
data Finding { terms: Terms, outlook: Outlook }

// Returns a finding for each open offer, by its id.
fn review(job: jobs.Job<Text>) -> Map<Text, Finding> {
  (state, now) = (database.state(), Clock.now())
  found = cores.compute(() => {
    viewer = access.viewer_for_review(job.value)
    offers = viewer.open_offers(state)  // The newest is last, and so is the forecast's focus.
    expected = forecast(visit => viewer.each_reader(state, visit), offers, now)

    var by_id = Map<Text, Finding>()
    for position, outlook in outlooks(expected, offers, now) {
      by_id[offers[position].id] = Finding { terms: offers[position].terms, outlook }
    }

    by_id
  })

  found else fail error.stopped("the review was interrupted")
}

fn save_review(edit state: State, edit tx: Tx, brand: Text, found: Map<Text, Finding>) {
  require tx.user_id == ""

  viewer = access.viewer_for_review(brand)
  for offer in viewer.open_offers(state) {
    invariant only_reviews_differ(old state, state, tx.now)

    // One that was accepted or amended after the review began has another review coming.
    Finding { terms, outlook } = found.get(offer.id) else continue
    if terms != offer.terms { continue }

    if offer.outlook?.shortfall is none and outlook.shortfall is some(shortfall) {
      tx.log_after_commit("offer {offer.id} is likely to be {shortfall.showings} showings short")
    }

    state.offers.put(viewer.key(offer.id), viewer.own(Offer { ..offer, outlook }))
  }
}
