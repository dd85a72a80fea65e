// The route by which managers undo a withdrawal.
import error
import time
import server/http { Request, Response, SignedIn }
import server/saved_state { Tx }
import server/verbs { Verbs }
import ../access { Viewer }
import ../offer { Offer }
import ../refusals { check_quota, has_ended }
import ../reviews
import ../state { State }
import ./offer_json { offer_reply }
import ./room { Proposal }

pub fn add_routes(edit router: http.Router<Text>) {
  router.with(room.assessing, group => {
    group.write("POST /offers/:id/reinstatement", reinstate_offer)
  })
}

// Fails with any refusal but the one for room. An offer that's already open has no other.
fn check_may_reinstate(offer: Offer, open_offers: [Offer], now: Moment) {
  claim succeeds
    == (time.date(now) <= offer.terms.ends and match offer.stage {
      :open => true
      :reinstatable(withdrawn_at) => now <= withdrawn_at + 24h and open_offers.size < 60
      :withdrawn | :ended => false
    })

  if offer.stage is :ended or offer.terms.ends < time.date(now) { fail has_ended() }

  if offer.stage is :open { return }
  if not offer.is_in_time_to_reinstate(now) {
    fail error.conflict("its withdrawal can no longer be undone", code: "too_late")
  }

  check_quota(open_offers)
}

fn reinstate_offer(caller: SignedIn<Text>, request: Request, id: Str) -> Response {
  room.save_if_it_fits(
    caller,
    request,
    (state, viewer, now) => propose(state, viewer, id, now),
    (state, tx, viewer, _) => save(edit state, edit tx, viewer, id),
  )
}

fn propose(state: State, viewer: Viewer, id: Str, now: Moment) -> Proposal {
  offer = viewer.offer(state, id)
  check_may_reinstate(offer, viewer.open_offers(state), now)
  needs_room = offer.stage is not :open and offer.owed() > 0
  Proposal { existing: offer, terms: offer.terms, needs_room }
}

fn save(edit state: State, edit tx: Tx, viewer: Viewer, id: Str) -> Response {
  (was, today) = (viewer.offer(state, id), time.date(tx.now))
  if was.stage is :open { return offer_reply(state, viewer, was, today) }

  // Its outlook is from before the withdrawal, so it has none until a review.
  offer = Offer { ..was, stage: :open, outlook: none }
  viewer.put_offer(edit state, offer)
  reviews.request(edit tx, viewer.brand())
  offer_reply(state, viewer, offer, today)
}
