// The route by which managers undo a withdrawal.
import error
import time
import server/http { Request, Response, SignedIn }
import server/verbs { Verbs }
import ../access { Viewer }
import ../assessment { Assessment, assess, if_current }
import ../offer { Offer }
import ../refusals { check_quota, has_ended }
import ../reviews
import ../state { State, database }
import ./amendments { put_assessment }
import ./offers { no_room, offer_json }

pub fn add_routes(edit router: http.Router<Text>) {
  router.with(offers.assessing, group => {
    group.write("POST /offers/:id/reinstatement", reinstate_offer)
  })
}

// Fails with any refusal but the one for room. An offer that's already open has no other.
fn check_may_reinstate(offer: Offer, open_offers: [Offer], now: Moment) {
  claim succeeds
    == (time.date(now) <= offer.terms.ends and match offer.stage {
      :open => true
      :reinstatable(withdrawn_at) => now <= withdrawn_at + 24h and open_offers.size < 60
      :withdrawn | :ended => false
    })

  if offer.stage is :ended or offer.terms.ends < time.date(now) { fail has_ended() }

  if offer.stage is :open { return }
  if not offer.is_in_time_to_reinstate(now) {
    fail error.conflict("its withdrawal can no longer be undone", code: "too_late")
  }

  check_quota(open_offers)
}

// Returns none for an offer that's refused anyway, or needs no room.
fn assess_if_needed(state: State, viewer: Viewer, id: Str, now: Moment) -> Assessment? {
  offer = viewer.offer(state, id)
  check_may_reinstate(offer, viewer.open_offers(state), now) catch _ { return none }
  if offer.stage is :open or offer.owed() == 0 { return none }
  assess(state, viewer, offer.terms, now, existing_id: id)
}

fn reinstate_offer(caller: SignedIn<Text>, request: Request, id: Str) -> Response {
  offers.with_retries(() => {
    now = Clock.now()
    assessment = database.read(request, state => {
      assess_if_needed(state, access.viewer_for(state, caller, [:manager]), id, now)
    })

    save_reinstatement(caller, request, id, assessment)
  })
}

// Refusals are made here too, so that a repeat of a request that was accepted gets its first reply.
fn save_reinstatement(
  caller: SignedIn<Text>,
  request: Request,
  id: Str,
  assessment: Assessment?,
) -> Response {
  database.write(request, caller, (state, tx) => {
    viewer = access.writer_for(state, tx, :manager)
    (was, today) = (viewer.offer(state, id), time.date(tx.now))
    check_may_reinstate(was, viewer.open_offers(state), tx.now)
    if was.stage is :open {
      return http.json_of(200, offer_json(state, viewer, was, today))
    }

    if was.owed() > 0 {
      made = if_current(assessment, state, viewer, was.terms, today, existing_id: id) else {
        tx.rollback()
        fail offers.changed_meanwhile()
      }

      if made.only_room_for is some(room) { return no_room(max(room, was.delivered)) }
      put_assessment(edit state, viewer, id, made)
    }

    // Its outlook is from before the withdrawal, so it has none until a review.
    offer = Offer { ..was, stage: :open, outlook: none }
    viewer.put_offer(edit state, offer)
    reviews.request(edit tx, viewer.brand())
    http.json_of(200, offer_json(state, viewer, offer, today))
  })
}
