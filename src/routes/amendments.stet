// The routes by which managers amend an offer, read its record, and ask what would mend it.
import error
import json { Json }
import time { Date }
import server/http { Request, Response, SignedIn }
import server/verbs { Verbs }
import ../access { Viewer }
import ../amendment { Amendment, Changes, amend, check_open, needs_room }
import ../assessment { Assessment, assess, if_current }
import ../offer { Offer, Terms }
import ../remedies { Remedies, remedies }
import ../reviews
import ../state { State, database }
import ./offers { no_room, offer_json }

pub fn add_routes(edit router: http.Router<Text>) {
  router.with(offers.assessing, group => {
    group.write("POST /offers/:id/amendments", amend_offer)

    // A full record of the largest audiences is 8 MB.
    group.read("GET /offers/:id/amendments", list_amendments)
  })

  // Remedies take up to ten assessments.
  searching = http.Options { ..offers.assessing, cpu: 60s }
  router.with(searching, group => group.read("GET /offers/:id/remedies", show_remedies))
}

const max_amendments = 100

// Returns the terms that the changes ask for. It fails with any refusal but the one for room.
fn terms_asked(state: State, viewer: Viewer, offer: Offer, changes: Changes, today: Date) -> Terms {
  terms = changes.applied_to(offer, today)
  (_, _, earlier) = state.next_amendment(viewer.brand(), offer.id)
  if terms != offer.terms and earlier >= max_amendments {
    fail error.conflict("the offer has had too many amendments", code: "over_quota")
  }

  terms
}

// Returns none for an amendment that's refused anyway, or needs no room.
fn assess_if_needed(
  state: State,
  viewer: Viewer,
  id: Str,
  changes: Changes,
  now: Moment,
) -> Assessment? {
  offer = viewer.offer(state, id)
  terms = terms_asked(state, viewer, offer, changes, time.date(now)) catch _ { return none }
  if needs_room(offer, terms) { assess(state, viewer, terms, now, existing_id: id) } else { none }
}

fn amend_offer(caller: SignedIn<Text>, request: Request, id: Str, changes: Changes) -> Response {
  offers.with_retries(() => {
    now = Clock.now()
    assessment = database.read(request, state => {
      assess_if_needed(state, access.viewer_for(state, caller, [:manager]), id, changes, now)
    })

    save_amendment(caller, request, id, changes, assessment)
  })
}

// The offer is read again here, with the showings and amendments that it has had meanwhile.
// Refusals are made here too, so that a repeat of a request that was accepted gets its first reply.
fn save_amendment(
  caller: SignedIn<Text>,
  request: Request,
  id: Str,
  changes: Changes,
  assessment: Assessment?,
) -> Response {
  database.write(request, caller, (state, tx) => {
    viewer = access.writer_for(state, tx, :manager)
    (was, today) = (viewer.offer(state, id), time.date(tx.now))
    terms = terms_asked(state, viewer, was, changes, today)
    if terms == was.terms {
      return http.json_of(200, offer_json(state, viewer, was, today))
    }

    if needs_room(was, terms) {
      made = if_current(assessment, state, viewer, terms, today, existing_id: id) else {
        tx.rollback()
        fail offers.changed_meanwhile()
      }

      // What it has delivered since needs no room.
      if made.only_room_for is some(room) { return no_room(max(room, was.delivered)) }
      put_assessment(edit state, viewer, id, made)
    }

    key = state.keys.get(tx.user_id) else panic("a writer has a key")
    entry = Amendment {
      at: tx.now,
      by: key.label,
      delivered: was.delivered,
      before: was.terms,
      after: terms,
    }

    offer = amend(was, terms, today)
    viewer.put_offer(edit state, offer)
    state.amendments.insert(state.next_amendment(viewer.brand(), id), viewer.own(entry))
    reviews.request(edit tx, viewer.brand())
    http.json_of(200, offer_json(state, viewer, offer, today))
  })
}

pub fn put_assessment(edit state: State, viewer: Viewer, id: Str, made: Assessment) {
  proved require made.only_room_for is none
    and made.brand == viewer.brand()
    and made.existing_id == id
  proved require state.others_are_among(viewer.brand(), id, made.beside)
  claim state.was_found_to_fit(viewer.brand(), id, false, made.terms, made.day)

  state.assessments.put(viewer.brand(), viewer.own(made))
}

data AmendmentList is Json { amendments: List<Amendment> }

fn list_amendments(caller: SignedIn<Text>, request: Request, id: Str) -> AmendmentList {
  database.read(request, state => {
    viewer = access.viewer_for(state, caller, [:manager])
    _ = viewer.offer(state, id)  // This fails unless the brand has such an offer.
    rows = state.amendments.all().under(viewer.key(id)).values()
    AmendmentList { amendments: rows.map(row => copy viewer.open(row)) }
  })
}

fn show_remedies(caller: SignedIn<Text>, request: Request, id: Str) -> Remedies {
  now = Clock.now()
  database.read(request, state => {
    viewer = access.viewer_for(state, caller, [:manager])
    offer = viewer.offer(state, id)
    check_open(offer, time.date(now))
    remedies(state, viewer, offer, now)
  })
}
