// The routes by which managers amend an offer, read its record, and ask what would mend it.
import error
import json { Json }
import time { Date }
import server/http { Request, Response, SignedIn }
import server/saved_state { Tx }
import server/verbs { Verbs }
import ../access { Viewer }
import ../amendment { Amendment, Changes, amend, check_open, needs_room }
import ../offer { Terms }
import ../remedies { Remedies, remedies }
import ../reviews
import ../state { State, database }
import ./offer_json { offer_reply }
import ./room { Proposal }

pub fn add_routes(edit router: http.Router<Text>) {
  router.with(room.assessing, group => {
    group.write("POST /offers/:id/amendments", amend_offer)

    // A full record of the largest audiences is 8 MB.
    group.read("GET /offers/:id/amendments", list_amendments)
  })

  // Remedies take up to ten assessments.
  searching = http.Options { ..room.assessing, cpu: 60s }
  router.with(searching, group => group.read("GET /offers/:id/remedies", show_remedies))
}

fn amend_offer(caller: SignedIn<Text>, request: Request, id: Str, changes: Changes) -> Response {
  room.save_if_it_fits(
    caller,
    request,
    (state, viewer, now) => propose(state, viewer, id, changes, time.date(now)),
    (state, tx, viewer, terms) => save(edit state, edit tx, viewer, id, terms),
  )
}

const max_amendments = 100

fn propose(state: State, viewer: Viewer, id: Str, changes: Changes, today: Date) -> Proposal {
  offer = viewer.offer(state, id)
  terms = changes.applied_to(offer, today)
  (_, _, earlier) = state.next_amendment(viewer.brand(), id)
  if terms != offer.terms and earlier >= max_amendments {
    fail error.conflict("the offer has had too many amendments", code: "over_quota")
  }

  Proposal { existing: offer, terms, needs_room: needs_room(offer, terms) }
}

// It's inline so that the proof of `State.rules` can follow the assessment into it.
inline fn save(edit state: State, edit tx: Tx, viewer: Viewer, id: Str, terms: Terms) -> Response {
  (was, today) = (viewer.offer(state, id), time.date(tx.now))
  if terms == was.terms { return offer_reply(state, viewer, was, today) }

  key = state.keys.get(tx.user_id) else panic("a writer has a key")
  entry = Amendment {
    at: tx.now,
    by: key.label,
    delivered: was.delivered,
    before: was.terms,
    after: terms,
  }

  offer = amend(was, terms, today)
  viewer.put_offer(edit state, offer)
  state.amendments.insert(state.next_amendment(viewer.brand(), id), viewer.own(entry))
  reviews.request(edit tx, viewer.brand())
  offer_reply(state, viewer, offer, today)
}

data AmendmentList is Json { amendments: List<Amendment> }

fn list_amendments(caller: SignedIn<Text>, request: Request, id: Str) -> AmendmentList {
  database.read(request, state => {
    viewer = access.viewer_for(state, caller, [:manager])
    _ = viewer.offer(state, id)  // This fails unless the brand has such an offer.
    rows = state.amendments.all().under(viewer.key(id)).values()
    AmendmentList { amendments: rows.map(row => copy viewer.open(row)) }
  })
}

fn show_remedies(caller: SignedIn<Text>, request: Request, id: Str) -> Remedies {
  now = Clock.now()
  database.read(request, state => {
    viewer = access.viewer_for(state, caller, [:manager])
    offer = viewer.offer(state, id)
    check_open(offer, time.date(now))
    remedies(state, viewer, offer, now)
  })
}
