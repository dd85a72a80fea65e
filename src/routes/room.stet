// How a request takes room, whether for a new offer, an amendment or a reinstatement.
import error
import json { Json }
import time
import server/http { Request, Response, SignedIn }
import server/saved_state { Tx }
import ../access { Viewer }
import ../assessment { Assessment, assess, if_current }
import ../offer { Offer, Terms }
import ../state { State, database }

// The longest text and the largest audience come to just over 100 KB.
pub const assessing = http.Options { max_body: 131_072, cpu: 30s, memory: 1 << 30, time_limit: 2m }

// The terms that a request asks for. `existing` is the offer as it's stored, or none for a new one.
pub data Proposal { existing: Offer?, terms: Terms, needs_room: Bool }

// Works out a request's proposal at this time, or fails with any refusal but the one for room.
pub type Propose = fn(State, Viewer, Moment) -> Proposal fails error.Error

// Saves the terms that were proposed, and returns the reply.
pub type Save = fn(edit State, edit Tx, Viewer, Terms) -> Response fails error.Error

const max_attempts = 5

// The flow is solved outside the change, since readers' pages would have to wait for it. If the
// brand's offers change meanwhile, it's solved again. It's inline so that `State.rules` is proved
// for each route's own `propose` and `save`.
pub inline fn save_if_it_fits(
  caller: SignedIn<Text>,
  request: Request,
  propose: Propose,
  save: Save,
) -> Response {
  var attempts = 0
  loop {
    attempts += 1
    assessment = assess_if_needed(caller, request, propose)
    return save_if_assessed(caller, request, assessment, propose, save) catch e {
      if e.client_code() == "try_again" and attempts < max_attempts { continue }
      fail e
    }
  }
}

// Returns none if the request needs no room, or is refused anyway. Its refusal is left to the
// change, so that a repeat of a request that was accepted gets its first reply.
fn assess_if_needed(caller: SignedIn<Text>, request: Request, propose: Propose) -> Assessment? {
  now = Clock.now()
  database.read(request, state => {
    viewer = access.viewer_for(state, caller, [:manager])
    proposal = propose(state, viewer, now) catch error.Error { status: 400 | 409, .. } {
      return none
    }

    if not proposal.needs_room { return none }
    some(assess(state, viewer, proposal.terms, now, proposal.existing?.id))
  })
}

// The proposal is worked out again here, with the showings and amendments that have come meanwhile.
inline fn save_if_assessed(
  caller: SignedIn<Text>,
  request: Request,
  assessment: Assessment?,
  propose: Propose,
  save: Save,
) -> Response {
  database.write(request, caller, (state, tx) => {
    viewer = access.writer_for(state, tx, :manager)
    Proposal { existing, terms, needs_room } = propose(state, viewer, tx.now)
    if needs_room {
      made = if_current(assessment, state, viewer, terms, time.date(tx.now), existing?.id) else {
        tx.rollback()
        fail error.conflict("the brand's offers changed meanwhile", code: "try_again")
      }

      // What the offer has delivered since needs no room.
      if made.only_room_for is some(room) { return no_room(max(room, existing?.delivered else 0)) }
      put_assessment(edit state, viewer, made)
    }

    save(edit state, edit tx, viewer, terms)
  })
}

data NoRoom is Json { error: Text, message: Text, room: Size }

fn no_room(room: Size) -> Response {
  message = "the forecast has room for only {room} of these showings"
  http.json(409, json.encode(NoRoom { error: "no_room", message, room }))
}

fn put_assessment(edit state: State, viewer: Viewer, made: Assessment) {
  proved require made.only_room_for is none and made.brand == viewer.brand()
  proved require every id: Text {
    if made.existing_id is none or made.existing_id == id {
      state.others_are_among(viewer.brand(), id, made.beside)
    }
  }

  claim every id: Text {
    if made.existing_id is none or made.existing_id == id {
      state.was_found_to_fit(viewer.brand(), id, made.existing_id is none, made.terms, made.day)
    }
  }

  state.assessments.put(viewer.brand(), viewer.own(made))
}
