// Another brand's rows make no difference to a lookup by id, or to how it's refused.
part of access

type Outcome<T> = found(T) | refused(error.Error)

fn reader_outcome(state: State, viewer: Viewer, id: Str) -> Outcome<Reader> {
  :found(viewer.reader(state, id) catch failure { return :refused(failure) })
}

fn offer_outcome(state: State, viewer: Viewer, id: Str) -> Outcome<Offer> {
  :found(viewer.offer(state, id) catch failure { return :refused(failure) })
}

// Adds or replaces any reader and any offer of another brand.
pub fn hides_other_brands(
  edit state: State,
  viewer: Viewer,
  asked_id: Str,
  key: (Text, Text),
  reader: Private<Reader>,
  offer: Private<Offer>,
) -> ProofOnly<Bool> fails nothing {
  claim result

  if key.0 == viewer.brand() { return proof_only(true) }
  before = (reader_outcome(state, viewer, asked_id), offer_outcome(state, viewer, asked_id))
  state.readers.put(key, reader)
  state.offers.put(key, offer)
  after = (reader_outcome(state, viewer, asked_id), offer_outcome(state, viewer, asked_id))
  proof_only(identical(before, after))
}
