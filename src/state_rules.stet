// The conditions of `State.rules`, in its order. They repeat what the routes decide, and are
// written apart from them on purpose, so that one slip can't get past both.
//
// `key_id` is that of the caller's key. It's "" in a review, which has no caller.
part of state

fn only_operator_sets_up(before: State, after: State, is_operator: Bool) -> Bool {
  after.brands.all_changes(before.brands, (_, _, _) => is_operator)
    and after.keys.all_changes(before.keys, (_, _, _) => is_operator)
}

fn only_managers_change_posts(before: State, after: State, key_id: Str) -> Bool {
  before.is_manager_edit(key_id, before.posts, after.posts)
    and before.is_manager_edit(key_id, before.promoted_posts, after.promoted_posts)
}

fn State.is_manager_edit(
  self,
  key_id: Str,
  old_posts: store.Table<(Text, Text), Private<Post>>,
  new_posts: store.Table<(Text, Text), Private<Post>>,
) -> Bool {
  new_posts.all_changes(old_posts, ((brand, _), _, row) => {
    @has_role(key_id, brand, :manager) and is_owned_by(row, brand)
  })
}

fn only_app_changes_readers(before: State, after: State, key_id: Str) -> Bool {
  after.readers.all_changes(before.readers, ((brand, _), _, row) => {
    before.has_role(key_id, brand, :app) and is_owned_by(row, brand)
  })
}

fn State.has_role(self, key_id: Str, brand: Str, role: Role) -> Bool {
  @keys.get(key_id) is some(key) and key.brand == brand and key.role == role
}

// A row's owner decides who can read it, so it has to be the brand in the row's key.
fn is_owned_by<T>(row: Private<T>?, brand: Str) -> Bool {
  if row is some(stored) { stored.owner == brand } else { true }
}

// Only a manager makes an offer, and nobody removes one. Each part of it has its own rule below.
fn promises_stand(before: State, after: State, key_id: Str, now: Moment) -> Bool {
  after.offers.all_changes(before.offers, ((brand, id), old_row, new_row) => {
    rows = private_rows.read_as(brand)
    offer = new_row?.read(rows) else return false
    is_manager = before.has_role(key_id, brand, :manager)
    was = old_row?.read(rows) else return is_manager and offer.id == id
    is_review = key_id == ""
    offer.id == id
      and stage_is_allowed(was, offer, is_manager, is_review, now)
      and terms_are_allowed(was, offer, is_manager, time.date(now))
      and pace_is_allowed(was, offer)
      and outlook_is_allowed(was, offer, is_review)
  })
}

// A manager withdraws an offer, and may undo that in time. A review closes it for good.
fn stage_is_allowed(
  was: Offer,
  offer: Offer,
  is_manager: Bool,
  is_review: Bool,
  now: Moment,
) -> Bool {
  is_over = was.terms.ends < time.date(now)
  offer.stage == was.stage or match (was.stage, offer.stage) {
    (:open, :ended) => is_review and is_over
    (:open, :reinstatable(at)) => is_manager and at == now
    (:reinstatable(at), :open) => is_manager
      and not is_over
      and now <= at + 24h
      and offer.delivered == was.delivered
      and offer.outlook is none
    (:reinstatable(at), :withdrawn) => is_review and (is_over or now > at + 24h)
    else => false
  }
}

// A manager amends an offer only while it's open, and it keeps its count, partner and category.
fn terms_are_allowed(was: Offer, offer: Offer, is_manager: Bool, today: Date) -> Bool {
  if not is_amended(was, offer) { return true }

  is_manager
    and was.stage is :open
    and offer.stage is :open
    and today <= was.terms.ends
    and offer.delivered == was.delivered
    and offer.terms.partner == was.terms.partner
    and offer.terms.category == was.terms.category
}

// Only an amendment begins an offer's pace again.
fn pace_is_allowed(was: Offer, offer: Offer) -> Bool {
  offer.paced_from == was.paced_from or is_amended(was, offer)
}

// An outlook changes only with a review, an amendment or a reinstatement.
fn outlook_is_allowed(was: Offer, offer: Offer, is_review: Bool) -> Bool {
  offer.outlook == was.outlook or is_review or is_amended(was, offer) or is_reopened(was, offer)
}

fn is_amended(was: Offer, offer: Offer) -> Bool { offer.terms != was.terms }
fn is_reopened(was: Offer, offer: Offer) -> Bool { was.stage is not :open and offer.stage is :open }

// Each change to an offer's terms adds an entry to its record, which says just what happened.
fn amendments_are_recorded(before: State, after: State, key_id: Str, now: Moment) -> Bool {
  after.offers.all_changes(before.offers, ((brand, id), old_row, new_row) => {
    rows = private_rows.read_as(brand)
    was = old_row?.read(rows) else return true
    offer = new_row?.read(rows) else return false
    key = before.next_amendment(brand, id)
    offer.terms == was.terms
      or (not before.amendments.has(key)
        and after.amendments.get(key)?.read(rows) is some(entry)
        and entry.at == now
        and entry.by == before.keys.get(key_id)?.label
        and entry.delivered == was.delivered
        and entry.before == was.terms
        and entry.after == offer.terms)
  })
}

// A record changes in no other way.
fn entries_are_real(before: State, after: State) -> Bool {
  after.amendments.all_changes(before.amendments, (key, old_row, _) => {
    (brand, id, _) = key
    rows = private_rows.read_as(brand)
    was = before.offers.get((brand, id))?.read(rows) else return false
    offer = after.offers.get((brand, id))?.read(rows) else return false
    old_row is none and key == before.next_amendment(brand, id) and offer.terms != was.terms
  })
}

// A new offer has an assessment that passed it today, and so does any other that takes room.
fn room_was_assessed(before: State, after: State, today: Date) -> Bool {
  after.offers.all_changes(before.offers, ((brand, id), old_row, new_row) => {
    rows = private_rows.read_as(brand)
    offer = new_row?.read(rows) else return false
    if old_row?.read(rows) is some(was) and not takes_room(was, offer) { return true }

    after.has_assessment(brand, id, old_row is none, offer.terms, today)
  })
}

// A withdrawal freed all of an offer's room, so it needs some again for whatever it still owes.
fn takes_room(was: Offer, offer: Offer) -> Bool {
  needs_room(was, offer.terms) or (is_reopened(was, offer) and offer.owed() > 0)
}

fn State.has_assessment(
  self,
  brand: Str,
  id: Str,
  is_new: Bool,
  terms: Terms,
  today: Date,
) -> Bool {
  claim result == @was_found_to_fit(brand, id, is_new, terms, today)

  rows = private_rows.read_as(brand)
  made = @assessments.get(brand)?.read(rows) else return false
  made.passed(brand, if is_new { none } else { id }, terms, today)
    and @offers.all_with_key(it => it.open_in_brand, brand).keys().all(key => {
      key.1 == id
        or (@offers.get((brand, key.1))?.read(rows) is some(other)
          and made.beside.any(promise => promise.id == key.1 and promise.terms == other.terms))
    })
}

fn visits_keep_pages(before: State, after: State, now: Moment) -> Bool {
  after.readers.all_changes(before.readers, ((brand, _), old_row, new_row) => {
    rows = private_rows.read_as(brand)
    was = old_row?.read(rows) else Reader.new()
    new_row?.read(rows) is some(reader) and audit.keeps_visit(was, reader, now)
  })
}

// A number of showings for each offer, by its key.
type ByOffer = Map<(Text, Text), Int>

// Returns the showings that readers' rows have gained, or none if the audit refuses any of them.
fn allowed_showings(before: State, after: State, today: Date) -> ByOffer? {
  var showings = ByOffer()
  are_allowed = after.readers.all_changes(before.readers, ((brand, _), old_row, new_row) => {
    rows = private_rows.read_as(brand)
    reader = new_row?.read(rows) else return false
    was = old_row?.read(rows) else Reader.new()
    counted = audit.counted_offers(was, reader, today, id => {
      row = try before.offers.get((brand, id))
      copy try row.read(rows)
    })

    for id in counted else return false { showings.increment((brand, id)) }
    true
  })

  if are_allowed { showings } else { none }
}

// Whether the offers' counts have risen by just the showings that their readers have gained.
fn counts_match(before: State, after: State, take unmatched: ByOffer) -> Bool {
  _ = after.offers.all_changes(before.offers, (key, old_row, new_row) => {
    rows = private_rows.read_as(key.0)
    gained = (new_row?.read(rows)?.delivered else 0) - (old_row?.read(rows)?.delivered else 0)
    unmatched.get_or_insert(key, 0) -= gained
    true
  })

  unmatched.all((_, n) => n == 0)
}
