// The stored data, and the rules that every change to it has to follow.
import error
import time { Date }
import server/private_rows { Private }
import server/saved_state { Tx }
import server/store
import ./amendment { Amendment, needs_room }
import ./assessment { Assessment, Promise }
import ./audit
import ./names { Body, Title }
import ./offer { Offer, Terms }
import ./reader { Reader }

// The server's role for the operator, who sets up brands.
pub const operator_role = 1

pub data Brand { name: Title }

// A manager writes posts and offers. An app is the brand's own backend, which acts for its readers.
pub type Role = manager | app

pub data Key { brand: Text, role: Role, label: Title, hash: Text }
pub data KeyIndexes { hash: store.Index<Text>, brand: store.Index<Text> }

pub KeyIndexes is store.Indexes<Text, Key> {
  fn add_keys(edit self, _id: Text, key: Key) {
    @hash.add_unique(key.hash)
    @brand.add(key.brand)
  }
}

pub data Post { title: Title, body: Body, posted_at: Moment }

pub data OfferIndexes { open_in_brand: store.Index<Text>, reinstatable_in_brand: store.Index<Text> }

pub OfferIndexes is store.Indexes<(Text, Text), Private<Offer>> {
  fn add_keys(edit self, key: (Text, Text), row: Private<Offer>) {
    if row.read_for_index(@open_in_brand).stage is :open { @open_in_brand.add(key.0) }
    if row.read_for_index(@reinstatable_in_brand).stage is :reinstatable(_) {
      @reinstatable_in_brand.add(key.0)
    }
  }
}

// A brand's own rows are keyed by brand and id, and can only be read through access.stet.
pub type State {
  pub brands: store.Table<Text, Brand> = store.Table(),
  pub keys: store.Table<Text, Key, store.InMemory, KeyIndexes> = store.Table(),
  pub posts: store.Table<(Text, Text), Private<Post>> = store.Table(),
  pub readers: store.Table<(Text, Text), Private<Reader>> = store.Table(),
  pub offers: store.Table<(Text, Text), Private<Offer>, store.InMemory, OfferIndexes> =
    store.Table(),

  // Each offer's text, which is apart from it since an offer is written at every showing.
  pub promoted_posts: store.Table<(Text, Text), Private<Post>> = store.Table(),

  // Each offer's record, by its brand, its id and the number of amendments that came before.
  pub amendments: store.Table<(Text, Text, Int), Private<Amendment>> = store.Table(),

  // The assessment of each brand's latest offer, amendment or reinstatement, which is only here
  // for the rules to see.
  pub assessments: store.Table<Text, Private<Assessment>, store.Unsaved> = store.Table(),
}

pub State is store.Tables

pub const database = saved_state.Database<State>.new()

pub State is saved_state.Stored {
  keeps_jobs = true

  fn check_caller(self, user: saved_state.AppUser, _now: Moment) {
    if user.key_hash is not none and not @keys.has(user.id) {
      fail error.new(401, code: "key_revoked")
    }
  }

  fn rules(before: State, after: State, edit tx: Tx) {
    // A new table won't compile until it's listed here.
    State { brands, keys, posts, readers, offers, promoted_posts, amendments, assessments: _ } =
      after

    is_operator = tx.role >= operator_role
    by_operator = brands.all_changes(before.brands, (_, _, _) => is_operator)
      and keys.all_changes(before.keys, (_, _, _) => is_operator)
    kept_by_operator = tx.keeps_rule("only the operator sets up brands and keys", by_operator)
    proved require kept_by_operator

    by_managers = before.is_manager_edit(tx.user_id, before.posts, posts)
      and before.is_manager_edit(tx.user_id, before.promoted_posts, promoted_posts)
    kept_by_managers = tx.keeps_rule("only a brand's managers change its posts", by_managers)
    proved require kept_by_managers

    by_app = readers.all_changes(before.readers, ((brand, _), _, row) => {
      before.has_role(tx.user_id, brand, :app) and is_owned_by(row, brand)
    })

    kept_by_app = tx.keeps_rule("only a brand's app changes its readers", by_app)
    proved require kept_by_app

    promises_stand = offers.all_changes(before.offers, ((brand, id), old_row, new_row) => {
      rows = private_rows.read_as(brand)
      offer = new_row?.read(rows) else return false
      is_manager = before.has_role(tx.user_id, brand, :manager)
      was = old_row?.read(rows) else return is_manager and offer.id == id
      is_review = tx.user_id == ""
      is_over = was.terms.ends < time.date(tx.now)
      may_take_stage = match (was.stage, offer.stage) {
        (:open, :ended) => is_review and is_over
        (:open, :reinstatable(at)) => is_manager and at == tx.now
        (:reinstatable(at), :open) => is_manager
          and not is_over
          and tx.now <= at + 24h
          and offer.delivered == was.delivered
          and offer.outlook is none
        (:reinstatable(at), :withdrawn) => is_review and (is_over or tx.now > at + 24h)
        else => false
      }

      keeps_terms = offer.terms == was.terms
        and offer.paced_from == was.paced_from
        and (offer.stage == was.stage or may_take_stage)
        and (offer.outlook == was.outlook or is_review or is_reopened(was, offer))
      offer.id == id and (keeps_terms or (is_manager and may_amend(was, offer, time.date(tx.now))))
    })

    kept_promises_stand = tx.keeps_rule(
      "only a brand's managers make, amend, withdraw and reinstate its promises",
      promises_stand,
    )
    proved require kept_promises_stand

    are_recorded = offers.all_changes(before.offers, ((brand, id), old_row, new_row) => {
      rows = private_rows.read_as(brand)
      was = old_row?.read(rows) else return true
      offer = new_row?.read(rows) else return false
      key = before.next_amendment(brand, id)
      offer.terms == was.terms
        or (not before.amendments.has(key)
          and amendments.get(key)?.read(rows) is some(entry)
          and entry.at == tx.now
          and entry.by == before.keys.get(tx.user_id)?.label
          and entry.delivered == was.delivered
          and entry.before == was.terms
          and entry.after == offer.terms)
    })

    are_real = amendments.all_changes(before.amendments, (key, old_row, _) => {
      (brand, id, _) = key
      rows = private_rows.read_as(brand)
      was = before.offers.get((brand, id))?.read(rows) else return false
      offer = offers.get((brand, id))?.read(rows) else return false
      old_row is none and key == before.next_amendment(brand, id) and offer.terms != was.terms
    })

    kept_record = tx.keeps_rule(
      "an offer's record has just the changes to its terms",
      are_recorded and are_real,
    )
    proved require kept_record

    are_assessed = offers.all_changes(before.offers, ((brand, id), old_row, new_row) => {
      rows = private_rows.read_as(brand)
      offer = new_row?.read(rows) else return false
      if old_row?.read(rows) is some(was) and not takes_room(was, offer) { return true }

      after.has_assessment(brand, id, old_row is none, offer.terms, time.date(tx.now))
    })

    kept_are_assessed =
      tx.keeps_rule("new terms were found to fit that day, beside all that are open", are_assessed)
    proved require kept_are_assessed

    tx.guard_rule(
      "a visit keeps its pages, until the reader has been away for half an hour",
      readers.all_changes(before.readers, ((brand, _), old_row, new_row) => {
        rows = private_rows.read_as(brand)
        was = old_row?.read(rows) else Reader.new()
        new_row?.read(rows) is some(reader) and audit.keeps_visit(was, reader, tx.now)
      }),
    )

    // The showings that readers' rows have gained and offers' rows haven't yet been seen to match.
    var unmatched = Map<(Text, Text), Int>()
    are_allowed = readers.all_changes(before.readers, ((brand, _), old_row, new_row) => {
      rows = private_rows.read_as(brand)
      reader = new_row?.read(rows) else return false
      was = old_row?.read(rows) else Reader.new()
      counted = audit.counted_offers(was, reader, time.date(tx.now), id => {
        row = try before.offers.get((brand, id))
        copy try row.read(rows)
      })

      for id in counted else return false { unmatched.increment((brand, id)) }
      true
    })

    tx.guard_rule("a showing is on a new page, is allowed, and is never forgotten", are_allowed)

    _ = offers.all_changes(before.offers, (key, old_row, new_row) => {
      rows = private_rows.read_as(key.0)
      gained = (new_row?.read(rows)?.delivered else 0) - (old_row?.read(rows)?.delivered else 0)
      unmatched.get_or_insert(key, 0) -= gained
      true
    })

    tx.guard_rule("an offer counts just its readers' showings", unmatched.all((_, n) => n == 0))
  }
}

// The key of the next entry in an offer's record.
pub fn State.next_amendment(self, brand: Str, id: Str) -> (Text, Text, Int) {
  (brand, id, @amendments.count_under((brand, id)))
}

// Whether each of the brand's open offers, but for the one with this id, is among those promises.
pub spec fn State.others_are_among(self, brand: Str, id: Str, promises: [Promise]) -> Bool {
  every key in @offers.rows_with(it => it.open_in_brand, brand).keys() {
    key.1 == id
      or (@offers.row((brand, key.1))?.read(private_rows.read_as(brand)) is some(other)
        and promises.any(promise => promise.id == key.1 and promise.terms == other.terms))
  }
}

// Whether the brand's latest assessment passed these terms for this offer.
pub spec fn State.was_found_to_fit(
  self,
  brand: Str,
  id: Str,
  is_new: Bool,
  terms: Terms,
  today: Date,
) -> Bool {
  opaque
  @assessments.row(brand)?.read(private_rows.read_as(brand)) is some(made)
    and made.passed(brand, if is_new { none } else { id }, terms, today)
    and @others_are_among(brand, id, made.beside)
}

fn State.has_assessment(
  self,
  brand: Str,
  id: Str,
  is_new: Bool,
  terms: Terms,
  today: Date,
) -> Bool {
  claim result == @was_found_to_fit(brand, id, is_new, terms, today)

  rows = private_rows.read_as(brand)
  made = @assessments.get(brand)?.read(rows) else return false
  made.passed(brand, if is_new { none } else { id }, terms, today)
    and @offers.all_with_key(it => it.open_in_brand, brand).keys().all(key => {
      key.1 == id
        or (@offers.get((brand, key.1))?.read(rows) is some(other)
          and made.beside.any(promise => promise.id == key.1 and promise.terms == other.terms))
    })
}

fn is_reopened(was: Offer, offer: Offer) -> Bool { was.stage is not :open and offer.stage is :open }

// A withdrawal freed all of an offer's room, so it needs some again for whatever it still owes.
fn takes_room(was: Offer, offer: Offer) -> Bool {
  needs_room(was, offer.terms) or (is_reopened(was, offer) and offer.owed() > 0)
}

// An offer is amended only while it's open, and keeps its count, its partner and its category.
fn may_amend(was: Offer, offer: Offer, today: Date) -> Bool {
  offer.terms != was.terms
    and was.stage is :open
    and offer.stage is :open
    and today <= was.terms.ends
    and offer.delivered == was.delivered
    and offer.terms.partner == was.terms.partner
    and offer.terms.category == was.terms.category
}

fn State.is_manager_edit(
  self,
  key_id: Str,
  old_posts: store.Table<(Text, Text), Private<Post>>,
  new_posts: store.Table<(Text, Text), Private<Post>>,
) -> Bool {
  new_posts.all_changes(old_posts, ((brand, _), _, row) => {
    @has_role(key_id, brand, :manager) and is_owned_by(row, brand)
  })
}

fn State.has_role(self, key_id: Str, brand: Str, role: Role) -> Bool {
  @keys.get(key_id) is some(key) and key.brand == brand and key.role == role
}

// A row's owner decides who can read it, so it has to be the brand in the row's key.
fn is_owned_by<T>(row: Private<T>?, brand: Str) -> Bool {
  if row is some(stored) { stored.owner == brand } else { true }
}
