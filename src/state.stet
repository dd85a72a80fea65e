// The stored data, and the rules that every change to it has to follow.
part state_rules

import error
import time { Date }
import server/private_rows { Private }
import server/saved_state { Tx }
import server/store
import ./amendment { Amendment, needs_room }
import ./assessment { Assessment, Promise }
import ./audit
import ./names { Body, Title }
import ./offer { Offer, Terms }
import ./reader { Reader }

// The server's role for the operator, who sets up brands.
pub const operator_role = 1

pub data Brand { name: Title }

// A manager writes posts and offers. An app is the brand's own backend, which acts for its readers.
pub type Role = manager | app

pub data Key { brand: Text, role: Role, label: Title, hash: Text }
pub data KeyIndexes { hash: store.Index<Text>, brand: store.Index<Text> }

pub KeyIndexes is store.Indexes<Text, Key> {
  fn add_keys(edit self, _id: Text, key: Key) {
    @hash.add_unique(key.hash)
    @brand.add(key.brand)
  }
}

pub data Post { title: Title, body: Body, posted_at: Moment }

pub data OfferIndexes { open_in_brand: store.Index<Text>, reinstatable_in_brand: store.Index<Text> }

pub OfferIndexes is store.Indexes<(Text, Text), Private<Offer>> {
  fn add_keys(edit self, key: (Text, Text), row: Private<Offer>) {
    if row.read_for_index(@open_in_brand).stage is :open { @open_in_brand.add(key.0) }
    if row.read_for_index(@reinstatable_in_brand).stage is :reinstatable(_) {
      @reinstatable_in_brand.add(key.0)
    }
  }
}

// A brand's own rows are keyed by brand and id, and can only be read through access.stet.
pub type State {
  pub brands: store.Table<Text, Brand> = store.Table(),
  pub keys: store.Table<Text, Key, store.InMemory, KeyIndexes> = store.Table(),
  pub posts: store.Table<(Text, Text), Private<Post>> = store.Table(),
  pub readers: store.Table<(Text, Text), Private<Reader>> = store.Table(),
  pub offers: store.Table<(Text, Text), Private<Offer>, store.InMemory, OfferIndexes> =
    store.Table(),

  // Each offer's text, which is apart from it since an offer is written at every showing.
  pub promoted_posts: store.Table<(Text, Text), Private<Post>> = store.Table(),

  // Each offer's record, by its brand, its id and the number of amendments that came before.
  pub amendments: store.Table<(Text, Text, Int), Private<Amendment>> = store.Table(),

  // The assessment of each brand's latest offer, amendment or reinstatement, which is only here
  // for the rules to see.
  pub assessments: store.Table<Text, Private<Assessment>, store.Unsaved> = store.Table(),
}

pub State is store.Tables

pub const database = saved_state.Database<State>.new()

pub State is saved_state.Stored {
  keeps_jobs = true

  fn check_caller(self, user: saved_state.AppUser, _now: Moment) {
    if user.key_hash is not none and not @keys.has(user.id) {
      fail error.new(401, code: "key_revoked")
    }
  }

  // state_rules.stet has a function for each of these.
  fn rules(before: State, after: State, edit tx: Tx) {
    // A new table won't compile until it's listed here, as a reminder to give it a rule.
    State {
      brands: _,
      keys: _,
      posts: _,
      readers: _,
      offers: _,
      promoted_posts: _,
      amendments: _,
      assessments: _,
    } = after

    by_operator = tx.keeps_rule(
      "only the operator sets up brands and keys",
      only_operator_sets_up(before, after, tx.role >= operator_role),
    )
    proved require by_operator

    by_managers = tx.keeps_rule(
      "only a brand's managers change its posts",
      only_managers_change_posts(before, after, tx.user_id),
    )
    proved require by_managers

    by_app = tx.keeps_rule(
      "only a brand's app changes its readers",
      only_app_changes_readers(before, after, tx.user_id),
    )
    proved require by_app

    stand = tx.keeps_rule(
      "only a brand's managers make, amend, withdraw and reinstate its promises",
      promises_stand(before, after, tx.user_id, tx.now),
    )
    proved require stand

    are_recorded = tx.keeps_rule(
      "an offer's record has just the changes to its terms",
      amendments_are_recorded(before, after, tx.user_id, tx.now)
        and entries_are_real(before, after),
    )
    proved require are_recorded

    are_assessed = tx.keeps_rule(
      "new terms were found to fit that day, beside all that are open",
      room_was_assessed(before, after, time.date(tx.now)),
    )
    proved require are_assessed

    tx.guard_rule(
      "a visit keeps its pages, until the reader has been away for half an hour",
      visits_keep_pages(before, after, tx.now),
    )

    counted = allowed_showings(before, after, time.date(tx.now))
    tx.guard_rule(
      "a showing is on a new page, is allowed, and is never forgotten",
      counted is not none,
    )
    if take counted is some(showings) {
      tx.guard_rule(
        "an offer counts just its readers' showings",
        counts_match(before, after, showings),
      )
    }
  }
}

// The key of the next entry in an offer's record.
pub fn State.next_amendment(self, brand: Str, id: Str) -> (Text, Text, Int) {
  (brand, id, @amendments.count_under((brand, id)))
}

// Whether each of the brand's open offers, but for the one with this id, is among those promises.
pub spec fn State.others_are_among(self, brand: Str, id: Str, promises: [Promise]) -> Bool {
  every key in @offers.rows_with(it => it.open_in_brand, brand).keys() {
    key.1 == id
      or (@offers.row((brand, key.1))?.read(private_rows.read_as(brand)) is some(other)
        and promises.any(promise => promise.id == key.1 and promise.terms == other.terms))
  }
}

// Whether the brand's latest assessment passed these terms for this offer.
pub spec fn State.was_found_to_fit(
  self,
  brand: Str,
  id: Str,
  is_new: Bool,
  terms: Terms,
  today: Date,
) -> Bool {
  opaque
  @assessments.row(brand)?.read(private_rows.read_as(brand)) is some(made)
    and made.passed(brand, if is_new { none } else { id }, terms, today)
    and @others_are_among(brand, id, made.beside)
}
