// These tests break each rule in `State.rules` on purpose. The routes never do, so nothing else
// would notice if a rule were weakened or removed.
import ./access
import ./amendment { amend }
import ./assessment { assess }
import ./offer { Outlook, PaceStart, Stage }
import ./samples { day, reader_with, sample_offer }
import ./states { put_offer, put_reader }

fn noon() -> Moment { day(0).start_of_day() + 12h }

// Each key's id is its brand and its role, as in "north manager".
fn sample_state() -> State {
  var state = State {}
  for brand in ["north", "south"] {
    state.brands.insert(brand, Brand { name: "A bank" })
    for role in Role.all {
      id = "{brand} {role.name}"
      state.keys.insert(id, Key { brand, role, label: "A key", hash: id })
    }

    // Each brand has room for 20 showings of a category.
    state.readers.insert((brand, "regular"), Private(brand, reader_with([(-6, 10)])))
  }

  put_offer(edit state, sample_offer("loans", 5))
  put_offer(edit state, Offer { ..sample_offer("cards", 5), stage: :withdrawn })
  state
}

// Returns the name of the rule that this user's edit breaks, or "" if it's allowed.
fn broken_rule(user_id: Str, make_edit: fn(edit State)) -> Text {
  broken_from(sample_state(), user_id, make_edit)
}

fn broken_from(before: State, user_id: Str, make_edit: fn(edit State)) -> Text {
  role = if user_id == "operator" { operator_role } else { 0 }
  var after = copy before, tx = saved_state.fake_tx(user_id, noon(), role)
  make_edit(edit after)
  saved_state.run_rules(before, after, edit tx)
  if tx.broken_rule is some(rule) { "{rule.text()}" } else { "" }
}

fn add_brand(edit state: State) { state.brands.put("west", Brand { name: "West" }) }

test "only the operator sets up brands and keys" {
  rule = "only the operator sets up brands and keys"
  expect broken_rule("operator", add_brand) == ""
  expect broken_rule(each("", "north manager"), add_brand) == rule
  expect broken_rule("north manager", state => state.keys.remove("north app")) == rule
}

fn add_post(edit state: State, brand: Str, owner: Str) {
  post = Post { title: "News", body: "", posted_at: Moment.epoch() }
  state.posts.put((brand, "post"), Private(owner, post))
}

test "only a brand's managers change its posts" {
  rule = "only a brand's managers change its posts"
  expect broken_rule("north manager", state => add_post(edit state, "north", "north")) == ""
  expect broken_rule("north manager", state => add_post(edit state, "north", "south")) == rule
  other = each("north app", "south manager", "operator", "")
  expect broken_rule(other, state => add_post(edit state, "north", "north")) == rule
}

fn add_reader(edit state: State, brand: Str, owner: Str) {
  state.readers.put((brand, "bo"), Private(owner, Reader.new()))
}

test "only a brand's app changes its readers" {
  rule = "only a brand's app changes its readers"
  expect broken_rule("north app", state => add_reader(edit state, "north", "north")) == ""
  expect broken_rule("north app", state => add_reader(edit state, "north", "south")) == rule
  other = each("north manager", "south app", "operator", "")
  expect broken_rule(other, state => add_reader(edit state, "north", "north")) == rule
}

// Assesses the offer for a brand, and files that as north's latest assessment.
fn put_assessment(
  edit state: State,
  brand: Str,
  offer: Offer,
  now: Moment,
  existing_id: Text? = none,
) {
  made = assess(state, access.viewer_for_review(brand), offer.terms, now, existing_id)
  state.assessments.put("north", Private("north", made))
}

fn broken_by_offer(user_id: Str, offer: Offer) -> Text {
  broken_rule(user_id, state => {
    put_assessment(edit state, "north", offer, noon())
    put_offer(edit state, offer)
  })
}

fn loan_at(stage: Stage) -> Offer { Offer { ..sample_offer("loans", 5), stage } }

const promise_rule = "only a brand's managers make, amend, withdraw and reinstate its promises"

test "only a brand's managers make and withdraw its promises" {
  rule = promise_rule
  for offer in [sample_offer("new", 5), loan_at(:reinstatable(noon()))] {
    expect broken_by_offer("north manager", offer) == ""
    for other in ["north app", "south manager", ""] { expect broken_by_offer(other, offer) == rule }
  }

  reviewed = Offer {
    ..sample_offer("loans", 5),
    outlook: Outlook { made_at: noon(), shortfall: none },
  }

  expect broken_by_offer("", reviewed) == "" and broken_by_offer("south manager", reviewed) == rule
  expect broken_by_offer("", Offer { ..sample_offer("loans", 5), stage: :ended }) == rule

  expect broken_by_offer("north manager", sample_offer("loans", 6)) == record_rule
  expect broken_by_offer("north manager", sample_offer("cards", 5)) == rule
  expect broken_rule("north manager", state => state.offers.remove(("north", "loans"))) == rule
}

// Replaces one offer with another, which has an assessment, and returns the rule that's broken.
fn broken_by_replacing(was: Offer, offer: Offer, user_id: Str = "north manager") -> Text {
  var before = sample_state()
  put_offer(edit before, was)
  broken_from(before, user_id, state => {
    put_assessment(edit state, "north", offer, noon(), existing_id: offer.id)
    put_offer(edit state, offer)
  })
}

fn withdrawn_loan(ago: Duration) -> Offer { loan_at(:reinstatable(noon() - ago)) }

// The same offer, if its last day had been yesterday.
fn past_its_end(offer: Offer) -> Offer {
  Offer { ..offer, terms: Terms { ..offer.terms, starts: day(-2), ends: day(-1) } }
}

test "a withdrawal is saved with its time, which never restarts" {
  for offer in [withdrawn_loan(1s), withdrawn_loan(-1s), loan_at(:withdrawn)] {
    expect broken_by_replacing(loan_at(:open), offer) == promise_rule
  }

  for was in [withdrawn_loan(1h), loan_at(:withdrawn), loan_at(:ended)] {
    expect broken_by_replacing(was, withdrawn_loan(0s)) == promise_rule
  }
}

test "only a review makes a withdrawal final, once it's too late to undo" {
  closed = loan_at(:withdrawn)
  expect broken_by_replacing(withdrawn_loan(24h + 1ms), closed, "") == ""
  expect broken_by_replacing(past_its_end(withdrawn_loan(13h)), past_its_end(closed), "") == ""
  expect broken_by_replacing(withdrawn_loan(24h), closed, "") == promise_rule
  expect broken_by_replacing(withdrawn_loan(25h), closed, "south manager") == promise_rule
}

const assessment_rule = "new terms were found to fit that day, beside all that are open"

test "a new offer has to fit" {
  expect broken_by_offer("north manager", sample_offer("new", 20)) == ""
  expect broken_by_offer("north manager", sample_offer("new", 21)) == assessment_rule
}

type Shortcut =
  | none_made
  | other_terms
  | yesterdays
  | other_brands
  | used_twice
  | an_amendments
  | outdated

test "a new offer needs an assessment of its own" {
  (offer, shortcut) = (sample_offer("new", 5), each(Shortcut.all))
  expect assessment_rule == broken_rule("north manager", state => {
    match shortcut {
      :none_made => {}
      :other_terms => put_assessment(edit state, "north", sample_offer("new", 4), noon())
      :yesterdays => put_assessment(edit state, "north", offer, noon() - 24h)
      :other_brands => {
        state.offers.put(("south", "loans"), Private("south", sample_offer("loans", 5)))
        put_assessment(edit state, "south", offer, noon())
        state.offers.remove(("south", "loans"))
      }
      :used_twice => {
        put_assessment(edit state, "north", offer, noon())
        put_offer(edit state, Offer { ..offer, id: "twin" })
      }
      :an_amendments => put_assessment(edit state, "north", offer, noon(), existing_id: "loans")
      :outdated => {
        put_offer(edit state, sample_offer("loans", 4))
        put_assessment(edit state, "north", offer, noon())
        put_offer(edit state, sample_offer("loans", 5))
      }
    }

    put_offer(edit state, offer)
  })
}

test "only a brand's managers reinstate an offer, within 24 hours and by its last day" {
  open = loan_at(:open)
  expect broken_by_replacing(withdrawn_loan(24h), open) == ""
  for other in ["north app", "south manager", "operator", ""] {
    expect broken_by_replacing(withdrawn_loan(1h), open, other) == promise_rule
  }

  for was in [withdrawn_loan(24h + 1ms), loan_at(:withdrawn), loan_at(:ended)] {
    expect broken_by_replacing(was, open) == promise_rule
  }

  expect broken_by_replacing(past_its_end(withdrawn_loan(13h)), past_its_end(open)) == promise_rule
}

test "a reinstated offer keeps its terms, its count and its pace, but not its outlook" {
  open = Offer { ..running_loan(), paced_from: PaceStart { day: day(0), delivered: 1 } }
  outlook = Outlook { made_at: noon() - 2h, shortfall: none }
  was = Offer { ..open, stage: :reinstatable(noon() - 1h), outlook }
  expect broken_by_replacing(was, open) == ""

  wrong = each(
    Offer { ..open, terms: Terms { ..open.terms, showings: 4 } },
    Offer { ..open, delivered: 0 },
    Offer { ..open, paced_from: none },
    Offer { ..open, outlook },
  )

  expect broken_by_replacing(was, wrong) == promise_rule
}

test "a reinstated offer has to fit, unless it owes nothing" {
  // It has had 2 showings, and there's room for 20 more.
  outcomes = [(22, true), (23, true), (3, false), (2, false)].map(((showings, is_assessed)) => {
    open = Offer { ..sample_offer("loans", showings), delivered: 2 }
    var before = sample_state()
    put_offer(edit before, Offer { ..open, stage: :reinstatable(noon()) })
    broken_from(before, "north manager", state => {
      if is_assessed {
        put_assessment(edit state, "north", open, noon(), existing_id: "loans")
      }

      put_offer(edit state, open)
    })
  })

  expect outcomes == ["", assessment_rule, assessment_rule, ""]
}

const record_rule = "an offer's record has just the changes to its terms"

fn put_entry(edit state: State, number: Int, entry: Amendment) {
  state.amendments.put(("north", "loans", number), Private("north", entry))
}

// It has had 2 of its 5 showings.
fn running_loan() -> Offer { Offer { ..sample_offer("loans", 5), delivered: 2 } }

fn entry_for(was: Offer, after: Terms) -> Amendment {
  Amendment { at: noon(), by: "A key", delivered: was.delivered, before: was.terms, after }
}

// Amends the offer as a route should, then makes one more edit, and returns the rule that's broken.
fn broken_by_amending(
  was: Offer,
  terms: Terms,
  then: fn(edit State),
  user_id: Str = "north manager",
) -> Text {
  var before = sample_state()
  put_offer(edit before, was)
  broken_from(before, user_id, state => {
    offer = amend(was, terms, day(0))
    put_assessment(edit state, "north", offer, noon(), existing_id: "loans")
    put_offer(edit state, offer)
    put_entry(edit state, 0, entry_for(was, terms))
    then(edit state)
  })
}

test "only a brand's managers amend an offer, while it's open" {
  (was, terms) = (running_loan(), sample_offer("loans", 6).terms)
  expect broken_by_amending(was, terms, _ => {}) == ""
  expect broken_by_amending(was, terms, _ => {}, each("north app", "south manager", ""))
    == promise_rule

  stages = [Stage.reinstatable(noon()), :withdrawn, :ended]
  for closed in stages.map(stage => Offer { ..was, stage }) + [past_its_end(was)] {
    expect broken_by_amending(closed, terms, _ => {}) == promise_rule
  }
}

test "an amendment keeps the offer's count, partner and category, and nothing else moves its pace" {
  (was, terms) = (running_loan(), sample_offer("loans", 6).terms)
  for other in [Terms { ..terms, partner: "other" }, Terms { ..terms, category: "other" }] {
    expect broken_by_amending(was, other, _ => {}) == promise_rule
  }

  forgetful = sample_offer("loans", 6)
  expect broken_by_amending(was, terms, state => put_offer(edit state, forgetful)) == promise_rule

  repaced = Offer {
    ..sample_offer("loans", 5),
    paced_from: PaceStart { day: day(1), delivered: 0 },
  }

  expect broken_by_offer("north manager", repaced) == promise_rule
}

test "an amendment is recorded as it happened" {
  (was, terms) = (running_loan(), sample_offer("loans", 6).terms)
  entry = entry_for(was, terms)
  wrong = each(
    Amendment { ..entry, at: noon() - 1s },
    Amendment { ..entry, by: "Another key" },
    Amendment { ..entry, delivered: 0 },
    Amendment { ..entry, before: terms },
    Amendment { ..entry, after: was.terms },
  )

  expect broken_by_amending(was, terms, state => put_entry(edit state, 0, wrong)) == record_rule
  expect broken_by_amending(was, terms, state => put_entry(edit state, 1, entry)) == record_rule
}

test "a record gains no entry without an amendment, and never loses or changes one" {
  var before = sample_state()
  entry = entry_for(running_loan(), sample_offer("loans", 6).terms)
  put_entry(edit before, 0, entry)
  expect record_rule == broken_from(before, "north manager", state => match each(0, 1, 2) {
    0 => put_entry(edit state, 0, Amendment { ..entry, delivered: 0 })
    1 => put_entry(edit state, 1, entry)
    else => state.amendments.remove(("north", "loans", 0))
  })
}

test "an amendment has to fit, unless it only lowers the promise or leaves nothing owed" {
  was = running_loan()
  expect broken_by_amending(was, Terms { ..was.terms, showings: 22 }, _ => {}) == ""
  expect broken_by_amending(was, Terms { ..was.terms, showings: 23 }, _ => {}) == assessment_rule

  without_assessment = [(4, 9), (2, 20), (6, 9), (4, 20)].map(((showings, last_day)) => {
    terms = Terms { ..was.terms, showings, ends: day(last_day) }
    broken_by_amending(was, terms, state => state.assessments.remove("north"))
  })

  expect without_assessment == ["", "", assessment_rule, assessment_rule]
}

const showing_rule = "a showing is on a new page, is allowed, and is never forgotten"

fn put_rows(edit state: State, reader: Reader, offers: [Offer]) {
  put_reader(edit state, "ann", reader)
  for offer in offers { put_offer(edit state, offer) }
}

// Makes an edit to a reader and to these offers, and returns the rule that it breaks.
fn broken_by(was: Reader, offers: [Offer], change: fn(edit Reader, edit List<Offer>)) -> Text {
  var before = sample_state(), reader = copy was, changed = copy offers
  put_rows(edit before, was, offers)
  change(edit reader, edit changed)
  broken_from(before, "north app", state => put_rows(edit state, reader, changed))
}

fn count_all(edit reader: Reader, edit offers: List<Offer>) {
  for edit offer in offers {
    reader.count_showing(offer, day(0))
    offer.delivered += 1
  }
}

fn show_all(edit reader: Reader, edit offers: List<Offer>) {
  reader.add_page(offers.map(offer => copy offer.id), "", noon())
  count_all(edit reader, edit offers)
}

type Fault =
  | opted_out
  | partner_declined
  | category_declined
  | outside_audience
  | not_started
  | just_withdrawn
  | withdrawn
  | over_limit
  | over_daily_limit
  | competing

test "a showing has to be allowed" {
  var offers = [sample_offer("a", 5), sample_offer("b", 5)].map(offer => offer)
  var reader = Reader.new()
  show_all(edit reader, edit offers)
  expect broken_by(reader, offers, show_all) == ""

  match each(Fault.all) {
    :opted_out => reader.opt_outs.everything = true
    :partner_declined => reader.opt_outs.partners = ["a"]
    :category_declined => reader.opt_outs.categories = ["b"]
    :outside_audience => offers[0].terms.audience.all_of = ["students"]
    :not_started => offers[0].terms.starts = day(1)
    :just_withdrawn => offers[0].stage = :reinstatable(noon())
    :withdrawn => offers[0].stage = :withdrawn
    :over_limit => offers[0].terms.max_per_reader = 1
    :over_daily_limit => offers[0].terms.max_per_reader_per_day = 1
    :competing => offers[0].terms.category = "b"
  }

  expect broken_by(reader, offers, show_all) == showing_rule
}

test "a showing is on a new page, and is never forgotten" {
  var offers: List<Offer> = [sample_offer("a", 5)], reader = Reader.new()
  show_all(edit reader, edit offers)
  expect broken_by(reader, offers, count_all) == showing_rule
  expect broken_by(reader, offers, (ann, _) => ann.add_page(["a"], "", noon())) == showing_rule

  by_forgetting = [Stage.open, :reinstatable(noon() - 48h), :withdrawn, :ended].map(stage => {
    broken_by(reader, [Offer { ..offers[0], stage }], (ann, _) => ann.forget_closed(_ => true))
  })

  expect by_forgetting == [showing_rule, showing_rule, "", ""]
}

const visit_rule = "a visit keeps its pages, until the reader has been away for half an hour"

// A reader whose visit has one page with these offers, which they last looked at so long ago.
fn visitor(take offers: List<Text>, ago: Duration, visit_id: Str = "first") -> Reader {
  var reader = Reader.new()
  _ = reader.start_visit(visit_id, noon() - ago)
  reader.add_page(offers, "", noon() - ago)
  reader
}

test "a visit ends only after half an hour away" {
  var returned = Reader.new()
  _ = returned.start_visit("second", noon())
  expect broken_by(visitor([], 31m), [], (ann, _) => ann = copy returned) == ""
  expect broken_by(visitor([], 30m), [], (ann, _) => ann = copy returned) == visit_rule
  expect broken_by(visitor([], 31m), [], (ann, _) => ann = visitor([], 0s, "second")) == visit_rule
  expect broken_by(visitor([], 1m), [], (ann, _) => ann.see_empty_page(noon() - 1h)) == visit_rule
}

test "a visit's pages keep their offers, and are added one at a time" {
  was = visitor(["a"], 1m)
  expect broken_by(was, [], (ann, _) => ann.reload_page(0, "newer", noon())) == ""
  expect broken_by(was, [], (ann, _) => ann = visitor(["b"], 0s)) == visit_rule
  expect broken_by(was, [], (ann, _) => {
    ann = Reader.new()
    _ = ann.start_visit("first", noon())
  }) == visit_rule

  // The second of these would have an offer that was never counted.
  expect broken_by(was, [], (ann, _) => {
    ann.add_page([], "", noon())
    ann.add_page(["a"], "", noon())
  }) == visit_rule
}

test "an offer counts just its readers' showings" {
  rule = "an offer counts just its readers' showings"
  offers = [sample_offer("a", 5)]
  expect broken_by(Reader.new(), offers, (_, changed) => changed[0].delivered = 1) == rule
  expect broken_by(Reader.new(), offers, (ann, changed) => {
    show_all(edit ann, edit changed)
    changed[0].delivered = 0
  }) == rule
}
