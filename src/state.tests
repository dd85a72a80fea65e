// These tests break each rule in `State.rules` on purpose. The routes never do, so nothing else
// would notice if a rule were weakened or removed.
import ./samples { sample_offer }

// Each key's id is its brand and its role, as in "north manager".
fn sample_state() -> State {
  var state = State {}
  for brand in ["north", "south"] {
    state.brands.insert(brand, Brand { name: "A bank" })
    for role in Role.all {
      id = "{brand} {role.name}"
      state.keys.insert(id, Key { brand, role, label: "A key", hash: id })
    }
  }

  state.offers.insert(("north", "loans"), Private("north", sample_offer("loans", 5)))
  withdrawn = Offer { ..sample_offer("cards", 5), stage: :withdrawn }
  state.offers.insert(("north", "cards"), Private("north", withdrawn))
  state
}

// Returns the name of the rule that this user's edit breaks, or "" if it's allowed.
fn broken_rule(user_id: Str, make_edit: fn(edit State)) -> Text {
  before = sample_state()
  role = if user_id == "operator" { operator_role } else { 0 }
  var after = copy before, tx = saved_state.fake_tx(user_id, Moment.epoch(), role)
  make_edit(edit after)
  saved_state.run_rules(before, after, edit tx)
  if tx.broken_rule is some(rule) { "{rule.text()}" } else { "" }
}

fn add_brand(edit state: State) { state.brands.put("west", Brand { name: "West" }) }

test "only the operator sets up brands and keys" {
  rule = "only the operator sets up brands and keys"
  expect broken_rule("operator", add_brand) == ""
  expect broken_rule(each("", "north manager"), add_brand) == rule
  expect broken_rule("north manager", state => state.keys.remove("north app")) == rule
}

fn add_post(edit state: State, brand: Str, owner: Str) {
  post = Post { title: "News", body: "", posted_at: Moment.epoch() }
  state.posts.put((brand, "post"), Private(owner, post))
}

test "only a brand's managers change its posts" {
  rule = "only a brand's managers change its posts"
  expect broken_rule("north manager", state => add_post(edit state, "north", "north")) == ""
  expect broken_rule("north manager", state => add_post(edit state, "north", "south")) == rule
  other = each("north app", "south manager", "operator", "")
  expect broken_rule(other, state => add_post(edit state, "north", "north")) == rule
}

fn add_reader(edit state: State, brand: Str, owner: Str) {
  state.readers.put((brand, "bo"), Private(owner, Reader.new()))
}

test "only a brand's app changes its readers" {
  rule = "only a brand's app changes its readers"
  expect broken_rule("north app", state => add_reader(edit state, "north", "north")) == ""
  expect broken_rule("north app", state => add_reader(edit state, "north", "south")) == rule
  other = each("north manager", "south app", "operator", "")
  expect broken_rule(other, state => add_reader(edit state, "north", "north")) == rule
}

fn broken_by_offer(user_id: Str, offer: Offer) -> Text {
  broken_rule(user_id, state => state.offers.put(("north", offer.id), Private("north", offer)))
}

test "only a brand's managers make and withdraw its promises, whose terms never change" {
  rule = "only a brand's managers make and withdraw its promises, whose terms never change"
  for offer in [sample_offer("new", 5), Offer { ..sample_offer("loans", 5), stage: :withdrawn }] {
    expect broken_by_offer("north manager", offer) == ""
    for other in ["north app", "south manager", ""] { expect broken_by_offer(other, offer) == rule }
  }

  expect broken_by_offer("north manager", sample_offer("loans", 6)) == rule
  expect broken_by_offer("north manager", sample_offer("cards", 5)) == rule
  expect broken_rule("north manager", state => state.offers.remove(("north", "loans"))) == rule
}
