// Brands with so many readers and long offers that the forecast has to be cut down to size.
import server/private_rows { Private }
import ./access
import ./assessment { assess }
import ./campaigns { Brand, Habit, daily, loan }
import ./offer { Offer, Terms }
import ./samples { at }
import ./state { State }

// Adds an offer without assessing it.
fn Brand.add(edit self, terms: Terms) {
  @offers.push(Offer { id: @offers.size.zero_pad(2), terms })
}

// Adds offers of one showing on these days: one to each region, and 30 to everyone.
fn Brand.add_small_offers(edit self, regions: Size, first: Int, last: Int) {
  for region in 0..regions {
    @add(Terms { ..loan(1, first, last, ["region-{region}"]), category: "shops" })
  }

  for _ in 0..30 { @add(Terms { ..loan(1, first, last), category: "travel" }) }
}

fn Brand.state(self) -> State {
  var state = State {}
  for number, reader in @readers {
    state.readers.put(("north", "{number}"), Private("north", reader))
  }

  for offer in @offers {
    state.offers.put(("north", offer.id), Private("north", offer))
  }

  state
}

// It's none if the terms fit, as a new offer, an amendment or a reinstatement.
fn only_room_for(state: State, terms: Terms, now: Moment, amends: Text? = none) -> Size? {
  assess(state, access.viewer_for_review("north"), terms, now, amends).only_room_for
}

test "an audience that's spread over the regions keeps its room and its pace" {
  set_time_limit(120s)
  var brand = Brand {}
  for region in 0..25 {
    brand.add_regulars(1_000, "region-{region}", Habit { ..daily, hour: 23 })
  }

  savers = List.filled_by(1_250, number => number / 50 * 1_000 + number % 50)
  for saver in savers { brand.readers[saver].segments.push("savers") }
  brand.add(loan(900, 0, 89, ["savers"]))
  brand.add_small_offers(25, 0, 89)

  brand.review(at(0, 0))
  expect brand.warned.is_empty()
  expect 100_000 <= brand.room_for(loan(1, 0, 89, ["savers"])) <= 111_600

  for saver in savers { brand.visit(saver, 1, at(0, 23)) }
  expect brand.offers[0].delivered == 10
  expect only_room_for(brand.state(), loan(901, 0, 89, ["savers"]), at(0, 23), "00") is none
}
