fn set_of(offers: [Size]) -> OfferSet {
  var set = no_offers
  for offer in offers { set.add(offer) }
  set
}

// Offer 0 is for all of 10,000 readers, and offer 1 for the first 30 of them.
fn prospects() -> List<Prospect> {
  List.filled_by(10_000, position => {
    offers = if position < 30 { set_of([0, 1]) } else { set_of([0]) }
    Prospect { position, offers, pages: position % 7, work: 1 }
  })
}

test "everyone stands for themselves if there's room" {
  chosen = choose(prospects(), 10_000)
  expect chosen.size == 10_000 and chosen.all((_, pick) => pick.readers == 1)
  expect choose([], 0).is_empty()
}

test "a sample keeps all of a small audience" {
  chosen = choose(prospects(), 200)
  expect 150 <= chosen.size <= 202
  for position in 0..30 { expect chosen.get(position)?.readers == 1 }
}

test "a sample keeps the few readers who open half of an audience's pages" {
  var all = prospects()[30..].map(prospect => Prospect { ..prospect, pages: 1 })
  for edit keen in all[..10] { keen.pages = 1_000 }
  chosen = choose(all, 100)
  expect chosen.size <= 100 and all[..10].all(keen => chosen.get(keen.position)?.readers == 1)
}

test "a sample stands for each reader once" (kinds: List<([Bool; 8], u8, u8)>, max_work: u8) {
  all = List.filled_by(kinds.size, position => {
    (reaches, pages, work) = kinds[position]
    Prospect { position, offers: OfferSet.of_those(reaches, is_reached => is_reached), pages, work }
  })

  expect choose(all, max_work).values().sum(pick => pick.readers) == all.size
}

test "an audience that was missed gets a reader to stand for it, and as many more as it needs" {
  var chosen = Map<Size, Pick>()
  chosen[9_999] = Pick { readers: 10_000, offers: set_of([0]) }
  fill_gaps(edit chosen, prospects(), [1, 3, 1], focus: 2)
  expect chosen.values()[1..] == [
    Pick { readers: 2, offers: set_of([0, 1]) },
    Pick { readers: 1, offers: set_of([1]) },
    Pick { readers: 1, offers: set_of([1]) },
  ]

  fill_gaps(edit chosen, prospects(), [1, 100], focus: 1)
  expect chosen.size == 31
}
