// Offer 0 is for all of 10,000 readers, and offer 1 for the first 30 of them.
fn prospects() -> List<Prospect> {
  List.filled_by(10_000, position => {
    Prospect { position, offers: if position < 30 { 3 } else { 1 }, pages: position % 7, work: 1 }
  })
}

test "everyone stands for themselves if there's room" {
  chosen = choose(prospects(), 10_000)
  expect chosen.size == 10_000 and chosen.all((_, pick) => pick.readers == 1)
  expect choose([], 0).is_empty()
}

test "a sample keeps all of a small audience" {
  chosen = choose(prospects(), 200)
  expect 150 <= chosen.size <= 202
  for position in 0..30 { expect chosen.get(position)?.readers == 1 }
}

test "a sample stands for each reader once" (kinds: List<(u8, u8, u8)>, max_work: u8) {
  all = List.filled_by(kinds.size, position => {
    (offers, pages, work) = kinds[position]
    Prospect { position, offers, pages, work }
  })

  expect choose(all, max_work).values().sum(pick => pick.readers) == all.size
}
