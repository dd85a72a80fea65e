type Position = Int where 0 <= it < max_offers

fn set_of(positions: [Position]) -> OfferSet {
  var set = no_offers
  for offer in positions { set.add(offer) }
  set
}

test "a set of offers agrees with a plain list of their positions" (
  ours: List<Position>,
  theirs: List<Position>,
  offer: Position,
) {
  all = List.filled_by(max_offers, position => Size(position))
  (set, other) = (set_of(ours), set_of(theirs))
  expect set.positions().list() == all.filter(each => ours.has(each))
  expect set == OfferSet.of_those(all, each => ours.has(each))
  expect set.has(offer) == ours.has(offer) and set.is_empty() == ours.is_empty()
  expect set.size() == all.count(each => ours.has(each))
  expect set.intersection(other) == set_of(ours.filter(each => theirs.has(each)))
  expect set.overlaps(other) == ours.any(each => theirs.has(each))

  var changed = copy set
  changed.remove_all(other)
  changed.remove(offer)
  expect changed == set_of(ours.filter(each => not theirs.has(each) and each != offer))
}
