import ./offer { Stage }
import ./samples { at, day, sample_offer }

test "a reader forgets the showings of just those offers that can't come back" {
  (viewer, stages) =
    (viewer_for_review("north"), [Stage.open, :reinstatable(at(0, 9)), :withdrawn, :ended])
  var state = State {}, reader = Reader.new()
  for number, stage in stages {
    offer = Offer { ..sample_offer("{number}", 5), stage }
    viewer.put_offer(edit state, offer)
    reader.count_showing(offer, day(0))
  }

  reader.forget_closed(id => viewer.is_closed_for_good(state, id))
  expect reader.showings.keys() == ["0", "1"]
}
