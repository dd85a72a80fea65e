import ./offer { Outlook }
import ./samples { day, sample_offer }

fn ranked_ids(open: [Offer], day_number: Int) -> Text {
  ranked(open, day(day_number)).map(offer => copy offer.id).join(" ")
}

test "the target rises evenly, and rounds up" {
  expect [-1, 0, 1, 8, 9, 10].map(number => target(sample_offer("a", 25), day(number)))
    == [0, 3, 5, 23, 25, 25]
  expect target(sample_offer("a", 1_000_000_000), day(4)) == 500_000_000
}

test "an offer rests at its target, and the one that lags by the largest share goes first" {
  open = [
    Offer { ..sample_offer("resting", 100), delivered: 60 },
    Offer { ..sample_offer("on-time", 100), delivered: 50 },
    Offer { ..sample_offer("large", 1_000), delivered: 400 },
    Offer { ..sample_offer("small", 10), delivered: 1 },
  ]

  expect ranked_ids(open, 5) == "small large on-time"
  expect ranked_ids(open, 6) == "small large on-time resting"
}

fn reviewed(id: Str, delivered: Size, needed_by_tonight: Size, pressure: Size) -> Offer {
  outlook = Outlook { made_at: Moment.epoch(), shortfall: none, needed_by_tonight, pressure }
  Offer { ..sample_offer(id, 100), delivered, outlook }
}

test "lag counts before an even pace, and that before pressure" {
  open = [
    reviewed("resting", 70, 70, 900),
    reviewed("hurrying", 60, 70, 900),
    reviewed("relaxed", 50, 0, 200),
    reviewed("pressed", 55, 0, 300),
    reviewed("lagging", 49, 0, 100),
  ]

  expect ranked_ids(open, 5) == "lagging pressed relaxed hurrying"
}
