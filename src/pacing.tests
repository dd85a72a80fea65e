import ./amendment { amend }
import ./offer { Outlook, Shortfall, Terms }
import ./samples { day, sample_offer }

fn ranked_ids(open: [Offer], day_number: Int) -> Text {
  ranked(wanting(open, day(day_number)), day(day_number)).map(offer => copy offer.id).join(" ")
}

test "the target rises evenly, and rounds up" {
  expect [-1, 0, 1, 8, 9, 10].map(number => target(sample_offer("a", 25), day(number)))
    == [0, 3, 5, 23, 25, 25]
  expect target(sample_offer("a", 1_000_000_000), day(4)) == 500_000_000
}

test "an offer rests at its target, and the one that lags by the largest share goes first" {
  open = [
    Offer { ..sample_offer("resting", 100), delivered: 60 },
    Offer { ..sample_offer("on-time", 100), delivered: 50 },
    Offer { ..sample_offer("large", 1_000), delivered: 400 },
    Offer { ..sample_offer("small", 10), delivered: 1 },
  ]

  expect ranked_ids(open, 5) == "small large on-time"
  expect ranked_ids(open, 6) == "small large on-time resting"
}

fn reviewed(id: Str, delivered: Size, needed_by_tonight: Size, pressure: Size) -> Offer {
  outlook = Outlook { made_at: Moment.epoch(), shortfall: none, needed_by_tonight, pressure }
  Offer { ..sample_offer(id, 100), delivered, outlook }
}

// On day 5, an offer that has had so many of its 100 showings gets a new promise and last day.
fn amended(delivered: Size, showings: Int, last_day: Int) -> Offer {
  offer = reviewed("amended", delivered, 100, 900)
  amend(offer, Terms { ..offer.terms, showings, ends: day(last_day) }, day(5))
}

fn targets(offer: Offer, day_numbers: [Int]) -> List<Int> {
  day_numbers.map(number => Int(target(offer, day(number))))
}

test "after an amendment, what's still owed is spread over the days that are left" {
  expect targets(amended(50, 300, 9), [4, 5, 6, 8, 9]) == [50, 100, 150, 250, 300]
  expect targets(amended(50, 100, 29), [5, 6, 28, 29]) == [52, 54, 98, 100]
  expect targets(amended(50, 60, 5), [5]) == [60] and targets(amended(50, 50, 9), [5]) == [50]
}

test "an offer that's amended before it starts is paced from its first day" {
  offer = sample_offer("a", 100)
  later = amend(offer, Terms { ..offer.terms, starts: day(5) }, day(-3))
  expect targets(later, [0, 4, 5, 9]) == [0, 0, 20, 100]
}

test "an offer that's topped up isn't behind for the days before" {
  lagging = Offer { ..sample_offer("lagging", 100), delivered: 49 }
  expect ranked_ids([amended(50, 1_000, 9), lagging], 5) == "lagging amended"
  expect ranked_ids([amended(50, 1_000, 9), lagging], 6) == "amended lagging"
}

test "risk counts before lag, lag before an even pace, and that before pressure" {
  open = [
    reviewed("resting", 70, 70, 900),
    reviewed("hurrying", 60, 70, 900),
    reviewed("relaxed", 50, 0, 200),
    reviewed("pressed", 55, 0, 300),
    reviewed("lagging", 49, 0, 100),
  ]

  expect ranked_ids(open, 5) == "hurrying lagging pressed relaxed"

  // The same goes for offers that are all at risk.
  at_risk =
    open.map(offer => reviewed(offer.id, offer.delivered, 70, offer.outlook?.pressure else 0))
  expect ranked_ids(at_risk, 5) == "lagging pressed relaxed hurrying"
}

// An offer that needs so many of today's chances.
fn urgent(
  id: Str,
  delivered: Size,
  needs: Size,
  chances_today: Size,
  is_short: Bool = false,
) -> Offer {
  shortfall = Shortfall { since: Moment.epoch(), showings: 1, rivals: [] }
  outlook = Outlook {
    made_at: Moment.epoch(),
    shortfall: if is_short { shortfall } else { none },
    needed_by_tonight: 100,
    urgent_until: delivered + needs,
    chances_today,
  }

  Offer { ..sample_offer(id, 100), delivered, outlook }
}

test "urgent offers go first, beginning with the one that has the fewest chances to spare" {
  open = [
    reviewed("lagging", 0, 0, 900),
    reviewed("at-risk", 5, 70, 900),
    urgent("served", 10, 0, 5),
    urgent("wide", 20, 58, 70),
    urgent("narrow", 60, 2, 12),
    urgent("narrow-and-behind", 40, 2, 12),
  ]

  expect ranked_ids(open, 5) == "narrow-and-behind narrow wide served at-risk lagging"
}

test "of rivals that are short, the furthest behind goes first unless other readers would do" {
  small = urgent("small", 20, 5, 61, is_short: true)
  large = urgent("large", 30, 55, 60, is_short: true)
  expect ranked_ids([large, small], 5) == "small large"

  narrow = urgent("narrow", 40, 5, 10, is_short: true)
  expect ranked_ids([large, small, narrow], 5) == "large narrow small"
}
