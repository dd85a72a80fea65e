// Adds up exactly what all of the readers have for each offer, which is what a sample is held to.
// One offer, or two rivals, can be counted reader by reader with no flow to solve.
part of forecast

// The offer that a sample is most careful of: it has no more room beside any one of its `rivals`
// than all of the readers give it. `spans` has the days that each offer has in common with it.
data Focus { offer: Size, rivals: OfferSet, spans: List<Span> }

// In an assessment, the last offer is the one being decided. A review decides none, so there it's
// just the brand's newest open offer. That gives it no claim on any page, and only makes the sample
// most exact about the pages that it shares with its rivals.
fn Focus.on_last(offers: [Offer], cycle: Cycle) -> Focus {
  offer = offers.size - 1
  category = offers[offer].terms.category
  Focus {
    offer,
    rivals: OfferSet.of_those(offers[..offer], other => other.terms.category == category),
    spans: offers.map(other => cycle.span_of(other, offers[offer])),
  }
}

fn Focus.with_rivals(self) -> OfferSet {
  var offers = copy @rivals
  offers.add(@offer)
  offers
}

// The most that a reader could be shown of an offer: today, on all of its days by the daily limit
// alone, and by both limits.
data Reach { today: Size = 0, by_day: Size = 0, in_all: Size = 0 }

fn Forecaster.reach_of(self, reader: Reader, pages: Pages, index: Size) -> Reach {
  (offer, span) = (@offers[index], @spans[index])
  left = reader.showings_left(offer)
  if left == 0 or offer.owed() == 0 { return Reach {} }

  is_on_today = pages.today > 0 and offer.terms.runs_on(@today)
  today = if is_on_today { min(pages.today, reader.showings_left_on(offer, @today)) } else { 0 }
  by_day = today + pages.habits.sum(habit => {
    habit.days_in(span) * min(habit.pages, offer.terms.max_per_reader_per_day)
  })

  Reach { today, by_day, in_all: min(by_day, left) }
}

// What the focus loses of its reach to a rival that has all of its own. Their daily limits may
// add up to more than a day's pages, but a limit in all may leave either of them days to spare.
fn Forecaster.lost_to(self, rival: Size, theirs: Reach, own: Reach, pages: Pages) -> Size {
  span = @focus.spans[rival]
  their_limit = @offers[rival].terms.max_per_reader_per_day
  own_limit = @offers[@focus.offer].terms.max_per_reader_per_day
  clashes = max(own.today + theirs.today - pages.today, 0) + pages.habits.sum(habit => {
    count = habit.pages
    habit.days_in(span) * max(min(count, own_limit) + min(count, their_limit) - count, 0)
  })

  max(clashes - (own.by_day - own.in_all) - (theirs.by_day - theirs.in_all), 0)
}

// What some readers have for each offer alone, and what the focus loses of that to each rival.
data Totals { reaches: List<Size>, lost_to: List<Size> }

fn Totals.new(offer_count: Size) -> Totals {
  Totals { reaches: List.filled(offer_count, 0), lost_to: List.filled(offer_count, 0) }
}

// The sums that a sample mustn't pass: what each rival leaves of the focus's reach, and then each
// offer's reach. Beside one rival, the focus has what that leaves, and at most as much more as the
// rival's reach is above its promise. So a sample within these adds nothing to its room.
fn Totals.bounds(self, focus: Focus) -> List<Size> {
  focus.rivals.positions().map(rival => Size(@reaches[focus.offer] - @lost_to[rival])) + @reaches
}

// Adds the reader to the totals, for the offers in `accepted`. Returns those that reach them.
fn Forecaster.add_to_totals(
  self,
  reader: Reader,
  pages: Pages,
  accepted: OfferSet,
  edit totals: Totals,
) -> OfferSet {
  of_focus = if accepted.has(@focus.offer) {
    @reach_of(reader, pages, @focus.offer)
  } else {
    Reach {}
  }

  var reaching = no_offers
  for index in accepted.positions() {
    reach = if index == @focus.offer { of_focus } else { @reach_of(reader, pages, index) }
    if reach.in_all == 0 { continue }

    reaching.add(index)
    totals.reaches[index] += reach.in_all
    if of_focus.in_all > 0 and @focus.rivals.has(index) {
      totals.lost_to[index] += @lost_to(index, reach, of_focus, pages)
    }
  }

  reaching
}
