// Keeps the flow problem small for a large brand, by letting some readers stand for others.
//
// An even sample would leave a small audience with a handful of readers, or none. So each reader is
// sampled at the rate that suits the smallest audience that they're in, and every audience keeps
// about the same number of readers, or all that it has. Keen readers and those in several small
// audiences are sampled more often, since they have the most to do with what rivals share.
import ./offer_set { OfferSet, max_offers, no_offers }

// A reader who could be shown something. `offers` are those that could reach them, and
// `work` is how many allowances they'd add to the forecast.
pub data Prospect { position: Size, offers: OfferSet, pages: Size, work: Size }

// A chosen reader stands for so many, and the forecast has them for just these offers.
pub data Pick { readers: Size, offers: OfferSet }

// A prospect who matters about as much as the average reader of an audience of `one_in`.
data Member { prospect: Prospect, one_in: Size }

// The prospects who have the same smallest audience, with those who are alike next to each other.
type Stratum = List<Member>

// Visits the readers who stand for the rest, if each audience is to keep `quota` of them, each with
// how many they stand for.
fn each_chosen(strata: [Stratum], quota: Size, visit: fn(Prospect, Size)) {
  for stratum in strata {
    var from = 0
    while stratum.get(from) is some(first) {
      run = stratum[from..].first_items(first.one_in.ceil_div(quota))
      visit(run[(run.size - 1) / 2].prospect, run.size)
      from += run.size
    }
  }
}

fn work_of(strata: [Stratum], quota: Size) -> Size {
  var work = 0
  each_chosen(strata, quota, (prospect, _) => work += prospect.work)
  work
}

// Returns the chosen readers, by their positions. Everyone stands for themselves if their work adds
// up to no more than `max_work`. `in_focus` has the offers whose overlaps matter the most.
pub fn choose(
  prospects: [Prospect],
  max_work: Size,
  in_focus: OfferSet = no_offers,
) -> Map<Size, Pick> {
  strata = strata_of(prospects, in_focus)
  var quota = strata.map(stratum => stratum[stratum.size - 1].one_in).max() else 1
  while quota > 1 and work_of(strata, quota) > max_work { quota = quota * 9 / 10 }

  var chosen = Map<Size, Pick>()
  each_chosen(strata, quota, (prospect, readers) => {
    chosen[prospect.position] = Pick { readers, offers: prospect.offers }
  })

  chosen
}

data Audience { readers: Size = 0, pages: Size = 0 }

fn audiences_of(prospects: [Prospect]) -> List<Audience> {
  var audiences = List.filled(max_offers, Audience {})
  for prospect in prospects {
    for offer in prospect.offers.positions() {
      audiences[offer].readers += 1
      audiences[offer].pages += prospect.pages
    }
  }

  audiences
}

// A reader's part in an audience counts both heads and pages, since a limit per reader can make
// either one what matters. It's rounded to a power of two, so that many readers have the same.
fn one_in(prospect: Prospect, audiences: [Audience]) -> Size {
  var squares = 0.0
  for offer in prospect.offers.positions() {
    Audience { readers, pages } = audiences[offer]
    part = (1.0 / F64(readers) + F64(prospect.pages) / F64(pages)) / 2.0
    squares += part * part
  }

  1 << (-squares.sqrt().log2()).round().to_int_clamped(0, 30)
}

// An audience that's in focus keeps its readers together, unless another is this many times
// smaller.
const focus_factor = 8

fn strata_of(prospects: [Prospect], in_focus: OfferSet) -> List<Stratum> {
  audiences = audiences_of(prospects)

  // These go by the offer and not by the size, or two audiences of one size would share a sample.
  var strata = Map<Size, Stratum>()
  for prospect in prospects {
    var smallest = (Int.max_value(), Size(max_offers))
    for offer in prospect.offers.positions() {
      factor = if in_focus.has(offer) { 1 } else { focus_factor }
      smallest = min(smallest, (factor * audiences[offer].readers, offer))
    }

    strata.get_or_insert(smallest.1, [])
      .push(Member { prospect, one_in: one_in(prospect, audiences) })
  }

  for _, edit stratum in strata {
    stratum.sort_by(member => {
      Prospect { offers, pages, .. } = member.prospect
      (member.one_in, offers.intersection(in_focus), pages, offers)
    })
  }

  strata.values()
}

// Adds readers for the audiences that a sample has missed by chance. Each offer then has as many as
// `fewest` gives for it, or all that there are. `focus` is the offer that may be decided.
pub fn fill_gaps(edit chosen: Map<Size, Pick>, prospects: [Prospect], fewest: [Size], focus: Size) {
  var kept = List.filled(max_offers, Size(0)), stood_for = List.filled(max_offers, Size(0))
  for _, pick in chosen {
    for offer in pick.offers.positions() {
      kept[offer] += 1
      stood_for[offer] += pick.readers
    }
  }

  var missed = no_offers, too_few = no_offers
  for offer, audience in audiences_of(prospects)[..fewest.size] {
    if stood_for[offer] * 2 < audience.readers { missed.add(offer) }
    if kept[offer] < fewest[offer] { too_few.add(offer) }
  }

  for prospect in prospects {
    (is_missed, wanting) = (prospect.offers.overlaps(missed), prospect.offers.intersection(too_few))
    if (not is_missed and wanting.is_empty()) or chosen.has(prospect.position) { continue }

    // Weighting can make one who stands for a second reader stand for any number. One who only
    // makes up the count has no other offers, since there may be thousands of those. But the
    // focus's readers keep theirs, or it would have pages that its rivals need.
    pick = if is_missed {
      Pick { readers: 2, offers: prospect.offers }
    } else {
      Pick { readers: 1, offers: if wanting.has(focus) { prospect.offers } else { wanting } }
    }

    chosen[prospect.position] = pick
    missed.remove_all(pick.offers)
    for offer in wanting.positions() {
      kept[offer] += 1
      if kept[offer] == fewest[offer] { too_few.remove(offer) }
    }
  }
}
