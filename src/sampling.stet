// Keeps the flow problem small for a large brand, by letting some readers stand for others.
//
// An even sample would leave a small audience with a handful of readers, or none. So each reader is
// sampled at the rate that suits the smallest audience that they're in, and every audience keeps
// about the same number of readers, or all that it has.

pub const max_offers = 64

// A reader who could be shown something. `offers` has a bit for each offer that could reach them,
// and `work` is how many allowances they'd add to the forecast.
pub data Prospect { position: Size, offers: u64, pages: Size, work: Size }

// A chosen reader stands for so many, and the forecast has them for just these offers.
pub data Pick { readers: Size, offers: u64 }

// The prospects who have the same smallest audience.
type Stratum { audience_size: Size, prospects: List<Prospect> = [] }

// Visits the readers who stand for the rest, if each audience is to keep `quota` of them, each with
// how many they stand for.
fn each_chosen(strata: [Stratum], quota: Size, visit: fn(Prospect, Size)) {
  for stratum in strata {
    for run in stratum.prospects.chunks(stratum.audience_size.ceil_div(quota)) {
      visit(run[(run.size - 1) / 2], run.size)
    }
  }
}

fn work_of(strata: [Stratum], quota: Size) -> Size {
  var work = 0
  each_chosen(strata, quota, (prospect, _) => work += prospect.work)
  work
}

// Returns the chosen readers, by their positions. Everyone stands for themselves if their work adds
// up to no more than `max_work`.
pub fn choose(prospects: [Prospect], max_work: Size) -> Map<Size, Pick> {
  strata = strata_of(prospects)
  var quota = prospects.size
  while quota > 1 and work_of(strata, quota) > max_work { quota = quota * 9 / 10 }

  var chosen = Map<Size, Pick>()
  each_chosen(strata, quota, (prospect, readers) => {
    chosen[prospect.position] = Pick { readers, offers: prospect.offers }
  })

  chosen
}

fn audience_sizes_of(prospects: [Prospect]) -> List<Size> {
  var sizes = List.filled(max_offers, Size(0))
  for prospect in prospects { each_bit(prospect.offers, offer => sizes[offer] += 1) }
  sizes
}

fn strata_of(prospects: [Prospect]) -> List<Stratum> {
  audience_sizes = audience_sizes_of(prospects)

  // These go by the offer and not by the size, or two audiences of one size would share a sample.
  var strata = Map<Size, Stratum>()
  for prospect in prospects {
    var smallest = (Size(prospects.size), Size(max_offers))
    each_bit(prospect.offers, offer => smallest = min(smallest, (audience_sizes[offer], offer)))
    (audience_size, offer) = smallest
    strata.get_or_insert(offer, Stratum { audience_size }).prospects.push(prospect)
  }

  // Sorting puts readers who are alike in the same run.
  for _, edit stratum in strata {
    stratum.prospects.sort_by(prospect => (prospect.pages, prospect.offers))
  }

  strata.values()
}

// Adds readers for the audiences that a sample has missed by chance. Each offer then has as many as
// `fewest` gives for it, or all that there are.
pub fn fill_gaps(edit chosen: Map<Size, Pick>, prospects: [Prospect], fewest: [Size]) {
  var kept = List.filled(max_offers, Size(0)), stood_for = List.filled(max_offers, Size(0))
  for _, pick in chosen {
    each_bit(pick.offers, offer => {
      kept[offer] += 1
      stood_for[offer] += pick.readers
    })
  }

  var missed: u64 = 0, too_few: u64 = 0
  for offer, size in audience_sizes_of(prospects)[..fewest.size] {
    if stood_for[offer] * 2 < size { missed |= 1 << offer }
    if kept[offer] < fewest[offer] { too_few |= 1 << offer }
  }

  for prospect in prospects {
    if (prospect.offers & (missed | too_few)) == 0 or chosen.has(prospect.position) { continue }

    // Weighting can make one who stands for a second reader stand for any number. One who only
    // makes up the count has no other offers, since there may be thousands of those. But the last
    // offer's readers keep theirs, or it would have pages that its rivals need.
    wanting = prospect.offers & too_few
    pick = if (prospect.offers & missed) != 0 {
      Pick { readers: 2, offers: prospect.offers }
    } else {
      is_for_last = (wanting >> (fewest.size - 1)) == 1
      Pick { readers: 1, offers: if is_for_last { prospect.offers } else { wanting } }
    }

    chosen[prospect.position] = pick
    missed &= ~pick.offers
    each_bit(wanting, offer => {
      kept[offer] += 1
      if kept[offer] == fewest[offer] { too_few &= ~(u64(1) << offer) }
    })
  }
}

pub fn each_bit(bits: u64, visit: fn(Size)) {
  var left = bits
  while left != 0 {
    visit(left.trailing_zeros())
    left &= left - 1
  }
}
