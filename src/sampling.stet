// Keeps the flow problem small for a large brand, by letting some readers stand for others.
//
// An even sample would leave a small audience with a handful of readers, or none. So each reader is
// sampled at the rate that suits the smallest audience that they're in, and every audience keeps
// about the same number of readers, or all that it has.

pub const max_offers = 64

// A reader who could be shown something. `offers` has a bit for each offer that could reach them,
// and `work` is how many allowances they'd add to the forecast.
pub data Prospect { position: Size, offers: u64, pages: Size, work: Size }

// A chosen reader stands for so many, and the forecast has them for just these offers.
pub data Pick { readers: Size, offers: u64 }

// The prospects who have the same smallest audience.
type Stratum { audience_size: Size, prospects: List<Prospect> = [] }

// Visits the readers who stand for the rest, if each audience is to keep `quota` of them, each with
// how many they stand for.
fn each_chosen(strata: [Stratum], quota: Size, visit: fn(Prospect, Size)) {
  for stratum in strata {
    for run in stratum.prospects.chunks(stratum.audience_size.ceil_div(quota)) {
      visit(run[(run.size - 1) / 2], run.size)
    }
  }
}

fn work_of(strata: [Stratum], quota: Size) -> Size {
  var work = 0
  each_chosen(strata, quota, (prospect, _) => work += prospect.work)
  work
}

// Returns the chosen readers, by their positions. Everyone stands for themselves if their work adds
// up to no more than `max_work`.
pub fn choose(prospects: [Prospect], max_work: Size) -> Map<Size, Pick> {
  strata = strata_of(prospects)
  var quota = prospects.size
  while quota > 1 and work_of(strata, quota) > max_work { quota = quota * 9 / 10 }

  var chosen = Map<Size, Pick>()
  each_chosen(strata, quota, (prospect, readers) => {
    chosen[prospect.position] = Pick { readers, offers: prospect.offers }
  })

  chosen
}

fn strata_of(prospects: [Prospect]) -> List<Stratum> {
  var audience_sizes: [Size; max_offers] = [0; max_offers]
  for prospect in prospects {
    each_bit(prospect.offers, offer => audience_sizes[offer] += 1)
  }

  // These go by the offer and not by the size, or two audiences of one size would share a sample.
  var strata = Map<Size, Stratum>()
  for prospect in prospects {
    var smallest = (Size(prospects.size), Size(max_offers))
    each_bit(prospect.offers, offer => smallest = min(smallest, (audience_sizes[offer], offer)))
    (audience_size, offer) = smallest
    strata.get_or_insert(offer, Stratum { audience_size }).prospects.push(prospect)
  }

  // Sorting puts readers who are alike in the same run.
  for _, edit stratum in strata {
    stratum.prospects.sort_by(prospect => (prospect.pages, prospect.offers))
  }

  strata.values()
}

pub fn each_bit(bits: u64, visit: fn(Size)) {
  for position in 0..max_offers {
    if ((bits >> position) & 1) == 1 { visit(position) }
  }
}
