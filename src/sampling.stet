// Keeps the flow problem small for a large brand, by letting some readers stand for others.
//
// An even sample would leave a small audience with a handful of readers, or none. So each reader is
// sampled at the rate that suits the smallest audience that they're in, and every audience keeps
// about the same number of readers, or all that it has.

pub const max_offers = 64

// A reader who could be shown something. `offers` has a bit for each offer that could reach them,
// and `work` is roughly how many allowances they'd add to the forecast.
pub data Prospect { position: Size, offers: u64, pages: Size, work: Size }

// The prospects who have the same smallest audience.
type Stratum { audience_size: Size, prospects: List<Prospect> = [], work: Size = 0 }

// How many of them one reader stands for, if each audience is to keep `quota` readers.
fn Stratum.stride(self, quota: Size) -> Size { @audience_size.ceil_div(quota) }

// Returns the chosen readers' positions, each with the number of readers that it stands for.
// Everyone stands for themselves if their work adds up to no more than `max_work`.
pub fn choose(prospects: [Prospect], max_work: Size) -> Map<Size, Size> {
  var strata = strata_of(prospects), quota = prospects.size
  while quota > 1 and strata.sum(stratum => stratum.work / stratum.stride(quota)) > max_work {
    quota = quota * 9 / 10
  }

  var chosen = Map<Size, Size>()
  for edit stratum in strata {
    // Sorting puts readers who are alike in the same run.
    stratum.prospects.sort_by(prospect => (prospect.pages, prospect.offers))
    for run in stratum.prospects.chunks(stratum.stride(quota)) {
      chosen[run[(run.size - 1) / 2].position] = run.size
    }
  }

  chosen
}

fn strata_of(prospects: [Prospect]) -> List<Stratum> {
  var audience_sizes: [Size; max_offers] = [0; max_offers]
  for prospect in prospects {
    each_bit(prospect.offers, offer => audience_sizes[offer] += 1)
  }

  // These go by the offer and not by the size, or two audiences of one size would share a sample.
  var strata = Map<Size, Stratum>()
  for prospect in prospects {
    var smallest = (Size(prospects.size), Size(max_offers))
    each_bit(prospect.offers, offer => smallest = min(smallest, (audience_sizes[offer], offer)))
    (audience_size, offer) = smallest
    edit stratum = strata.get_or_insert(offer, Stratum { audience_size })
    stratum.prospects.push(prospect)
    stratum.work += prospect.work
  }

  strata.values()
}

pub fn each_bit(bits: u64, visit: fn(Size)) {
  for position in 0..max_offers {
    if ((bits >> position) & 1) == 1 { visit(position) }
  }
}
