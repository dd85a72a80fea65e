// A set of the offers that a forecast is made for, which are named by their positions.
//
// A forecast works on such sets for every reader, so each is a single word with a bit per offer.

pub const max_offers = 64

pub type OfferSet { bits: u64 = 0 }

// A sample sorts by this order, to bring together the readers who have the same offers.
pub OfferSet is Equal, Ordered

pub const no_offers = OfferSet {}

// The positions of the items that pass the test.
pub fn OfferSet.of_those<T>(items: [T], passes: fn(T) -> Bool) -> OfferSet {
  require items.size <= max_offers

  var set = no_offers
  for offer, item in items {
    if passes(item) { set.add(offer) }
  }

  set
}

pub fn OfferSet.has(self, offer: Size) -> Bool { ((@bits >> offer) & 1) == 1 }
pub fn OfferSet.is_empty(self) -> Bool { @bits == 0 }
pub fn OfferSet.size(self) -> Size { @bits.count_ones() }

pub fn OfferSet.add(edit self, offer: Size) { @bits |= 1 << offer }
pub fn OfferSet.remove(edit self, offer: Size) { @bits &= ~(u64(1) << offer) }
pub fn OfferSet.remove_all(edit self, other: OfferSet) { @bits &= ~other.bits }

pub fn OfferSet.intersection(self, other: OfferSet) -> OfferSet {
  OfferSet { bits: @bits & other.bits }
}

pub fn OfferSet.overlaps(self, other: OfferSet) -> Bool { (@bits & other.bits) != 0 }

// The set's positions, from the lowest.
pub fn OfferSet.positions(self) -> Positions { Positions { left: @bits } }

pub type Positions { left: u64 }

pub Positions is Iterator {
  fn next(edit self) -> Size? {
    if @left == 0 { return none }

    offer = @left.trailing_zeros()
    @left &= @left - 1
    offer
  }
}
