// Corrects a sample by sums that are known for all of the readers.
//
// With many long offers, an audience may keep only a handful of readers, and they can be far keener
// or quieter than the rest. Changing how many each one stands for makes up for most of that.

// What one reader adds to a sum. `reader` is their position in the sample.
pub data Part { reader: Size, size: Size }

// `parts` leaves out those of the sample who add nothing.
pub data Sum { of_all: Size, parts: List<Part> = [] }

// Fitting one sum upsets the others, by less each time.
const rounds = 100
const close_enough = 0.000_2

// More than these would move a count far from its fit.
const top_ups = 3

// Returns how many readers each of the sample stands for, so that it comes close to each sum and
// passes none. Everyone still stands for themselves, so an audience that was kept whole stays so.
pub fn reweigh(counts: [Size], sums: [Sum]) -> List<Size> {
  if counts.all(count => count == 1) { return copy counts }

  var others = counts.map(count => F64(count - 1))
  targets = sums.map(sum => sum.target())
  for _ in 0..rounds {
    var furthest = 0.0
    for target in targets { furthest = max(furthest, target.fit(edit others)) }
    if furthest < close_enough { break }
  }

  // A few readers can't meet every sum at once, and too little room is the safer mistake.
  for target in targets {
    ratio = min(target.ratio_to(others), 1.0)
    for part in target.parts { others[part.reader] *= ratio }
  }

  var whole: List<Size> =
    others.map(count => 1 + (count.floor().to_int() else panic("a count is at most a sum")))
  sampled = List.filled_by(counts.size, reader => Size(reader)).filter(reader => counts[reader] > 1)
  by_loss = sampled.sorted_by(reader => others[reader].floor() - others[reader])
  top_up(edit whole, by_loss, sums)
  whole
}

// Makes up for rounding down, by adding one to each of these readers in turn if no sum is passed.
fn top_up(edit counts: [Size], in_turn: [Size], sums: [Sum]) {
  var left = sums.map(sum => sum.of_all - sum.parts.sum(part => counts[part.reader] * part.size))
  var adds_to = List.filled(counts.size, List<(Size, Size)>())
  for position, sum in sums {
    for part in sum.parts { adds_to[part.reader].push((position, part.size)) }
  }

  for _ in 0..top_ups {
    for reader in in_turn {
      if adds_to[reader].any(((sum, size)) => size > left[sum]) { continue }

      counts[reader] += 1
      for (sum, size) in adds_to[reader] { left[sum] -= size }
    }
  }
}

// What the readers outside the sample add to a sum, and its largest part.
type Target { parts: [Part], outside: F64, largest: F64 }

fn Sum.target(self) -> Target {
  outside = Size(@of_all - @parts.sum(part => part.size))
  largest = @parts.max_by(part => part.size)?.size else 1
  Target { parts: @parts, outside: F64(outside), largest: F64(largest) }
}

// What those readers add, over what they're taken to. `others` is how many of them each of the
// sample stands for. It's 1 if there are none to speak of.
fn Target.ratio_to(self, others: [F64]) -> F64 {
  taken = @parts.sum(part => others[part.reader] * F64(part.size))
  if taken < 0.01 { 1.0 } else { @outside / taken }
}

// Those who add the most are moved the furthest, so that the same readers can meet several sums.
// Returns how far off it was.
fn Target.fit(self, edit others: [F64]) -> F64 {
  error = @ratio_to(others) - 1.0
  step = error / @largest
  for part in @parts { others[part.reader] *= max(1.0 + step * F64(part.size), 0.0) }
  error.abs()
}
