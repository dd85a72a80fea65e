fn sum_of(of_all: Size, sizes: [Size]) -> Sum {
  parts = List.filled_by(sizes.size, reader => Part { reader, size: sizes[reader] })
  Sum { of_all, parts: parts.filter(part => part.size > 0) }
}

test "a keen reader and a quiet one come to stand for those who are like them" {
  // Of 100 readers, 20 open 30 pages and the rest one.
  expect reweigh([50, 50], [sum_of(100, [1, 1]), sum_of(680, [30, 1])]) == [20, 80]
}

test "a sample that's right is left alone, and so is a reader who stands for nobody else" {
  expect reweigh([50, 50], [sum_of(100, [1, 1]), sum_of(1_550, [30, 1])]) == [50, 50]
  expect reweigh([1, 50], [sum_of(100, [1, 1])]) == [1, 99]
}

test "rounding loses no more of a sum than it has to" {
  expect reweigh(List.filled(10, Size(2)), [sum_of(24, List.filled(10, Size(1)))]).sum() == 24
}

// `outside` is what the readers who weren't sampled add.
data Drawn { sizes: [u16; 4], outside: u32 }

test "a sample passes no sum, even where they can't all be met" (
  others: [u16; 4],
  drawn: List<Drawn>,
) {
  sums = drawn.map(each => {
    sizes = each.sizes.map(size => Size(size))
    sum_of(sizes.sum() + each.outside, sizes)
  })

  counts = reweigh(others.map(count => Size(count) + 1), sums)
  expect counts.all(count => count >= 1)
  for sum in sums {
    expect sum.parts.sum(part => counts[part.reader] * part.size) <= sum.of_all
  }
}
