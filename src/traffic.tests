import ./samples { day, reader_with }

// Each visit is a day and its pages, and each list of them is one reader's.
fn weeks_of(readers: [List<(Int, Size)>]) -> Int {
  var traffic = Traffic.new(day(0).day_number())
  for visits in readers { traffic.add(reader_with(visits).usage) }
  traffic.weeks()
}

fn daily(first: Int, pages: Size) -> List<(Int, Size)> {
  List.filled_by(-first, i => (first + i, pages))
}

test "the whole weeks since the launch repeat, whatever day it was on" {
  launch = each(-28..0)
  expect weeks_of([daily(-40, 5), daily(launch, 50)]) == max(-launch / 7, 1)
}

test "a rise of less than ten times is no launch" {
  expect weeks_of([daily(-40, 5), daily(-7, 49)]) == 4
  expect weeks_of([[(-30, 1)], [(-7, 9)]]) == 4
}

test "a monthly rush of the same readers is no launch" {
  expect weeks_of([daily(-40, 5), [(-35, 1_000), (-5, 1_000)]]) == 4
}

test "a launch still counts once its readers have gone quiet" {
  expect weeks_of([daily(-40, 5), daily(-20, 50).filter(visit => visit.0 < -7)]) == 2
}
