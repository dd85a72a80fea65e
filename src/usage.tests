test "pages are added up by the hour, in any order, and kept for four whole weeks" {
  noon = Moment.epoch() + 24h * 100 + 12h
  var usage = Usage.new()
  for at in [noon, noon - 24h * 29, noon + 59m, noon - 24h * 28 - 12h, noon + 1h] {
    usage.record(at, 2)
  }

  usage.forget_old(noon)
  expect usage.first_day == 71
  expect usage.hours.map(use => (Int(use.day), Int(use.hour), Int(use.pages)))
    == [(100, 12, 4), (72, 0, 2), (100, 13, 2)]
  expect usage.pages_between(72, 99) == 2 and usage.pages_between(100, 100) == 6
}
