import ./samples { at }

test "a visit goes on for exactly half an hour, and if the clock goes back" {
  var reader = Reader.new()
  expect reader.start_visit("first", at(0, 9)) == "first"
  (away, id) = each((30m, "first"), (30m + 1ms, "second"), (-48h, "first"))
  expect reader.start_visit("second", at(0, 9) + away) == id
}
