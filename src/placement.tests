import ./reader { OptOuts }
import ./samples { day, sample_offer }

fn noon(number: Int) -> Moment { day(number).start_of_day() + 12h }

// Returns the ids of the offers on the reader's next page.
fn next_page(edit reader: Reader, open: [Offer], day_number: Int) -> Text {
  index = reader.pages.size
  load_page(edit reader, open, index, "", noon(day_number)).map(offer => copy offer.id).join(" ")
}

fn reloaded(edit reader: Reader, open: [Offer], day_number: Int) -> Text {
  load_page(edit reader, open, 0, "", noon(day_number)).map(offer => copy offer.id).join(" ")
}

test "a page takes two offers that don't compete" {
  var open = ["a", "b", "c", "d"].map(id => sample_offer(id, 100)), reader = Reader.new()
  open[1].terms.category = "a"
  expect next_page(edit reader, open, 0) == "a c"
  expect next_page(edit reader, open[..2], 0) == "a"
}

test "limits hold for the day and in all, even if the clock goes back" {
  var offer = sample_offer("a", 100), reader = Reader.new(), shown = List<Text>()
  offer.terms.max_per_reader = 5
  offer.terms.max_per_reader_per_day = 2
  for number in [-1, 0, 0, 0, 1, 0, 10, 1, 2, 2, 3] {
    shown.push(next_page(edit reader, [offer], number))
  }

  expect shown == ["", "a", "a", "", "a", "", "", "a", "a", "", ""]
}

test "an offer stops at what was promised" {
  var reader = Reader.new()
  expect next_page(edit reader, [Offer { ..sample_offer("a", 3), delivered: 3 }], 9) == ""
}

test "each kind of opt-out holds, on new pages and reloaded ones" {
  var open = [sample_offer("a", 100), sample_offer("b", 100)], reader = Reader.new()
  open[0].terms.partner = "acme"
  expect next_page(edit reader, open, 0) == "a b"

  (opt_outs, left) = each(
    (OptOuts { everything: true, partners: [], categories: [] }, ""),
    (OptOuts { everything: false, partners: ["acme"], categories: [] }, "b"),
    (OptOuts { everything: false, partners: [], categories: ["a"] }, "b"),
    (OptOuts { everything: false, partners: ["a"], categories: ["acme"] }, "a b"),
  )

  reader.opt_outs = opt_outs
  expect reloaded(edit reader, open, 0) == left and next_page(edit reader, open, 0) == left
}

test "a reload keeps an offer that has reached its limits, until it stops running" {
  var offer = sample_offer("a", 1), reader = Reader.new()
  offer.terms.max_per_reader = 1
  expect next_page(edit reader, [offer], 0) == "a"

  open = [sample_offer("b", 100), Offer { ..offer, delivered: 1 }]
  expect reloaded(edit reader, open, 9) == "a"
  expect reloaded(edit reader, open, 10) == "" and reloaded(edit reader, open[..1], 0) == ""
}
