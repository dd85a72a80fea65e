import ./names { Names }
import ./offer { Audience }
import ./samples { sample_offer }

type Word = red | green | blue
type Words = List<Word> where it.size <= 3

fn names(words: [Word]) -> Names { words.map(word => Name(word.name)) }

data Targeting { partner: Word, category: Word, all_of: Words, any_of: Words, none_of: Words }

test "the matcher agrees with asking the reader about each offer" (
  targetings: [Targeting; 4],
  segments: Words,
  partners: Words,
  categories: Words,
  everything: Bool,
) {
  offers = targetings.map(each => {
    var offer = sample_offer(each.partner.name, 1)
    offer.terms.category = each.category.name
    offer.terms.audience = Audience {
      all_of: names(each.all_of),
      any_of: names(each.any_of),
      none_of: names(each.none_of),
    }

    offer
  })

  var reader = Reader.new()
  reader.segments = names(segments)
  reader.opt_outs.everything = everything
  reader.opt_outs.partners = names(partners)
  reader.opt_outs.categories = names(categories)

  expected = OfferSet.of_those(offers, offer => reader.accepts(offer.terms))
  expect Matcher.new(offers).accepted_by(reader) == expected
}

test "the matcher has a bit for each of the most offers" {
  offers = List.filled(max_offers, sample_offer("a", 1))
  expect Matcher.new(offers).accepted_by(Reader.new()).size() == 64
}
