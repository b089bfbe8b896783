import ../tests/samples { ali, bea, camry, cy, new_offer, patrol }

fn book_of(offers: [Offer]) -> Book {
  var book = Book.new()
  for offer in offers { book.put(offer) }
  book
}

test "offers are found by car and by buyer" {
  book = book_of([new_offer(1, ali, patrol), new_offer(2, bea, patrol), new_offer(3, ali, camry)])
  expect book.for_car(patrol) == [OfferId(1), OfferId(2)]
  expect book.of_buyer(ali) == [OfferId(1), OfferId(3)]
  expect book.between(camry, ali) == OfferId(3)
  expect book.between(camry, bea) is none and book.of_buyer(cy).is_empty()
}

test "an offer keeps its place in line when it changes" {
  var book =
    book_of([new_offer(1, ali, patrol), new_offer(2, bea, patrol), new_offer(3, cy, patrol)])
  book.put(Offer { ..new_offer(1, ali, patrol), revision: 2 })
  expect book.for_car(patrol) == [OfferId(1), OfferId(2), OfferId(3)]
  expect book.at(OfferId(1)).revision == 2
}

test "a closed offer leaves nothing behind" {
  book = book_of([new_offer(1, ali, patrol), Offer { ..new_offer(1, ali, patrol), stage: :closed }])
  expect book == Book.new()
}
