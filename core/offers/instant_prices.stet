// Which offers a seller's instant price accepts. The market decides when to look.

part of offers

// What a seller would take for a car without being asked. No buyer is shown it.
pub data InstantPrice {
  price: Aed,
  // The longest inspection window that's allowed. If this isn't given, no inspection is.
  longest_inspection: Window?,
}

// Only terms that await the seller are the buyer's own, and still have their consent.
pub fn Offer.meets(self, instant: InstantPrice) -> Bool {
  if @stage != :awaiting_seller or @terms.price < instant.price { return false }
  window = @terms.inspection else return true
  instant.longest_inspection is some(longest) and window <= longest
}

// The higher price wins, and in a tie the older offer.
pub fn Offer.outranks(self, other: Offer) -> Bool {
  if @terms.price == other.terms.price { @id < other.id } else { @terms.price > other.terms.price }
}
