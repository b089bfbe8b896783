// What the backend is asked to tell people.

import ./offers { Change, News, Offer, UserId }

// A message for one person about one of their own offers.
pub data Notice {
  to: UserId,
  news: News,
  // The offer as it stands after the news. A reply quotes its revision.
  offer: Offer,
  // When the offer closes unless something happens first.
  deadline: Moment?,
}

// Every notice is made here. Both sides hear of every change, even the side that made it.
pub fn announce(edit notices: List<Notice>, change: Change) {
  Change { offer, news } = change
  notices.push(Notice { to: offer.buyer, news, offer, deadline: offer.deadline() })
  notices.push(Notice { to: offer.seller, news, offer, deadline: offer.deadline() })
}
