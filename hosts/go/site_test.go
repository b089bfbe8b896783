package main

import (
	"errors"
	"math"
	"reflect"
	"slices"
	"testing"
	"time"

	"stet/broker"
)

// A Go time has nanoseconds and a zone, and the broker's has neither.
var opening = time.Date(2027, 1, 7, 9, 0, 0, 123_456_789, time.FixedZone("Dubai", 4*60*60))

// testSite is a site whose clock the test sets, and whose notices are kept.
type testSite struct {
	*Site
	t     *testing.T
	clock time.Time
	inbox map[string][]broker.Notice
}

// newTestSite returns a site where Sam has listed the cars.
func newTestSite(t *testing.T, cars ...string) *testSite {
	s := &testSite{t: t, clock: opening, inbox: map[string][]broker.Notice{}}
	if err := s.open(&MemoryStore{}, 12*time.Hour); err != nil {
		t.Fatal(err)
	}
	for _, car := range cars {
		s.must(broker.EventListCar{Car: car, Seller: "sam"})
	}
	return s
}

// open starts the site from a store, with every inbox empty.
func (s *testSite) open(store Store, window time.Duration) (err error) {
	clear(s.inbox)
	s.Site, err = OpenSite(store, window, func() time.Time { return s.clock }, func(notice broker.Notice) {
		s.inbox[notice.To] = append(s.inbox[notice.To], notice)
	})
	return err
}

func (s *testSite) must(event broker.Event) broker.Outcome {
	s.t.Helper()
	outcome, err := s.Report(event)
	if err != nil {
		s.t.Fatalf("%+v: %v", event, err)
	}
	return outcome
}

func (s *testSite) mustFail(event broker.Event, want error) {
	s.t.Helper()
	if _, err := s.Report(event); !errors.Is(err, want) {
		s.t.Fatalf("%+v: got %v, want %v", event, err, want)
	}
}

func (s *testSite) bid(buyer, car string, terms broker.Terms) broker.Offer {
	s.t.Helper()
	s.must(broker.EventMakeOffer{Car: car, Buyer: buyer, Terms: terms})
	return s.latest(buyer)
}

// latest returns the offer in the last notice that a person got.
func (s *testSite) latest(user string) broker.Offer {
	return s.inbox[user][len(s.inbox[user])-1].Offer
}

func (s *testSite) mustHaveHeard(user string, want ...broker.News) {
	s.t.Helper()
	var got []broker.News
	for _, notice := range s.inbox[user] {
		got = append(got, notice.News)
	}
	if !slices.Equal(got, want) {
		s.t.Fatalf("%s heard %v, want %v", user, got, want)
	}
}

func asIs(price int64) broker.Terms {
	return broker.Terms{Price: dirhams(price), Expires: opening.Add(48 * time.Hour)}
}

func TestBargaining(t *testing.T) {
	s := newTestSite(t, "patrol")
	offer := s.bid("ali", "patrol", asIs(90_000))
	s.must(broker.EventCounter{Reply: reply("sam", offer, asIs(99_000))})
	s.mustFail(broker.EventCounter{Reply: reply("ali", offer, asIs(91_000))}, broker.RefusalOutOfDate)

	s.mustHaveHeard("ali", broker.NewsOffered, broker.NewsCountered)
	if price := s.latest("ali").Terms.Price.String(); price != "99000.00" {
		t.Fatalf("the price is %s", price)
	}
}

func (s *testSite) mustSee(car, viewer string, want ...broker.Offer) {
	s.t.Helper()
	got, err := s.broker.OffersFor(car, viewer)
	same := func(a, b broker.Offer) bool { return reflect.DeepEqual(a, b) }
	if err != nil || !slices.EqualFunc(got, want, same) {
		s.t.Fatalf("%s sees %+v, want %+v: %v", viewer, got, want, err)
	}
}

func TestASellerSeesEveryOfferAndABuyerOnlyTheirOwn(t *testing.T) {
	s := newTestSite(t, "patrol")
	alis := s.bid("علي", "patrol", asIs(90_000))
	beas := s.bid("bea", "patrol", asIs(85_000))

	s.mustSee("patrol", "sam", alis, beas)
	s.mustSee("patrol", "علي", alis)
	s.mustSee("patrol", "cy")
	s.mustSee("camry", "sam")
	if _, err := s.broker.OffersFor("patrol", ""); !errors.Is(err, broker.ErrInvalidArgument) {
		t.Fatalf("a viewer with no name gave %v", err)
	}
}

func TestOnlyItsOwnSidesCanWithdrawAnOffer(t *testing.T) {
	s := newTestSite(t, "patrol")
	alis := s.bid("ali", "patrol", asIs(90_000))
	beas := s.bid("bea", "patrol", asIs(85_000))
	s.mustFail(broker.EventWithdraw{Offer: alis.ID, By: "bea"}, broker.RefusalNoSuchOffer)

	s.must(broker.EventWithdraw{Offer: alis.ID, By: "ali"})
	s.mustSee("patrol", "sam", beas)
	s.must(broker.EventWithdraw{Offer: beas.ID, By: "sam"})
	s.mustHaveHeard("ali", broker.NewsOffered, broker.NewsWithdrawn)
	s.mustHaveHeard("bea", broker.NewsOffered, broker.NewsDeclined)
}

func TestACarCanBeDelistedOnlyByItsSellerAndOutsideADeal(t *testing.T) {
	s := newTestSite(t, "patrol")
	offer := s.bid("ali", "patrol", asIs(90_000))
	s.bid("bea", "patrol", asIs(85_000))
	delist := broker.EventDelistCar{Car: "patrol", Seller: "sam"}
	s.mustFail(broker.EventDelistCar{Car: "patrol", Seller: "ali"}, broker.RefusalNoSuchCar)
	s.must(broker.EventAccept{Reply: reply("sam", offer, offer.Terms)})
	s.mustFail(delist, broker.RefusalCarInDeal)

	s.must(broker.EventBackOut{Offer: offer.ID, By: "sam"})
	s.must(delist)
	s.mustHaveHeard("bea", broker.NewsOffered, broker.NewsLinedUp, broker.NewsRevived, broker.NewsCarDelisted)
	s.mustSee("patrol", "sam")
	s.mustFail(broker.EventMakeOffer{Car: "patrol", Buyer: "cy", Terms: asIs(1)}, broker.RefusalNoSuchCar)
}

func TestBadValuesAreRejectedAndTheBrokerCarriesOn(t *testing.T) {
	s := newTestSite(t, "patrol")
	noTime := asIs(90_000)
	noTime.Inspection = new(time.Duration)
	for _, event := range []broker.Event{
		nil,
		broker.EventListCar{Car: "", Seller: "sam"},
		broker.EventListCar{Car: "\xff", Seller: "sam"},
		broker.EventMakeOffer{Car: "patrol", Buyer: "", Terms: asIs(90_000)},
		broker.EventMakeOffer{Car: "patrol", Buyer: "ali", Terms: asIs(0)},
		broker.EventMakeOffer{Car: "patrol", Buyer: "ali", Terms: asIs(-1)},
		broker.EventMakeOffer{Car: "patrol", Buyer: "ali", Terms: noTime},
	} {
		s.mustFail(event, broker.ErrInvalidArgument)
	}
	s.bid("ali", "patrol", asIs(90_000))
}

func TestABackupStepsInWhenTheInspectionIsOverdue(t *testing.T) {
	s := newTestSite(t, "patrol")
	window := 72 * time.Hour
	terms := asIs(90_000)
	terms.Inspection = &window
	offer := s.bid("ali", "patrol", terms)
	s.bid("bea", "patrol", asIs(85_000))

	// These terms still have their nanoseconds and zone, and have to count as the same.
	s.clock = *s.must(broker.EventAccept{Reply: reply("sam", offer, terms)}).NextDeadline
	if want := opening.Add(window).Truncate(time.Microsecond); !s.clock.Equal(want) {
		t.Fatalf("the deadline is %v, want %v", s.clock, want)
	}
	if err := s.CloseOverdue(); err != nil {
		t.Fatal(err)
	}

	revived := s.latest("bea")
	s.mustFail(broker.EventAccept{Reply: reply("sam", revived, revived.Terms)}, broker.RefusalNeedsRenewal)
	fresh := broker.Terms{Price: dirhams(85_000), Expires: s.clock.Add(time.Hour)}
	s.must(broker.EventRenew{Reply: reply("bea", revived, fresh)})
	s.must(broker.EventAccept{Reply: reply("sam", s.latest("bea"), fresh)})
	s.must(broker.EventCompleteSale{Offer: revived.ID})

	s.mustHaveHeard("ali", broker.NewsOffered, broker.NewsAccepted, broker.NewsInspectionOverdue)
	s.mustHaveHeard("bea", broker.NewsOffered, broker.NewsLinedUp, broker.NewsRevived,
		broker.NewsRenewed, broker.NewsAccepted, broker.NewsSold)
}

func TestARestartKeepsDealsAndDeadlines(t *testing.T) {
	s := newTestSite(t, "patrol")
	longest := time.Duration(math.MaxInt64)
	farOff := broker.Terms{
		Price:      broker.AedFromUnits(math.MaxInt64),
		Inspection: &longest,
		Expires:    time.Date(12_000, 1, 1, 0, 0, 0, 0, time.UTC),
	}
	offer := s.bid("ali", "patrol", farOff)
	s.bid("bea", "patrol", asIs(85_000))
	deadline := *s.must(broker.EventAccept{Reply: reply("sam", offer, farOff)}).NextDeadline

	saved, err := s.broker.Save()
	if err != nil {
		t.Fatal(err)
	}
	if _, err := broker.BrokerRestore(saved[1:]); !errors.Is(err, broker.BadSnapshotUnreadable) {
		t.Fatalf("a damaged snapshot gave %v", err)
	}
	if s.broker, err = broker.BrokerRestore(saved); err != nil {
		t.Fatal(err)
	}

	if restored := s.must(broker.EventTick{}).NextDeadline; !restored.Equal(deadline) {
		t.Fatalf("the deadline is %v, want %v", restored, deadline)
	}
	s.must(broker.EventFailInspection{Offer: offer.ID})
	s.mustHaveHeard("bea", broker.NewsOffered, broker.NewsLinedUp, broker.NewsRevived)
}
