package main

import (
	"errors"
	"math"
	"reflect"
	"slices"
	"testing"
	"time"

	"stet/broker"
)

// testSite is a site whose clock the test sets, and whose notices are kept.
type testSite struct {
	*Site
	t     *testing.T
	clock time.Time
	inbox map[string][]broker.Notice
}

// newTestSite returns a site where Sam has listed the cars.
func newTestSite(t *testing.T, cars ...string) *testSite {
	s := &testSite{t: t, clock: opening, inbox: map[string][]broker.Notice{}}
	if err := s.open(&MemoryStore{}, 12*time.Hour); err != nil {
		t.Fatal(err)
	}
	for _, car := range cars {
		s.must(broker.EventListCar{Car: car, Seller: "Sam"})
	}
	return s
}

// open starts the site from a store, with every inbox empty.
func (s *testSite) open(store Store, window time.Duration) (err error) {
	clear(s.inbox)
	s.Site, err = OpenSite(store, window, func() time.Time { return s.clock }, func(notice broker.Notice) {
		s.inbox[notice.To] = append(s.inbox[notice.To], notice)
	})
	return err
}

func (s *testSite) must(event broker.Event) broker.Outcome {
	s.t.Helper()
	outcome, err := s.Report(event)
	if err != nil {
		s.t.Fatalf("%+v: %v", event, err)
	}
	return outcome
}

func (s *testSite) mustFail(event broker.Event, want error) {
	s.t.Helper()
	if _, err := s.Report(event); !errors.Is(err, want) {
		s.t.Fatalf("%+v: got %v, want %v", event, err, want)
	}
}

func (s *testSite) bid(buyer, car string, terms broker.Terms) broker.Offer {
	s.t.Helper()
	s.must(broker.EventMakeOffer{Car: car, Buyer: buyer, Terms: terms})
	return s.latest(buyer)
}

// latest returns the offer in the last notice that a person got.
func (s *testSite) latest(user string) broker.Offer {
	return s.inbox[user][len(s.inbox[user])-1].Offer
}

func (s *testSite) mustHaveHeard(user string, want ...broker.News) {
	s.t.Helper()
	var got []broker.News
	for _, notice := range s.inbox[user] {
		got = append(got, notice.News)
	}
	if !slices.Equal(got, want) {
		s.t.Fatalf("%s heard %v, want %v", user, got, want)
	}
}

func TestBargaining(t *testing.T) {
	s := newTestSite(t, "Patrol")
	offer := s.bid("Ali", "Patrol", asIs(90_000))
	s.must(broker.EventCounter{Reply: reply("Sam", offer, asIs(99_000))})
	s.mustFail(broker.EventCounter{Reply: reply("Ali", offer, asIs(91_000))}, broker.RefusalOutOfDate)

	s.mustHaveHeard("Ali", broker.NewsOffered, broker.NewsCountered)
	if price := s.latest("Ali").Terms.Price.String(); price != "99000.00" {
		t.Fatalf("the price is %s", price)
	}
}

func (s *testSite) mustSee(car, viewer string, want ...broker.Offer) {
	s.t.Helper()
	got, err := s.broker.OffersFor(car, viewer)
	same := func(a, b broker.Offer) bool { return reflect.DeepEqual(a, b) }
	if err != nil || !slices.EqualFunc(got, want, same) {
		s.t.Fatalf("%s sees %+v, want %+v: %v", viewer, got, want, err)
	}
}

func TestASellerSeesEveryOfferAndABuyerOnlyTheirOwn(t *testing.T) {
	s := newTestSite(t, "Patrol")
	alis := s.bid("علي", "Patrol", asIs(90_000))
	beas := s.bid("Bea", "Patrol", asIs(85_000))

	s.mustSee("Patrol", "Sam", alis, beas)
	s.mustSee("Patrol", "علي", alis)
	s.mustSee("Patrol", "Cy")
	s.mustSee("Camry", "Sam")
	if _, err := s.broker.OffersFor("Patrol", ""); !errors.Is(err, broker.ErrInvalidArgument) {
		t.Fatalf("a viewer with no name gave %v", err)
	}
}

func TestOnlyItsOwnSidesCanWithdrawAnOffer(t *testing.T) {
	s := newTestSite(t, "Patrol")
	alis := s.bid("Ali", "Patrol", asIs(90_000))
	beas := s.bid("Bea", "Patrol", asIs(85_000))
	s.mustFail(broker.EventWithdraw{Offer: alis.ID, By: "Bea"}, broker.RefusalNoSuchOffer)

	s.must(broker.EventWithdraw{Offer: alis.ID, By: "Ali"})
	s.mustSee("Patrol", "Sam", beas)
	s.must(broker.EventWithdraw{Offer: beas.ID, By: "Sam"})
	s.mustHaveHeard("Ali", broker.NewsOffered, broker.NewsWithdrawn)
	s.mustHaveHeard("Bea", broker.NewsOffered, broker.NewsDeclined)
}

func TestACarCanBeDelistedOnlyByItsSellerAndOutsideADeal(t *testing.T) {
	s := newTestSite(t, "Patrol")
	offer := s.bid("Ali", "Patrol", asIs(90_000))
	s.bid("Bea", "Patrol", asIs(85_000))
	delist := broker.EventDelistCar{Car: "Patrol", Seller: "Sam"}
	s.mustFail(broker.EventDelistCar{Car: "Patrol", Seller: "Ali"}, broker.RefusalNoSuchCar)
	s.must(broker.EventAccept{Reply: reply("Sam", offer, offer.Terms)})
	s.mustFail(delist, broker.RefusalCarInDeal)

	s.must(broker.EventBackOut{Offer: offer.ID, By: "Sam"})
	s.must(delist)
	s.mustHaveHeard("Bea", broker.NewsOffered, broker.NewsLinedUp, broker.NewsRevived, broker.NewsCarDelisted)
	s.mustSee("Patrol", "Sam")
	s.mustFail(broker.EventMakeOffer{Car: "Patrol", Buyer: "Cy", Terms: asIs(1)}, broker.RefusalNoSuchCar)
}

func TestBadValuesAreRejectedAndTheBrokerCarriesOn(t *testing.T) {
	s := newTestSite(t, "Patrol")
	noTime := asIs(90_000)
	noTime.Inspection = new(time.Duration)
	for _, event := range []broker.Event{
		nil,
		broker.EventListCar{Car: "", Seller: "Sam"},
		broker.EventListCar{Car: "\xff", Seller: "Sam"},
		broker.EventMakeOffer{Car: "Patrol", Buyer: "", Terms: asIs(90_000)},
		broker.EventMakeOffer{Car: "Patrol", Buyer: "Ali", Terms: asIs(0)},
		broker.EventMakeOffer{Car: "Patrol", Buyer: "Ali", Terms: asIs(-1)},
		broker.EventMakeOffer{Car: "Patrol", Buyer: "Ali", Terms: noTime},
	} {
		s.mustFail(event, broker.ErrInvalidArgument)
	}
	s.bid("Ali", "Patrol", asIs(90_000))
}

func TestABackupStepsInWhenTheInspectionIsOverdue(t *testing.T) {
	s := newTestSite(t, "Patrol")
	window := 72 * time.Hour
	terms := asIs(90_000)
	terms.Inspection = &window
	offer := s.bid("Ali", "Patrol", terms)
	s.bid("Bea", "Patrol", asIs(85_000))

	// These terms still have their nanoseconds and zone, and have to count as the same.
	s.clock = *s.must(broker.EventAccept{Reply: reply("Sam", offer, terms)}).NextDeadline
	if want := opening.Add(window).Truncate(time.Microsecond); !s.clock.Equal(want) {
		t.Fatalf("the deadline is %v, want %v", s.clock, want)
	}
	if err := s.CloseOverdue(); err != nil {
		t.Fatal(err)
	}

	revived := s.latest("Bea")
	s.mustFail(broker.EventAccept{Reply: reply("Sam", revived, revived.Terms)}, broker.RefusalNeedsRenewal)
	fresh := broker.Terms{Price: dirhams(85_000), Expires: s.clock.Add(time.Hour)}
	s.must(broker.EventRenew{Reply: reply("Bea", revived, fresh)})
	s.must(broker.EventAccept{Reply: reply("Sam", s.latest("Bea"), fresh)})
	s.must(broker.EventCompleteSale{Offer: revived.ID})

	s.mustHaveHeard("Ali", broker.NewsOffered, broker.NewsAccepted, broker.NewsInspectionOverdue)
	s.mustHaveHeard("Bea", broker.NewsOffered, broker.NewsLinedUp, broker.NewsRevived,
		broker.NewsRenewed, broker.NewsAccepted, broker.NewsSold)
}

func TestARestartKeepsDealsAndDeadlines(t *testing.T) {
	s := newTestSite(t, "Patrol")
	longest := time.Duration(math.MaxInt64)
	farOff := broker.Terms{
		Price:      broker.AedFromUnits(math.MaxInt64),
		Inspection: &longest,
		Expires:    time.Date(12_000, 1, 1, 0, 0, 0, 0, time.UTC),
	}
	offer := s.bid("Ali", "Patrol", farOff)
	s.bid("Bea", "Patrol", asIs(85_000))
	deadline := *s.must(broker.EventAccept{Reply: reply("Sam", offer, farOff)}).NextDeadline

	saved, err := s.broker.Save()
	if err != nil {
		t.Fatal(err)
	}
	if _, err := broker.BrokerRestore(saved[1:]); !errors.Is(err, broker.BadSnapshotUnreadable) {
		t.Fatalf("a damaged snapshot gave %v", err)
	}
	if s.broker, err = broker.BrokerRestore(saved); err != nil {
		t.Fatal(err)
	}

	if restored := s.must(broker.EventTick{}).NextDeadline; !restored.Equal(deadline) {
		t.Fatalf("the deadline is %v, want %v", restored, deadline)
	}
	s.must(broker.EventFailInspection{Offer: offer.ID})
	s.mustHaveHeard("Bea", broker.NewsOffered, broker.NewsLinedUp, broker.NewsRevived)
}
