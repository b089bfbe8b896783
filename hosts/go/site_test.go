package main

import (
	"errors"
	"math"
	"testing"
	"time"

	"stet/broker"
)

func TestBargaining(t *testing.T) {
	b := startBackend(t, "Patrol")
	offer := b.bid("Ali", "Patrol", asIs(90_000))
	b.must(broker.EventCounter{Reply: reply("Sam", offer, asIs(99_000))})
	b.mustFail(broker.EventCounter{Reply: reply("Ali", offer, asIs(91_000))}, broker.RefusalOutOfDate)

	b.mustHaveHeard("Ali", news{1: {broker.NewsOffered, broker.NewsCountered}})
	if price := b.latest("Ali").Terms.Price.String(); price != "99000.00" {
		t.Fatalf("the price is %s", price)
	}
}

func TestASellerSeesEveryOfferAndABuyerOnlyTheirOwn(t *testing.T) {
	b := startBackend(t, "Patrol")
	alis := b.bid("علي", "Patrol", asIs(90_000))
	beas := b.bid("Bea", "Patrol", asIs(85_000))

	b.mustSee("Patrol", "Sam", alis, beas)
	b.mustSee("Patrol", "علي", alis)
	b.mustSee("Patrol", "Cy")
	b.mustSee("Camry", "Sam")
	if _, err := b.site.broker.OffersFor("Patrol", ""); !errors.Is(err, broker.ErrInvalidArgument) {
		t.Fatalf("a viewer with no name gave %v", err)
	}
}

func TestOnlyItsOwnSidesCanWithdrawAnOffer(t *testing.T) {
	b := startBackend(t, "Patrol")
	alis := b.bid("Ali", "Patrol", asIs(90_000))
	beas := b.bid("Bea", "Patrol", asIs(85_000))
	b.mustFail(broker.EventWithdraw{Offer: alis.ID, By: "Bea"}, broker.RefusalNoSuchOffer)

	b.must(broker.EventWithdraw{Offer: alis.ID, By: "Ali"})
	b.mustSee("Patrol", "Sam", beas)
	b.must(broker.EventWithdraw{Offer: beas.ID, By: "Sam"})
	b.mustHaveHeard("Ali", news{1: {broker.NewsOffered, broker.NewsWithdrawn}})
	b.mustHaveHeard("Bea", news{2: {broker.NewsOffered, broker.NewsDeclined}})
}

func TestACarCanBeDelistedOnlyByItsSellerAndOutsideADeal(t *testing.T) {
	b := startBackend(t, "Patrol")
	offer := b.bid("Ali", "Patrol", asIs(90_000))
	b.bid("Bea", "Patrol", asIs(85_000))
	delist := broker.EventDelistCar{Car: "Patrol", Seller: "Sam"}
	b.mustFail(broker.EventDelistCar{Car: "Patrol", Seller: "Ali"}, broker.RefusalNoSuchCar)
	b.must(broker.EventAccept{Reply: reply("Sam", offer, offer.Terms)})
	b.mustFail(delist, broker.RefusalCarInDeal)

	b.must(broker.EventBackOut{Offer: offer.ID, By: "Sam"})
	b.must(delist)
	b.mustHaveHeard("Bea", news{2: {broker.NewsOffered, broker.NewsLinedUp, broker.NewsRevived, broker.NewsCarDelisted}})
	b.mustSee("Patrol", "Sam")
	b.mustFail(broker.EventMakeOffer{Car: "Patrol", Buyer: "Cy", Terms: asIs(1)}, broker.RefusalNoSuchCar)
}

func TestBadValuesAreRejectedAndTheBrokerCarriesOn(t *testing.T) {
	b := startBackend(t, "Patrol")
	noTime := asIs(90_000)
	noTime.Inspection = new(time.Duration)
	for _, event := range []broker.Event{
		nil,
		broker.EventListCar{Car: "", Seller: "Sam"},
		broker.EventListCar{Car: "\xff", Seller: "Sam"},
		broker.EventMakeOffer{Car: "Patrol", Buyer: "", Terms: asIs(90_000)},
		broker.EventMakeOffer{Car: "Patrol", Buyer: "Ali", Terms: asIs(0)},
		broker.EventMakeOffer{Car: "Patrol", Buyer: "Ali", Terms: asIs(-1)},
		broker.EventMakeOffer{Car: "Patrol", Buyer: "Ali", Terms: noTime},
	} {
		b.mustFail(event, broker.ErrInvalidArgument)
	}
	b.bid("Ali", "Patrol", asIs(90_000))
}

func TestABackupStepsInWhenTheInspectionIsOverdue(t *testing.T) {
	b := startBackend(t, "Patrol")
	struck := opening.Add(123_456 * time.Microsecond)
	b.clock = struck
	terms := broker.Terms{Price: dirhams(90_000), Inspection: &threeDays, Expires: struck.Add(time.Hour)}
	offer := b.bid("Ali", "Patrol", terms)
	b.bid("Bea", "Patrol", asIs(85_000))

	// These terms still have their nanoseconds and zone, and have to count as the same.
	b.clock = *b.must(broker.EventAccept{Reply: reply("Sam", offer, terms)}).NextDeadline
	if want := struck.Add(threeDays).Truncate(time.Microsecond); !b.clock.Equal(want) {
		t.Fatalf("the deadline is %v, want %v", b.clock, want)
	}
	if err := b.site.CloseOverdue(); err != nil {
		t.Fatal(err)
	}

	revived := b.latest("Bea")
	b.mustFail(broker.EventAccept{Reply: reply("Sam", revived, revived.Terms)}, broker.RefusalNeedsRenewal)
	fresh := broker.Terms{Price: dirhams(85_000), Expires: b.clock.Add(time.Hour)}
	b.must(broker.EventRenew{Reply: reply("Bea", revived, fresh)})
	b.must(broker.EventAccept{Reply: reply("Sam", b.latest("Bea"), fresh)})
	b.must(broker.EventCompleteSale{Offer: revived.ID})

	b.mustHaveHeard("Ali", news{1: {broker.NewsOffered, broker.NewsAccepted, broker.NewsInspectionOverdue}})
	b.mustHaveHeard("Bea", news{2: {broker.NewsOffered, broker.NewsLinedUp, broker.NewsRevived,
		broker.NewsRenewed, broker.NewsAccepted, broker.NewsSold}})
}

func TestARestartKeepsDealsAndDeadlines(t *testing.T) {
	b := startBackend(t, "Patrol")
	longest := time.Duration(math.MaxInt64)
	farOff := broker.Terms{
		Price:      broker.AedFromUnits(math.MaxInt64),
		Inspection: &longest,
		Expires:    time.Date(12_000, 1, 1, 0, 0, 0, 0, time.UTC),
	}
	offer := b.bid("Ali", "Patrol", farOff)
	b.bid("Bea", "Patrol", asIs(85_000))
	deadline := *b.must(broker.EventAccept{Reply: reply("Sam", offer, farOff)}).NextDeadline

	saved, err := b.site.broker.Save()
	if err != nil {
		t.Fatal(err)
	}
	if _, err := broker.BrokerRestore(saved[1:]); !errors.Is(err, broker.BadSnapshotUnreadable) {
		t.Fatalf("a damaged snapshot gave %v", err)
	}
	if b.site.broker, err = broker.BrokerRestore(saved); err != nil {
		t.Fatal(err)
	}

	if restored := b.must(broker.EventTick{}).NextDeadline; !restored.Equal(deadline) {
		t.Fatalf("the deadline is %v, want %v", restored, deadline)
	}
	b.must(broker.EventFailInspection{Offer: offer.ID})
	b.mustHaveHeard("Bea", news{2: {broker.NewsOffered, broker.NewsLinedUp, broker.NewsRevived}})
}
