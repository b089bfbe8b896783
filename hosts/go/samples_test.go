// These are the tests' times, terms and events. Sam is always the seller.

package main

import (
	"fmt"
	"time"

	"stet/broker"
)

// january returns a whole hour in January 2027, in UTC as the library gives its times.
func january(day, hour int) time.Time { return time.Date(2027, 1, day, hour, 0, 0, 0, time.UTC) }

// opening is when each test begins. A Go time has nanoseconds and a zone, and the broker's has neither, so
// to the broker this is just 09:00 UTC.
var opening = january(7, 9).Add(789 * time.Nanosecond).In(dubai)

// asIs returns terms that have no inspection, and expire a day after the opening.
func asIs(price int64) broker.Terms {
	return broker.Terms{Price: dirhams(price), Expires: opening.Add(24 * time.Hour)}
}

func names(prefix string, count int) []string {
	list := make([]string, count)
	for i := range list {
		list[i] = fmt.Sprint(prefix, i)
	}
	return list
}

func listing(car string) broker.Event { return broker.EventListCar{Car: car, Seller: "Sam"} }

// asking sets an instant price that allows three days for an inspection.
func asking(car string, price int64) broker.Event {
	instant := broker.InstantPrice{Price: dirhams(price), LongestInspection: &threeDays}
	return broker.EventSetInstantPrice{Car: car, Seller: "Sam", InstantPrice: instant}
}

func bidding(buyer, car string, price int64) broker.EventMakeOffer {
	return broker.EventMakeOffer{Car: car, Buyer: buyer, Terms: asIs(price)}
}

// timed is an event and the time at which it's reported.
type timed struct {
	at    time.Time
	event broker.Event
}

// In this story Ali's deal for the Patrol fails its inspection, and Bea is the backup.
var (
	threeDays = 72 * time.Hour
	alisTerms = broker.Terms{Price: dirhams(90_000), Inspection: &threeDays, Expires: january(8, 9)}
	beasTerms = broker.Terms{Price: dirhams(88_000), Expires: january(8, 9)}

	failedDeal = []timed{
		{january(7, 9), broker.EventListCar{Car: "Patrol", Seller: "Sam"}},
		{january(7, 9), broker.EventMakeOffer{Car: "Patrol", Buyer: "Ali", Terms: alisTerms}},
		{january(7, 9), broker.EventMakeOffer{Car: "Patrol", Buyer: "Bea", Terms: beasTerms}},
		{january(7, 10), broker.EventAccept{Reply: broker.Reply{Offer: 1, By: "Sam", Revision: 1, Terms: alisTerms}}},
		{january(7, 15), broker.EventFailInspection{Offer: 1}},
	}
	beasRevived = broker.Offer{
		ID: 2, Car: "Patrol", Buyer: "Bea", Seller: "Sam", Revision: 3, Terms: beasTerms,
		Stage: broker.StageRevived{Until: january(8, 3)},
	}
)
