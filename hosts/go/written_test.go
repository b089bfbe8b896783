package main

import (
	"errors"
	"math"
	"testing"
	"time"

	"stet/broker"
)

func TestEventsWithTheSameFieldsHaveDifferentRecords(t *testing.T) {
	same := broker.Reply{Offer: 1, By: "Ali", Revision: 2, Terms: broker.Terms{
		Price: dirhams(90_000), Expires: january(8, 9),
	}}
	written := map[string]bool{}
	for _, event := range []broker.Event{
		broker.EventPassInspection{Offer: 1},
		broker.EventFailInspection{Offer: 1},
		broker.EventCompleteSale{Offer: 1},
		broker.EventWithdraw{Offer: 1, By: "Ali"},
		broker.EventBackOut{Offer: 1, By: "Ali"},
		broker.EventCounter{Reply: same},
		broker.EventAccept{Reply: same},
		broker.EventRenew{Reply: same},
	} {
		line := checkRecord(t, january(7, 15), event)
		if written[line] {
			t.Errorf("%T has another event's record, %s", event, line)
		}
		written[line] = true
	}
}

func TestANoticeOfAFirmDealCanWaitInAQueue(t *testing.T) {
	b := startBackend(t, "Patrol")
	offer := b.bid("Ali", "Patrol", asIs(90_000))
	checkNotice(t, b.must(broker.EventAccept{Reply: reply("Sam", offer, offer.Terms)}).Notices[0])
}

func TestRecordsGiveANewBrokerTheSameNotices(t *testing.T) {
	var records []string
	for _, step := range failedDeal {
		records = append(records, checkRecord(t, step.at, step.event))
	}

	_, want := play(failedDeal)
	b, got := play(readAll(t, records))
	mustEqual(t, got, want)
	mustEqual(t, sure(b.ShoppingList("Bea")), []broker.Offer{beasRevived})
}

func TestADamagedRecordIsRefused(t *testing.T) {
	record := []byte(checkRecord(t, failedDeal[1].at, failedDeal[1].event))
	mustRefuse := func(line []byte) {
		if _, event, err := broker.ReadRecord(line); !errors.Is(err, broker.BadRecordDamaged) {
			t.Fatalf("%q is read as %+v: %v", line, event, err)
		}
	}

	mustRefuse(nil)
	for at := range record {
		mustRefuse(record[:at])
		for bit := range 8 {
			record[at] ^= 1 << bit
			mustRefuse(record)
			record[at] ^= 1 << bit
		}
	}
}

func TestExtremeOffersReadBackExactly(t *testing.T) {
	shortest, longest := time.Microsecond, time.Duration(math.MaxInt64).Truncate(time.Microsecond)
	for _, each := range []struct {
		buyer       string
		at, expires time.Time
		inspection  *time.Duration
	}{
		{"علي \"Al\"\n", january(7, 9).Add(time.Microsecond), january(7, 10), &shortest},
		{lineBreaks + "\x00\\u2028🚗", time.UnixMicro(-1 << 59), time.UnixMicro(1 << 59), &longest},
	} {
		offer := broker.EventMakeOffer{Car: "Patrol", Buyer: each.buyer, Terms: broker.Terms{
			Price: sure(broker.ParseAed("92233720368547758.07")), Inspection: each.inspection, Expires: each.expires,
		}}
		checkRecord(t, each.at, offer)
		_, notices := play([]timed{failedDeal[0], {each.at, offer}})
		mustEqual(t, len(notices), 2)
		for _, notice := range notices {
			checkNotice(t, notice)
		}
	}
}

func TestABackupsNoticesAreWrittenWithOnlyHerOwnPrice(t *testing.T) {
	_, notices := play(failedDeal)
	var lines []string
	for _, notice := range notices {
		if notice.To == "Bea" {
			lines = append(lines, checkNotice(t, notice))
		}
	}

	const offer = `"offer":{"id":2,"car":"Patrol","buyer":"Bea","seller":"Sam",`
	const terms = `"price":"88000.00","inspection_seconds":null,"expires":"2027-01-08T09:00:00.000Z",` +
		`"pending":null,"is_amended":false}}`
	mustEqual(t, lines[1:], []string{
		`{"to":"Bea","news":"lined_up","deadline":null,` + offer +
			`"revision":2,"stage":"backup","stage_until":null,` + terms,
		`{"to":"Bea","news":"revived","deadline":"2027-01-08T03:00:00.000Z",` + offer +
			`"revision":3,"stage":"revived","stage_until":"2027-01-08T03:00:00.000Z",` + terms,
	})
	if _, err := broker.ReadNotice([]byte("{}")); !errors.Is(err, broker.BadNoticeUnreadable) {
		t.Fatalf("{} gave %v", err)
	}
}
