package main

import (
	"os"
	"os/exec"
	"strings"
	"testing"
)

// This leaves one of Bea's offers overdue, so that the next outcome begins with her notices.
const overdueOffer = `b.Report(time.Unix(0, 0), broker.EventListCar{Car: "camry", Seller: "cy"})
b.Report(time.Unix(0, 0), broker.EventMakeOffer{Car: "camry", Buyer: "bea", Terms: broker.Terms{
	Price: broker.AedFromUnits(40_000_00), Expires: time.Unix(1, 0),
}})
`

// Callers copy the example, so it has to work among other people's offers too.
func TestTheReadmesExampleOnABusySite(t *testing.T) {
	_, rest, _ := strings.Cut(string(sure(os.ReadFile("../../README.md"))), "```go\n")
	example, _, _ := strings.Cut(rest, "```")
	const call = "outcome, err := b.Report("
	file := tempFile(t, "example.go", strings.Replace(example, call, overdueOffer+call, 1))

	const expired = "bea expired 40000.00\ncy expired 40000.00\n"
	const want = expired +
		expired + "ali offered 90000.00\nsam offered 90000.00\n" +
		expired + "ali accepted 90000.00\nsam accepted 90000.00\n"
	if got, err := exec.Command("go", "run", file).CombinedOutput(); err != nil || string(got) != want {
		t.Fatalf("%v, after printing:\n%s", err, got)
	}
}

func TestTheReadmeShowsARealRecordAndNotice(t *testing.T) {
	readme := string(sure(os.ReadFile("../../README.md")))
	_, notices := play(failedDeal)
	beas := notices[len(notices)-2]
	for _, line := range []string{checkRecord(t, failedDeal[1].at, failedDeal[1].event), checkNotice(t, beas)} {
		if !strings.Contains(readme, "\n"+line+"\n") {
			t.Errorf("README.md doesn't show %s", line)
		}
	}
}
