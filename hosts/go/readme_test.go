package main

import (
	"os"
	"os/exec"
	"strings"
	"testing"
)

// inReadme returns README.md's first block of code in a language.
func inReadme(language string) string {
	_, rest, _ := strings.Cut(string(sure(os.ReadFile("../../README.md"))), "```"+language+"\n")
	block, _, _ := strings.Cut(rest, "```")
	return block
}

func mustPrint(t *testing.T, program, want string) {
	t.Helper()
	if got, err := exec.Command("go", "run", program).CombinedOutput(); err != nil || string(got) != want {
		t.Fatalf("%v, after printing:\n%s", err, got)
	}
}

// test/hosts.sh runs the commands that come before the last.
func TestTheReadmesExampleRunsAsShown(t *testing.T) {
	mustEqual(t, inReadme("sh"), "stet release broker.stet --lib go -o dist/go\ncd hosts/go\ngo run ./example\n")
	mustEqual(t, string(sure(os.ReadFile("example/main.go"))), "// This is the example in README.md.\n"+inReadme("go"))
	mustPrint(t, "./example", inReadme("text"))
}

// This leaves one of Dana's offers overdue, so that the next outcome begins with her notices.
const overdueOffer = `b.Report(time.Unix(0, 0), broker.EventListCar{Car: "Camry", Seller: "Cy"})
b.Report(time.Unix(0, 0), broker.EventMakeOffer{Car: "Camry", Buyer: "Dana", Terms: broker.Terms{
	Price: broker.AedFromUnits(40_000_00), Expires: time.Unix(1, 0),
}})
`

// Callers copy the example, so it has to work among other people's offers too.
func TestTheReadmesExampleOnABusySite(t *testing.T) {
	const call = "outcome, err := b.Report("
	busy := tempFile(t, "example.go", strings.Replace(inReadme("go"), call, overdueOffer+call, 1))

	// Only the line that tells of each event ends with a full stop.
	const expired = "  to Dana: expired at AED 40000.00\n  to Cy: expired at AED 40000.00\n"
	mustPrint(t, busy, strings.ReplaceAll(inReadme("text"), ".\n", ".\n"+expired))
}

func TestTheStoragePageShowsARealRecordAndNotice(t *testing.T) {
	page := string(sure(os.ReadFile("../../STORAGE.md")))
	_, notices := play(failedDeal)
	beas := lastTo("Bea", notices)
	for _, line := range []string{checkRecord(t, failedDeal[1].at, failedDeal[1].event), checkNotice(t, beas)} {
		if !strings.Contains(page, "\n"+line+"\n") {
			t.Errorf("STORAGE.md doesn't show %s", line)
		}
	}
}
