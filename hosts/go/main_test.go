package main

import (
	"os"
	"os/exec"
	"testing"
)

func TestTheSmallCallerBuildsWithoutTheDemo(t *testing.T) {
	overlay := overlayWith(t, "main.go", "package main\n\nfunc main() {}\n")
	if printed, err := exec.Command("go", "build", "-overlay", overlay, "-o", os.DevNull, ".").CombinedOutput(); err != nil {
		t.Fatalf("%v, after printing:\n%s", err, printed)
	}
}

func Example() {
	main()
	// Output:
	// Ali bids for two of Sam's cars, and Bea for one of them.
	//   to Ali: Patrol at AED 90000.00: offered, until 8 Jan 09:00
	//   to Ali: Camry at AED 40000.00: offered, until 8 Jan 09:00
	//   to Bea: Patrol at AED 88000.00: offered, until 8 Jan 09:00
	// Sam counters Ali's offer for the Patrol, and Ali accepts.
	//   to Ali: Patrol at AED 95000.00: countered, until 8 Jan 09:00
	//   to Ali: Patrol at AED 95000.00: accepted, until 10 Jan 09:00
	//   to Bea: Patrol at AED 88000.00: lined_up
	//   to Ali: Camry at AED 40000.00: suspended
	// Two days later, the Patrol fails its inspection.
	//   to Ali: Patrol at AED 95000.00: inspection_failed
	//   to Bea: Patrol at AED 88000.00: revived, until 9 Jan 21:00
	//   to Ali: Camry at AED 40000.00: revived, until 9 Jan 21:00
	// The site restarts, from a snapshot and the record of that inspection.
	// Sam tries to hold Bea to her old offer.
	//   refused: the offer's buyer has to renew it first
	// Bea renews it at a lower price, and Sam accepts.
	//   to Bea: Patrol at AED 82000.00: renewed, until 10 Jan 09:00
	//   to Bea: Patrol at AED 82000.00: accepted, until 12 Jan 09:00
	// The next deadline comes.
	//   to Ali: Camry at AED 40000.00: not_renewed
	// The repaired Patrol passes, but its tyres are worn, so they bargain the price down.
	//   to Bea: Patrol at AED 82000.00: inspection_passed
	//   to Bea: Patrol at AED 82000.00: amendment_proposed (Bea proposes AED 79000.00)
	//   to Bea: Patrol at AED 82000.00: amendment_proposed (Sam proposes AED 80500.00)
	//   to Bea: Patrol at AED 80500.00: amended
	// A payment comes at the old price, and then one at the new.
	//   refused: those aren't the offer's current terms
	//   to Bea: Patrol at AED 80500.00: sold
	// Sam says what he'd take for the Camry. Ali offers less, and Cy more.
	//   to Ali: Camry at AED 41000.00: offered, until 10 Jan 21:00
	//   to Cy: Camry at AED 43000.00: offered, until 10 Jan 21:00
	//   to Cy: Camry at AED 43000.00: accepted, until 12 Jan 21:00
	//   to Ali: Camry at AED 41000.00: lined_up
}
