package main

import "crypto/sha256"

// Mark stands for all of the events that a store has been given, in their order. It's a hash of the
// mark before the last event and of that event's record. The zero Mark stands for none.
type Mark [sha256.Size]byte

func (m Mark) after(record string) Mark {
	return sha256.Sum256(append(m[:], record...))
}

// MarkOf works out the mark of a snapshot and the later records.
func MarkOf(snapshot []byte, records []string) Mark {
	var mark Mark
	if snapshot != nil {
		mark = sha256.Sum256(snapshot)
	}
	for _, record := range records {
		mark = mark.after(record)
	}
	return mark
}
