package main

import (
	"bytes"
	"crypto/sha256"
	"slices"
)

// Mark stands for all of the events that a store has been given, in their order. It's a hash of the
// mark before the last event and of that event's record. The zero Mark stands for none.
type Mark [sha256.Size]byte

func (m Mark) after(record string) Mark {
	return sha256.Sum256(append(m[:], record...))
}

// MarkOf works out the mark of a snapshot and the later records.
func MarkOf(snapshot []byte, records []string) Mark {
	mark, saved, isMarked := cutMark(snapshot)
	if !isMarked && saved != nil {
		mark = sha256.Sum256(saved)
	}
	for _, record := range records {
		mark = mark.after(record)
	}
	return mark
}

// A stored snapshot has this, the mark of its events, and then what the broker saved. Earlier releases
// stored only the last, which never begins like this.
const markTag = "mark:"

func withMark(mark Mark, saved []byte) []byte { return slices.Concat([]byte(markTag), mark[:], saved) }

func cutMark(snapshot []byte) (mark Mark, saved []byte, isMarked bool) {
	rest, isMarked := bytes.CutPrefix(snapshot, []byte(markTag))
	if !isMarked || len(rest) < len(mark) {
		return Mark{}, snapshot, false
	}
	return Mark(rest), rest[len(mark):], true
}
