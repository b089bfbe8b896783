package main

import (
	"bytes"
	"crypto/sha256"
	"slices"
)

// Mark stands for all of the events that a store has been given, in their order. It's a hash of the
// mark before the last event and of that event's record. The zero Mark stands for none.
type Mark [sha256.Size]byte

func (m Mark) after(record string) Mark {
	return sha256.Sum256(append(m[:], record...))
}

// MarkOf works out the mark of a snapshot and the later records.
func MarkOf(snapshot []byte, records []string) Mark {
	mark, saved, isMarked := cutMark(snapshot)
	if !isMarked && saved != nil {
		mark = sha256.Sum256(saved)
	}
	for _, record := range records {
		mark = mark.after(record)
	}
	return mark
}

// A stored snapshot has this, the mark of its events, and then what the broker saved. Earlier releases
// stored only the last, which never begins like this.
const markTag = "mark:"

func withMark(mark Mark, saved []byte) []byte { return slices.Concat([]byte(markTag), mark[:], saved) }

func cutMark(snapshot []byte) (mark Mark, saved []byte, isMarked bool) {
	rest, isMarked := bytes.CutPrefix(snapshot, []byte(markTag))
	if !isMarked || len(rest) < len(mark) {
		return Mark{}, snapshot, false
	}
	return Mark(rest), rest[len(mark):], true
}

// contents is all that a store holds. Its mark is zero until one has been stored, so a zero mark may mean
// that the store is empty, or that a release from before marks filled it. These methods alone tell which.
type contents struct {
	snapshot []byte
	records  []string
	mark     Mark
}

func (c *contents) hasMark() bool { return c.mark != Mark{} }

func (c *contents) isEmpty() bool { return !c.hasMark() && c.snapshot == nil && len(c.records) == 0 }

// isFromBeforeMarks is false if the snapshot has a mark, since the store must then have lost its own.
func (c *contents) isFromBeforeMarks() bool {
	_, _, isMarked := cutMark(c.snapshot)
	return !c.hasMark() && !c.isEmpty() && !isMarked
}

// currentMark returns the mark that a site has once it has seen all of these contents.
func (c *contents) currentMark() Mark {
	if c.hasMark() {
		return c.mark
	}
	return MarkOf(c.snapshot, c.records)
}
