package main

import (
	"errors"
	"slices"
	"sync"
)

// ErrBehind is a store's answer to a site whose mark isn't the store's.
var ErrBehind = errors.New("the store has changed since this site last saw it")

// Store keeps what a site needs for a restart: a snapshot, the later records and a mark. A backend
// would use its database, with a transaction for each call, so that a crash leaves the call either done
// or not done, and no other site's write comes between a check and the write that it allows.
type Store interface {
	// Check returns ErrBehind unless the store's mark is seen. A store that has no mark yet, since it's
	// empty or an earlier release filled it, goes by MarkOf its snapshot and records.
	Check(seen Mark) error
	// Add checks seen, stores a record after the others, and makes next the mark. It returns once that
	// would survive a crash.
	Add(seen, next Mark, record string) error
	// Replace checks seen, stores a snapshot in place of the last one and all of the records since, and
	// makes next the mark.
	Replace(seen, next Mark, snapshot []byte) error
	// Load returns the last snapshot, or nil if there's never been one, the later records in order, and
	// the mark, which is zero if none has been stored.
	Load() (snapshot []byte, records []string, mark Mark, err error)
}

// MemoryStore is a Store for the demo and the tests. It outlasts a site, but not the process.
type MemoryStore struct {
	mutex    sync.Mutex
	snapshot []byte
	records  []string
	mark     Mark
}

func (m *MemoryStore) Check(seen Mark) error {
	m.mutex.Lock()
	defer m.mutex.Unlock()

	return m.check(seen)
}

func (m *MemoryStore) check(seen Mark) error {
	if (&contents{m.snapshot, m.records, m.mark}).currentMark() != seen {
		return ErrBehind
	}
	return nil
}

func (m *MemoryStore) Add(seen, next Mark, record string) error {
	m.mutex.Lock()
	defer m.mutex.Unlock()

	if err := m.check(seen); err != nil {
		return err
	}
	m.records, m.mark = append(m.records, record), next
	return nil
}

func (m *MemoryStore) Replace(seen, next Mark, snapshot []byte) error {
	m.mutex.Lock()
	defer m.mutex.Unlock()

	if err := m.check(seen); err != nil {
		return err
	}
	m.snapshot, m.records, m.mark = snapshot, nil, next
	return nil
}

func (m *MemoryStore) Load() ([]byte, []string, Mark, error) {
	m.mutex.Lock()
	defer m.mutex.Unlock()

	return m.snapshot, slices.Clone(m.records), m.mark, nil
}
