package main

import (
	"slices"
	"sync"
)

// Store keeps what a site needs for a restart. A backend would use its database, with a transaction
// for each call, so that a crash leaves the call either done or not done.
type Store interface {
	// Add stores a record after the others, and returns once it would survive a crash.
	Add(record string) error
	// Replace stores a snapshot in place of the last one and all of the records since.
	Replace(snapshot []byte) error
	// Load returns the last snapshot, or nil if there's never been one, and the later records in order.
	Load() (snapshot []byte, records []string, err error)
}

// MemoryStore is a Store for the demo and the tests. It outlasts a site, but not the process.
type MemoryStore struct {
	mutex    sync.Mutex
	snapshot []byte
	records  []string
}

func (m *MemoryStore) Add(record string) error {
	m.mutex.Lock()
	defer m.mutex.Unlock()

	m.records = append(m.records, record)
	return nil
}

func (m *MemoryStore) Replace(snapshot []byte) error {
	m.mutex.Lock()
	defer m.mutex.Unlock()

	m.snapshot, m.records = snapshot, nil
	return nil
}

func (m *MemoryStore) Load() ([]byte, []string, error) {
	m.mutex.Lock()
	defer m.mutex.Unlock()

	return m.snapshot, slices.Clone(m.records), nil
}
