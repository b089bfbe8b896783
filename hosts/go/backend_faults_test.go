// These let a test make the harness's store fail, or be slow.

package main

import (
	"errors"
	"runtime"
)

// A fault stands in for one call of the store, which it may or may not carry out.
type fault func(call func() error) error

// around makes the call, through the fault if there is one.
func (f fault) around(call func() error) error {
	if f == nil {
		return call()
	}
	return f(call)
}

var errStore = errors.New("the database didn't answer")

var storeFaults = []fault{failsBefore, failsAfter, panicsBefore, panicsAfter, exits}

func failsBefore(func() error) error { return errStore }

func failsAfter(call func() error) error {
	call()
	return errStore
}

func panicsBefore(func() error) error { panic(errStore) }

func panicsAfter(call func() error) error {
	call()
	panic(errStore)
}

// exits ends the goroutine, which runs deferred calls but leaves them nothing to recover.
func exits(func() error) error {
	runtime.Goexit()
	return nil
}

// faults says which of the store's calls go through one.
type faults struct {
	// This is for the next Add or Replace alone.
	nextWrite                          fault
	everyAdd, everyReplace, everyCheck fault
}

func (f *faults) aroundWrite(every fault, write func() error) error {
	if next := f.nextWrite; next != nil {
		f.nextWrite = nil
		return next(write)
	}
	return every.around(write)
}

func (b *backend) Add(seen, next Mark, record string) error {
	return b.aroundWrite(b.everyAdd, func() error {
		b.adding.Lock()
		defer b.adding.Unlock()

		err := b.MemoryStore.Add(seen, next, record)
		if err == nil {
			b.history = append(b.history, record)
		}
		return err
	})
}

func (b *backend) Replace(seen, next Mark, snapshot []byte) error {
	return b.aroundWrite(b.everyReplace, func() error { return b.MemoryStore.Replace(seen, next, snapshot) })
}

func (b *backend) Check(seen Mark) error {
	return b.everyCheck.around(func() error { return b.MemoryStore.Check(seen) })
}
