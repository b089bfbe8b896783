#!/bin/sh
# Builds the Go package as README.md says to, and runs the Go caller's tests. It runs in the
# package's folder.
set -eu

# A release proves the claims again, and can refuse one that `stet prove` passes.
stet release broker.stet --lib go -o dist/go --no-tests
cd hosts/go
go test -count=1 .
