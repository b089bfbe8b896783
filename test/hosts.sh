#!/bin/sh
# Builds the Go package, and runs the Go caller's tests. It runs in the package's folder.
set -eu

stet build --lib go broker.stet -o dist/go
cd hosts/go
go test -count=1 .
