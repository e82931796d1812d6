#!/bin/sh
set -e

# Builds the library for Go, and runs the Go tests against it.
stet build borders.stet --lib c -o go/lib
cd go
go vet ./...
go test -count=1 ./...

# The demo draws 16 districts seven times.
picture=$(go run ./cmd/demo)
test "$(echo "$picture" | grep -c '<polygon')" = 112
