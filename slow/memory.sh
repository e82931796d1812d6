#!/bin/sh
set -e

# Measures what a server holds after thirty large calls. Run it from the project's top, on Linux.
stet build borders.stet --lib c -o go/lib
cd go
go test -count=1 -v -tags slow -run HoldLittleMemory .
