#!/bin/sh
set -e

# Measures what a server holds after thirty large calls, if it's limited as README.md says. Run it
# from the project's top, on Linux.
stet build borders.stet --lib c -o go/lib
cd go
MALLOC_ARENA_MAX=1 go test -count=1 -v -tags slow -run HoldLittleMemory .
