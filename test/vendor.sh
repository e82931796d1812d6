#!/bin/sh
set -e

# Builds README.md's first example in a module that vendors the library, from the vendored copy alone.
work=$(mktemp -d)
trap 'rm -rf "$work"' EXIT

# hosts.sh may be writing go/lib just now, so this has its own build.
mkdir -p "$work/library/go" "$work/server"
for entry in go/*; do
  test "$entry" = go/lib || cp -R "$entry" "$work/library/go"
done
stet build borders.stet --lib c -o "$work/library/go/lib"
sed -n '/^package main$/,/^}$/p' README.md > "$work/server/main.go"

cd "$work/server"
go mod init server
go mod edit -require borders@v0.0.0 -replace borders="$work/library/go"
go mod vendor
rm -r "$work/library"

# The example's comments say what it prints.
sed -n 's|.*fmt.Println.*// ||p' main.go > expected
test "$(wc -l < expected)" -eq 3
go run . > printed
diff expected printed
