#!/bin/sh
# Builds README.md's example from a vendored copy of the library alone, and checks what it prints.
# It runs in the package's folder.
set -e

work=$(mktemp -d)
trap 'rm -rf "$work"' EXIT
mkdir -p "$work/library/waterfront" "$work/tool"

# test/hosts.sh is building in hosts/go at the same time, so this has a copy of its own.
cp hosts/go/go.mod "$work/library"
cp hosts/go/waterfront/*.* "$work/library/waterfront"
stet build --lib c waterfront.stet -o "$work/library/waterfront/lib"
sed -n '/^package main$/,/^```$/p' README.md | sed '$d' > "$work/tool/main.go"

cd "$work/tool"
go mod init workshop
go mod edit -require harbor@v0.0.0 -replace harbor=../library
go mod vendor

# Go only vendors the files that it knows of, and another compiler or platform may need any of them.
diff -r -x '*_test.go' ../library/waterfront vendor/harbor/waterfront
mv ../library ../moved

go build -o tool .
sed -n 's|.*// Prints: ||p' main.go > expected
test -s expected
./tool > printed
diff expected printed
