#!/bin/sh
# Tests the output and exit codes of the built program, $PROGRAM. It runs in an empty folder.
set -eu

# Runs a command, saves what it prints in the files out and err, and checks its exit code.
expect_exit() {
  expected_code=$1
  shift
  code=0
  "$@" > out 2> err || code=$?
  if [ "$code" != "$expected_code" ]; then
    echo "$*: expected exit code $expected_code, but got $code: $(cat out err)"
    exit 1
  fi
}

expect_text() {
  grep -qF -- "$2" "$1" || { echo "expected '$2' in $1, but got: $(cat "$1")"; exit 1; }
}

mkdir -p db/rows
echo 'module example.com/db' > db/go.mod
echo 'package rows; type Row struct{ ID int }' > db/rows/rows.go
echo 'package db; import "example.com/db/rows"; func less(a, b rows.Row) bool { return a.ID <= b.ID }' > db/sort.go

expect_exit 1 "$PROGRAM" db
expect_text out 'a := rows.Row{ID: 1}'

expect_exit 3 "$PROGRAM" db/sort.go
expect_text out "the type of a.ID isn't known from the files given"

expect_exit 2 "$PROGRAM" missing
expect_text err 'no such file or folder'

expect_exit 0 "$PROGRAM" --help
expect_text out usage

# The example prints what README.md shows.
project=$(dirname "$0")/..
mkdir example
cp "$project/example/rows.go" example
expect_exit 1 "$PROGRAM" example
sed -n '/^```text$/,/^```$/p' "$project/README.md" | grep -v '^```' | diff - out

# The function that it shows is the example's own.
sed -n '/^```go$/,/^```$/p' "$project/README.md" | grep -v '^```' > shown.go
sed -n '/^func lessByAge/,/^}$/p' example/rows.go | diff - shown.go

# Go rejects a generic type that grows without end, but that mustn't hold up the run.
grows() {
  echo "package p; type T[P any] struct { Next $1; N int }
    func less(a, b T[int]) bool { _ = a.Next; return a.N < b.N }" > grows.go
  expect_exit 3 timeout 30 "$PROGRAM" grows.go
  expect_text out 'unchecked: its types are too large'
}

grows '*T[[]P]'
grows '*T[*P]'
grows '*T[T[P]]'
grows '*T[struct{ A, B, C P }]'
grows '*struct{ Next, N *T[func(P) P] }'

# Such a type doesn't matter if it's only the sorter's.
echo 'package p; type T[P any] struct { Next *T[struct{ A, B, C P }]; Desc bool }
  func (s T[P]) Less(a, b int) bool { _ = s.Next; return s.Desc && a < b }' > grows.go
expect_exit 0 timeout 30 "$PROGRAM" grows.go
expect_text out 'passed (the record), for any s.Desc'

# A value from --set may have any bytes.
echo 'package p; var me string; func less(a, b string) bool { return a == me && b != me }' > me.go
expect_exit 0 "$PROGRAM" --set "$(printf 'me=a b\377')" me.go
expect_text out 'for me = "a b\xff"'
