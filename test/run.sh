#!/bin/sh
# Runs the built program, $PROGRAM.
set -eu

# Runs it with these options, saves its output in the file out, and checks its exit code.
expect_exit() {
  expected_code=$1
  shift
  code=0
  "$PROGRAM" "$@" > out 2>&1 || code=$?
  if [ "$code" != "$expected_code" ]; then
    echo "$*: expected exit code $expected_code, but got $code: $(cat out)"
    exit 1
  fi
}

expect_text() {
  grep -qF -- "$1" out || { echo "expected '$1', but got: $(cat out)"; exit 1; }
}

expect_exit 0 --help
expect_text usage

expect_exit 2 --ring 12
expect_text 'power of two'

# The same options give the same report, and another seed gives another.
expect_exit 0 --buffers 4
mv out first
expect_exit 0 --buffers 4
cmp first out
expect_exit 0 --buffers 4 --seed 2
if cmp -s first out; then echo "the seed made no difference"; exit 1; fi
