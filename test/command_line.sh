#!/bin/sh
# Runs the built program, PROGRAM, with no terminal, to ask for its usage and to get it wrong.

# Takes the status, the stream (out or err), words that it has to have, and then the arguments.
expect() {
  status=$1 stream=$2 words=$3
  shift 3
  "$PROGRAM" "$@" </dev/null >out 2>err
  actual=$?
  if [ "$actual" != "$status" ] || ! grep -qF -e "$words" "$stream"; then
    echo "$*: expected status $status and '$words' in $stream, but got status $actual and:"
    cat out err
    exit 1
  fi
}

expect 0 out "usage: old-taxi" --help
expect 0 out "--seed N" --help
expect 2 err "has to be an integer" --seed x
expect 2 err "out of range" --seed -1
expect 2 err "doesn't take any operands" foo
