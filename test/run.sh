#!/bin/sh
# Plays the built program, $PROGRAM. It runs in an empty folder.
set -eu

expect_text() {
  tr '\n' ' ' < out | grep -qF -- "$1" || { echo "expected '$1', but got: $(tail -20 out)"; exit 1; }
}

printf 'x tin\r\n\377\376\nquit\n' | "$PROGRAM" > out
expect_text 'The christening cake is inside it.'
expect_text "I don't know how to"
expect_text 'still there'
