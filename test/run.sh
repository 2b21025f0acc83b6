#!/bin/sh
# Plays the built program, $PROGRAM. It runs in an empty folder.
set -eu

expect_text() {
  tr '\n' ' ' < out | grep -qF -- "$1" || { echo "expected '$1', but got: $(tail -20 out)"; exit 1; }
}

printf 'x tin\r\n\377\376\nquit\n' | "$PROGRAM" > out
expect_text 'The christening cake is inside it.'
expect_text "I don't know how to"
expect_text 'still there'

# A whole game, with one failure on the way.
"$PROGRAM" > out <<'GAME'
extend umbrella
take hat with it
tie umbrella to scarf
tie belt to scarf
take plank with umbrella
undo
dismantle contraption
take twine with umbrella
tie umbrella to twine
take plank with umbrella
stand on plank
dig with hat
tie belt to twine
hook gate with contraption
GAME
expect_text 'at 13kg the knot between the scarf and the umbrella pulls through'
expect_text "You reach St Swithin's at 10:41"
expect_text 'You have both boots'

# Nothing limits a line's length, or how many commands take no time.
{
  printf 'examine hanger\nbend '
  yes 'the hook' | head -n 200000 | tr '\n' ' '
  echo
  yes 'drop spoon
undo' | head -n 20000
  echo 'give up'
} | "$PROGRAM" | tail -n 20 > out
expect_text 'The baby gets a silver spoon.'

# A hint in bad weather rehearses a route, which is the most work when no step of it leads out.
for weather in gale rain frost; do
  {
    printf 'tie belt to scarf\ndrop tin\ndrop umbrella\n'
    yes wait | head -n 55
    yes hint | head -n 2000
  } | "$PROGRAM" --weather "$weather" | tail -n 20 > out
  expect_text 'you could UNDO'
done

# The longest wait, taken back many times over, leaves the game where it began.
{
  yes 'wait for tractor
undo' | head -n 4000
  echo 'x church'
} | "$PROGRAM" --weather rain | tail -n 20 > out
expect_text 'The tower clock says 10:25.'
