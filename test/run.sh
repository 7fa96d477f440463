#!/bin/sh
# Plays the built program, $PROGRAM, in an empty folder.
set -eu

unset XDG_STATE_HOME
HOME=$PWD
export HOME

expect_text() {
  grep -qF -- "$1" out || { echo "expected '$1', but got: $(cat out)"; exit 1; }
}

peru() {
  printf '%s\n' 'There was an old man from Peru' 'Who dreamed he was eating his shoe' \
    'He awoke in the night' 'With a terrible fright'
}

# The winner of one run goes first in the next.
{ peru; echo 'So he married a lady named Sue'; } | "$PROGRAM" > out
expect_text 'there WAS an old MAN from peRU'
expect_text 'Next time the Matchmaker goes first.'
peru | "$PROGRAM" > out
grep -A1 '^1\. ' out | grep -q 'The Matchmaker:'

# A word is taught once, in a file that's named on the command line.
printf '%s\n' 'A cat from Zambrar' 'in a jar' 'a hat' 'a mat' > poem
{ cat poem; printf 'car\n\n\n'; } | "$PROGRAM" --notebook book > out
expect_text 'What does "zambrar" sound like?'
"$PROGRAM" --notebook book < poem > out
expect_text '"Zambrar" rhymes with "jar"'

# Bytes that aren't text don't stop it, and control characters aren't echoed.
printf 'A \377\033[2J cat\nin a hat\na\na\n1\n' | "$PROGRAM" --notebook book > out
expect_text 'Recent wins'
if grep -q "$(printf '\033')" out; then echo 'an escape was echoed'; exit 1; fi

# Lines have no limit. These have 4,000 words each.
for last in cat hat dog log; do
  for number in $(seq 1000); do printf 'the owl, the zorp%s, ' "$number"; done
  echo "a $last"
done > long
"$PROGRAM" --notebook book < long > out
grep -q '^3\. ' out

# Such a poem can be directed too.
{ cat long; printf '%s\n' '/about owl dog' '/end sat' '/sort romantic'; } |
  "$PROGRAM" --notebook book > out
grep -A1 -F 'Wanted: romantic, about the owl and the dog, ending on "sat".' out |
  grep -q '^1\. .* sat\.$'

# With a child in it, it gets nothing romantic, and the search doesn't dwell on a ruled-out word.
{ sed 's/a log$/a boy, a bride, a log/' long; printf '%s\n' '/sort romantic' '/about bride' \
  '/about owl' '/end sat'; } | "$PROGRAM" --notebook book > out
expect_text 'A poem with a child in it gets no romantic endings.'
grep -A1 -F 'Wanted: about the bride.' out | grep -q '^Nobody fits that'
grep -A1 -F 'Wanted: about the owl, ending on "sat".' out |
  grep -qE '^1\. .* (sat\.|"sat!")$'
if grep -q Matchmaker: out; then echo 'a romantic ending was offered'; exit 1; fi

# A new line can be as long, and comes out whole. It keeps the log, as that may be all that No. 1
# picks up.
longer=$(sed -n 's/a log$/a log, a Frog!/p' long)
{ cat long; printf '/line 4 %s\n1\n' "$longer"; } | "$PROGRAM" --notebook book > out
expect_text '"dog" rhymes with "Frog"'
expect_text "      $longer"

# Such an ending can't win once the log is gone.
{ cat long; printf '/line 4 %s\n1\n' "$(sed -n 's/a log$/a Frog!/p' long)"; } |
  "$PROGRAM" --seed 2 --notebook new-book > out
expect_text '1. And the log is now totally flat.'
expect_text 'No. 1 no longer fits the poem, since a line has been changed.'
