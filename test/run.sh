#!/bin/sh
# Tries the built program, $PROGRAM, in an empty folder.
set -eu

printf '%s\n' 'There was an old man from Peru' 'Who dreamed he was eating his shoe' \
  'He awoke in the night' 'With a terrible fright' | "$PROGRAM" --notebook book > out
grep -q 'there WAS an old MAN from peRU' out
