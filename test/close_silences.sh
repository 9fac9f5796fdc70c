#!/bin/sh
# Leaves the longest film 4 seconds in every 18 for its dialogue, by 20,000 silences.
set -eu
. "$(dirname "$0")/each_cue.sh"

pace() { "$PROGRAM" --seed 7 --length 99h59m59.999s "$@"; }

pace $(awk 'BEGIN { for (n = 0; n < 20000; n++) printf "--silent %ds..%ds\n", 18 * n, 18 * n + 14 }') \
  -o close.srt --chart close.svg
pace -o plain.srt

each_cue close.srt '
  {
    n = int(start / 18000)
    check(start >= 18000 * n + 14000 && end <= 18000 * (n + 1), "on screen during a silence")
    check(n == next_n || n == next_n - 1, "the stretch before it has no dialogue")
    check(mid_sentence ? gap <= 400 : gap >= 600, "the pause hides where a sentence ends")
    next_n = n + 1
  }
  END { check(next_n == 20000 && !mid_sentence, "the dialogue stops short") }
'

# The words are the same, up to the last few, where the film runs out.
words() { grep '[a-zA-Z]' "$1" | tr -d '.,?!' | tr 'A-Z ' 'a-z\n'; }
kept=$(($(words close.srt | wc -l) - 20))
[ "$(words close.srt | head -n $kept | cksum)" = "$(words plain.srt | head -n $kept | cksum)" ]
