#!/bin/sh
# Gives the longest film 2000 silences, last first, and checks the track against them.
set -eu
. "$(dirname "$0")/each_cue.sh"

pace() { "$PROGRAM" --seed 7 --length 99h59m59.999s --max-cps 17 --fault-every 3 "$@"; }

# One starts every 3 minutes. They take turns to last 30 seconds and 300 ms.
silences=$(awk 'BEGIN {
  for (n = 1999; n >= 0; n--) printf "--silent %ds..%dms\n", 180 * n, 180000 * n + (n % 2 ? 300 : 30000)
}')

pace $silences -o silent.srt --chart silent.svg
pace -o plain.srt --chart plain.svg --key plain.csv
grep -q ">silent<" silent.svg

# This sum is from before there were silences.
[ "$(cat plain.srt plain.svg plain.csv | cksum)" = "460409476 8245926" ]

each_cue silent.srt '
  {
    n = int(start / 180000); resumes = 180000 * n + (n % 2 ? 300 : 30000)
    check(start >= resumes && end <= 180000 * (n + 1), "on screen during a silence")
    check(mid_sentence ? gap >= 80 && gap < 600 : gap >= 600, "the pause hides where a sentence ends")
    check(gap <= (mid_sentence ? 400 : 2400) || start == resumes, "a long gap ends with no silence")
  }
  END { check(end > 359994000 && !mid_sentence, "the dialogue stops short") }
'

# The words are the same, up to the last few cues, where the film runs out.
words() { grep '[a-zA-Z]' "$1"; }
kept=$(($(words silent.srt | wc -l) - 20))
[ "$(words silent.srt | head -n $kept | cksum)" = "$(words plain.srt | head -n $kept | cksum)" ]
