#!/bin/sh
# Runs the built program, $PROGRAM, on the longest film that it allows. It starts in an empty folder.
set -eu
. "$(dirname "$0")/each_cue.sh"

"$PROGRAM" --seed 7 --length 99h59m59.999s --chart first.svg -o first.srt
"$PROGRAM" --seed 7 --length 99h59m59.999s --chart second.svg > second.srt
cmp first.srt second.srt
cmp first.svg second.svg

# People keep a seed in place of a file. These sums are from before there were reading limits.
[ "$(cksum < first.srt)" = "2894660158 7895463" ]
[ "$(cksum < first.svg)" = "630605639 41778" ]

# Checks the rules against the default options, reading the file a cue at a time.
each_cue first.srt '
  {
    check($1 == NR, "wrong number")
    check(start < end && end < 360000000, "wrong times")
    check(NF == 3 || NF == 4, "wrong number of lines")
    check(length($3) <= 42 && length($4) <= 42, "a line is too long")
    check(mid_sentence ? gap >= 80 && gap <= 400 : gap >= 600 && gap <= 2400, "wrong pause")
  }
  END { check(end > 359996000 && !mid_sentence, "the dialogue stops short") }
'
