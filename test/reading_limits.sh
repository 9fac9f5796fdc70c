#!/bin/sh
# Plays a reading-speed checker on the longest film, and compares what it flags with the key.
set -eu
. "$(dirname "$0")/each_cue.sh"

pace() { "$PROGRAM" --seed 7 --length 99h59m59.999s "$@"; }
limited() { pace --max-cps 17 --min-duration 833ms "$@"; }

flag_cues() {
  echo cue,start_ms,end_ms,characters,cps,breaks
  each_cue "$1" '
    {
      shown = end - start
      characters = length($3) + length($4)
      breaks = characters * 1000 > 17 * shown ? "cps" : ""
      if (shown < 833) breaks = breaks ? "cps+duration" : "duration"
      cps = int((characters * 1000000 + shown - 1) / shown)
      if (breaks) printf "%d,%d,%d,%d,%d.%03d,%s\n", NR, start, end, characters, cps / 1000, cps % 1000, breaks
    }
  '
}

limited -o clean.srt --key clean.csv
flag_cues clean.srt | cmp - clean.csv
[ "$(wc -l < clean.csv)" -eq 1 ]

limited --fault-every 3 -o faulty.srt --chart faulty.svg --key faulty.csv
flag_cues faulty.srt | cmp - faulty.csv
for breaks in cps duration cps+duration; do grep -q ",$breaks$" faulty.csv; done
grep -q "Characters per second" faulty.svg

pace -o plain.srt
limited --fault-every 1 | cmp - plain.srt
