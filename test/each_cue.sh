# A helper that the scripts here load. `each_cue FILE CODE` runs awk code on each cue of a track.
#
# The code sees the cue's lines as $1 (its number), $2 (its times), $3 and $4, and these variables:
#   start, end    its times, in milliseconds
#   gap           the time since the cue before it, or since the film's start
#   mid_sentence  whether the cue before it left a sentence unfinished. In END, that's the last cue.
# `check(holds, rule)` fails the run, and names the cue, if the rule doesn't hold.
each_cue() {
  awk -v RS= -F '\n' '
    function ms(stamp, part) {
      split(stamp, part, /[:,]/)
      return ((part[1] * 60 + part[2]) * 60 + part[3]) * 1000 + part[4]
    }
    function check(holds, rule) {
      if (!holds) { print "cue " NR ": " rule; broken = 1; exit 1 }
    }
    END { if (broken) exit 1 }
    { split($2, times, / --> /); start = ms(times[1]); gap = start - end; end = ms(times[2]) }
    '"$2"'
    { mid_sentence = $NF !~ /[.?!]$/ }
  ' "$1"
}
