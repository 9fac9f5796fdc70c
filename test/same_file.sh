#!/bin/sh
# Gives one file two jobs, by links and by redirection, which the simulated machine has no shell for.
set -u

failed=0
echo one two > original
cp original file
ln -s file symlink
ln file hard_link

pace() { "$PROGRAM" --length 7s "$@" 2> errors; }
complain() { echo "$1"; failed=1; }

expect_refusal() {
  eval "pace $1" > printed
  [ $? = 2 ] && grep -q "are the same file" errors && cmp -s file original || complain "not refused: $1"
  cat original > file
  ln -f file hard_link
}

# The word list, the track, the chart and the key each need their own file, however it's reached.
for name in file ./file symlink hard_link; do
  for track in "-o $name" ">> $name" "-o /dev/stdout >> $name"; do
    expect_refusal "--words file $track"
    expect_refusal "--words /dev/stdin < file $track"
    expect_refusal "--chart file $track"
    expect_refusal "--max-cps 17 --key file $track"
  done

  expect_refusal "--words file --chart $name"
  expect_refusal "--words file -o track --chart /dev/stdout >> $name"
  for other in --words --chart; do
    expect_refusal "$other file --max-cps 17 --key $name"
    expect_refusal "$other file -o track --max-cps 17 --key /dev/stdout >> $name"
  done
done

expect_refusal "--chart /dev/stdout >> file"
[ -z "$(pace --chart /dev/stdout)" ] || complain "both outputs went down one pipe"

pace --chart film > film
[ $? = 2 ] || complain "the chart replaced the printed track"

[ -z "$(pace --max-cps 17 --key /dev/stdout)" ] || complain "the track and the key went down one pipe"

ln -s new_chart link_to_new
pace -o track --chart new_chart --max-cps 17 --key link_to_new
[ $? = 2 ] && grep -q "<svg" new_chart || complain "the key replaced a new chart"

# Standard output is free for any output, and a device can be shared.
pace -o track --chart chart || complain "two files were refused"
pace --chart chart > printed && cmp -s printed track || complain "the track wasn't printed"
pace -o track --chart /dev/stdout > printed && cmp -s printed chart || complain "the chart wasn't printed"
pace -o track --max-cps 17 --key /dev/stdout | grep -q ^cue, || complain "the key wasn't printed"
cat file | pace --words /dev/stdin | grep -q two || complain "two pipes were refused"
pace --chart /dev/null > /dev/null || complain "a device was refused"

exit $failed
