#!/bin/sh
# Names one file twice, by way of the shell, which the simulated machine doesn't have.
set -u

"$PROGRAM" --length 7s --chart film > film 2> errors
[ $? = 2 ] || { echo "the chart replaced the printed track"; exit 1; }
