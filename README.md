# pace

Generates SubRip (.srt) tracks for testing caption retimers, reading-speed checkers and subtitle editors. The words are nonsense, but the timing is like dialogue: the speaking rate and the pauses drift smoothly, quickening in busy scenes and slowing in quiet ones. An SVG chart shows the track's words per second, and its pauses, over time.

Build it with `stet build`, which writes tmp/main. Then:

    tmp/main --length 30s
    tmp/main --seed 7 --length 20m --busy 5m..8m --quiet 12m..15m -o tmp/film.srt --chart tmp/film.svg
    echo lorem ipsum dolor sit amet > tmp/words.txt
    tmp/main --words tmp/words.txt --rate 3..5 --pause 0s..200ms --sentence-pause 250ms..1s --max-chars 32

| Option | Default | Meaning |
|-|-|-|
| `--seed N` | 1 | The same seed and options give the same files. |
| `--length TIME` | 10m | The film's length, below 100h, which is all that SubRip's timestamps hold. |
| `--words FILE` | everyday English | UTF-8 words, separated by spaces or line breaks. Repeat a word to have it drawn more often. |
| `--rate LOW..HIGH` | 1.8..3.8 | Words per second while a cue is shown, from 0.001 to 1000. |
| `--pause LOW..HIGH` | 80ms..400ms | The gap between two cues of one sentence. |
| `--sentence-pause LOW..HIGH` | 600ms..2.4s | The gap after a sentence. Its LOW must be above the HIGH of `--pause`. |
| `--scene-length TIME` | 2m | About how long the pace takes to drift from busy to quiet. |
| `--busy FROM..TO`, `--quiet FROM..TO` | none | Puts a busy or quiet scene in a known place. Both can be repeated. |
| `--max-chars N` | 42 | The most characters on a line. |
| `-o FILE`, `--out FILE` | standard output | Where to save the track. |
| `--chart FILE` | no chart | Where to save the chart. |

Give one value in place of LOW..HIGH to hold it steady. The exit code is 2 if the options or the word list are refused, and 3 if an output can't be written.

The track is built in memory. The longest film takes under a second and about 25 MB at the default pace, while 10 hours at 1000 words per second take 12 seconds and 1 GB.

## What's proved
For the cues that are generated, with any seed, word list and options:
- No two cues overlap. Each ends after it starts, on whole milliseconds, within the film.
- The gap after a cue that ends in `.`, `?` or `!` is within `--sentence-pause`. Every other gap is within `--pause`, and so is shorter than any gap after a sentence.
- Each cue has one or two lines, and none has more than `--max-chars` characters.
- Each cue's words per second are within `--rate`, give or take half a millisecond of its length. Counting its words is only tested.

## What's only tested
- Reading the options and the word list, and writing the cues as SubRip. The tests read the file back, and check the rules above on it.
- That dialogue fills the film, and its last sentence is finished.
- That the pace drifts smoothly, and follows the busy and quiet scenes.
- That the same seed and options give the same files. The compiler also checks that generating the cues uses no clock, file or outside randomness.
- The chart.

Two things are checked at run time: that each word which was accepted fits on a line with its punctuation, and that the drift stays within its range.
