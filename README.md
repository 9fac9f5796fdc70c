# pace

Generates SubRip (.srt) tracks for testing caption retimers, reading-speed checkers and subtitle editors. The words are nonsense, but the timing is like dialogue: the speaking rate and the pauses drift smoothly, quickening in busy scenes and slowing in quiet ones. An SVG chart shows the track's words per second, and its pauses, over time. A track can keep to reading limits, or break them in known places that an answer key lists, and can leave stretches of the film silent.

Build it with `stet build`, which writes tmp/main. Then:

    tmp/main --length 30s
    tmp/main --seed 7 --length 20m --busy 5m..8m --quiet 12m..15m -o tmp/film.srt --chart tmp/film.svg
    echo lorem ipsum dolor sit amet > tmp/words.txt
    tmp/main --words tmp/words.txt --rate 3..5 --pause 0s..200ms --sentence-pause 250ms..1s --max-chars 32
    tmp/main --max-cps 17 --min-duration 833ms --fault-every 5 -o tmp/film.srt --key tmp/key.csv
    tmp/main --silent 0s..1m30s --silent 4m..5m --silent 9m..10m

| Option | Default | Meaning |
|-|-|-|
| `--seed N` | 1 | The same seed and options give the same files. |
| `--length TIME` | 10m | The film's length, below 100h, which is all that SubRip's timestamps hold. |
| `--words FILE` | everyday English | UTF-8 words, separated by spaces or line breaks. None may end in a full stop, a comma or a like mark. Repeat a word to have it drawn more often. |
| `--rate LOW..HIGH` | 1.8..3.8 | Words per second while a cue is shown, from 0.001 to 1000. A held cue may be slower. |
| `--pause LOW..HIGH` | 80ms..400ms | The gap between two cues of one sentence. |
| `--sentence-pause LOW..HIGH` | 600ms..2.4s | The gap after a sentence. Its LOW must be above the HIGH of `--pause`. |
| `--scene-length TIME` | 2m | About how long the pace takes to drift from busy to quiet. |
| `--busy FROM..TO`, `--quiet FROM..TO` | none | Puts a busy or quiet scene in a known place. The cues and pauses that begin in its middle half have its full pace, so a scene of a few seconds may show none of it. Both can be repeated. |
| `--silent FROM..TO` | none | Keeps a stretch free of cues. It must end after it starts, and start before the film ends. It can be repeated, in any order, and may overlap other silences and marked scenes. |
| `--max-chars N` | 42 | The most characters on a line. |
| `--max-cps N` | no limit | The most characters a second, from 0.001 to 1000, with at most three decimal places. Spaces and punctuation count, but not the line break. |
| `--min-duration TIME` | no limit | A cue's shortest length, in whole milliseconds, above 0 and below 100h. |
| `--fault-every N` | no faults | Of the cues that need holding, leaves the Nth, the 2Nth and so on unheld. It needs one of the two limits. |
| `-o FILE`, `--out FILE` | standard output | Where to save the track. |
| `--chart FILE` | no chart | Where to save the chart. With `--max-cps`, it has a third panel, of characters per second. |
| `--key FILE` | no key | Where to save the list of cues that break a limit. It needs one of the two limits. |

Give one value in place of LOW..HIGH to hold it steady. The exit code is 2 if the options or the word list are refused, and 3 if an output can't be written.

The track is built in memory. The longest film takes under a second and about 25 MB at the default pace, while 10 hours at 1000 words per second take 12 seconds and 1 GB, and the longest film at that pace about 10 GB. Silences add little: 25,000 that are a second apart take under a second.

## Reading limits
A cue's spoken length is the time that its words take at the pace. If that would break `--max-cps` or `--min-duration`, the cue is held for the fewest milliseconds that meet both, and its pause starts after that. A cue that's exactly at a limit meets it. The seed's sentences stay the same, but fewer may fit the film.

So a reading-speed checker with the same limits should pass the track. With `--fault-every`, it should flag just the cues in the key:

    cue,start_ms,end_ms,characters,cps,breaks
    2,3297,4118,19,23.143,cps+duration
    4,5834,7211,27,19.608,cps

`cps` is rounded up, and `breaks` is `cps`, `duration` or `cps+duration`. With no faults, the key has only its header.

## Silences
A cue may end exactly at FROM, or start exactly at TO. One that would be on screen in between, counting any hold, waits, and the dialogue starts again at TO, at the pace there. No word is lost unless the film runs out, so a silence that reaches the film's end works like an earlier end. The drift and the marked scenes stay where they are.

A sentence's end always has the longer pause. So if a cue's wait would leave a gap in the middle of a sentence that's as long as the LOW of `--sentence-pause`, the whole sentence waits.

A sentence whose start has waited for a silence, and would have to wait again, is split. As many of its first words as fit without moving that start become a sentence, with a full stop in place of any comma. The other words become the next sentence, with a capital and the original end mark, and that may wait and be split like any other. If no word fits, the sentence waits on. At the film's end, or a silence that reaches it, a sentence loses words instead.

Adding a silence that lies wholly within a gap leaves the track as it was. That covers every gap but a wait, one in a split sentence, and those where the film runs out. In a wait, for example, it gives the sentence an earlier time to start again.

The chart shades silences grey, and its pauses leave out any gap that overlaps one. Each measured line stops before a silence and starts again after it, and a piece with one point is a dot. No average reaches across a silence or counts its time. The exception is a silence under two pixels wide, which is a 500th of the film, or 1.2 seconds in 10 minutes. The lines run on across that, and "counting pauses" counts its time.

## What's proved
For the cues that are generated, with any seed, and any word list and options that are accepted:
- No two cues overlap. Each ends after it starts, on whole milliseconds, within the film.
- No cue is on screen during any `--silent` stretch.
- The gap after a cue that ends in `.`, `?` or `!` is within `--sentence-pause`, and so is the one that opens the film. Every other gap is within `--pause`. The exception is a longer gap that ends exactly where a silence does.
- Every gap in the middle of a sentence is shorter than any gap after a sentence, with or without silences.
- Only a cue's last word can end in `.`, `?` or `!`, so no sentence ends without its pause. Refusing other scripts' end marks, and a mark inside closing quotes, is only tested.
- Each cue has one or two lines, and none has more than `--max-chars` characters. No line is empty, starts with a space, or has a line feed, a carriage return or another byte below a space. Keeping out Unicode's other line breaks and spaces, invisible words and `-->` is only tested.
- At its spoken length, each cue's words per second are within `--rate`, give or take half a millisecond. Counting its words is only tested, and so is that the rate is the pace at the cue's start.
- Each cue has its spoken length, or else is longer, meets both reading limits, and would break one if it were a millisecond shorter.
- Without `--fault-every`, no cue breaks a reading limit. With it, the cues that do are just the Nth, the 2Nth and so on of the finished track's cues whose spoken length would.
- The dialogue goes on until the film runs out, and its last cue ends a sentence. After that cue and the longest sentence pause, no stretch outside the silences has room for another word. Room means the time for one word at the slowest rate, or the hold for a line of `--max-chars` characters if that's longer. A film with that much room after its longest opening pause always has a cue. Which sentence is the last is only tested.
- Generating the cues never loops forever.

The proofs don't say that there's dialogue before a silence, or between two. That a cue only waits when it has to, that the dialogue starts again between close silences, and that no word is lost until the film runs out, is only tested.

These are proved of single steps before, during and after generating, each taken alone. Handing a step the right values, such as the film's length for refusing a silence, or the reading limits for the key, is only tested unless it's listed here.
- The generator's settings have the seed, length, ranges, character limit, reading limits, `--fault-every`, scene length and marked scenes that the options gave. Marked scenes keep their moods, and never overlap. What the generator does with the seed and the scenes is only tested, apart from the point below about a scene's middle half.
- The generator's silences cover just the times that `--silent` gave. A silence whose times can be read is refused only if it's empty or doesn't start before the film ends, and then it always is.
- The two parts of a split sentence have all of its words between them, in order. When and where it's split, the marks and the capital that the parts are shown with, and that the second is said next, are only tested.
- In a marked scene's middle half, no easing is under way: that scene has its full weight, and every other has none. The same goes from there to an end of the film that the scene touches. Turning those weights into a rate and pauses in the right thirds of their ranges is only tested.
- The SubRip text has exactly these lines for each cue: its number, its times, its own lines and an empty one. Each timestamp reads back as the same millisecond.
- The key's text is its header, and then a line for each cue that breaks a limit and for no other, in order. Each has the cue's number, times and characters, its speed rounded up, and the limits that it breaks.
- Each point of the chart's "counting pauses" line covers at least a set length of time, unless it's the only point in its piece. That this length is 15 seconds or more, and the point's value, are only tested.

## What's only tested
- Reading the options and the word list, accepting the valid ones, and saving or printing the text. The tests run the whole command, read the file back, and check the rules on it.
- That a word that ends in a comma or a like mark is refused. The tests try all of Unicode's terminal punctuation, and each of its invisible characters after a mark.
- That an output never overwrites the word list or another output, the order that they're written in, and the exit codes.
- That the pace drifts smoothly, at the speed that `--scene-length` sets, and follows the busy and quiet scenes, easing over a sixth of that length, or less near a short scene. The tests try scene lengths from 120 ms to 20 hours, and random arrangements of scenes.
- That holds leave the sentences, their layout and the marked scenes as they were, and that a pause takes the pace at the end of the hold. The tests compare whole tracks with a slow model.
- That silences leave the words and their order, the drift and the marked scenes as they were, which silence a cue waits for, when its whole sentence does, and when that's split. The same slow model checks those. Other tests check that a silence at the end works like an earlier end, and that one within a gap changes nothing, apart from the three kinds of gap named above.
- That a run without `--silent` gives the track, the chart and the key that it did before that option existed.
- That `--fault-every 1` gives the same track as no limits, and that a run without limits gives the track and the chart that it did before there were any.
- That sentences vary, use the listed words, and are laid out in even lines.
- That the same seed and options give the same files. The compiler also checks that generating the cues uses no clock, file or outside randomness.
- The rest of the chart, including its limit of 1000 points a line, the dot for a piece of one point, that lines and averages stop at silences, and that no fault is averaged away.

## What's checked at run time
The proofs don't rule out a panic. These would stop the tool with one, before it writes the track:
- An accepted word doesn't fit on a line with its punctuation.
- The drift leaves its range.
- A sentence's capital turns a letter into an ASCII space, control or end mark. The proofs about lines and sentence ends rely on this check, and a test tries every character.
