# pace

`pace` makes subtitle tracks for people who test caption retimers, reading-speed checkers and subtitle editors. The words are nonsense, but the timing is like dialogue: the speaking rate and the pauses drift smoothly, quickening in busy scenes and slowing in quiet ones.

It writes the track as SubRip (.srt), and can draw an SVG chart of its words per second and its pauses. A track can keep to reading limits, or break them in known places that an answer key lists. It can also leave stretches of the film silent.

## Making a track
Run `stet build`, which writes the program to tmp/main. Then ask for seven seconds of film:

    tmp/main --length 7s

It prints two cues, and they're the same every time. Another `--seed` gives another track.

    1
    00:00:00,713 --> 00:00:02,173
    Everything find careful yes careful.

    2
    00:00:02,902 --> 00:00:06,116
    Us forget we it need believe
    close had we're because must?

This command saves a 20-minute track with one busy scene and one quiet one, and a chart that you can open in a browser. It prints nothing.

    tmp/main --seed 7 --length 20m --busy 5m..8m --quiet 12m..15m -o tmp/film.srt --chart tmp/film.svg

## Options
| Option | Default | Meaning |
|-|-|-|
| `--seed N` | 1 | The same seed and options give the same files. |
| `--length TIME` | 10m | The film's length, below 100h, which is all that SubRip's timestamps hold. |
| `--words FILE` | everyday English | UTF-8 words, separated by spaces or line breaks. None may end in a full stop, a comma or a like mark. Repeat a word to have it drawn more often. |
| `--rate LOW..HIGH` | 1.8..3.8 | Words per second while a cue is shown, from 0.001 to 1000. A held cue may be slower. |
| `--pause LOW..HIGH` | 80ms..400ms | The gap between two cues of one sentence. |
| `--sentence-pause LOW..HIGH` | 600ms..2.4s | The gap after a sentence. Its LOW must be above the HIGH of `--pause`. |
| `--scene-length TIME` | 2m | About how long the pace takes to drift from busy to quiet. |
| `--busy FROM..TO`, `--quiet FROM..TO` | none | Puts a busy or quiet scene in a known place. The cues and pauses that begin in its middle half have its full pace, so a scene of a few seconds may show none of it. Both can be repeated. |
| `--silent FROM..TO` | none | Keeps a stretch free of cues. It must end after it starts, and start before the film ends. It can be repeated, in any order, and may overlap other silences and marked scenes. |
| `--max-chars N` | 42 | The most characters on a line. |
| `--max-cps N` | no limit | The most characters a second, from 0.001 to 1000, with at most three decimal places. Spaces and punctuation count, but not the line break. |
| `--min-duration TIME` | no limit | A cue's shortest length, in whole milliseconds, above 0 and below 100h. |
| `--fault-every N` | no faults | Of the cues that need holding, leaves the Nth, the 2Nth and so on unheld. It needs one of the two limits. |
| `-o FILE`, `--out FILE` | standard output | Where to save the track. |
| `--chart FILE` | no chart | Where to save the chart. With `--max-cps`, it has a third panel, of characters per second. |
| `--key FILE` | no key | Where to save the list of cues that break a limit. It needs one of the two limits. |

Give one value in place of LOW..HIGH to hold it steady. The exit code is 2 if the options or the word list are refused, and 3 if an output can't be written.

The track is built in memory. The longest film takes under a second and about 25 MB at the default pace. At 1000 words per second, 10 hours take 12 seconds and 1 GB, and the longest film about 10 GB. Silences add little: 25,000 that are a second apart take under a second.

## Reading limits
A cue's spoken length is the time that its words take at the pace. If that would break `--max-cps` or `--min-duration`, the cue is held for the fewest milliseconds that meet both, and its pause starts after that. A cue that's exactly at a limit meets it. Holds don't change the seed's sentences or their layout, or move a marked scene, but fewer sentences may fit the film.

So a reading-speed checker with the same limits should pass the track. To see that it can also find a fault, use `--fault-every` and `--key`:

    tmp/main --seed 18 --length 14s --busy 0s..14s --max-cps 17 --min-duration 833ms \
      --fault-every 2 -o tmp/film.srt --key tmp/key.csv
    cat tmp/key.csv

The checker should flag just the cues in the key:

    cue,start_ms,end_ms,characters,cps,breaks
    2,3297,4118,19,23.143,cps+duration
    4,5834,7211,27,19.608,cps

`cps` is rounded up, and `breaks` is `cps`, `duration` or `cps+duration`. With no faults, the key has only its header. Only cues in the finished track count toward a fault, so `--fault-every 1` gives the same track as no limits.

## Silences
`--silent FROM..TO` keeps a stretch of the film free of cues. A cue may end exactly at FROM, or start exactly at TO. One that would be on screen in between, counting any hold, waits, and the dialogue starts again at TO, at the pace there. No word is lost unless the film runs out, so a silence that reaches the film's end works like an earlier end. The drift and the marked scenes stay where they are.

A sentence's end always has the longer pause. So if a cue's wait would leave a gap in the middle of a sentence that's as long as the LOW of `--sentence-pause`, the whole sentence waits.

A sentence whose start has waited for a silence, and would have to wait again, is split. As many of its first words as fit without moving that start become a sentence, with a full stop in place of any comma. The other words become the next sentence, with a capital and the original end mark, and that may wait and be split like any other. If no word fits, the sentence waits on. At the film's end, or a silence that reaches it, a sentence loses words instead.

Adding a silence that lies wholly within a gap leaves the track as it was. That covers every gap but a wait, one in a split sentence, and those where the film runs out. In a wait, for example, it gives the sentence an earlier time to start again.

The chart shades silences grey, and its pauses leave out any gap that overlaps one. Each measured line stops before a silence and starts again after it, and a piece with one point is a dot. No average reaches across a silence or counts its time. The exception is a silence under two pixels wide, which is a 500th of the film, or 1.2 seconds in 10 minutes. The lines run on across that, and "counting pauses" counts its time.

## What's proved
`stet prove` shows that these hold for the generated cues, with any seed, and any word list and options that are accepted:
- No two cues overlap. Each ends after it starts, on whole milliseconds, within the film.
- No cue is on screen during any `--silent` stretch.
- The gap after a cue that ends in `.`, `?` or `!` is within `--sentence-pause`, and so is the one that opens the film. Every other gap is within `--pause`. The exception is a longer gap that ends exactly where a silence does.
- Every gap in the middle of a sentence is shorter than any gap after a sentence, with or without silences.
- Only a cue's last word can end in `.`, `?` or `!`, so each of those marks gets its pause.
- Each cue has one or two lines, and none has more than `--max-chars` characters. No line is empty, starts with a space, or has a line feed, a carriage return or another byte below a space.
- At its spoken length, each cue's words per second are within `--rate`, give or take half a millisecond. That goes by the program's own count of the words.
- Each cue has its spoken length, or else is longer, meets both reading limits, and would break one if it were a millisecond shorter.
- Without `--fault-every`, no cue breaks a reading limit. With it, the cues that do are just the Nth, the 2Nth and so on of the finished track's cues whose spoken length would.
- The last cue ends a sentence. After that cue and the longest sentence pause, no stretch outside the silences has room for another word. Room means the time for one word at the slowest rate, or the hold for a line of `--max-chars` characters if that's longer. A film with that much room after its longest opening pause always has a cue.
- Generating the cues never loops forever.

It also proves these of single steps before, during and after generating, each taken alone:
- The generator's settings have the seed, length, ranges, character limit, reading limits, `--fault-every`, scene length and marked scenes that the options gave. Marked scenes keep their moods, and never overlap.
- The generator's silences cover just the times that `--silent` gave. A silence whose times can be read is refused only if it's empty or doesn't start before the film ends, and then it always is.
- The two parts of a split sentence have all of its words between them, in order.
- In a marked scene's middle half, no easing is under way: that scene has its full weight, and every other has none. The same goes from there to an end of the film that the scene touches.
- The SubRip text has exactly these lines for each cue: its number, its times, its own lines and an empty one. Each timestamp reads back as the same millisecond.
- The key's text is its header, and then a line for each cue that breaks a limit and for no other, in order. Each has the cue's number, times and characters, its speed rounded up, and the limits that it breaks.
- Each point of the chart's "counting pauses" line covers at least the length of time that it's asked to, unless it's the only point in its piece.

## What's only tested
Everything else is only tested, by `stet test --scripts`. The tests run the whole command and read its files back, and compare whole tracks with a slow model.
- **The command.** The tests cover reading the options and the word list, accepting the valid ones, saving or printing the text, and the exit codes. They check that no output overwrites the word list or another output, and the order of writing. They also check that each proved step is handed the right values, such as the film's length for refusing a silence, or the reading limits for the key.
- **Words.** The tests check that other scripts' end marks are refused, as are a mark inside closing quotes, a word that ends in a comma or a like mark, an invisible word and `-->`. They try all of Unicode's terminal punctuation, and each of its invisible characters after a mark. They also check that Unicode's other line breaks and spaces stay out of a line.
- **Sentences.** The tests check that sentences vary, use the listed words and are laid out in even lines. They check the count of a cue's words, and which sentence is the film's last.
- **The pace.** The tests check that it drifts smoothly, at the speed that `--scene-length` sets, and that a cue's rate is the pace at its start. They check that a marked scene puts the rate and the pauses in the right thirds of their ranges, and eases in and out for the right time. They try scene lengths from 120 ms to 20 hours, and random arrangements of scenes.
- **Holds.** The tests check that holds leave the sentences, their layout and the marked scenes as they were, that a pause takes the pace at the end of a hold, and that `--fault-every 1` gives the same track as no limits.
- **Waits.** The proofs don't say that there's any dialogue before a silence, or between two. The tests check that there is, that a cue only waits when it has to and for the right silence, and when its whole sentence waits. They check that no word is lost or moved until the film runs out, and that the drift and the marked scenes stay put. They also check that a silence at the end works like an earlier end, and that one within a gap changes nothing, apart from the three kinds of gap named above.
- **Splits.** The tests check when and where a sentence is split, the marks and the capital that its parts are shown with, and that the second part is said next.
- **The chart.** The tests check its values, that "counting pauses" is averaged over 15 seconds or more, the limit of 1000 points a line, and the dot for a piece of one point. They check that lines and averages stop at silences, and that no fault is averaged away.
- **Seeds.** The tests check that the seed decides the track, and that the same seed and options give the same files. Checksums pin one seed's track, chart and key from one version to the next. The compiler also checks that generating the cues uses no clock, file or outside randomness.

## What's checked at run time
The proofs don't rule out a panic. These would stop the tool with one, before it writes the track:
- An accepted word doesn't fit on a line with its punctuation.
- The drift leaves its range.
- A sentence's capital turns a letter into an ASCII space, control or end mark. The proofs about lines and sentence ends rely on this check, and a test tries every character.

## Finding your way around
src/main.stet has all of the input and output, and src/dialogue.stet fills a film with sentences. Each module's first line says what it's for, and its tests are beside it. The tests of the whole command are in src/main.tests and, by subject, in src/command/. The scripts in test/ run the built program on the longest film, and on real links and pipes. NOTES.md has the rules that must always hold, and the smaller ones that this page leaves out.
