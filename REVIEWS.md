# Reviews

## 2027-01-07, at 5a298f6
One bug, and two things for the owner to decide.

### What I tried
- 4,000 random runs with silences, marked scenes, reading limits and faults, read by a separate checker. It checked overlaps, gaps, lines, the key, the sentences' words and order, and that the chart is well-formed XML. It also shuffled and repeated the silences, added one that reaches the film's end, and added one within a gap. Only that last check failed, 36 times.
- Mistyped ranges, the ends of each option's range, and word lists in other scripts, with markup, odd spaces or bad UTF-8.
- One file given two jobs, by links, /dev/stdin and /dev/stdout. Outputs that can't be written, and the tool piped into itself.
- 99 hours with 5,900 silences (0.6 s) or as many scenes (3 s), and 10 hours at 1000 words a second (7 s, 1 GB). 25,000 silences a second apart took 14 s, a slowdown that README.md names.
- A chart with silences, scenes and all three panels, in a browser.

### Bug: a silence within a gap can change the track, if the gap is a wait for another silence
    tmp/main --length 30s --rate 2 --pause 200ms --sentence-pause 1s --silent 19s..19.5s

This gives four cues, with a gap from 10.000 to 19.500 between cues 2 and 3. Now add `--silent 11s..12s`, which lies wholly within that gap.

**The right answer** is the same track from both commands. The ticket says, "A silence that lies wholly within a gap leaves the track as it was." NOTES.md allows "one case" in which it doesn't, which takes a change of pace in the film's last sentences. Here the pace is steady, and it's the same in a longer film.

**The program** gives six cues. Cue 3 moves 7.5 s *earlier*, from 19.500–26.500 to 12.000–19.000, and every later cue changes. So asking for more silence puts dialogue where there was none.

It happens at the default pace too: add `--silent 4400ms..5946ms` to `--seed 1194 --max-chars 80 --length 2m --silent 7873ms..7874ms`. I never saw it with a single silence.

### For the owner to decide
1. **Frequent silences can empty minutes of the film, and cut a sentence in mid-film.** This follows from the first open question in NOTES.md: a whole sentence waits, where the ticket has a cue wait. Take a second of silence in every eight, which leaves seven eighths of the film free:

       tmp/main --seed 2 $(for t in $(seq 8 8 599); do echo --silent ${t}s..$((t+1))s; done)

   There's no cue from 0:30 to 4:49, and there are 54 in all, against 170 without silences. The sentence at 4:49 also loses its last two words, though 40 cues follow it, and each of its own takes under 3 s. The exit code is 0, with no warning. The ticket has sentences keep their words "except where the film runs out", and README.md says "Nothing is cut unless the film runs out". I don't count it as a bug, since letting each cue wait would break SPEC.md's rule that a sentence's end has the longer pause. Which rule should give way? With 3 s of silence in every 15, three seeds lost no words, and had no gap over 13 s.
2. **The second open question in NOTES.md is as it's described.** Add `--silent 1738ms..1739ms` to `--seed 7 --length 2.5s --rate 0.1..10 --pause 0s --sentence-pause 100ms --quiet 0s..1s --busy 1s..9s`. The first cue moves from 0.100 to 1.739 and gains a word. I saw it only with this extreme range of rates.

## 2027-01-07, again, at 59990a4
No new bug that a user is likely to meet, and three more things for the owner to decide. The code hasn't changed since the review above, so its bug is still open.

### What I tried
- 6,000 random runs with marked scenes, reading limits, faults and silences, and scene lengths from 1 ms to 99 hours. A separate checker read the rate and the pauses in each scene's middle half, and worked out the value of every point on the chart from the track, against the axes' labels. It also compared `--fault-every 1` with no limits. None failed.
- Those of the runs that had no silences, against builds from before `--silent` (ef26659) and, if they had no limits, from before those (7e6709c). The tracks, charts and keys were the same, byte for byte.
- The drift, in 1,000 two-hour films at the defaults. The rate never changed by more than 0.25 words a second from one cue to the next, it used most of its range in every film, and the sentence pauses shortened as it rose.
- Other ways to write times and numbers, and repeated or empty options. Words that look like SubRip's numbers and times, or have unusual capitals. Word lists in UTF-16, cut short, or of three million words.
- Saving under a limit on file size, and killing a long run: the old track was left whole. Printing to a full disk or a closed output, and saving to named pipes, `>(cmd)` and files that are being appended to.
- Many silences and many scenes together, and two charts in a browser, one of them mostly silent.

### For the owner to decide
1. **A scene of a few seconds can show none of its pace.**

       tmp/main --seed 6 --length 3m --busy 60s..64s

   The only cue in the scene runs from 58.815 to 63.414, across all of its middle half. It has 2.39 words a second, which is in the *bottom* third of the range, and the top third starts at 3.13. README.md says that a scene "has its full pace for at least its middle half, however short it is", and rule 8 in NOTES.md agrees. Of the seeds 0 to 99, no cue on screen in the middle half reaches the top third for 29 with a scene of 2 s, 11 with 4 s, 3 with 6 s, and none with 10 s. I don't count it as a bug, since NOTES.md gives a cue the pace at its start, and the owner's case with seed 158 has a slow cue that runs into a busy scene's middle half. Is it enough that the cues which *start* there have the pace? If so, README.md and rule 8 should say that.
2. **The chart shows words being spoken in a silence.**

       tmp/main --silent 0s..2m --silent 3m..7m --silent 8m..10m --busy 2m..3m --chart tmp/film.svg

   At 4:00, a minute from the nearest cue, "counting pauses" reads about 1.1 words a second, where the track has none. It slopes from 2.5 at 2:42 to near 0 at 4:55, and back up, so it looks like a slow drift. NOTES.md says that each line runs on across a band, so it's deliberate. It also says that this rate "counts silences too", but the silence that opens this film isn't counted, while the one that closes it is. Should the line drop to 0 in a silence, or stop there?
3. **Marked scenes multiply the slowdown from close silences.** README.md names that slowdown, with a minute for 25,000 silences. With scenes, it takes nearly that for 3,599, in a two-hour film:

       tmp/main --length 2h $(for t in $(seq 2 2 7199); do echo --silent ${t}s..$((t+1))s; done) \
         $(for t in $(seq 0 20 7199); do echo --quiet ${t}s..$((t+10))s --busy $((t+10))s..$((t+20))s; done)

   That took 48 s, against 0.9 s for the silences alone and 0.02 s for the scenes alone. A 99-hour film of such scenes, with no silences, took 28 s. I don't count these as bugs, since only a stress test would ask for them.

### Two small slips against NOTES.md
- A word that looks like a sentence's end should be refused. But `end.` followed by U+3164, the Hangul filler, is accepted, though that character alone is refused as invisible. The list from `printf 'end.\343\205\244 stop\n'`, with `--length 5s`, gives a cue that reads "End. end. end. end. end. end. stop?", with no pauses.
- NOTES.md says that in a time, "any part of a microsecond is ignored". That holds for `--pause 80.0005ms`, but `--min-duration 833.0005ms` and `--length 5.0000001s` are refused, with exit 2. Nothing is lost by it.
