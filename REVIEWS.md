# Reviews

## 2027-01-07, at 5a298f6
One bug, and two things for the owner to decide.

### What I tried
- 4,000 random runs with silences, marked scenes, reading limits and faults, read by a separate checker. It checked overlaps, gaps, lines, the key, the sentences' words and order, and that the chart is well-formed XML. It also shuffled and repeated the silences, added one that reaches the film's end, and added one within a gap. Only that last check failed, 36 times.
- Mistyped ranges, the ends of each option's range, and word lists in other scripts, with markup, odd spaces or bad UTF-8.
- One file given two jobs, by links, /dev/stdin and /dev/stdout. Outputs that can't be written, and the tool piped into itself.
- 99 hours with 5,900 silences (0.6 s) or as many scenes (3 s), and 10 hours at 1000 words a second (7 s, 1 GB). 25,000 silences a second apart took 14 s, a slowdown that README.md names.
- A chart with silences, scenes and all three panels, in a browser.

### Bug: a silence within a gap can change the track, if the gap is a wait for another silence
    tmp/main --length 30s --rate 2 --pause 200ms --sentence-pause 1s --silent 19s..19.5s

This gives four cues, with a gap from 10.000 to 19.500 between cues 2 and 3. Now add `--silent 11s..12s`, which lies wholly within that gap.

**The right answer** is the same track from both commands. The ticket says, "A silence that lies wholly within a gap leaves the track as it was." NOTES.md allows "one case" in which it doesn't, which takes a change of pace in the film's last sentences. Here the pace is steady, and it's the same in a longer film.

**The program** gives six cues. Cue 3 moves 7.5 s *earlier*, from 19.500–26.500 to 12.000–19.000, and every later cue changes. So asking for more silence puts dialogue where there was none.

It happens at the default pace too: add `--silent 4400ms..5946ms` to `--seed 1194 --max-chars 80 --length 2m --silent 7873ms..7874ms`. I never saw it with a single silence.

### For the owner to decide
1. **Frequent silences can empty minutes of the film, and cut a sentence in mid-film.** This follows from the first open question in NOTES.md: a whole sentence waits, where the ticket has a cue wait. Take a second of silence in every eight, which leaves seven eighths of the film free:

       tmp/main --seed 2 $(for t in $(seq 8 8 599); do echo --silent ${t}s..$((t+1))s; done)

   There's no cue from 0:30 to 4:49, and there are 54 in all, against 170 without silences. The sentence at 4:49 also loses its last two words, though 40 cues follow it, and each of its own takes under 3 s. The exit code is 0, with no warning. The ticket has sentences keep their words "except where the film runs out", and README.md says "Nothing is cut unless the film runs out". I don't count it as a bug, since letting each cue wait would break SPEC.md's rule that a sentence's end has the longer pause. Which rule should give way? With 3 s of silence in every 15, three seeds lost no words, and had no gap over 13 s.
2. **The second open question in NOTES.md is as it's described.** Add `--silent 1738ms..1739ms` to `--seed 7 --length 2.5s --rate 0.1..10 --pause 0s --sentence-pause 100ms --quiet 0s..1s --busy 1s..9s`. The first cue moves from 0.100 to 1.739 and gains a word. I saw it only with this extreme range of rates.
