# Notes

## Open questions
None.

## Rules that must always hold
1. No two cues overlap. Every cue ends after it starts, on whole milliseconds, and lies within the film.
2. No cue is on screen during a silence.
3. The gap after a cue that ends a sentence is at least the sentence pause, and longer than any gap in the middle of a sentence.
4. No line is longer than the character limit, and no cue has more than two lines.
5. The rate and the pauses stay within the ranges that were asked for, and drift without jumps. A quick change around a very short marked scene isn't a jump. No cue is shorter than its spoken length. There are just two exceptions, to this rule and to the next:
   - A cue that's held for a reading limit may be slower, but is never held a millisecond longer than the limits need.
   - A gap in which the dialogue waits for a silence may be longer, and then it ends exactly where a silence does.
6. The pace is quicker in busy scenes, and slower in quiet ones. A cue that begins in the middle half of a marked scene has a rate in the top third of its range if the scene is busy, and the bottom third if it's quiet. A pause that begins there is in the opposite third. Both are give or take rounding.
7. The dialogue goes on until the film has no time for a pause and the next sentence's first word, with any hold that it needs, outside the silences. Its last sentence is finished.
8. The seed's words keep their order, and none is lost except where the film runs out. Keeping a sentence's words comes before leaving the track as it was.
9. The cues that break a given reading limit are exactly those in the key, and without `--fault-every` there are none.
10. No measured line on the chart, and no average, reaches into or across a silence that's two pixels wide or more.
11. The same seed and options give the same files.

## Other rules

### Options and files
- Times in options are whole milliseconds, and rates have at most three decimal places. Finer ones are refused, not rounded, as is a finer `--max-cps`. In a range, though, any part of a microsecond is ignored.
- A range with three dots is refused, since `0s...5s` could end at 5s or at .5s.
- A film with no time for its opening pause and its first word, with any hold, outside the silences, is refused as too short. The message names each of `--max-cps`, `--min-duration` and `--silent` that was given.
- Nothing is written if the options or the word list are refused, or if the system won't look up the chart's name or the key's.
- An output replaces an existing file, but is refused if it's the word list or another output. That includes a printed track, if it's redirected to a file or a pipe.
- The track is written first, then the chart, then the key. Each stays if a later one fails, or is refused for being the same new file.
- The key's `cps` has three decimal places, and is given even if `--min-duration` is the only limit.
- Memory has no cap.

### The word list
- A word list is refused, naming the word and its line, if one looks like the end of a sentence (`Mr.`), has `-->` or a control character, is invisible (a lone zero-width space), or leaves no room on a line for a punctuation mark. The built-in words need `--max-chars` of 11 or more.
- It's also refused if a word has `,`, `;`, `:` or any other of Unicode's terminal punctuation anywhere after its last letter or digit. So `pear,`, `"no;"` and a lone `,` are refused, while `1,000` and `10:30` are words. A word with one of the faults above too is refused for that one.
- An invisible character never counts as a letter, so the Hangul filler can't hide a full stop or a comma at a word's end.
- A line of the word list ends at a line feed, a carriage return, or a carriage return and a line feed together.
- A byte-order mark anywhere in a word list counts as a space, so lists can be joined.
- Words are written as given, apart from a sentence's capital. That includes markup: SubRip has no escapes, so a player may take `<i>` as italics.

### Cues and sentences
- SubRip has no time for each word, so "words don't overlap" means that cues don't overlap, and each lasts at least as long as its words take to say.
- A character is a Unicode code point, so a combining accent counts as one.
- The comma after a phrase ends a cue. A phrase that needs several lines has them evened out, and goes on in another cue after two.
- Every word takes the same time at a given rate. Without a reading limit, a one-word cue can be very brief.
- A cue's rate is the pace at its start, and a pause is the pace at the end of the cue before it.
- A sentence that doesn't fit the film, with its holds and waits, loses words from its end until it does, and keeps its end mark. Each shorter form is timed afresh, so it may fit before a silence that the longer one waited for. It waits as often as it has to, and is never split. Another may still fit after it. The track ends at the first that doesn't fit even as one word.

### Scenes
- The seed picks which scenes are busy or quiet, except where `--busy` or `--quiet` marks one.
- Marked scenes may touch, or run past the end of the film. They're refused if they overlap, are empty or start after the film.
- A marked scene's full pace is that of a long scene of its mood, whatever lies beside it. Only the part that's within the film counts toward its length.
- The pace eases in and out centered on each edge of a marked scene. That takes a sixth of `--scene-length`, or just enough less to reach into no scene's middle half.
- There's no easing at the film's own ends. A scene that starts at 0 sets the opening pause, and one that reaches the film's end keeps its full pace to the end, even if a silence reaches it too.

### Silences
- Silences that touch or overlap count as one.
- A cue waits for the first silence that it would overlap. If its whole sentence has to wait, that starts at the end of the same silence. The pace after the wait decides whether a cue is held or is a fault.
- A sentence's start has only waited if a silence moved it, so one whose pause happens to end with a silence hasn't. A later cue that waits by itself doesn't split its sentence.
- Each part of a split sentence is laid out, timed and held as a sentence of its own. A cue of the first part may still wait by itself.

### The chart
- The chart is measured from the cues, holds included, and averaged to at most 1000 points a line.
- Each piece of "counting pauses" runs from its first cue until the next silence that stops it, or the film's end. It's averaged over 15 seconds or more, or over all of that time if there's less.
- In the panel of characters per second, the limit is a dashed line, which runs on across silences. The points aren't averages: each is the fastest cue in its stretch, at that cue's own time.
- A silence's band is in every panel, and is at least a pixel wide. A marked scene still shows through it. If one is too narrow for its label, the legend has the label.
- A dot is at least 8 pixels across, so its edge may overlap a band. The dots that are painted first in a panel are larger, so the others can't hide them.
