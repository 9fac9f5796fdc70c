# Notes

## Open questions about the spec
- Who says which scenes are busy or quiet? The seed does, and `--busy` and `--quiet` override it where a tester wants a scene in a known place.
- Which subtitle format? SubRip (.srt). It has no time for each word, so "words don't overlap" is kept as "cues don't overlap, and each lasts as long as its words take to say".
- What is a character? A Unicode code point, so spaces, punctuation and combining accents all count.

## Rules that must always hold
1. No two cues overlap.
2. Every cue ends after it starts, on whole milliseconds, and lies within the film.
3. The gap after a cue that ends a sentence is at least the sentence pause, and longer than any gap in the middle of a sentence.
4. No line is longer than the character limit, and no cue has more than two lines.
5. The pace stays within the ranges that I asked for and drifts without jumps: quicker in busy scenes, slower in quiet ones.
6. The same seed and options give me the same files.
