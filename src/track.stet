// A subtitle track, which times each cue that's added to it.
import ./layout { Caption }
import ./ranges { Ms, Pacing, Rate, TimeRange }
import ./reading { ReadingLimits }
import ./tempo { Tempo }

pub data Cue { start: Ms, end: Ms, caption: Caption }

pub type FaultEvery = Int where it >= 1, "must be at least 1"

// What the user asked of the track.
pub data Limits {
  film_length: Ms,
  max_chars: Int,
  pacing: Pacing,
  reading: ReadingLimits = ReadingLimits {},
  fault_every: FaultEvery? = none,
}

pub type Track {
  pub readonly limits: Limits,
  pub readonly cues: List<Cue> = [],
  rushed_count: Size = 0,  // the cues whose spoken length would break a reading limit
  unheld: ProofOnly<List<Cue>> = proof_only([]),  // each cue, at its spoken length
}
  // No two cues overlap.
  claim every later in 0..@cues.size {
    every earlier in 0..later { @cues[earlier].end <= @cues[later].start }
  }
  claim every cue in @cues { cue.start < cue.end <= @limits.film_length }
  claim every cue in @cues { layout.fits(cue.caption, @limits.max_chars) }
  claim every cue in @unheld { keeps_rate(cue, @limits.pacing) }
  claim @unheld.size == @cues.size
    and every at, cue in @cues { is_spoken_or_just_held(cue, @unheld[at], @limits.reading) }
  // No cue breaks a reading limit unless faults were asked for.
  claim if @limits.fault_every is none {
    every cue in @cues { is_readable(cue, @limits.reading) }
  }
  // If they were, they're just the Nth of the rushed cues, the 2Nth and so on.
  claim if @limits.fault_every is some(period) {
    every at, cue in @cues {
      is_readable(cue, @limits.reading) != is_nth_rushed(@unheld, at, period, @limits.reading)
    }
  }
  claim @rushed_count == count_rushed(@unheld, @limits.reading)
  // The film opens with a sentence pause.
  claim if @cues.first() is some(first) {
    @limits.pacing.sentence_pause.low <= first.start <= @limits.pacing.sentence_pause.high
  }
  // A sentence can only end where its cue does, so it always gets the pause for one.
  claim every cue in @cues { layout.holds_no_early_end(cue.caption) }
  claim every at in 1..@cues.size { keeps_pause(@cues[at - 1], @cues[at], @limits.pacing) }

// Whether the cue's words per second are in range, give or take half a millisecond of its length.
spec fn keeps_rate(cue: Cue, pacing: Pacing) -> Bool {
  half_ms = 2 * (cue.end - cue.start)
  scaled_words = 2_000_000 * cue.caption.word_count()
  (half_ms - 1) * pacing.rate.low.units <= scaled_words <= (half_ms + 1) * pacing.rate.high.units
}

pub spec fn is_readable(cue: Cue, limits: ReadingLimits) -> Bool {
  limits.allows(layout.characters_in(cue.caption), cue.end - cue.start)
}

// Whether the cue has its spoken length, or else is longer by the least that meets the limits.
spec fn is_spoken_or_just_held(cue: Cue, unheld: Cue, limits: ReadingLimits) -> Bool {
  is_just_held = cue.end > unheld.end
    and is_readable(cue, limits)
    and not limits.allows(layout.characters_in(cue.caption), cue.end - cue.start - 1)
  cue.start == unheld.start
    and cue.caption == unheld.caption
    and (cue.end == unheld.end or is_just_held)
}

spec fn count_rushed(unheld: [Cue], limits: ReadingLimits) -> Int {
  unheld.count(cue => not is_readable(cue, limits))
}

spec fn is_nth_rushed(unheld: [Cue], at: Int, period: Int, limits: ReadingLimits) -> Bool {
  not is_readable(unheld[at], limits) and count_rushed(unheld[..at + 1], limits) % period == 0
}

spec fn keeps_pause(cue: Cue, next: Cue, pacing: Pacing) -> Bool {
  gap = next.start - cue.end
  if cue.ends_sentence() {
    pacing.sentence_pause.low <= gap <= pacing.sentence_pause.high
  } else {
    pacing.pause.low <= gap <= pacing.pause.high
  }
}

// When the last cue ends, or 0 if there are none.
pub spec fn Track.silent_from(self) -> Int {
  if @cues.last() is some(last) { last.end } else { 0 }
}

// Whether the time that's left is less than the longest pause and a word. The word is either
// said at the slowest rate, or held for as long as a whole line would be.
pub spec fn Track.is_full(self) -> Bool {
  pacing = @limits.pacing
  after_pause = @limits.film_length - @silent_from() - pacing.sentence_pause.high
  after_pause * pacing.rate.low.units < 1_000_000
    or not @limits.reading.allows(@limits.max_chars, after_pause)
}

// Whether the track doesn't stop in the middle of a sentence.
pub spec fn Track.is_finished(self) -> Bool {
  if @cues.last() is some(last) { layout.is_finished(last.caption.lines) } else { true }
}

// Every gap after a sentence is longer than every gap inside one, anywhere in the track.
pub proof fn sentence_ends_pause_longer(track: Track, after_end: Size, inside: Size) {
  require after_end + 1 < track.cues.size, track.cues[after_end].ends_sentence()
  require inside + 1 < track.cues.size, not track.cues[inside].ends_sentence()
  claim track.cues[after_end + 1].start - track.cues[after_end].end
    > track.cues[inside + 1].start - track.cues[inside].end
}

// This goes by the text, as a tool that reads the track has to.
pub fn Cue.ends_sentence(self) -> Bool {
  claim result
    == (@caption.lines.last() is some(line)
      and (line.ends_with(".") or line.ends_with("?") or line.ends_with("!")))

  line = @caption.lines.last() else return false
  line.bytes.last() is some('.' | '?' | '!')
}

pub fn Track.new(limits: Limits) -> Track {
  claim result.limits == limits and result.cues.is_empty()

  Track { limits }
}

// Adds all of the captions, or returns false and adds none if they'd run past the end of the film.
pub fn Track.add_all(edit self, captions: [Caption], tempo: Tempo) -> Bool {
  proved require every caption in captions { layout.fits(caption, @limits.max_chars) }
  proved require every caption in captions { layout.holds_no_early_end(caption) }
  claim @limits == old @limits
  claim (old @cues).is_prefix_of(@cues)
  claim @cues.size == old @cues.size + if result { captions.size } else { 0 }
  claim if result {
    every at, caption in captions { @cues[old @cues.size + at].caption == caption }
  }

  // One word is only refused when the film has run out.
  claim if not result and captions.size == 1 and layout.is_one_word(captions[0]) { @is_full() }

  (size_before, rushed_before) = (@cues.size, @rushed_count)
  for caption in captions {
    if not @add(caption, tempo) {
      @cues.truncate(size_before)
      @unheld = proof_only(@unheld[..size_before])
      @rushed_count = rushed_before
      return false
    }
  }

  true
}

fn Track.add(edit self, caption: Caption, tempo: Tempo) -> Bool {
  proved require layout.fits(caption, @limits.max_chars), layout.holds_no_early_end(caption)
  claim @limits == old @limits
  claim (old @cues).is_prefix_of(@cues)
  claim @cues.size == old @cues.size + if result { 1 } else { 0 }
  claim (old @unheld).is_prefix_of(@unheld)
  claim if result { @cues[old @cues.size].caption == caption }
  claim if not result and layout.is_one_word(caption) { @is_full() }

  start = Ms.of(@next_start(tempo)) else return false
  rate = @limits.pacing.rate.at(tempo.rate_level(start))
  spoken_ms = speaking_ms(caption.word_count(), rate)
  prove if layout.is_one_word(caption) {
    (spoken_ms - 1) * @limits.pacing.rate.low.units < 1_000_000
  }

  shortest_ms = @limits.reading.shortest_ms(caption)
  is_rushed = spoken_ms < shortest_ms
  end = start + if is_rushed and not @is_fault_due() { shortest_ms } else { spoken_ms }
  if end > @limits.film_length { return false }
  spec unheld = Cue { start, end: start + spoken_ms, caption }
  prove keeps_rate(unheld, @limits.pacing)
  @cues.push(Cue { start, end, caption })
  @unheld = proof_only(@unheld + [unheld])
  if is_rushed { @rushed_count += 1 }
  true
}

// Whether the next rushed cue is left as a fault, and isn't held.
fn Track.is_fault_due(self) -> Bool {
  @limits.fault_every is some(period) and (@rushed_count + 1) % period == 0
}

// The film opens as if a sentence had just ended.
fn Track.next_start(self, tempo: Tempo) -> Int {
  claim result <= @silent_from() + @limits.pacing.sentence_pause.high

  pacing = @limits.pacing
  last = @cues.last() else return pacing.sentence_pause.at(tempo.pause_level(0))
  pause = if last.ends_sentence() { pacing.sentence_pause } else { pacing.pause }
  last.end + pause.at(tempo.pause_level(last.end))
}

// How long the words take to say, to the nearest millisecond.
fn speaking_ms(word_count: Int, rate: Rate) -> Int {
  claim if word_count == 1 { (result - 1) * rate.units < 1_000_000 }

  (2_000_000 * word_count + rate.units) / (2 * rate.units)
}
