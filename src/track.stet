// A subtitle track, which times each cue that's added to it.
import ./layout { Caption }
import ./ranges { Ms, Pacing, Rate, TimeRange }
import ./reading { ReadingLimits }
import ./silences { Silences }
import ./tempo { Tempo }

pub data Cue { start: Ms, end: Ms, caption: Caption }

pub type FaultEvery = Int where it >= 1, "must be at least 1"

// What the user asked of the track.
pub data Limits {
  film_length: Ms,
  max_chars: Int,
  pacing: Pacing,
  reading: ReadingLimits = ReadingLimits {},
  fault_every: FaultEvery? = none,
  silences: Silences = silences.no_silences,
}

pub type Track {
  pub readonly limits: Limits,
  pub readonly cues: List<Cue> = [],
  rushed_count: Size = 0,  // the cues whose spoken length would break a reading limit
  unheld: ProofOnly<List<Cue>> = proof_only([]),  // each cue, at its spoken length
}
  // No two cues overlap.
  claim every later in 0..@cues.size {
    every earlier in 0..later { @cues[earlier].end <= @cues[later].start }
  }
  claim every cue in @cues { cue.start < cue.end <= @limits.film_length }
  // No cue is on screen during a silence.
  claim every cue in @cues { @limits.silences.is_clear(cue.start, cue.end) }
  claim every cue in @cues { layout.fits(cue.caption, @limits.max_chars) }
  claim every cue in @unheld { keeps_rate(cue, @limits.pacing) }
  claim @unheld.size == @cues.size
    and every at, cue in @cues { is_spoken_or_just_held(cue, @unheld[at], @limits.reading) }
  // No cue breaks a reading limit unless faults were asked for.
  claim if @limits.fault_every is none {
    every cue in @cues { is_readable(cue, @limits.reading) }
  }
  // If they were, they're just the Nth of the rushed cues, the 2Nth and so on.
  claim if @limits.fault_every is some(period) {
    every at, cue in @cues {
      is_readable(cue, @limits.reading) != is_nth_rushed(@unheld, at, period, @limits.reading)
    }
  }
  claim @rushed_count == count_rushed(@unheld, @limits.reading)
  // The film opens with a sentence pause.
  claim if @cues.first() is some(first) { is_right_gap(true, 0, first.start, @limits) }
  // A sentence can only end where its cue does, so it always gets the pause for one.
  claim every cue in @cues { layout.holds_no_early_end(cue.caption) }
  claim every at in 1..@cues.size { keeps_pause(@cues[at - 1], @cues[at], @limits) }

// Whether the cue's words per second are in range, give or take half a millisecond of its length.
spec fn keeps_rate(cue: Cue, pacing: Pacing) -> Bool {
  half_ms = 2 * (cue.end - cue.start)
  scaled_words = 2_000_000 * cue.caption.word_count()
  (half_ms - 1) * pacing.rate.low.units <= scaled_words <= (half_ms + 1) * pacing.rate.high.units
}

pub spec fn is_readable(cue: Cue, reading: ReadingLimits) -> Bool {
  reading.allows(layout.characters_in(cue.caption), cue.end - cue.start)
}

// Whether the cue has its spoken length, or else is longer by the least that meets the limits.
spec fn is_spoken_or_just_held(cue: Cue, unheld: Cue, reading: ReadingLimits) -> Bool {
  is_just_held = cue.end > unheld.end
    and is_readable(cue, reading)
    and not reading.allows(layout.characters_in(cue.caption), cue.end - cue.start - 1)
  cue.start == unheld.start
    and cue.caption == unheld.caption
    and (cue.end == unheld.end or is_just_held)
}

spec fn count_rushed(unheld: [Cue], reading: ReadingLimits) -> Int {
  unheld.count(cue => not is_readable(cue, reading))
}

spec fn is_nth_rushed(unheld: [Cue], at: Int, period: Int, reading: ReadingLimits) -> Bool {
  not is_readable(unheld[at], reading) and count_rushed(unheld[..at + 1], reading) % period == 0
}

spec fn keeps_pause(cue: Cue, next: Cue, limits: Limits) -> Bool {
  is_right_gap(cue.ends_sentence(), cue.end, next.start, limits)
}

// Whether the gap is within its range, or else is longer and ends just as a silence does. Even
// then, one within a sentence is shorter than any sentence pause.
spec fn is_right_gap(is_after_sentence: Bool, from: Int, to: Int, limits: Limits) -> Bool {
  pause = if is_after_sentence { limits.pacing.sentence_pause } else { limits.pacing.pause }
  pause.low <= to - from
    and (to - from <= pause.high or any span in limits.silences.spans { span.high == to })
    and (is_after_sentence or to - from < limits.pacing.sentence_pause.low)
}

pub spec fn Track.may_start(self, time: Int) -> Bool {
  is_right_gap(@cues.last()?.ends_sentence() else true, @spoken_until(), time, @limits)
}

// When the last cue ends, or 0 if there are none.
pub spec fn Track.spoken_until(self) -> Int {
  if @cues.last() is some(last) { last.end } else { 0 }
}

// Whether, after the longest pause, no stretch that's left outside the silences has time for a
// word.
pub spec fn Track.is_full(self) -> Bool {
  every start: Int {
    if start >= @spoken_until() + @limits.pacing.sentence_pause.high { is_cramped(start, @limits) }
  }
}

// Whether the next silence, or the end of the film, comes too soon after this time for a word.
pub spec fn is_cramped(start: Int, limits: Limits) -> Bool {
  is_short_of_a_word(limits.film_length - start, limits) or any span in limits.silences.spans {
    start < span.high and is_short_of_a_word(span.low - start, limits)
  }
}

// The word is either said at the slowest rate, or held for as long as a whole line would be.
spec fn is_short_of_a_word(length_ms: Int, limits: Limits) -> Bool {
  length_ms * limits.pacing.rate.low.units < 1_000_000
    or not limits.reading.allows(limits.max_chars, length_ms)
}

// Whether the track doesn't stop in the middle of a sentence.
pub spec fn Track.is_finished(self) -> Bool {
  if @cues.last() is some(last) { layout.is_finished(last.caption.lines) } else { true }
}

// Every gap after a sentence is longer than every gap inside one, anywhere in the track.
pub proof fn sentence_ends_pause_longer(track: Track, after_end: Size, inside: Size) {
  require after_end + 1 < track.cues.size, track.cues[after_end].ends_sentence()
  require inside + 1 < track.cues.size, not track.cues[inside].ends_sentence()
  claim track.cues[after_end + 1].start - track.cues[after_end].end
    > track.cues[inside + 1].start - track.cues[inside].end
}

// No millisecond of a cue is in any of the silences as the user gave them, before they were joined.
pub proof fn given_silences_are_kept(track: Track, given: [TimeRange], time: Int) {
  require track.limits.silences.are(given), silences.covers(given, time)
  claim every cue in track.cues { time < cue.start or time >= cue.end }
}

// This goes by the text, as a tool that reads the track has to.
pub fn Cue.ends_sentence(self) -> Bool {
  claim result
    == (@caption.lines.last() is some(line)
      and (line.ends_with(".") or line.ends_with("?") or line.ends_with("!")))

  line = @caption.lines.last() else return false
  line.bytes.last() is some('.' | '?' | '!')
}

pub fn Track.new(limits: Limits) -> Track {
  claim result.limits == limits and result.cues.is_empty()

  Track { limits }
}

// What came of trying one start. `waits_for` has the silence that's in the way, which ends before
// the film does. `passes_end` is for the film's end, or a silence that reaches it.
pub type Attempt = added | waits_for(TimeRange) | passes_end

// Adds all of a sentence's captions after its pause, waiting for as many silences as it has to.
// Returns false, and adds none, if the film runs out.
pub fn Track.add_after_waits(edit self, captions: [Caption], tempo: Tempo) -> Bool {
  proved require @is_finished()
  proved require every caption in captions { layout.fits(caption, @limits.max_chars) }
  proved require every caption in captions { layout.holds_no_early_end(caption) }
  claim @limits == old @limits
  claim (old @cues).is_prefix_of(@cues)
  claim @cues.size == old @cues.size + if result { captions.size } else { 0 }
  claim if result {
    every at, caption in captions { @cues[old @cues.size + at].caption == caption }
  }

  // One word is only refused if the film has no room left for it.
  claim if captions.size == 1 and layout.is_one_word(captions[0]) { result or @is_full() }

  var start = @next_start(tempo)
  spec earliest = start
  loop {
    invariant @limits == old @limits and @cues == old @cues
    invariant if captions.size == 1 and layout.is_one_word(captions[0]) {
      every time in earliest..start { is_cramped(time, @limits) }
    }

    decreases ranges.max_ms - start

    match @add_all(captions, start, tempo) {
      :added => return true
      :waits_for(silence) => start = silence.high
      :passes_end => return false
    }
  }
}

// Adds all of a sentence's captions, starting at just this time, or else adds none. A later cue may
// wait for a silence by itself, unless that gap would pass for the sentence's end.
pub fn Track.add_all(edit self, captions: [Caption], time: Int, tempo: Tempo) -> Attempt {
  proved require @is_finished() and @may_start(time)
  proved require every caption in captions { layout.fits(caption, @limits.max_chars) }
  proved require every caption in captions { layout.holds_no_early_end(caption) }
  claim @limits == old @limits
  claim (old @cues).is_prefix_of(@cues)
  claim @cues.size == old @cues.size + if result is :added { captions.size } else { 0 }
  claim if result is :added {
    every at, caption in captions { @cues[old @cues.size + at].caption == caption }
  }

  claim if result is :waits_for(silence) { @may_start(silence.high) and time < silence.high }

  // One word is only refused where there's no room for it.
  claim if captions.size == 1 and layout.is_one_word(captions[0]) {
    match result {
      :added => true
      :waits_for(silence) => every later in time..silence.high { is_cramped(later, @limits) }
      :passes_end => every later: Int {
        if later >= time { is_cramped(later, @limits) }
      }
    }
  }

  (size_before, rushed_before) = (@cues.size, @rushed_count)
  var start = time
  while captions.get(@cues.size - size_before) is some(caption) {
    invariant start >= time and (@cues.size > size_before or start == time)
    decreases ranges.max_ms - start

    match @add(caption, start, tempo) {
      :added => start = @next_start(tempo)
      :waits_for(silence) if @cues.size > size_before and @is_short_gap(silence.high) => {
        start = silence.high
      }
      refusal => {
        @take_back(size_before, rushed_before)
        return refusal
      }
    }
  }

  :added
}

// Whether starting the next cue then would leave a gap that's too short to pass for a sentence's
// end.
fn Track.is_short_gap(self, start: Ms) -> Bool {
  @cues.last() is some(last) and start - last.end < @limits.pacing.sentence_pause.low
}

fn Track.take_back(edit self, size: Size, rushed_count: Size) {
  proved require size <= @cues.size
  proved require rushed_count == count_rushed(@unheld[..size], @limits.reading)
  claim @limits == old @limits and @cues == (old @cues)[..size] and @unheld == (old @unheld)[..size]

  @cues.truncate(size)
  @unheld = proof_only(@unheld[..size])
  @rushed_count = rushed_count
}

// Adds a cue at just this time, if there's room for it there.
fn Track.add(edit self, caption: Caption, time: Int, tempo: Tempo) -> Attempt {
  proved require layout.fits(caption, @limits.max_chars), layout.holds_no_early_end(caption)
  proved require @may_start(time)
  claim @limits == old @limits
  claim (old @cues).is_prefix_of(@cues)
  claim @cues.size == old @cues.size + if result is :added { 1 } else { 0 }
  claim (old @unheld).is_prefix_of(@unheld)
  claim if result is :added {
    @cues[old @cues.size].caption == caption and @cues[old @cues.size].start == time
  }

  claim if result is :waits_for(silence) {
    @limits.silences.spans.has(silence) and time < silence.high
  }

  claim if layout.is_one_word(caption) {
    match result {
      :added => true
      :waits_for(silence) => is_short_of_a_word(silence.low - time, @limits)
      :passes_end => every later: Int {
        if later >= time { is_cramped(later, @limits) }
      }
    }
  }

  start = Ms.of(time) else return :passes_end
  rate = @limits.pacing.rate.at(tempo.rate_level(start))
  spoken_ms = speaking_ms(caption.word_count(), rate)
  prove if layout.is_one_word(caption) {
    (spoken_ms - 1) * @limits.pacing.rate.low.units < 1_000_000
  }

  shortest_ms = @limits.reading.shortest_ms(caption)
  is_rushed = spoken_ms < shortest_ms
  end = start + if is_rushed and not @is_fault_due() { shortest_ms } else { spoken_ms }
  if @limits.silences.first_during(start, end) is some(silence) {
    return if silence.high < @limits.film_length { :waits_for(silence) } else { :passes_end }
  }

  if end > @limits.film_length { return :passes_end }
  spec unheld = Cue { start, end: start + spoken_ms, caption }
  prove keeps_rate(unheld, @limits.pacing)
  @cues.push(Cue { start, end, caption })
  @unheld = proof_only(@unheld + [unheld])
  if is_rushed { @rushed_count += 1 }
  :added
}

// Whether the next rushed cue is left as a fault, and isn't held.
fn Track.is_fault_due(self) -> Bool {
  @limits.fault_every is some(period) and (@rushed_count + 1) % period == 0
}

// The film opens as if a sentence had just ended.
pub fn Track.next_start(self, tempo: Tempo) -> Int {
  claim @may_start(result) and result <= @spoken_until() + @limits.pacing.sentence_pause.high

  pacing = @limits.pacing
  last = @cues.last() else return pacing.sentence_pause.at(tempo.pause_level(0))
  pause = if last.ends_sentence() { pacing.sentence_pause } else { pacing.pause }
  last.end + pause.at(tempo.pause_level(last.end))
}

// How long the words take to say, to the nearest millisecond.
fn speaking_ms(word_count: Int, rate: Rate) -> Int {
  claim if word_count == 1 { (result - 1) * rate.units < 1_000_000 }

  (2_000_000 * word_count + rate.units) / (2 * rate.units)
}
