// Measures a track's pace over time. It goes by the cues, so it shows what a tool would be fed.
import ./silences { Silences }
import ./track { Cue }

pub data Point { time_ms: F64, value: F64 }

// The cues between two silences. `end` is the start of the next silence, or the end of the film.
pub data Passage { cues: [Cue], end: Int }

pub fn passages(cues: [Cue], silent: Silences, film_length: Int) -> List<Passage> {
  from cues

  cues
    .chunks_by(cue => passage_end(cue, silent, film_length))
    .map(run => Passage { cues: run, end: passage_end(run[0], silent, film_length) })
}

fn passage_end(cue: Cue, silent: Silences, film_length: Int) -> Int {
  silent.first_during(cue.start, film_length)?.low else film_length
}

// One measurement, whose value is `amount / per`.
data Sample { time_ms: Int, amount: Int, per: Int }

// Words per second while a cue is on screen.
pub fn speaking_rate(cues: [Cue], window_ms: Int) -> List<Point> {
  averaged(cues.map(cue => rate_of(cue)), window_ms)
}

// Characters per second, of the fastest cue in each window. An average could hide a fault.
pub fn peak_reading_speed(cues: [Cue], window_ms: Int) -> List<Point> {
  require window_ms > 0

  cues.chunks_by(cue => middle_of(cue) / window_ms).map(window => {
    fastest = window.max_by(cue => reading_speed(cue)) else panic("a window has a cue")
    Point { time_ms: F64(middle_of(fastest)), value: reading_speed(fastest) }
  })
}

fn reading_speed(cue: Cue) -> F64 {
  F64(1000 * cue.caption.char_count()) / F64(cue.end - cue.start)
}

fn middle_of(cue: Cue) -> Int { (cue.start + cue.end) / 2 }

// Words per second, counting the pause after each cue. The last pause lasts until `end`.
pub fn overall_rate(cues: [Cue], end: Int, shortest_ms: Int) -> List<Point> {
  stretches(cues, end, shortest_ms).map(stretch => Point {
    time_ms: F64(stretch.start + stretch.end) / 2.0,
    value: F64(1000 * stretch.words) / F64(stretch.end - stretch.start),
  })
}

// Some cues in a row, with the pause after each.
data Stretch { start: Int, end: Int, words: Int }

// Cuts the time at the starts of cues. A remainder that's too short stays with the last stretch,
// since by itself it could be one cue with no pause, and would show as a spike.
fn stretches(cues: [Cue], end: Int, shortest_ms: Int) -> List<Stretch> {
  // Each is long enough, unless it's the only one.
  claim result.size == 1 or every stretch in result { stretch.end - stretch.start >= shortest_ms }

  // They run from the first cue to the end, with no gap.
  claim if cues.size > 0 {
    result.size > 0 and result[0].start == cues[0].start and result[result.size - 1].end == end
  }

  claim every at in 1..result.size { result[at - 1].end == result[at].start }

  first = cues.first() else return []
  var found = List<Stretch>(), start: Int = first.start, words = first.caption.word_count()
  for cue in cues[1..] {
    if cue.start - start >= shortest_ms and end - cue.start >= shortest_ms {
      found.push(Stretch { start, end: cue.start, words })
      (start, words) = (cue.start, 0)
    }

    words += cue.caption.word_count()
  }

  found.push(Stretch { start, end, words })
  found
}

pub type Gap = after_sentence | mid_sentence

// The length of one kind of gap, in seconds. Any that overlap a silence would dwarf the rest, and
// are left out.
pub fn pauses(cues: [Cue], kind: Gap, silent: Silences, window_ms: Int) -> List<Point> {
  var samples = List<Sample>()
  for at in 1..cues.size {
    cue = cues[at - 1]
    if silent.first_during(cue.end, cues[at].start) is not none { continue }
    if cue.ends_sentence() == (kind is :after_sentence) {
      samples.push(Sample { time_ms: cue.end, amount: cues[at].start - cue.end, per: 1000 })
    }
  }

  averaged(samples, window_ms)
}

fn rate_of(cue: Cue) -> Sample {
  Sample {
    time_ms: middle_of(cue),
    amount: 1000 * cue.caption.word_count(),
    per: cue.end - cue.start,
  }
}

// Makes one point for each window of time that has any samples.
fn averaged(samples: [Sample], window_ms: Int) -> List<Point> {
  require window_ms > 0

  samples.chunks_by(sample => sample.time_ms / window_ms).map(window => Point {
    time_ms: F64(window.sum(sample => sample.time_ms)) / F64(window.size),
    value: F64(window.sum(sample => sample.amount)) / F64(window.sum(sample => sample.per)),
  })
}
