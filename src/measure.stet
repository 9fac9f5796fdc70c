// Measures a track's pace over time. It reads only the cues, so it shows what a tool would be fed.
import ./track { Cue }

pub data Point { time_ms: F64, value: F64 }

// One measurement, whose value is `amount / per`.
data Sample { time_ms: Int, amount: Int, per: Int }

// Words per second while a cue is on screen.
pub fn speaking_rate(cues: [Cue], window_ms: Int) -> List<Point> {
  averaged(cues.map(cue => rate_until(cue, cue.end)), window_ms)
}

// Words per second, counting the silence after each cue.
pub fn overall_rate(cues: [Cue], film_length: Int, window_ms: Int) -> List<Point> {
  samples =
    List.filled_by(cues.size, at => rate_until(cues[at], cues.get(at + 1)?.start else film_length))
  averaged(samples, window_ms)
}

pub type Gap = after_sentence | mid_sentence

// The length of one kind of gap, in seconds.
pub fn pauses(cues: [Cue], kind: Gap, window_ms: Int) -> List<Point> {
  var samples = List<Sample>()
  for at in 1..cues.size {
    cue = cues[at - 1]
    if cue.ends_sentence() == (kind is :after_sentence) {
      samples.push(Sample { time_ms: cue.end, amount: cues[at].start - cue.end, per: 1000 })
    }
  }

  averaged(samples, window_ms)
}

fn rate_until(cue: Cue, end: Int) -> Sample {
  Sample {
    time_ms: (cue.start + end) / 2,
    amount: 1000 * cue.caption.word_count(),
    per: end - cue.start,
  }
}

// Makes one point for each window of time that has any samples.
fn averaged(samples: [Sample], window_ms: Int) -> List<Point> {
  require window_ms > 0

  samples.chunks_by(sample => sample.time_ms / window_ms).map(window => Point {
    time_ms: F64(window.sum(sample => sample.time_ms)) / F64(window.size),
    value: F64(window.sum(sample => sample.amount)) / F64(window.sum(sample => sample.per)),
  })
}
