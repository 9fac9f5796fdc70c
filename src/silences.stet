// The stretches of the film that a user wants free of dialogue.
import ./ranges { Ms, TimeRange }

// The silences in order, with those that touch or overlap joined into one. Each lasts from its
// `low` until just before its `high`.
pub type Silences { pub readonly spans: List<TimeRange> }
  claim every span in @spans { span.low < span.high }
  claim every later in 0..@spans.size {
    every earlier in 0..later { @spans[earlier].high < @spans[later].low }
  }

pub const no_silences = Silences { spans: [] }

// Whether the millisecond that starts at this time is in one of the spans.
pub spec fn covers(spans: [TimeRange], time: Int) -> Bool {
  any span in spans { span.low <= time < span.high }
}

// Whether just the times in the given spans are silent.
pub spec fn Silences.are(self, given: [TimeRange]) -> Bool {
  every time: Int { covers(@spans, time) == covers(given, time) }
}

// Whether the stretch is outside every silence. It may touch one at either end.
pub spec fn Silences.is_clear(self, start: Int, end: Int) -> Bool {
  every span in @spans { end <= span.low or span.high <= start }
}

pub table Error | message: Str {
  empty         | "a --silent stretch must end after it starts"
  after_film    | "a --silent stretch must start before the film ends"
}

pub fn Silences.new(given: [TimeRange], film_length: Ms) -> Silences {
  claim succeeds == every span in given { span.low < span.high and span.low < film_length }
  claim if succeeds { result.are(given) }

  sorted = given.sorted_by(span => span.low)
  var spans = List<TimeRange>()
  for at, span in sorted {
    invariant every time: Int { covers(spans, time) == covers(sorted[..at], time) }
    invariant if spans.last() is some(last) {
      every later in sorted[at..] { last.low <= later.low }
    }

    if span.low == span.high { fail Error.empty }
    if span.low >= film_length { fail Error.after_film }
    if spans.last() is some(last) and span.low <= last.high {
      spans[spans.size - 1] = TimeRange { low: last.low, high: max(last.high, span.high) }
    } else {
      spans.push(span)
    }
  }

  Silences { spans }
}

// Leaves out the silences that are shorter than this.
pub fn Silences.at_least(self, length_ms: Int) -> Silences {
  Silences { spans: @spans.filter(span => span.high - span.low >= length_ms) }
}

// The first silence that overlaps the stretch, if any does.
pub fn Silences.first_during(self, start: Int, end: Int) -> TimeRange? {
  claim (result is none) == @is_clear(start, end)
  claim if result is some(found) { @spans.has(found) and found.low < end and start < found.high }

  next = try @spans.get(@spans.partition_point(span => span.high <= start))
  if next.low < end { next } else { none }
}
