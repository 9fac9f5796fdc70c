import ./layout { Caption }
import ./ranges { Ms, TimeRange }
import ./silences { no_silences }

fn three_cues() -> List<Cue> {
  [
    Cue { start: 0, end: 1000, caption: Caption { lines: ["One two", "three four,"] } },
    Cue { start: 1250, end: 2250, caption: Caption { lines: ["five six."] } },
    Cue { start: 5250, end: 5750, caption: Caption { lines: ["Seven!"] } },
  ]
}

fn pairs(points: [Point]) -> List<(F64, F64)> { points.map(point => (point.time_ms, point.value)) }

test "a short window gives each cue's own rate" {
  expect pairs(speaking_rate(three_cues(), 1)) == [(500.0, 4.0), (1750.0, 2.0), (5500.0, 2.0)]
}

test "a long window divides all of its words by all of their time" {
  expect speaking_rate(three_cues(), 10_000).map(point => point.value) == [7.0 / 2.5]
}

test "the overall rate counts the pauses, and the silence at the end" {
  expect overall_rate(three_cues(), 7250, 1).map(point => point.value) == [3.2, 0.5, 0.5]
  expect overall_rate(three_cues(), 7000, 10_000).map(point => point.value) == [1.0]
}

test "a remainder that's too short is averaged with the stretch before it" {
  expect pairs(overall_rate(three_cues(), 6500, 1250))
    == [(625.0, 3.2), (3250.0, 0.5), (5875.0, 0.8)]
  expect pairs(overall_rate(three_cues(), 6250, 1250)) == [(625.0, 3.2), (3750.0, 0.6)]
}

test "the two kinds of pause are measured apart" {
  expect pairs(pauses(three_cues(), :mid_sentence, no_silences, 1)) == [(1000.0, 0.25)]
  expect pairs(pauses(three_cues(), :after_sentence, no_silences, 1)) == [(2250.0, 3.0)]
  expect pauses(three_cues()[..1], :mid_sentence, no_silences, 1).is_empty()
}

fn silence(low: Ms, high: Ms) -> Silences { Silences([TimeRange { low, high }], 10_000) }

test "a gap that overlaps a silence isn't measured, even if it's no longer for it" {
  after = each(silence(2250, 5250), silence(2250, 2251), silence(5249, 5250))
  expect pauses(three_cues(), :after_sentence, after, 1).is_empty()
  expect pairs(pauses(three_cues(), :mid_sentence, after, 1)) == [(1000.0, 0.25)]
  expect pauses(three_cues(), :mid_sentence, silence(1100, 1101), 1).is_empty()
}

test "the reading speed is that of the fastest cue in each window, at that cue's time" {
  expect pairs(peak_reading_speed(three_cues(), 1))
    == [(500.0, 18.0), (1750.0, 9.0), (5500.0, 12.0)]
  expect pairs(peak_reading_speed(three_cues(), 2000)) == [(500.0, 18.0), (5500.0, 12.0)]
  expect pairs(peak_reading_speed(three_cues()[1..], 10_000)) == [(5500.0, 12.0)]
}
