import random
import ./ranges { RateRange }
import ./scenes { Schedule }

// Each range holds one value, so the tempo makes no difference.
fn steady_track(film_length: Ms, rate: Rate = 2) -> Track {
  pacing = Pacing {
    rate: RateRange { low: rate, high: rate },
    pause: TimeRange { low: 100, high: 100 },
    sentence_pause: TimeRange { low: 700, high: 700 },
  }

  Track(Limits { film_length, max_chars: 42, pacing })
}

// Adds a cue for each line. A track never splits a sentence, which is dialogue.stet's job.
fn Track.say(edit self, lines: [Str]) -> Bool {
  proved require @is_finished()
  proved require every line in lines {
    layout.fits(Caption { lines: [line] }, @limits.max_chars)
      and layout.holds_no_early_end(Caption { lines: [line] })
  }

  var rng = random.new(1)
  tempo = Tempo(edit rng, 60_000, Schedule([], [], @limits.film_length))
  @add_after_waits(lines.map(line => Caption { lines: [line] }), tempo)
}

fn Track.times(self) -> List<(Int, Int)> { @cues.map(cue => (Int(cue.start), Int(cue.end))) }

test "a cue lasts as long as its words take, and a sentence's end gets the longer pause" {
  var track = steady_track(60_000)
  expect track.say(["Wait for me,", each("please.", "please?", "please!"), "No way."])
  expect track.times() == [(700, 2200), (2300, 2800), (3500, 4500)]
}

test "a cue's length is rounded to the nearest millisecond" {
  var track = steady_track(60_000, rate: 3)
  expect track.say(["One", "two three."])
  expect track.times() == [(700, 1033), (1133, 1800)]
}

test "a cue may end just as the film does" {
  var track = steady_track(1200)
  expect track.say(["Yes."])
  expect track.times() == [(700, 1200)]
}

test "a sentence that runs past the end of the film is left out whole" {
  var track = steady_track(2999)
  expect track.say(["Yes."])
  expect not track.say(["Well,", "no."])
  expect track.times() == [(700, 1200)]
}

// A word takes 500 ms, so a cue of one word is rushed, and one of two is exactly at the limit.
fn faulty_track(film_length: Ms) -> Track {
  reading = ReadingLimits { min_duration: 1000 }
  Track(Limits { ..steady_track(film_length).limits, reading, fault_every: 2 })
}

test "only rushed cues count toward a fault, and one that's exactly at a limit isn't rushed" {
  var track = faulty_track(60_000)
  expect track.say(["One,", "and then,", "two,", "three,", "and then,", "four."])
  expect track.times().map(((start, end)) => end - start) == [1000, 1000, 500, 1000, 1000, 500]
}

test "the cues of a sentence that's left out don't count toward a fault" {
  var track = faulty_track(3000)
  expect not track.say(["Well,", "there is no time for this."])
  expect track.say(["Well,", "no."])
  expect track.times() == [(700, 1700), (1800, 2300)]
}

// Without silences, "Well," is shown from 700 to 1200, and "no." from 1300 to 1800.
fn well_no(silent: [(Ms, Ms)], film_length: Ms = 60_000) -> List<(Int, Int)> {
  spans = silent.map(((low, high)) => TimeRange { low, high })
  limits = Limits { ..steady_track(film_length).limits, silences: Silences(spans, film_length) }
  var track = Track(limits)
  _ = track.say(["Well,", "no."])
  track.times()
}

test "a silence within a gap changes nothing, even in the middle of a sentence" {
  expect well_no([(0, 700), (1200, 1300), (1800, 5000)]) == [(700, 1200), (1300, 1800)]
}

test "a cue waits by itself while its gap stays shorter than a sentence pause" {
  expect well_no([(each(1200, 1799), 1899)]) == [(700, 1200), (1899, 2399)]
}

test "the whole sentence waits if the gap would be as long as a sentence pause" {
  expect well_no([(each(1200, 1799), 1900)]) == [(1900, 2400), (2500, 3000)]
  expect well_no([(1250, 1400), (1500, 1900)]) == [(1900, 2400), (2500, 3000)]
}

// That's how a shortened sentence waits. A whole one would be split, with "Well." at 5000.
test "a sentence that can't be split waits for one silence after another" {
  expect well_no([(1500, 5000), (6099, 9000)]) == [(9000, 9500), (9600, 10_100)]
}

test "a sentence that waits past the end of the film is left out whole" {
  expect well_no([(1500, 5000)], film_length: 6100) == [(5000, 5500), (5600, 6100)]
  expect well_no([(1500, 5000)], film_length: 6099).is_empty()
}

test "the cues of a sentence that waits count toward a fault only once" {
  silent = Silences([TimeRange { low: 2000, high: 5000 }], 60_000)
  var track = Track(Limits { ..faulty_track(60_000).limits, silences: silent })
  expect track.say(["Well,", "no."])
  expect track.times() == [(5000, 6000), (6100, 6600)]
}
