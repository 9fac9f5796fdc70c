import ./dialogue_model { model_breaks, model_cues, model_ends_sentence, overlaps }
import ./fixtures { limited, marked, plain_film, silenced, span }
import ./ranges { Ms, Pacing, RateRange, TimeRange }
import ./reading { ReadingLimits }
import ./silences { Silences }
import ./track { Cue }

const minute = 60_000

fn film_of(seed: u64, film_length: Ms, max_chars: Int = 42) -> Film {
  pacing = Pacing {
    rate: RateRange { low: 2, high: 4 },
    pause: TimeRange { low: 100, high: 400 },
    sentence_pause: TimeRange { low: 500, high: 2000 },
  }

  plain_film(seed, film_length, pacing, max_chars)
}

fn cues_of(film: Film) -> List<Cue> { generate(film, vocabulary.built_in).cues }

fn rate_of(cue: Cue) -> F64 {
  1000.0 * F64(cue.caption.word_count()) / F64(cue.end - cue.start)
}

fn bare_words(cue: Cue) -> List<Text> {
  cue.caption.lines.join(" ").words().map(word => word.trim_chars(ascii_set(",.?!")).lower_ascii())
}

type ShortFilm = Ms where 2500 <= it <= 5 * minute

test "dialogue runs to the end of the film, and finishes its sentence" (
  seed: u64,
  length: ShortFilm,
) {
  last = cues_of(film_of(seed, length)).last() else panic("there's time for a word")
  expect last.ends_sentence()
  expect length - last.end < 2000 + 500  // That's the longest pause, and the slowest word.
}

test "dialogue fills the film at any rates and pauses" (seed: u64, pacing: Pacing, longest: Ms) {
  // The film has time for at most 50 sentences, which keeps the test quick at any pace.
  quickest_sentence = pacing.sentence_pause.low + 1_000_000 / pacing.rate.high.units
  film_length = min(longest, 50 * quickest_sentence)
  cues = cues_of(plain_film(seed, film_length, pacing))

  slowest_sentence = pacing.sentence_pause.high + 1_000_000.ceil_div(pacing.rate.low.units)
  expect film_length - (cues.last()?.end else 0) < slowest_sentence
  expect cues.last()?.ends_sentence() else true
}

test "a film with just the time for a pause and a word has that word" {
  rates: List<(ranges.Rate, Int)> = [(0.001, 1_000_000), (3, 333), (1000, 1)]
  pause = each(1, 700, 99 * 60 * minute)
  for (rate, word_ms) in rates {
    pacing = Pacing {
      rate: RateRange { low: rate, high: rate },
      pause: TimeRange { low: 0, high: 0 },
      sentence_pause: TimeRange { low: pause, high: pause },
    }

    cues = cues_of(plain_film(1, pause + word_ms, pacing))
    expect cues.map(cue => (Int(cue.start), Int(cue.end))) == [(pause, pause + word_ms)]
    expect cues_of(plain_film(1, pause + word_ms - 1, pacing)).is_empty()
  }
}

test "a film with no time for a word has no cues" { expect cues_of(film_of(1, 749)).is_empty() }

test "the seed decides the track" {
  expect cues_of(film_of(1, minute)) == cues_of(film_of(1, minute))
  expect cues_of(film_of(1, minute)) != cues_of(film_of(2, minute))
}

test "the longest word allowed fits with its capital and its mark" (seed: u64) {
  spoken = generate(film_of(seed, minute, max_chars: 5), "ßeta ǆepa ﬁlms")
  expect spoken.cues.all(cue => cue.caption.lines.all(line => 4 <= line.char_count() <= 5))
}

test "the cues' rate drifts over its range, without jumping" {
  cues = cues_of(film_of(u64(each(0..5)), 90 * minute))
  expect cues.any(cue => rate_of(cue) < 2.4) and cues.any(cue => rate_of(cue) > 3.6)
  for at in 1..cues.size {
    // The range is 2 words per second wide, so this allows 3% of it for each second.
    seconds = F64(cues[at].start - cues[at - 1].start) / 1000.0
    expect (rate_of(cues[at]) - rate_of(cues[at - 1])).abs() < 0.06 * seconds
  }
}

test "both kinds of pause are shorter where the speech is quicker" {
  cues = cues_of(film_of(u64(each(0..5)), 90 * minute))
  for at in 1..cues.size {
    cue = cues[at - 1]
    gap = cues[at].start - cue.end
    middle = if cue.ends_sentence() { 1250 } else { 250 }
    if rate_of(cue) > 3.5 { expect gap < middle }
    if rate_of(cue) < 2.5 { expect gap > middle }
  }
}

test "a cue takes the rate at its start, and a pause the pace at the end of the cue before" (
  seed: u64,
  scene_length: SceneLength,
) {
  film = Film { ..marked(film_of(seed, minute), busy: [span(20_000, 40_000)]), scene_length }
  var rng = random.new(seed)
  tempo = Tempo(edit rng, scene_length, film.schedule)
  pacing = film.limits.pacing

  var pause = pacing.sentence_pause, spoken_until: Ms = 0
  for cue in cues_of(film) {
    expect cue.start - spoken_until == pause.at(tempo.pause_level(spoken_until))
    words = cue.caption.lines.join(" ").words().count()
    rate = pacing.rate.at(tempo.rate_level(cue.start))
    expect F64(cue.end - cue.start) == (F64(1_000_000 * words) / F64(rate.units)).round()
    pause = if cue.ends_sentence() { pacing.sentence_pause } else { pacing.pause }
    spoken_until = cue.end
  }
}

test "two word lists that were joined, each with a byte-order mark, give their own words" {
  film = film_of(1, minute, max_chars: 6)
  joined = "\u{feff}one two\r\n" + "\u{feff}\r\nthree\r\n"
  expect generate(film, joined).cues == generate(film, "one two three").cues
}

test "a zero-width space isn't spoken as a word" {
  expect generate(film_of(1, minute), "one \u{200b} two") fails :bad_word(1, "\u{200b}", :invisible)
}

// These lie around the cues' own speeds and lengths, so that some cues are held and some aren't.
type LikelyCps = Int where 4000 <= it <= 30_000
type LikelyDuration = Ms where 1 <= it <= 4000
type LikelyPeriod = Int where 1 <= it <= 5
type Width = Int where 11 <= it <= 50

test "holds and faults agree with a slow model" (
  seed: u64,
  length: u16,
  max_chars: Width,
  cps: LikelyCps?,
  min_duration: LikelyDuration?,
  period: LikelyPeriod?,
) {
  plain = Film { ..film_of(seed, Int(length), max_chars), scene_length: 10_000 }
  reading = ReadingLimits {
    max_cps: cps.map(units => ranges.Thousandths.units(units)),
    min_duration,
  }

  // A scene has to start before the film ends.
  busy: List<TimeRange> = if length > 8000 { [span(8000, 20_000)] } else { [] }
  film = limited(marked(plain, busy), reading, period.map(n => n))
  expect cues_of(film) == model_cues(film)
}

test "no cue breaks any reading limits, however strict" (seed: u64, reading: ReadingLimits) {
  for cue in cues_of(limited(film_of(seed, 10 * minute), reading)) {
    expect not model_breaks(reading, cue.caption.lines.join("").char_count(), cue.end - cue.start)
  }
}

test "with every rushed cue a fault, the track is the same as with no limits" (
  seed: u64,
  length: ShortFilm,
  reading: ReadingLimits,
) {
  plain = film_of(seed, length)
  expect cues_of(limited(plain, reading, fault_every: 1)) == cues_of(plain)
}

// Some of these are short enough to lie within a gap, and some last for several cues.
data Hush { tenth_second: Tenths, extra_ms: u8, is_long: Bool }
type Tenths = Int where 0 <= it < 600
type Hushes = List<Hush> where it.size <= 8

fn spans_of(hushes: [Hush]) -> List<TimeRange> {
  hushes.map(hush => {
    low = 100 * hush.tenth_second
    TimeRange { low, high: low + 1 + Int(hush.extra_ms) * if hush.is_long { 40 } else { 2 } }
  })
}

test "waits agree with a slow model" (
  seed: u64,
  hushes: Hushes,
  max_chars: Width,
  min_duration: LikelyDuration?,
  period: LikelyPeriod?,
) {
  plain = Film { ..film_of(seed, minute, max_chars), scene_length: 10_000 }
  reading = ReadingLimits { min_duration }
  film = limited(marked(plain, busy: [span(8000, 20_000)]), reading, period.map(n => n))
  expect cues_of(silenced(film, spans_of(hushes))) == model_cues(film, spans_of(hushes))
}

test "silences have no cue, change no words, and leave sentence ends the longer pauses" (
  seed: u64,
  hushes: Hushes,
) {
  film = film_of(seed, 3 * minute)
  cues = cues_of(silenced(film, spans_of(hushes)))
  expect not cues.any(cue => spans_of(hushes).any(silence => overlaps(cue, silence)))
  for at in 1..cues.size {
    expect (cues[at].start - cues[at - 1].end >= 500) == model_ends_sentence(cues[at - 1].caption)
  }

  // No sentence takes half a minute, so the film hasn't run out for these.
  early = cues.filter(cue => cue.start < 150_000)
  plain = cues_of(film_of(seed, 5 * minute))
  words = early.flat_map(cue => bare_words(cue))
  expect words == plain.flat_map(cue => bare_words(cue))[..words.size]

  // It takes two silences to split a sentence.
  if Silences(spans_of(hushes), minute).spans.size < 2 {
    expect early.map(cue => cue.caption) == plain[..early.size].map(cue => cue.caption)
  }
}

test "filling every gap with a silence leaves the track as it was" (seed: u64) {
  film = film_of(seed, minute)
  cues = cues_of(film)
  gaps = List.filled_by(cues.size, at => TimeRange {
    low: cues.get(at - 1)?.end else 0,
    high: cues[at].start,
  })

  expect cues_of(silenced(film, gaps)) == cues
}

test "a silence that reaches the film's end gives the track of a shorter film" (
  seed: u64,
  end: ShortFilm,
) {
  silence = TimeRange { low: end, high: each(6 * minute, ranges.max_ms) }
  expect cues_of(silenced(film_of(seed, 6 * minute), [silence])) == cues_of(film_of(seed, end))
}

// A pattern of free and silent stretches, which repeats to the end of the film. Some free ones are
// too short for a word, and most are too short for a long sentence.
data Beat { free_ms: FreeMs, silent_ms: SilentMs }
type FreeMs = Int where 100 <= it <= 8000
type SilentMs = Int where 1 <= it <= 3000
type Beats = List<Beat> where 1 <= it.size <= 4

fn repeated(beats: Beats, film_length: Ms) -> List<TimeRange> {
  var spans = List<TimeRange>()
  loop {
    beat = beats[spans.size % beats.size]
    low = (spans.last()?.high else 0) + beat.free_ms
    if low >= film_length { return spans }
    spans.push(TimeRange { low, high: low + beat.silent_ms })
  }
}

test "splits agree with a slow model" (
  seed: u64,
  beats: Beats,
  max_chars: Width,
  min_duration: LikelyDuration?,
  period: LikelyPeriod?,
) {
  plain = Film { ..film_of(seed, 30_000, max_chars), scene_length: 5000 }
  film = limited(plain, ReadingLimits { min_duration }, period.map(n => n))
  silent = repeated(beats, 30_000).first_items(20)
  expect cues_of(silenced(film, silent)) == model_cues(film, silent)
}

// In these films, a word takes 500 ms at most, a sentence under 30 seconds, and a pause 2 seconds.
// A sentence may run on across a silence that's shorter than 500 ms, the shortest sentence pause.
test "the dialogue starts again after a silence, wherever there's room for a word" (
  seed: u64,
  beats: Beats,
) {
  silent = repeated(beats, 2 * minute)
  cues = cues_of(silenced(film_of(seed, 2 * minute), silent))
  for at in 1..silent.size {
    (from, to) = (silent[at - 1].high, silent[at].low)
    if from - silent[at - 1].low < 500 or to - from < 500 or from > 90_000 { continue }

    spoke_until = cues.last_where(cue => cue.end <= from)?.end else 0
    expect from <= spoke_until + 2000 or cues.any(cue => cue.start == from)
  }
}

test "however close the silences, no word is lost or moved until the film runs out" (
  seed: u64,
  beats: Beats,
) {
  silent = repeated(beats, 4 * minute)
  seeds_words = cues_of(film_of(seed, 8 * minute)).flat_map(cue => bare_words(cue))
  rooms = List
    .filled_by(silent.size - 1, at => TimeRange { low: silent[at].high, high: silent[at + 1].low })
    .filter(room => room.high - room.low >= 500)

  // A sentence has under 30 seconds before it first waits, and as many after.
  var said = 0
  for cue in cues_of(silenced(film_of(seed, 4 * minute), silent)) {
    if rooms.sum(room => if room.low < cue.end { 0 } else { room.high - room.low }) < minute {
      break
    }

    words = bare_words(cue)
    expect words == seeds_words[said..said + words.size]
    said += words.size
  }
}

test "silences in the gaps change nothing, apart from waits, split sentences and the film's end" (
  seed: u64,
  beats: Beats,
) {
  film = film_of(seed, 3 * minute)
  silent = repeated(beats, minute)
  cues = cues_of(silenced(film, silent))
  early = cues.filter(cue => cue.start < 2 * minute)

  // Finds the seed's sentence that each cue came from, by counting words.
  var by_word = List<Int>(), number = 0, said = 0, sources = List<Int>(), split = Set<Int>()
  for cue in cues_of(film_of(seed, 5 * minute)) {
    by_word.grow_by(cue.caption.word_count(), number)
    if cue.ends_sentence() { number += 1 }
  }

  for cue in early {
    sources.push(by_word[said])
    said += cue.caption.word_count()
    if cue.ends_sentence() and by_word[said] == by_word[said - 1] { split.add(by_word[said]) }
  }

  var gaps = List<TimeRange>()
  for at, cue in early {
    is_wait = silent.any(silence => silence.high == cue.start)
    is_in_split = sources.get(at - 1) == sources[at] and split.has(sources[at])
    if not is_wait and not is_in_split {
      gaps.push(TimeRange { low: early.get(at - 1)?.end else 0, high: cue.start })
    }
  }

  expect cues_of(silenced(film, silent + gaps)) == cues
}
