import ./ranges { TimeRange }

const minute = 60_000

fn tempo_of(
  seed: u64,
  scene_length: SceneLength = 2 * minute,
  schedule: Schedule? = none,
) -> Tempo {
  var rng = random.new(seed)
  Tempo(edit rng, scene_length, schedule else Schedule([], [], 0))
}

fn percent(level: Int) -> Int { level * 100 / top_level }

test "any seed and scene length give a level at any time" (
  seed: u64,
  length: SceneLength,
  time: Ms,
) {
  tempo = tempo_of(seed, length)
  expect 0 <= tempo.rate_level(time) <= top_level
  expect 0 <= tempo.pause_level(time) <= top_level
}

test "rate and pauses move by under 3% of their range in a second" (seed: u64) {
  tempo = tempo_of(seed)
  for time in 0..10 * minute by 1000 {
    expect percent((tempo.rate_level(time + 1000) - tempo.rate_level(time)).abs()) < 3
    expect percent((tempo.pause_level(time + 1000) - tempo.pause_level(time)).abs()) < 3
  }
}

test "a feature film has both quick and slow stretches" (seed: u64) {
  tempo = tempo_of(seed)
  rates = List.filled_by(540, step => percent(tempo.rate_level(step * 10_000)))
  expect rates.any(rate => rate < 30) and rates.any(rate => rate > 70)
}

test "pauses are short when speech is quick, and long when it's slow" (seed: u64, time: Ms) {
  tempo = tempo_of(seed)
  expect 85 <= percent(tempo.rate_level(time) + tempo.pause_level(time)) <= 115
}

test "films open at different paces" {
  openings = List.filled_by(20, seed => percent(tempo_of(u64(seed)).rate_level(0)))
  expect openings.any(rate => rate < 35) and openings.any(rate => rate > 65)
}

// Minutes 1 to 3 are busy, and 3 to 5 are quiet.
fn marked_tempo(seed: u64) -> Tempo {
  busy = TimeRange { low: minute, high: 3 * minute }
  quiet = TimeRange { low: 3 * minute, high: 5 * minute }
  tempo_of(seed, schedule: Schedule([busy], [quiet], 10 * minute))
}

test "a busy scene is quick and a quiet one is slow, whatever the seed" (seed: u64) {
  tempo = marked_tempo(seed)
  for time in minute + 10_000..=3 * minute - 10_000 by 1000 {
    expect percent(tempo.rate_level(time)) >= 68 and percent(tempo.pause_level(time)) <= 32
    later = time + 2 * minute
    expect percent(tempo.rate_level(later)) <= 32 and percent(tempo.pause_level(later)) >= 68
  }
}

test "going straight from busy to quiet moves under 1% in a tenth of a second" (seed: u64) {
  tempo = marked_tempo(seed)
  for time in 0..6 * minute by 100 {
    expect percent((tempo.rate_level(time + 100) - tempo.rate_level(time)).abs()) < 1
    expect percent((tempo.pause_level(time + 100) - tempo.pause_level(time)).abs()) < 1
  }
}

test "marked scenes leave the pace alone elsewhere" (seed: u64) {
  times: List<Ms> = [0, minute - 10_000, 5 * minute + 10_000]
  for time in times {
    expect marked_tempo(seed).rate_level(time) == tempo_of(seed).rate_level(time)
  }
}

// A 120th of a scene length, from a millisecond to 10 minutes. At the default it's a second.
type Tick = Int where 1 <= it <= 10 * minute

fn Tempo.levels(self, time: Ms) -> [Int; 2] { [Int(@rate_level(time)), Int(@pause_level(time))] }

// The most that the rate or the pauses move between two times.
fn Tempo.change(self, from: Ms, to: Ms) -> Int {
  (before, after) = (@levels(from), @levels(to))
  max((after[0] - before[0]).abs(), (after[1] - before[1]).abs())
}

test "the drift is as smooth at any scene length, anywhere in the film" (
  seed: u64,
  tick: Tick,
  from: Ms,
) {
  tempo = tempo_of(seed, 120 * tick)
  for time in from..min(from + 300 * tick, ranges.max_ms - tick) by tick {
    expect percent(tempo.change(time, time + tick)) < 3
  }
}

test "a longer scene length stretches the same drift" (seed: u64, tick: Tick) {
  (usual, stretched) = (tempo_of(seed), tempo_of(seed, 120 * tick))
  for step in 0..500 by 7 {
    (expected, found) = (usual.levels(step * 1000), stretched.levels(step * tick))
    expect (found[0] - expected[0]).abs() <= 1 and (found[1] - expected[1]).abs() <= 1  // Rounding
  }
}

// Ticks 100 to 200 are busy, and 200 to 300 are quiet.
fn marked_in_ticks(seed: u64, tick: Tick) -> Tempo {
  busy = TimeRange { low: 100 * tick, high: 200 * tick }
  quiet = TimeRange { low: 200 * tick, high: 300 * tick }
  tempo_of(seed, 120 * tick, Schedule([busy], [quiet], ranges.max_ms))
}

test "marked scenes make no jump at any scene length" (seed: u64, tick: Tick) {
  tempo = marked_in_ticks(seed, tick)
  for time in 0..400 * tick by tick { expect percent(tempo.change(time, time + tick)) < 8 }
}

// A sixth of the scene length is 20 ticks, so the easing reaches 10 to each side of an edge.
test "a marked scene eases over a sixth of the scene length, centered on each edge" (
  seed: u64,
  tick: Tick,
) {
  whole_film = TimeRange { low: 0, high: ranges.max_ms }
  drifting = tempo_of(seed, 120 * tick)
  busy = tempo_of(seed, 120 * tick, Schedule([whole_film], [], ranges.max_ms))
  quiet = tempo_of(seed, 120 * tick, Schedule([], [whole_film], ranges.max_ms))
  marked = marked_in_ticks(seed, tick)

  for (edge, before, after) in [(100, drifting, busy), (200, busy, quiet), (300, quiet, drifting)] {
    (start, middle, end) = ((edge - 10) * tick, edge * tick, (edge + 10) * tick)
    expect marked.levels(start) == before.levels(start)
    expect marked.levels(end) == after.levels(end)
    halfway = (before.rate_level(middle) + after.rate_level(middle)) / 2
    expect (marked.rate_level(middle) - halfway).abs() <= 1
  }

  // From busy to quiet is always far enough to show that the easing is no shorter.
  expect marked.rate_level(191 * tick) < busy.rate_level(191 * tick)
  expect marked.rate_level(209 * tick) > quiet.rate_level(209 * tick)
}

type Brief = Int where 1 <= it <= 20

test "short scenes back to back still give a level" (
  seed: u64,
  steps: List<(Brief, Bool)>,
  length: Brief,
) {
  var busy = List<TimeRange>(), quiet = List<TimeRange>(), end: Ms = 0
  for (size, is_busy) in steps {
    span = TimeRange { low: end, high: end + size }
    if is_busy { busy.push(span) } else { quiet.push(span) }
    end = span.high
  }

  tempo = tempo_of(seed, 30 * length, Schedule(busy, quiet, end))
  for time in 0..=end { expect 0 <= tempo.rate_level(time) <= top_level }
}

// A film made of stretches, each busy, quiet or unmarked. The last may run past the film's end.
data Plan { seed: u64, scene_length: PlanSceneLength, stretches: Stretches, overrun: u8? }
type Stretches = List<(StretchLength, scenes.Mood?)> where 1 <= it.size <= 8
type StretchLength = Int where 1 <= it <= 100
type PlanSceneLength = Int where 1 <= it <= 600

// A marked scene, as far as it lies within the film.
data Part { mood: scenes.Mood, low: Ms, high: Ms }

data PlannedFilm { length: Ms, parts: List<Part>, marked: Tempo, drifting: Tempo }

// All of a plan's times are multiplied by `scale`.
fn Plan.film(self, scale: Int = 1) -> PlannedFilm {
  var busy = List<TimeRange>(), quiet = List<TimeRange>(), parts = List<Part>(), end: Ms = 0
  for at, (size, marked_mood) in @stretches {
    low = end
    end += size * scale
    mood = marked_mood else continue
    parts.push(Part { mood, low, high: end })
    overrun = if at == @stretches.size - 1 { Int(@overrun else 0) } else { 0 }
    span = TimeRange { low, high: end + overrun * scale }
    if mood is :busy { busy.push(span) } else { quiet.push(span) }
  }

  PlannedFilm {
    length: end,
    parts,
    marked: tempo_of(@seed, @scene_length * scale, Schedule(busy, quiet, end)),
    drifting: tempo_of(@seed, @scene_length * scale),
  }
}

// The same drift, in a scene that never ends.
fn Tempo.at_full_pace(self, mood: scenes.Mood) -> Tempo {
  always = TimeRange { low: 0, high: ranges.max_ms }
  schedule = match mood {
    :busy => Schedule([always], [], ranges.max_ms)
    :quiet => Schedule([], [always], ranges.max_ms)
  }

  Tempo { ..self, marked: schedule.eased(minute) }
}

type Scale = Int where 1 <= it <= 300_000

test "every marked scene has its pace in its middle half, and out to an end of the film" (
  plan: Plan,
  scale: Scale,
) {
  film = plan.film(scale)
  for part in film.parts {
    full = film.drifting.at_full_pace(part.mood)
    quarter = (part.high - part.low).ceil_div(4)
    first = if part.low == 0 { 0 } else { part.low + quarter }
    last = if part.high == film.length { film.length } else { part.high - quarter }
    for time in first..=last by scale {
      for checked in [time, first + last - time] {
        (rate, pause) = (film.marked.rate_level(checked), film.marked.pause_level(checked))
        (higher, lower) = if part.mood is :busy { (rate, pause) } else { (pause, rate) }
        expect 3 * higher >= 2 * top_level and 3 * lower <= top_level
        expect film.marked.levels(checked) == full.levels(checked)
      }
    }
  }
}

// A slow model of how far the easing reaches to each side of an edge, in twelfths of a millisecond.
// It starts at half of a sixth of the scene length, and shrinks until it's out of every middle
// half.
fn modeled_reach(edge: Ms, parts: [Part], scene_length: Int) -> Int {
  var reach = scene_length
  for part in parts {
    quarter = 3 * (part.high - part.low)
    (first, last) = (12 * part.low + quarter, 12 * part.high - quarter)
    while 12 * edge + reach > first and 12 * edge - reach < last { reach -= 1 }
  }

  reach
}

// How far the easing at an edge has got, from 0 to 1.
fn modeled_progress(time: Ms, edge: Ms, reach: Int) -> F64 {
  x = (F64(12 * (time - edge) + reach) / F64(2 * reach)).clamp(0.0, 1.0)
  3.0 * x * x - 2.0 * x * x * x
}

test "each edge eases for as long as it can, up to a sixth of the scene length" (plan: Plan) {
  film = plan.film()
  var expected = List.filled_by(film.length + 1, time => F64(film.drifting.rate_level(time)))
  for part in film.parts {
    full = film.drifting.at_full_pace(part.mood)
    reach_in = modeled_reach(part.low, film.parts, plan.scene_length)
    reach_out = modeled_reach(part.high, film.parts, plan.scene_length)
    for time, edit level in expected {
      begun = if part.low == 0 { 1.0 } else { modeled_progress(time, part.low, reach_in) }
      ended = if part.high == film.length {
        0.0
      } else {
        modeled_progress(time, part.high, reach_out)
      }

      level += (begun - ended) * F64(full.rate_level(time) - film.drifting.rate_level(time))
    }
  }

  for time, level in expected {
    expect (F64(film.marked.rate_level(time)) - level).abs() <= 1.001  // Each level is rounded.
  }
}
