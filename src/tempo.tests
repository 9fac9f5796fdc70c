import ./ranges { TimeRange }

const minute = 60_000

fn tempo_of(
  seed: u64,
  scene_length: SceneLength = 2 * minute,
  schedule: Schedule? = none,
) -> Tempo {
  var rng = random.new(seed)
  Tempo(edit rng, scene_length, schedule else Schedule([], [], 0))
}

fn percent(level: Int) -> Int { level * 100 / top_level }

test "any seed and scene length give a level at any time" (
  seed: u64,
  length: SceneLength,
  time: Ms,
) {
  tempo = tempo_of(seed, length)
  expect 0 <= tempo.rate_level(time) <= top_level
  expect 0 <= tempo.pause_level(time) <= top_level
}

test "rate and pauses move by under 3% of their range in a second" (seed: u64) {
  tempo = tempo_of(seed)
  for time in 0..10 * minute by 1000 {
    expect percent((tempo.rate_level(time + 1000) - tempo.rate_level(time)).abs()) < 3
    expect percent((tempo.pause_level(time + 1000) - tempo.pause_level(time)).abs()) < 3
  }
}

test "a feature film has both quick and slow stretches" (seed: u64) {
  tempo = tempo_of(seed)
  rates = List.filled_by(540, step => percent(tempo.rate_level(step * 10_000)))
  expect rates.any(rate => rate < 30) and rates.any(rate => rate > 70)
}

test "pauses are short when speech is quick, and long when it's slow" (seed: u64, time: Ms) {
  tempo = tempo_of(seed)
  expect 85 <= percent(tempo.rate_level(time) + tempo.pause_level(time)) <= 115
}

test "films open at different paces" {
  openings = List.filled_by(20, seed => percent(tempo_of(u64(seed)).rate_level(0)))
  expect openings.any(rate => rate < 35) and openings.any(rate => rate > 65)
}

// Minutes 1 to 3 are busy, and 3 to 5 are quiet.
fn marked_tempo(seed: u64) -> Tempo {
  busy = TimeRange { low: minute, high: 3 * minute }
  quiet = TimeRange { low: 3 * minute, high: 5 * minute }
  tempo_of(seed, schedule: Schedule([busy], [quiet], 10 * minute))
}

test "a busy scene is quick and a quiet one is slow, whatever the seed" (seed: u64) {
  tempo = marked_tempo(seed)
  for time in minute + 10_000..=3 * minute - 10_000 by 1000 {
    expect percent(tempo.rate_level(time)) >= 68 and percent(tempo.pause_level(time)) <= 32
    later = time + 2 * minute
    expect percent(tempo.rate_level(later)) <= 32 and percent(tempo.pause_level(later)) >= 68
  }
}

test "going straight from busy to quiet moves under 1% in a tenth of a second" (seed: u64) {
  tempo = marked_tempo(seed)
  for time in 0..6 * minute by 100 {
    expect percent((tempo.rate_level(time + 100) - tempo.rate_level(time)).abs()) < 1
    expect percent((tempo.pause_level(time + 100) - tempo.pause_level(time)).abs()) < 1
  }
}

test "marked scenes leave the pace alone elsewhere" (seed: u64) {
  times: List<Ms> = [0, minute - 10_000, 5 * minute + 10_000]
  for time in times {
    expect marked_tempo(seed).rate_level(time) == tempo_of(seed).rate_level(time)
  }
}

// A 120th of a scene length, from a millisecond to 10 minutes. At the default it's a second.
type Tick = Int where 1 <= it <= 10 * minute

fn Tempo.levels(self, time: Ms) -> [Int; 2] { [Int(@rate_level(time)), Int(@pause_level(time))] }

// The most that the rate or the pauses move between two times.
fn Tempo.change(self, from: Ms, to: Ms) -> Int {
  (before, after) = (@levels(from), @levels(to))
  max((after[0] - before[0]).abs(), (after[1] - before[1]).abs())
}

test "the drift is as smooth at any scene length, anywhere in the film" (
  seed: u64,
  tick: Tick,
  from: Ms,
) {
  tempo = tempo_of(seed, 120 * tick)
  for time in from..min(from + 300 * tick, ranges.max_ms - tick) by tick {
    expect percent(tempo.change(time, time + tick)) < 3
  }
}

test "a longer scene length stretches the same drift" (seed: u64, tick: Tick) {
  (usual, stretched) = (tempo_of(seed), tempo_of(seed, 120 * tick))
  for step in 0..500 by 7 {
    (expected, found) = (usual.levels(step * 1000), stretched.levels(step * tick))
    expect (found[0] - expected[0]).abs() <= 1 and (found[1] - expected[1]).abs() <= 1  // Rounding
  }
}

// Ticks 100 to 200 are busy, and 200 to 300 are quiet.
fn marked_in_ticks(seed: u64, tick: Tick) -> Tempo {
  busy = TimeRange { low: 100 * tick, high: 200 * tick }
  quiet = TimeRange { low: 200 * tick, high: 300 * tick }
  tempo_of(seed, 120 * tick, Schedule([busy], [quiet], ranges.max_ms))
}

test "marked scenes make no jump at any scene length" (seed: u64, tick: Tick) {
  tempo = marked_in_ticks(seed, tick)
  for time in 0..400 * tick by tick { expect percent(tempo.change(time, time + tick)) < 8 }
}

// A sixth of the scene length is 20 ticks, so the easing reaches 10 to each side of an edge.
test "a marked scene eases over a sixth of the scene length, centered on each edge" (
  seed: u64,
  tick: Tick,
) {
  whole_film = TimeRange { low: 0, high: ranges.max_ms }
  drifting = tempo_of(seed, 120 * tick)
  busy = tempo_of(seed, 120 * tick, Schedule([whole_film], [], ranges.max_ms))
  quiet = tempo_of(seed, 120 * tick, Schedule([], [whole_film], ranges.max_ms))
  marked = marked_in_ticks(seed, tick)

  for (edge, before, after) in [(100, drifting, busy), (200, busy, quiet), (300, quiet, drifting)] {
    (start, middle, end) = ((edge - 10) * tick, edge * tick, (edge + 10) * tick)
    expect marked.levels(start) == before.levels(start)
    expect marked.levels(end) == after.levels(end)
    halfway = (before.rate_level(middle) + after.rate_level(middle)) / 2
    expect (marked.rate_level(middle) - halfway).abs() <= 1
  }

  // From busy to quiet is always far enough to show that the easing is no shorter.
  expect marked.rate_level(191 * tick) < busy.rate_level(191 * tick)
  expect marked.rate_level(209 * tick) > quiet.rate_level(209 * tick)
}

type Brief = Int where 1 <= it <= 20

test "short scenes back to back still give a level" (
  seed: u64,
  steps: List<(Brief, Bool)>,
  length: Brief,
) {
  var busy = List<TimeRange>(), quiet = List<TimeRange>(), end: Ms = 0
  for (size, is_busy) in steps {
    span = TimeRange { low: end, high: end + size }
    if is_busy { busy.push(span) } else { quiet.push(span) }
    end = span.high
  }

  tempo = tempo_of(seed, 30 * length, Schedule(busy, quiet, end))
  for time in 0..=end { expect 0 <= tempo.rate_level(time) <= top_level }
}
