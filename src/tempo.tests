const minute = 60_000

fn tempo_of(seed: u64, scene_length: SceneLength = 2 * minute) -> Tempo {
  var rng = random.new(seed)
  Tempo(edit rng, scene_length)
}

fn percent(level: Int) -> Int { level * 100 / top_level }

test "any seed and scene length give a level at any time" (
  seed: u64,
  length: SceneLength,
  time: Ms,
) {
  tempo = tempo_of(seed, length)
  expect 0 <= tempo.rate_level(time) <= top_level
  expect 0 <= tempo.pause_level(time) <= top_level
}

test "rate and pauses move by under 3% of their range in a second" (seed: u64) {
  tempo = tempo_of(seed)
  for time in 0..10 * minute by 1000 {
    expect percent((tempo.rate_level(time + 1000) - tempo.rate_level(time)).abs()) < 3
    expect percent((tempo.pause_level(time + 1000) - tempo.pause_level(time)).abs()) < 3
  }
}

test "a feature film has both quick and slow stretches" (seed: u64) {
  tempo = tempo_of(seed)
  rates = List.filled_by(540, step => percent(tempo.rate_level(step * 10_000)))
  expect rates.any(rate => rate < 30) and rates.any(rate => rate > 70)
}

test "pauses are short when speech is quick, and long when it's slow" (seed: u64, time: Ms) {
  tempo = tempo_of(seed)
  expect 85 <= percent(tempo.rate_level(time) + tempo.pause_level(time)) <= 115
}

test "films open at different paces" {
  openings = List.filled_by(20, seed => percent(tempo_of(u64(seed)).rate_level(0)))
  expect openings.any(rate => rate < 35) and openings.any(rate => rate > 65)
}
