fn labels(ticks: [Tick]) -> Text { ticks.map(tick => tick.label).join(" ") }

test "values get round ticks that reach the highest one" {
  expect labels(value_ticks(3.8)) == "0 1 2 3 4"
  expect labels(value_ticks(2.4)) == "0 0.5 1 1.5 2 2.5"
  expect labels(value_ticks(0.001)) == "0 0.001"
  expect labels(value_ticks(1000.0)) == "0 200 400 600 800 1000"
}

test "times get round ticks within the film" {
  expect labels(time_ticks(1)) == "0:00"
  expect labels(time_ticks(160_000)).starts_with("0:00 0:15 0:30 0:45 1:00 ")
  expect labels(time_ticks(160_000)).ends_with(" 2:30")
  expect labels(time_ticks(5_400_000)).ends_with(" 1:10:00 1:20:00 1:30:00")
  expect labels(time_ticks(ranges.max_ms)).ends_with(" 80:00:00 90:00:00")
}
