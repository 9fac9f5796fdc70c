test "reads a range of times, or a single time" {
  expect TimeRange.read("80ms..1.5s") == TimeRange { low: 80, high: 1500 }
  expect TimeRange.read("0s..1h30m") == TimeRange { low: 0, high: 5_400_000 }
  expect TimeRange.read("2s") == TimeRange { low: 2000, high: 2000 }
  expect TimeRange.read("99h59m59.999s") == TimeRange { low: max_ms, high: max_ms }
}

test "refuses times that are backward, negative, fractional or too long" {
  expect TimeRange.read(each("2s..1s", "-1ms..1s", "1.5ms", "100h", "", "1s..", "1..2")) is none
}

test "reads a range of rates, or a single rate" {
  expect RateRange.read("1.8..3.6") == RateRange { low: 1.8, high: 3.6 }
  expect RateRange.read("0.001..1000") == RateRange { low: 0.001, high: 1000 }
  expect RateRange.read("3") == RateRange { low: 3, high: 3 }
}

test "refuses rates that are backward, too slow, too fast or too fine" {
  expect RateRange.read(each("3..2", "0..2", "-1", "1000.001", "1.0001", "nan", "", "..2")) is none
}

test "a third dot isn't taken for a decimal point" {
  expect TimeRange.read("0s...5m") is none
  expect RateRange.read("0.1...5") is none
}

test "whatever comes between two ends, a range is refused or has just those ends" {
  between = List.filled_by(each(0..=3), _ => each(".", " ", "=", "-")).join("")
  (before, after) = each(("..", ""), ("", ".."))
  separator = "{before}{between}{after}"
  (times, rates) = (TimeRange { low: 0, high: 5000 }, RateRange { low: 0.1, high: 5 })
  expect (TimeRange.read("{each("0", "0s")}{separator}5s") else times) == times
  expect (RateRange.read("0.1{separator}5") else rates) == rates
}

test "a range reads back what it prints" (times: TimeRange, rates: RateRange) {
  expect TimeRange.read("{times}") == times
  expect RateRange.read("{rates}") == rates
}

test "levels span a range evenly" {
  levels: List<Level> = [0, top_level / 4, top_level]
  expect levels.map(level => TimeRange { low: 100, high: 500 }.at(level)) == [100, 200, 500]
  expect levels.map(level => RateRange { low: 2, high: 4 }.at(level).units) == [2000, 2500, 4000]
}
