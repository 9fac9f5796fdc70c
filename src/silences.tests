import ./fixtures { span }

test "silences are put in order, and joined if they touch or overlap" {
  given = [span(90, 200), span(20, 30), span(0, 10), span(10, 19), span(25, 50), span(30, 40)]
  expect Silences(given, 100).spans == [span(0, 19), span(20, 50), span(90, 200)]
}

test "a silence needs some of the film's time, even inside another" {
  others: List<TimeRange> = each([], [span(0, 200)])
  expect Silences(others + [span(5, 5)], 100) fails :empty
  expect Silences(others + [span(100, 110)], 100) fails :after_film
}

test "a stretch may touch a silence, and is told of the first that it overlaps" {
  two = Silences([span(10, 20), span(30, 40)], 100)
  expect two.first_during(20, 30) is none
  expect two.first_during(19, each(20, 50)) == span(10, 20)
  expect two.first_during(20, 31) == span(30, 40)
}

test "a millisecond is silent just if a given silence has it" (pieces: List<(u8, u8)>) {
  given = pieces.map(((low, extra)) => span(Int(low), Int(low) + 1 + extra % 40))
  joined = Silences(given, 256)
  for time in 0..300 {
    expect (joined.first_during(time, time + 1) is not none)
      == given.any(piece => piece.low <= time < piece.high)
  }
}
