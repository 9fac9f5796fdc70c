// This has 19 characters, in more bytes than that.
fn two_lines() -> Caption { Caption { lines: ["Été, 猫 et", "thé, déjà?"] } }

test "spaces and punctuation count toward --max-cps, but not the line break" {
  expect ReadingLimits { max_cps: 1 }.shortest_ms(two_lines()) == 19_000
}

test "the shortest length is rounded up, unless it's whole" {
  expect ReadingLimits { max_cps: 17 }.shortest_ms(two_lines()) == 1118
  expect ReadingLimits { max_cps: 1000 }.shortest_ms(two_lines()) == 19
  expect ReadingLimits { max_cps: 999.999 }.shortest_ms(two_lines()) == 20
  expect ReadingLimits { max_cps: 0.001 }.shortest_ms(two_lines()) == 19_000_000
}

test "the stricter limit decides the shortest length" {
  expect ReadingLimits {}.shortest_ms(two_lines()) == 0
  expect ReadingLimits { min_duration: 833 }.shortest_ms(two_lines()) == 833
  expect ReadingLimits { max_cps: 19, min_duration: 999 }.shortest_ms(two_lines()) == 1000
  expect ReadingLimits { max_cps: 19, min_duration: 1001 }.shortest_ms(two_lines()) == 1001
}
