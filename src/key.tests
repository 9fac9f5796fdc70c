import ./layout { Caption }

// The key's lines after the header, for cues of 17 characters that each start at 0.
fn listed(lengths: [ranges.Ms], reading: ReadingLimits) -> Text {
  caption = Caption { lines: ["Été, 猫 et", "thé, où?"] }
  key = encode(lengths.map(end => Cue { start: 0, end, caption }), reading)
  key.strip_prefix("cue,start_ms,end_ms,characters,cps,breaks\n") else panic("no header")
}

test "a cue that's exactly at a limit isn't listed, and one that's a millisecond shorter is" {
  expect listed([1000, 999], ReadingLimits { max_cps: 17 }) == "2,0,999,17,17.018,cps\n"
  expect listed([1001, 1000], ReadingLimits { min_duration: 1001 })
    == "2,0,1000,17,17.000,duration\n"
}

test "each line says which limits its cue breaks" {
  expect listed([400, 2000, 500], ReadingLimits { max_cps: 17, min_duration: 500 })
    == "1,0,400,17,42.500,cps+duration\n3,0,500,17,34.000,cps\n"
  expect listed([1700], ReadingLimits { max_cps: 17, min_duration: 2000 })
    == "1,0,1700,17,10.000,duration\n"
}

test "a fault never looks as if it met the limit" {
  expect listed([16_999], ReadingLimits { max_cps: 1 }) == "1,0,16999,17,1.001,cps\n"
  expect listed([16_999_999], ReadingLimits { max_cps: 0.001 }) == "1,0,16999999,17,0.002,cps\n"
}

test "a large speed has no separator that would add a column" {
  expect listed([1], ReadingLimits { max_cps: 1000 }) == "1,0,1,17,17000.000,cps\n"
}
