// The drift of the pace, and the scenes that --busy and --quiet mark.
import server/scenarios { run_command }
import ../main { ReadCue, expect_track, read_cues, refusal, with_tool }

fn ms_per_word(cue: ReadCue) -> Int { (cue.end - cue.start) / cue.lines.join(" ").words().count() }

// How often the rate goes from the top third of 1..4 words per second to the bottom third, or back.
fn count_swings(cues: [ReadCue]) -> Int {
  extremes = cues.map(cue => ms_per_word(cue)).filter(ms => ms < 333 or ms > 500)
  extremes.chunks_by(ms => ms < 333).size - 1
}

test "--scene-length sets how often the pace swings between busy and quiet" with scenarios {
  seconds = each(20, 300)
  with_tool(() => {
    run = run_command("--rate 1..4 --length {60 * seconds}s --scene-length {seconds}s")
    expect 20 <= count_swings(read_cues(run.stdout)) <= 40  // The film is 60 scene lengths long.
  })
}

test "marked scenes set the pace of the file's cues" with scenarios {
  with_tool(() => {
    run = run_command("--length 6m --rate 1..5 --busy 0s..2m --quiet 2m..4m --busy 4m..1h")
    for cue in read_cues(run.stdout) {
      if 10_000 <= cue.start <= 110_000 or cue.start >= 250_000 { expect ms_per_word(cue) < 270 }
      if 130_000 <= cue.start <= 230_000 { expect ms_per_word(cue) > 435 }
    }
  })
}

// At the default --rate, the top third starts at 3.13 words per second, or 319 ms a word.
test "a scene that's far shorter than --scene-length is busy in its middle half" with scenarios {
  with_tool(() => {
    cues = read_cues(run_command("--seed 4 --scene-length 1h --busy 5m..6m").stdout)
    middle = cues.filter(cue => 315_000 <= cue.start <= 345_000)
    expect middle.size > 0 and middle.all(cue => ms_per_word(cue) <= 319)
  })
}

test "a film that's marked busy from end to end has no slow cue" with scenarios {
  with_tool(() => {
    for seed in 0..100 {
      cues = read_cues(run_command("--seed {seed} --length 30s --busy 0s..30s").stdout)
      expect cues.all(cue => ms_per_word(cue) <= 319)
    }
  })
}

test "a short scene eases quickly, whatever the scene length" with scenarios {
  expect_track("--seed 158 --length 18s --scene-length 1h --busy 6s..12s", [
    (2152, 3715, "Enough a window,"),
    (4071, 7717, "strange so mother said / truth from stranger."),
    // This is in the scene's middle half, at over 3 words a second.
    (8714, 9338, "I secret."),
    (10_335, 14_392, "The can ask do she could do / after friend a but he so."),
    (16_545, 17_586, "Until house."),
  ])
}

test "two short scenes that touch ease together" with scenarios {
  expect_track("--seed 256 --length 20s --busy 0s..8s --quiet 8s..14s", [
    (1033, 4638, "Over believe understand ask let's kitchen / strange back secret keep so they?"),
    (5675, 5979, "Mother,"),
    (
      6136,
      10_098,
      "some her impossible yes it's the leave / that's somewhere sorry stop must okay.",
    ),
    (12_358, 16_618, "Heard car can't come / why window could river,"),
    (16_960, 18_910, "us keep can must."),
  ])
}

test "a scene that passes the film's end eases by the part that's within it" with scenarios {
  expect_track("--seed 118 --length 14s --quiet 6s..1h", [
    (1077, 2657, "Train were then you window?"),
    (
      3734,
      8109,
      "Mother anyone your doctor he said after / already together night I her must your.",
    ),
    (10_146, 13_292, "Secret did changed captain / before together ready."),
  ])
}

test "a scene that starts at 0 sets the opening pause" with scenarios {
  expect_track("--length 9s --quiet 0s..9s", [
    (1865, 4188, "Everything find careful yes careful."),
    (6068, 8828, "Us forget we it need believe?"),
  ])
}

test "a seed always gives this track, with scenes that have room for their easing" with scenarios {
  expect_track("--seed 5 --length 16s --scene-length 15s --busy 1s..6s --quiet 7s..15.999s", [
    (803, 3337, "Did would impossible to do / back take anyone maybe?"),
    (4105, 6299, "Are let's she secret / understand everything no a."),
    (7404, 10_707, "Had door must take try would where at,"),
    (11_066, 14_619, "is try let's our together before nobody."),
  ])
}

test "scenes that can't be played are refused" with scenarios {
  with_tool(() => {
    expect run_command("--busy 1m..3m --quiet 2m..4m")
      == refusal("--busy and --quiet scenes can't overlap")
    expect run_command("--busy 1m") == refusal("a --busy or --quiet scene must end after it starts")
    expect run_command("--quiet 1h..2h")
      == refusal("a --busy or --quiet scene must start before the film ends")
  })
}
