// How sentences wait for --silent, are split, or lose words where the film runs out.
import server/scenarios { read_file, run_command }
import ../main {
  ExpectedCue, ReadCue, expect_track, printed, read_cues, refusal, steady_pace, with_tool,
}

// A second of silence in every eight.
fn every_eight_seconds(film_seconds: Int) -> Text {
  List.filled_by((film_seconds - 1) / 8, at => "--silent {8 * at + 8}s..{8 * at + 9}s").join(" ")
}

test "a cue that would be on screen during a silence waits for its end" with scenarios {
  expect_track("--length 30s {steady_pace} --silent 6s..15s", [
    (1000, 3500, "Everything find careful yes careful."),
    // This would have run from 4500 to 10,000.
    (15_000, 20_500, "Us forget we it need believe / close had we're because must?"),
    (21_500, 28_500, "I truth can't I'm how while to mother / should said them I forget where,"),
    (28_700, 29_700, "isn't go."),
  ])
}

test "the dialogue starts again at the pace where a silence ends" with scenarios {
  expect_track("--length 72s --silent 0s..1m --quiet 50s..72s", [
    // This is in the quiet scene, at under 2 words a second.
    (60_000, 62_554, "Everything find careful yes careful."),
    (64_760, 70_439, "Us forget we it need believe / close had we're because must?"),
  ])
}

test "a cue may end just as a silence starts, and start just as one ends" with scenarios {
  expect_track("--length 15s {steady_pace} --silent 3.5s..4.5s --silent 10s..11.001s", [
    (1000, 3500, "Everything find careful yes careful."),
    (4500, 10_000, "Us forget we it need believe / close had we're because must?"),
    // Only this has to wait, for a millisecond.
    (11_001, 14_501, "I truth can't I'm how while to."),
  ])
}

test "silences may overlap and come in any order" with scenarios {
  expect_track("--length 26s {steady_pace} --silent 14s..20s --silent 7s..10s --silent 4s..8s", [
    (1000, 3500, "Everything find careful yes careful."),
    (10_000, 14_000, "Us forget we it need believe close had."),
    (20_000, 21_500, "We're because must?"),
    (22_500, 26_000, "I truth can't I'm how while to."),
  ])
}

test "a hold counts toward waiting for a silence, and the key has the times after it"
    with scenarios {
  arguments = "--seed 2 --length 22s --rate 2.5 --pause 100ms --sentence-pause 1s"
    + " --max-cps 10 --fault-every 3 --silent 2.7s..5s"
  expect_track(
    arguments,
    [
      // Unheld, this would have ended at 2600, before the silence.
      (5000, 6900, "Close time time do,"),
      (7000, 11_500, "yes impossible the just / tomorrow I'm must you."),
      (12_500, 15_700, "Happened stop but but / must home can't were?"),
      (16_700, 17_600, "Have you."),
      (18_600, 20_800, "Kitchen call with who?"),
    ],
    key: ["3,12500,15700,42,13.125,cps"],
  )
}

test "the whole sentence waits if a later cue's wait would be as long as a sentence pause"
    with scenarios {
  expect_track("--length 30s {steady_pace} --silent 18s..19s", [
    (1000, 3500, "Everything find careful yes careful."),
    (4500, 10_000, "Us forget we it need believe / close had we're because must?"),
    // This would have run from 11,000 to 18,000.
    (19_000, 26_000, "I truth can't I'm how while to mother / should said them I forget where,"),
    (26_200, 28_700, "isn't go come last don't."),
  ])
}

test "a later cue waits by itself if that's a millisecond less than a sentence pause"
    with scenarios {
  expect_track("--length 30s {steady_pace} --silent 18s..18.999s", [
    (1000, 3500, "Everything find careful yes careful."),
    (4500, 10_000, "Us forget we it need believe / close had we're because must?"),
    (11_000, 18_000, "I truth can't I'm how while to mother / should said them I forget where,"),
    // Only this has to wait.
    (18_999, 21_499, "isn't go come last don't."),
    (22_499, 27_999, "Yes good to still so wait road / happened already would okay,"),
    (28_199, 29_699, "late bring mother."),
  ])
}

// With only the later silence, the third cue waits from 10 seconds until 19.5.
test "a silence within a wait can change the track" with scenarios {
  arguments = "--length 30s {steady_pace} --silent 19s..19.5s"
  expected: List<ExpectedCue> = [
    (1000, 3500, "Everything find careful yes careful."),
    (4500, 10_000, "Us forget we it need believe / close had we're because must?"),
    (12_000, 19_000, "I truth can't I'm how while to mother / should said them I forget where,"),
    (19_500, 22_000, "isn't go come last don't."),
    (23_000, 28_500, "Yes good to still so wait road / happened already would okay,"),
    (28_700, 29_700, "late bring."),
  ]

  with_tool(() => {
    expect read_cues(run_command(arguments).stdout)[2].start == 19_500
    expect run_command("{arguments} --silent 11s..12s") == printed(expected)
  })
}

test "the dialogue goes on between close silences" with scenarios {
  with_tool(() => {
    cues = read_cues(run_command("--seed 2 {every_eight_seconds(600)}").stdout)
    expect cues.size == 137
    for at in 1..cues.size { expect cues[at].start - cues[at - 1].end <= 10_000 }
  })
}

test "a sentence that would wait twice is split, with a full stop in place of a comma"
    with scenarios {
  expect_track("--length 32s {steady_pace} {every_eight_seconds(32)}", [
    (1000, 3500, "Everything find careful yes careful."),
    (9000, 14_500, "Us forget we it need believe / close had we're because must?"),
    // This has waited since 15,500, and the comma after "where" has become a full stop.
    (17_000, 24_000, "I truth can't I'm how while to mother / should said them I forget where."),
    (25_000, 27_500, "Isn't go come last don't."),
    (28_500, 32_000, "Yes good to still so wait road."),
  ])
}

test "a sentence waits on if no word fits, and its other words may be split again" with scenarios {
  silent =
    "--silent 4s..5s --silent 5.4s..6s --silent 8s..9s --silent 9.5s..11s --silent 13.2s..15s"
  expect_track("--length 22s {steady_pace} {silent}", [
    (1000, 3500, "Everything find careful yes careful."),
    // No word fits from 5000 to 5400, and then the sentence is split in three.
    (6000, 8000, "Us forget we it."),
    (11_000, 13_000, "Need believe close had."),
    (15_000, 16_500, "We're because must?"),
    (17_500, 22_000, "I truth can't I'm how / while to mother should."),
  ])
}

test "a split sentence keeps its other commas, at a pace that drifts" with scenarios {
  expect_track("--seed 2 --length 46s {every_eight_seconds(46)}", [
    (1118, 2268, "Close time time do,"),
    (2439, 4740, "yes impossible the just / tomorrow I'm must you."),
    (9000, 11_321, "Happened stop but but / must home can't were?"),
    (12_438, 13_022, "Have you."),
    (14_142, 15_314, "Kitchen call with who?"),
    (17_000, 19_066, "Won't to stranger the understand a that's,"),
    (19_240, 20_130, "so I'm how."),
    (21_264, 22_458, "Last see will tonight."),
    (25_000, 25_904, "Well they think,"),
    (26_080, 26_987, "had want isn't."),
    (28_131, 30_259, "Night we morning me should station hear."),
    // This sentence is the one that's split, before "run".
    (33_000, 35_769, "Any door last to careful / wrong I key impossible,"),
    (35_942, 38_731, "please come please ready good / take something if still,"),
    (38_902, 39_838, "this to a."),
    (41_000, 42_255, "Run truth can the."),
    (43_353, 45_248, "Should don't happened late see isn't."),
  ])
}

test "holds count toward a split, and only the cues that are kept count toward a fault"
    with scenarios {
  arguments = "--seed 2 --length 16s --rate 2.5 --pause 100ms --sentence-pause 1s"
    + " --max-cps 10 --fault-every 3 --silent 2s..3s --silent 8s..10s"
  expect_track(
    arguments,
    [
      // The first three cues were one sentence.
      (3000, 4900, "Close time time do,"),
      (5000, 7400, "yes impossible the just."),
      (10_000, 11_600, "Tomorrow I'm must you."),
      (12_600, 15_800, "Happened stop but but must home?"),
    ],
    key: ["3,10000,11600,22,13.750,cps"],
  )
}

test "a silence that passes the film's end works like an earlier end" with scenarios {
  expect_track("--length 20s {steady_pace} --silent 7.2s..1m", [
    (1000, 3500, "Everything find careful yes careful."),
    (4500, 7000, "Us forget we it need?"),
  ])
}

test "a sentence that has waited loses words at a silence that reaches the film's end"
    with scenarios {
  expect_track("--length 60s {steady_pace} --silent 11s..40s --silent 44s..60s", [
    (1000, 3500, "Everything find careful yes careful."),
    (4500, 10_000, "Us forget we it need believe / close had we're because must?"),
    // Its other words aren't said.
    (40_000, 44_000, "I truth can't I'm how while to mother."),
  ])
}

test "a sentence that loses words is timed afresh, and may not need to wait" with scenarios {
  silent = "--silent 3.5s..3.7s --silent 4.5s..5.5s"
  expect_track("--seed 18 --length 7s {steady_pace} --max-chars 20 {silent}", [
    // With all of its words, this waited until 5500, and ran out of film.
    (1000, 3500, "Little will / bring the night."),
    (5500, 7000, "On without stranger."),
  ])
}

// With no silence, the film runs out after "We're this?", which ends just where this one starts.
test "a sentence keeps its words if it fits the film at the pace after a silence" with scenarios {
  arguments = "--seed 7 --length 2.5s --rate 0.1..10 --pause 0s --sentence-pause 100ms"
    + " --quiet 0s..1s --busy 1s..9s"
  with_tool(() => {
    expect read_cues(run_command(arguments).stdout)[0]
      == ReadCue { start: 100, end: 1738, lines: ["We're this?"] }
    expect read_cues(run_command("{arguments} --silent 1738ms..1739ms").stdout)[0]
      == ReadCue { start: 1739, end: 2114, lines: ["We're this look?"] }
  })
}

test "a silence with none of the film's time is refused, and nothing is written" with scenarios {
  with_tool(() => {
    expect run_command("--length 10s --silent 10s..12s")
      == refusal("a --silent stretch must start before the film ends")
    expect run_command("--silent 5s") == refusal("a --silent stretch must end after it starts")
    for value in ["5s..5s", "6s..5s", "10m..11m", "0s...5s", "1s..1.0005s", "0s..100h", "soon"] {
      run = run_command("--silent 1s..9s --silent {value} -o film.srt --chart pace.svg")
      expect run.exit_code == 2 and run.stdout == "" and run.stderr.contains("--silent")
      expect read_file("film.srt") is none and read_file("pace.svg") is none
    }
  })
}
