// Holds for --max-cps and --min-duration, the faults that --fault-every leaves, and their key.
import server/scenarios { CommandResult, read_file, run_command }
import ../main { expect_track, key_header, printed, read_cues, refusal, seven_seconds, with_tool }

type Width = Int where 4 <= it <= 60
type Speed = Int where 1 <= it <= 20
type ShortestMs = Int where 1 <= it <= 1001
type Period = Int where 1 <= it <= 4

test "a cue that's too quick for --max-cps is held, and the last sentence is cut to fit"
    with scenarios {
  expect_track("--length 10s --max-cps 17", [
    // Unheld, this would end at 2173.
    (713, 2831, "Everything find careful yes careful."),
    (3565, 6918, "Us forget we it need believe / close had we're because must?"),
    // This has lost its last words.
    (7696, 9744, "I truth can't I'm how while to."),
  ])
}

test "the track ends at the first sentence whose first word has no time for its hold"
    with scenarios {
  arguments = "--seed 59 --length 12s --rate 2.5 --pause 100ms --sentence-pause 200ms --max-cps 4"
  expect_track(arguments, [
    (200, 8200, "Must to the who again here road."),
    // Both of these have lost words.
    (8400, 9650, "Door."),
    (9850, 11_600, "Why he."),
  ])
}

test "the reading limits can be at the ends of their ranges" with scenarios {
  with_tool(() => {
    expect run_command("--max-cps 1000 --min-duration 1ms") == run_command("")
    expect run_command("--length 4h --max-cps 0.001")
      == printed([(713, 11_000_713, "Everything."), (11_002_455, 14_002_455, "Us?")])
  })
}

test "a bad reading limit is refused by name, and nothing is written" with scenarios {
  (option, values) = each(
    ("--max-cps", ["0", "-1", "0.0009", "17.0001", "1000.001", "nan", "17..20"]),
    ("--min-duration", ["0s", "-1s", "1.5ms", "100h", "833", "soon", "1s..2s"]),
  )

  with_tool(() => {
    for value in values {
      run = run_command("{option} {value} -o film.srt --chart pace.svg")
      expect run.exit_code == 2 and run.stdout == "" and run.stderr.starts_with("pace: {option}")
      expect read_file("film.srt") is none and read_file("pace.svg") is none
    }
  })
}

test "--fault-every 1 holds no cue" with scenarios {
  with_tool(() => {
    expect run_command("--length 7s --min-duration 2s --fault-every 1")
      == CommandResult { stdout: seven_seconds }
  })
}

test "faults go by characters and not bytes" with scenarios {
  arguments = "--seed 7 --length 12s --max-chars 20 --rate 2.5 --pause 100ms --sentence-pause 1s"
    + " --max-cps 10 --fault-every 2"
  expect_track(
    arguments,
    [
      // Its 13 characters are held for 1300 ms.
      (1000, 2300, "Été été 猫猫猫猫?"),
      (3300, 6500, "Été 猫猫猫猫 été été / été été été 猫猫猫猫"),
      (6600, 7800, "猫猫猫猫 été 猫猫猫猫,"),
      (7900, 9200, "été 猫猫猫猫 été,"),
      (9300, 11_700, "été été 猫猫猫猫 / 猫猫猫猫 猫猫猫猫 été."),
    ],
    words: "été 猫猫猫猫\n",
  )
}

test "--fault-every is refused without a limit, or unless it's a whole number from 1"
    with scenarios {
  with_tool(() => {
    expect run_command("--length 10s --fault-every 3")
      == refusal("--fault-every needs --max-cps or --min-duration (see --help)")
    for value in ["0", "-1", "1.5", "often"] {
      run = run_command("--max-cps 17 --fault-every {value} -o film.srt")
      expect run.exit_code == 2 and run.stderr.starts_with("pace: --fault-every")
      expect read_file("film.srt") is none
    }

    expect run_command("--max-cps 17 --fault-every {Int.max_value()}")
      == run_command("--max-cps 17")
  })
}

test "the key lists the faults" with scenarios {
  arguments =
    "--seed 18 --length 14s --busy 0s..14s --max-cps 17 --min-duration 833ms" + " --fault-every 2"
  expect_track(
    arguments,
    [
      (775, 3187, "Little will bring the night truth any we,"),
      (3297, 4118, "that leave already,"),
      (4228, 5061, "isn't."),
      (5834, 7211, "On without stranger want I."),
      (7984, 10_220, "Where under tonight home road trouble."),
      (10_997, 13_510, "Until back take run on close truth to she?"),
    ],
    key: ["2,3297,4118,19,23.143,cps+duration", "4,5834,7211,27,19.608,cps"],
  )
}

test "with no faults the key has only its header, and it replaces an existing file" with scenarios {
  limit = each("--max-cps 17", "--min-duration 2s")
  with_tool(() => {
    expect run_command("{limit} --key bad") == run_command(limit)
    expect read_file("bad") == key_header
  })
}

test "the key has just the cues that a checker of the file would flag" (
  seed: u64,
  max_chars: Width,
  max_cps: Speed,
  min_duration: ShortestMs,
  period: Period?,
) with scenarios {
  var arguments = "--words words --seed {seed} --length 1m --max-chars {max_chars}"
    + " --max-cps {max_cps} --min-duration {min_duration}ms --key key.csv"
  if period is some(n) { arguments += " --fault-every {n}" }

  with_tool(() => {
    var flagged = Text(key_header)
    for at, cue in read_cues(run_command(arguments).stdout) {
      (characters, length) = (cue.lines.join("").char_count(), cue.end - cue.start)
      var breaks = List<Text>()
      if 1000 * characters > max_cps * length { breaks.push("cps") }
      if length < min_duration { breaks.push("duration") }
      if breaks.is_empty() { continue }

      cps = (1_000_000 * characters + length - 1) / length
      flagged += "{at + 1},{cue.start},{cue.end},{characters},"
      flagged += "{cps / 1000}.{(cps % 1000).zero_pad(3)},{breaks.join("+")}\n"
    }

    expect read_file("key.csv") == flagged
    expect period is not none or flagged == key_header
  })
}

test "--key is refused without a limit, and a refused run saves no key" with scenarios {
  with_tool(() => {
    expect run_command("--key key.csv -o film.srt")
      == refusal("--key needs --max-cps or --min-duration (see --help)")
    expect run_command("--key key.csv -o film.srt --max-cps 0").exit_code == 2
    expect run_command("--key key.csv -o film.srt --min-duration 1h").exit_code == 2
    expect read_file("film.srt") is none and read_file("key.csv") is none
  })
}
