// These tests run the real main on a simulated machine. So do those in command/, which has a file
// for each subject, and uses the helpers here.
import server/scenarios { CommandResult, read_file, run_command, start_command }

pub fn with_tool(scene: fn()) {
  files: [(Str, [u8])] = [("words", "été no\nwhy\n"), ("empty", ""), ("bad", "no\nMr.\n")]
  scenarios.run(main, autostart: false, files: files, scene)
}

pub fn refusal(message: Str) -> CommandResult {
  CommandResult { exit_code: 2, stderr: "pace: {message}\n" }
}

// A cue as another tool would read it from the file, using none of the program's code.
pub data ReadCue { start: Int, end: Int, lines: List<Text> }

fn read_time(stamp: Str) -> Int {
  expect stamp.size == 12 and stamp[2] == ':' and stamp[5] == ':' and stamp[8] == ','
  parts = stamp.replace(",", ":").split(':').map(part => part.to_int() else panic("not a number"))
  expect parts[1] < 60 and parts[2] < 60
  ((parts[0] * 60 + parts[1]) * 60 + parts[2]) * 1000 + parts[3]
}

pub fn read_cues(file: Str) -> List<ReadCue> {
  var cues = List<ReadCue>()
  blocks = file.strip_suffix("\n\n") else panic("no blank line ends the last cue")
  for block in blocks.split_text("\n\n") {
    lines = block.lines()
    expect lines[0] == "{cues.size + 1}"
    (start, some(end)) = lines[1].cut_text(" --> ") else panic("no timing")
    cues.push(ReadCue {
      start: read_time(start),
      end: read_time(end),
      lines: lines[2..].map(line => Text(line)),
    })
  }

  cues
}

// A cue's start and end in milliseconds, and its text, with " / " between two lines.
type ExpectedCue = (Int, Int, Str)

fn timestamp(ms: Int) -> Text {
  clock = [ms / 3_600_000, ms / 60_000 % 60, ms / 1000 % 60].map(part => part.zero_pad(2))
  "{clock.join(":")},{(ms % 1000).zero_pad(3)}"
}

// The result of a run that prints just these cues, byte for byte.
fn printed(cues: [ExpectedCue]) -> CommandResult {
  var stdout = ""
  for at, (start, end, text) in cues {
    stdout += "{at + 1}\n{timestamp(start)} --> {timestamp(end)}\n{text.replace(" / ", "\n")}\n\n"
  }

  CommandResult { stdout }
}

const key_header = "cue,start_ms,end_ms,characters,cps,breaks\n"

// With `words`, the run has that word list. With `key`, it has to save a key that has those lines.
pub fn expect_track(
  arguments: Str,
  cues: [ExpectedCue],
  words: Str? = none,
  key: List<Str>? = none,
) {
  var command = Text(arguments)
  if words is not none { command += " --words w.txt" }
  if key is not none { command += " --key k.csv" }

  with_tool(() => {
    if words is some(list) { scenarios.write_file("w.txt", list) }
    expect run_command(command) == printed(cues)
    expect read_file("k.csv") == key.map(lines => "{key_header}{lines.join("\n")}\n")
  })
}

type Spread = Int where 0 <= it <= 1000
type Speed = Int where 1 <= it <= 20
type Width = Int where 4 <= it <= 60

// The ranges are built from steps, so that they're always valid.
data Request {
  seed: u64,
  extra_length: u16,
  max_chars: Width,
  slowest: Speed,
  rate_spread: Speed?,
  shortest_pause: Spread,
  pause_spread: Spread,
  pause_margin: Spread,
  sentence_pause_spread: Spread,
}

test "the file keeps every rule, whatever the options" (request: Request) with scenarios {
  length = 5001 + Int(request.extra_length)  // There's always time for a pause and a word.
  fastest = request.slowest + (request.rate_spread else 0)
  longest_pause = request.shortest_pause + request.pause_spread
  sentence_pause = longest_pause + 1 + request.pause_margin
  longest_gap = sentence_pause + request.sentence_pause_spread
  arguments = "--words words --seed {request.seed} --length {length}ms --scene-length 10s"
    + " --chart pace.svg"
    + " --max-chars {request.max_chars} --rate {request.slowest}..{fastest}"
    + " --pause {request.shortest_pause}ms..{longest_pause}ms"
    + " --sentence-pause {sentence_pause}ms..{longest_gap}ms"

  with_tool(() => {
    run = run_command(arguments)
    expect run.exit_code == 0 and run.stderr == ""
    cues = read_cues(run.stdout)
    for at, cue in cues {
      expect 0 <= cue.start < cue.end <= length
      expect 1 <= cue.lines.size <= 2
      expect cue.lines.all(line => 1 <= line.char_count() <= request.max_chars)

      text = cue.lines.join(" ")
      words = text.words().map(word => word.trim_chars(ascii_set(".,?!")))
      expect words.all(word => word is "été" | "no" | "why" | "Été" | "No" | "Why")
      expect 1000 * words.size / fastest
        <= cue.end - cue.start
        <= (1000 * words.size).ceil_div(request.slowest)

      // Punctuation only comes at the end of a cue.
      expect text.bytes[..text.size - 1].find_in(ascii_set(".,?!")) is none

      next = cues.get(at + 1) else continue
      if text.contains(".") or text.contains("?") or text.contains("!") {
        expect sentence_pause <= next.start - cue.end <= longest_gap
      } else {
        expect request.shortest_pause <= next.start - cue.end <= longest_pause
      }
    }
  })
}

// A word takes 500 ms, and the pauses don't drift.
pub const steady_pace = "--rate 2 --pause 200ms --sentence-pause 1s"

// What `--length 7s` prints.
const seven_seconds = """
  1
  00:00:00,713 --> 00:00:02,173
  Everything find careful yes careful.

  2
  00:00:02,902 --> 00:00:06,116
  Us forget we it need believe
  close had we're because must?


  """

// People keep a seed in place of a file, so a change to this output is a change that they'd notice.
test "a seed always gives this track" with scenarios {
  with_tool(() => {
    expect run_command("--length 7s") == CommandResult { stdout: seven_seconds }
    expect run_command("--length 7s -o film.srt") == CommandResult {}
    expect read_file("film.srt") == seven_seconds
  })
}

test "options that can't make a track are refused" with scenarios {
  with_tool(() => {
    expect run_command("--pause 100ms..600ms --sentence-pause 600ms..1s")
      == refusal("the shortest --sentence-pause must be above the longest --pause (see --help)")
    for length in ["0s", "100h", "1.5ms"] {
      expect run_command("--length {length}")
        == refusal("--length: must be whole milliseconds, above 0 and below 100h (see --help)")
    }

    expect run_command("--max-chars 1")
      == refusal("--max-chars: must be at least 2, for a letter and a full stop (see --help)")
  })
}

test "a cue that's too quick for --max-cps is held, and the last sentence is cut to fit"
    with scenarios {
  expect_track("--length 10s --max-cps 17", [
    // Unheld, this would end at 2173.
    (713, 2831, "Everything find careful yes careful."),
    (3565, 6918, "Us forget we it need believe / close had we're because must?"),
    // This has lost its last words.
    (7696, 9744, "I truth can't I'm how while to."),
  ])
}

test "the track ends at the first sentence whose first word has no time for its hold"
    with scenarios {
  arguments = "--seed 59 --length 12s --rate 2.5 --pause 100ms --sentence-pause 200ms --max-cps 4"
  expect_track(arguments, [
    (200, 8200, "Must to the who again here road."),
    // Both of these have lost words.
    (8400, 9650, "Door."),
    (9850, 11_600, "Why he."),
  ])
}

test "a bad reading limit is refused by name, and nothing is written" with scenarios {
  (option, values) = each(
    ("--max-cps", ["0", "-1", "0.0009", "17.0001", "1000.001", "nan", "17..20"]),
    ("--min-duration", ["0s", "-1s", "1.5ms", "100h", "833", "soon", "1s..2s"]),
  )

  with_tool(() => {
    for value in values {
      run = run_command("{option} {value} -o film.srt --chart pace.svg")
      expect run.exit_code == 2 and run.stdout == "" and run.stderr.starts_with("pace: {option}")
      expect read_file("film.srt") is none and read_file("pace.svg") is none
    }
  })
}

test "the reading limits can be at the ends of their ranges" with scenarios {
  with_tool(() => {
    expect run_command("--max-cps 1000 --min-duration 1ms") == run_command("")
    expect run_command("--length 4h --max-cps 0.001")
      == printed([(713, 11_000_713, "Everything."), (11_002_455, 14_002_455, "Us?")])
  })
}

test "--fault-every 1 holds no cue" with scenarios {
  with_tool(() => {
    expect run_command("--length 7s --min-duration 2s --fault-every 1")
      == CommandResult { stdout: seven_seconds }
  })
}

test "faults go by characters and not bytes" with scenarios {
  arguments = "--seed 7 --length 12s --max-chars 20 --rate 2.5 --pause 100ms --sentence-pause 1s"
    + " --max-cps 10 --fault-every 2"
  expect_track(
    arguments,
    [
      // Its 13 characters are held for 1300 ms.
      (1000, 2300, "Été été 猫猫猫猫?"),
      (3300, 6500, "Été 猫猫猫猫 été été / été été été 猫猫猫猫"),
      (6600, 7800, "猫猫猫猫 été 猫猫猫猫,"),
      (7900, 9200, "été 猫猫猫猫 été,"),
      (9300, 11_700, "été été 猫猫猫猫 / 猫猫猫猫 猫猫猫猫 été."),
    ],
    words: "été 猫猫猫猫\n",
  )
}

test "--fault-every is refused without a limit, or unless it's a whole number from 1"
    with scenarios {
  with_tool(() => {
    expect run_command("--length 10s --fault-every 3")
      == refusal("--fault-every needs --max-cps or --min-duration (see --help)")
    for value in ["0", "-1", "1.5", "often"] {
      run = run_command("--max-cps 17 --fault-every {value} -o film.srt")
      expect run.exit_code == 2 and run.stderr.starts_with("pace: --fault-every")
      expect read_file("film.srt") is none
    }

    expect run_command("--max-cps 17 --fault-every {Int.max_value()}")
      == run_command("--max-cps 17")
  })
}

test "the key lists the faults" with scenarios {
  arguments =
    "--seed 18 --length 14s --busy 0s..14s --max-cps 17 --min-duration 833ms" + " --fault-every 2"
  expect_track(
    arguments,
    [
      (775, 3187, "Little will bring the night truth any we,"),
      (3297, 4118, "that leave already,"),
      (4228, 5061, "isn't."),
      (5834, 7211, "On without stranger want I."),
      (7984, 10_220, "Where under tonight home road trouble."),
      (10_997, 13_510, "Until back take run on close truth to she?"),
    ],
    key: ["2,3297,4118,19,23.143,cps+duration", "4,5834,7211,27,19.608,cps"],
  )
}

test "with no faults the key has only its header, and it replaces an existing file" with scenarios {
  limit = each("--max-cps 17", "--min-duration 2s")
  with_tool(() => {
    expect run_command("{limit} --key bad") == run_command(limit)
    expect read_file("bad") == key_header
  })
}

type Period = Int where 1 <= it <= 4

test "the key has just the cues that a checker of the file would flag" (
  seed: u64,
  max_chars: Width,
  max_cps: Speed,
  extra_duration: Spread,
  period: Period?,
) with scenarios {
  min_duration = 1 + extra_duration
  var arguments = "--words words --seed {seed} --length 1m --max-chars {max_chars}"
    + " --max-cps {max_cps} --min-duration {min_duration}ms --key key.csv"
  if period is some(n) { arguments += " --fault-every {n}" }

  with_tool(() => {
    var flagged = Text(key_header)
    for at, cue in read_cues(run_command(arguments).stdout) {
      (characters, length) = (cue.lines.join("").char_count(), cue.end - cue.start)
      var breaks = List<Text>()
      if 1000 * characters > max_cps * length { breaks.push("cps") }
      if length < min_duration { breaks.push("duration") }
      if breaks.is_empty() { continue }

      cps = (1_000_000 * characters + length - 1) / length
      flagged += "{at + 1},{cue.start},{cue.end},{characters},"
      flagged += "{cps / 1000}.{(cps % 1000).zero_pad(3)},{breaks.join("+")}\n"
    }

    expect read_file("key.csv") == flagged
    expect period is not none or flagged == key_header
  })
}

test "--key is refused without a limit, and a refused run saves no key" with scenarios {
  with_tool(() => {
    expect run_command("--key key.csv -o film.srt")
      == refusal("--key needs --max-cps or --min-duration (see --help)")
    expect run_command("--key key.csv -o film.srt --max-cps 0").exit_code == 2
    expect run_command("--key key.csv -o film.srt --min-duration 1h").exit_code == 2
    expect read_file("film.srt") is none and read_file("key.csv") is none
  })
}

test "a silence with none of the film's time is refused, and nothing is written" with scenarios {
  with_tool(() => {
    expect run_command("--length 10s --silent 10s..12s")
      == refusal("a --silent stretch must start before the film ends")
    expect run_command("--silent 5s") == refusal("a --silent stretch must end after it starts")
    for value in ["5s..5s", "6s..5s", "10m..11m", "0s...5s", "1s..1.0005s", "0s..100h", "soon"] {
      run = run_command("--silent 1s..9s --silent {value} -o film.srt --chart pace.svg")
      expect run.exit_code == 2 and run.stdout == "" and run.stderr.contains("--silent")
      expect read_file("film.srt") is none and read_file("pace.svg") is none
    }
  })
}

test "a cue that would be on screen during a silence waits for its end" with scenarios {
  expect_track("--length 30s {steady_pace} --silent 6s..15s", [
    (1000, 3500, "Everything find careful yes careful."),
    // This would have run from 4500 to 10,000.
    (15_000, 20_500, "Us forget we it need believe / close had we're because must?"),
    (21_500, 28_500, "I truth can't I'm how while to mother / should said them I forget where,"),
    (28_700, 29_700, "isn't go."),
  ])
}

test "the dialogue starts again at the pace where a silence ends" with scenarios {
  expect_track("--length 72s --silent 0s..1m --quiet 50s..72s", [
    // This is in the quiet scene, at under 2 words a second.
    (60_000, 62_554, "Everything find careful yes careful."),
    (64_760, 70_439, "Us forget we it need believe / close had we're because must?"),
  ])
}

test "a cue may end just as a silence starts, and start just as one ends" with scenarios {
  expect_track("--length 15s {steady_pace} --silent 3.5s..4.5s --silent 10s..11.001s", [
    (1000, 3500, "Everything find careful yes careful."),
    (4500, 10_000, "Us forget we it need believe / close had we're because must?"),
    // Only this has to wait, for a millisecond.
    (11_001, 14_501, "I truth can't I'm how while to."),
  ])
}

test "silences may overlap and come in any order" with scenarios {
  expect_track("--length 26s {steady_pace} --silent 14s..20s --silent 7s..10s --silent 4s..8s", [
    (1000, 3500, "Everything find careful yes careful."),
    (10_000, 14_000, "Us forget we it need believe close had."),
    (20_000, 21_500, "We're because must?"),
    (22_500, 26_000, "I truth can't I'm how while to."),
  ])
}

test "a hold counts toward waiting for a silence, and the key has the times after it"
    with scenarios {
  arguments = "--seed 2 --length 22s --rate 2.5 --pause 100ms --sentence-pause 1s"
    + " --max-cps 10 --fault-every 3 --silent 2.7s..5s"
  expect_track(
    arguments,
    [
      // Unheld, this would have ended at 2600, before the silence.
      (5000, 6900, "Close time time do,"),
      (7000, 11_500, "yes impossible the just / tomorrow I'm must you."),
      (12_500, 15_700, "Happened stop but but / must home can't were?"),
      (16_700, 17_600, "Have you."),
      (18_600, 20_800, "Kitchen call with who?"),
    ],
    key: ["3,12500,15700,42,13.125,cps"],
  )
}

test "a silence that passes the film's end works like an earlier end" with scenarios {
  expect_track("--length 20s {steady_pace} --silent 7.2s..1m", [
    (1000, 3500, "Everything find careful yes careful."),
    (4500, 7000, "Us forget we it need?"),
  ])
}

// With no silence, the film runs out after "We're this?", which ends just where this one starts.
test "a sentence keeps its words if it fits the film at the pace after a silence" with scenarios {
  arguments = "--seed 7 --length 2.5s --rate 0.1..10 --pause 0s --sentence-pause 100ms"
    + " --quiet 0s..1s --busy 1s..9s"
  with_tool(() => {
    expect read_cues(run_command(arguments).stdout)[0]
      == ReadCue { start: 100, end: 1738, lines: ["We're this?"] }
    expect read_cues(run_command("{arguments} --silent 1738ms..1739ms").stdout)[0]
      == ReadCue { start: 1739, end: 2114, lines: ["We're this look?"] }
  })
}

// A second of silence in every eight.
fn every_eight_seconds(film_seconds: Int) -> Text {
  List.filled_by((film_seconds - 1) / 8, at => "--silent {8 * at + 8}s..{8 * at + 9}s").join(" ")
}

test "the dialogue goes on between close silences" with scenarios {
  with_tool(() => {
    cues = read_cues(run_command("--seed 2 {every_eight_seconds(600)}").stdout)
    expect cues.size == 137
    for at in 1..cues.size { expect cues[at].start - cues[at - 1].end <= 10_000 }
  })
}

test "a sentence that would wait twice is split, with a full stop in place of a comma"
    with scenarios {
  expect_track("--length 32s {steady_pace} {every_eight_seconds(32)}", [
    (1000, 3500, "Everything find careful yes careful."),
    (9000, 14_500, "Us forget we it need believe / close had we're because must?"),
    // This has waited since 15,500, and the comma after "where" has become a full stop.
    (17_000, 24_000, "I truth can't I'm how while to mother / should said them I forget where."),
    (25_000, 27_500, "Isn't go come last don't."),
    (28_500, 32_000, "Yes good to still so wait road."),
  ])
}

test "a sentence waits on if no word fits, and its other words may be split again" with scenarios {
  silent =
    "--silent 4s..5s --silent 5.4s..6s --silent 8s..9s --silent 9.5s..11s --silent 13.2s..15s"
  expect_track("--length 22s {steady_pace} {silent}", [
    (1000, 3500, "Everything find careful yes careful."),
    // No word fits from 5000 to 5400, and then the sentence is split in three.
    (6000, 8000, "Us forget we it."),
    (11_000, 13_000, "Need believe close had."),
    (15_000, 16_500, "We're because must?"),
    (17_500, 22_000, "I truth can't I'm how / while to mother should."),
  ])
}

test "a split sentence keeps its other commas, at a pace that drifts" with scenarios {
  expect_track("--seed 2 --length 46s {every_eight_seconds(46)}", [
    (1118, 2268, "Close time time do,"),
    (2439, 4740, "yes impossible the just / tomorrow I'm must you."),
    (9000, 11_321, "Happened stop but but / must home can't were?"),
    (12_438, 13_022, "Have you."),
    (14_142, 15_314, "Kitchen call with who?"),
    (17_000, 19_066, "Won't to stranger the understand a that's,"),
    (19_240, 20_130, "so I'm how."),
    (21_264, 22_458, "Last see will tonight."),
    (25_000, 25_904, "Well they think,"),
    (26_080, 26_987, "had want isn't."),
    (28_131, 30_259, "Night we morning me should station hear."),
    // This sentence is the one that's split, before "run".
    (33_000, 35_769, "Any door last to careful / wrong I key impossible,"),
    (35_942, 38_731, "please come please ready good / take something if still,"),
    (38_902, 39_838, "this to a."),
    (41_000, 42_255, "Run truth can the."),
    (43_353, 45_248, "Should don't happened late see isn't."),
  ])
}

test "holds count toward a split, and only the cues that are kept count toward a fault"
    with scenarios {
  arguments = "--seed 2 --length 16s --rate 2.5 --pause 100ms --sentence-pause 1s"
    + " --max-cps 10 --fault-every 3 --silent 2s..3s --silent 8s..10s"
  expect_track(
    arguments,
    [
      // The first three cues were one sentence.
      (3000, 4900, "Close time time do,"),
      (5000, 7400, "yes impossible the just."),
      (10_000, 11_600, "Tomorrow I'm must you."),
      (12_600, 15_800, "Happened stop but but must home?"),
    ],
    key: ["3,10000,11600,22,13.750,cps"],
  )
}

test "a sentence that has waited loses words at a silence that reaches the film's end"
    with scenarios {
  expect_track("--length 60s {steady_pace} --silent 11s..40s --silent 44s..60s", [
    (1000, 3500, "Everything find careful yes careful."),
    (4500, 10_000, "Us forget we it need believe / close had we're because must?"),
    // Its other words aren't said.
    (40_000, 44_000, "I truth can't I'm how while to mother."),
  ])
}

// With only the later silence, the third cue waits from 10 seconds until 19.5.
test "a silence within a wait can change the track" with scenarios {
  arguments = "--length 30s {steady_pace} --silent 19s..19.5s"
  expected: List<ExpectedCue> = [
    (1000, 3500, "Everything find careful yes careful."),
    (4500, 10_000, "Us forget we it need believe / close had we're because must?"),
    (12_000, 19_000, "I truth can't I'm how while to mother / should said them I forget where,"),
    (19_500, 22_000, "isn't go come last don't."),
    (23_000, 28_500, "Yes good to still so wait road / happened already would okay,"),
    (28_700, 29_700, "late bring."),
  ]

  with_tool(() => {
    expect read_cues(run_command(arguments).stdout)[2].start == 19_500
    expect run_command("{arguments} --silent 11s..12s") == printed(expected)
  })
}
