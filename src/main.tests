// These tests run the real main on a simulated machine.
import server/scenarios { CommandResult, read_file, run_command, start_command }

fn with_tool(scene: fn()) {
  files: [(Str, [u8])] = [("words", "été no\nwhy\n"), ("empty", ""), ("bad", "no\nMr.\n")]
  scenarios.run(main, autostart: false, files: files, scene)
}

fn refusal(message: Str) -> CommandResult {
  CommandResult { exit_code: 2, stderr: "pace: {message}\n" }
}

// A cue as another tool would read it from the file, using none of the program's code.
data ReadCue { start: Int, end: Int, lines: List<Text> }

fn read_time(stamp: Str) -> Int {
  expect stamp.size == 12 and stamp[2] == ':' and stamp[5] == ':' and stamp[8] == ','
  parts = stamp.replace(",", ":").split(':').map(part => part.to_int() else panic("not a number"))
  expect parts[1] < 60 and parts[2] < 60
  ((parts[0] * 60 + parts[1]) * 60 + parts[2]) * 1000 + parts[3]
}

fn read_cues(file: Str) -> List<ReadCue> {
  var cues = List<ReadCue>()
  blocks = file.strip_suffix("\n\n") else panic("no blank line ends the last cue")
  for block in blocks.split_text("\n\n") {
    lines = block.lines()
    expect lines[0] == "{cues.size + 1}"
    (start, some(end)) = lines[1].cut_text(" --> ") else panic("no timing")
    cues.push(ReadCue {
      start: read_time(start),
      end: read_time(end),
      lines: lines[2..].map(line => Text(line)),
    })
  }

  cues
}

type Spread = Int where 0 <= it <= 1000
type Speed = Int where 1 <= it <= 20
type Width = Int where 4 <= it <= 60

// The ranges are built from steps, so that they're always valid.
data Request {
  seed: u64,
  extra_length: u16,
  max_chars: Width,
  slowest: Speed,
  rate_spread: Speed?,
  shortest_pause: Spread,
  pause_spread: Spread,
  pause_margin: Spread,
  sentence_pause_spread: Spread,
}

test "the file keeps every rule, whatever the options" (request: Request) with scenarios {
  length = 5001 + Int(request.extra_length)  // There's always time for a pause and a word.
  fastest = request.slowest + (request.rate_spread else 0)
  longest_pause = request.shortest_pause + request.pause_spread
  sentence_pause = longest_pause + 1 + request.pause_margin
  longest_gap = sentence_pause + request.sentence_pause_spread
  arguments = "--words words --seed {request.seed} --length {length}ms --scene-length 10s"
    + " --chart pace.svg"
    + " --max-chars {request.max_chars} --rate {request.slowest}..{fastest}"
    + " --pause {request.shortest_pause}ms..{longest_pause}ms"
    + " --sentence-pause {sentence_pause}ms..{longest_gap}ms"

  with_tool(() => {
    run = run_command(arguments)
    expect run.exit_code == 0 and run.stderr == ""
    cues = read_cues(run.stdout)
    for at, cue in cues {
      expect 0 <= cue.start < cue.end <= length
      expect 1 <= cue.lines.size <= 2
      expect cue.lines.all(line => 1 <= line.char_count() <= request.max_chars)

      text = cue.lines.join(" ")
      words = text.words().map(word => word.trim_chars(ascii_set(".,?!")))
      expect words.all(word => word is "été" | "no" | "why" | "Été" | "No" | "Why")
      expect 1000 * words.size / fastest
        <= cue.end - cue.start
        <= (1000 * words.size).ceil_div(request.slowest)

      // Punctuation only comes at the end of a cue.
      expect text.bytes[..text.size - 1].find_in(ascii_set(".,?!")) is none

      next = cues.get(at + 1) else continue
      if text.contains(".") or text.contains("?") or text.contains("!") {
        expect sentence_pause <= next.start - cue.end <= longest_gap
      } else {
        expect request.shortest_pause <= next.start - cue.end <= longest_pause
      }
    }
  })
}

test "words that look like parts of SubRip, or have a mark inside, leave the file readable"
    with scenarios {
  with_tool(() => {
    scenarios.write_file("odd", "2 -- > 00:00:01,000\r3.14\u{2028}u.s\u{85}so,so")
    cues = read_cues(run_command("--words odd --max-chars 13 --length 2m").stdout)
    for at, cue in cues {
      expect 1 <= cue.lines.size <= 2
      expect cue.lines.all(
        line => not line.contains("-->") and line.bytes.all(byte => ' ' <= byte <= '~')
      )

      next = cues.get(at + 1) else continue
      ends_sentence = cue.lines.join(" ").bytes.last() is some('.' | '?' | '!')
      expect (next.start - cue.end >= 600) == ends_sentence
    }
  })
}

// People keep a seed in place of a file, so a change to this output is a change that they'd notice.
test "a seed always gives this track" with scenarios {
  expected = """
    1
    00:00:00,713 --> 00:00:02,173
    Everything find careful yes careful.

    2
    00:00:02,902 --> 00:00:06,116
    Us forget we it need believe
    close had we're because must?


    """

  with_tool(() => {
    expect run_command("--length 7s") == CommandResult { stdout: expected }
    expect run_command("--length 7s -o film.srt") == CommandResult {}
    expect read_file("film.srt") == expected
  })
}

test "options that can't make a track are refused" with scenarios {
  with_tool(() => {
    expect run_command("--pause 100ms..600ms --sentence-pause 600ms..1s")
      == refusal("the shortest --sentence-pause must be above the longest --pause (see --help)")
    for length in ["0s", "100h", "1.5ms"] {
      expect run_command("--length {length}")
        == refusal("--length: must be whole milliseconds, above 0 and below 100h (see --help)")
    }

    expect run_command("--max-chars 1")
      == refusal("--max-chars: must be at least 2, for a letter and a full stop (see --help)")
    expect run_command("--length 500ms") == refusal("the film is too short for a pause and a word")
  })
}

fn ms_per_word(cue: ReadCue) -> Int { (cue.end - cue.start) / cue.lines.join(" ").words().count() }

test "marked scenes set the pace of the file's cues" with scenarios {
  with_tool(() => {
    run = run_command("--length 6m --rate 1..5 --busy 0s..2m --quiet 2m..4m --busy 4m..1h")
    for cue in read_cues(run.stdout) {
      if 10_000 <= cue.start <= 110_000 or cue.start >= 250_000 { expect ms_per_word(cue) < 270 }
      if 130_000 <= cue.start <= 230_000 { expect ms_per_word(cue) > 435 }
    }
  })
}

// At the default --rate, the top third starts at 3.13 words per second, or 319 ms a word.
test "a scene that's far shorter than --scene-length is busy in its middle half" with scenarios {
  with_tool(() => {
    cues = read_cues(run_command("--seed 4 --scene-length 1h --busy 5m..6m").stdout)
    middle = cues.filter(cue => 315_000 <= cue.start <= 345_000)
    expect middle.size > 0 and middle.all(cue => ms_per_word(cue) <= 319)
  })
}

test "a film that's marked busy from end to end has no slow cue" with scenarios {
  with_tool(() => {
    for seed in 0..100 {
      cues = read_cues(run_command("--seed {seed} --length 30s --busy 0s..30s").stdout)
      expect cues.all(cue => ms_per_word(cue) <= 319)
    }
  })
}

fn expect_track(arguments: Str, expected: Str) {
  with_tool(() => {
    expect run_command(arguments) == CommandResult { stdout: expected }
  })
}

test "a short scene eases quickly, whatever the scene length" with scenarios {
  expected = """
    1
    00:00:02,152 --> 00:00:03,715
    Enough a window,

    2
    00:00:04,071 --> 00:00:07,717
    strange so mother said
    truth from stranger.

    3
    00:00:08,714 --> 00:00:09,338
    I secret.

    4
    00:00:10,335 --> 00:00:14,392
    The can ask do she could do
    after friend a but he so.

    5
    00:00:16,545 --> 00:00:17,586
    Until house.


    """

  expect_track("--seed 158 --length 18s --scene-length 1h --busy 6s..12s", expected)
}

test "two short scenes that touch ease together" with scenarios {
  expected = """
    1
    00:00:01,033 --> 00:00:04,638
    Over believe understand ask let's kitchen
    strange back secret keep so they?

    2
    00:00:05,675 --> 00:00:05,979
    Mother,

    3
    00:00:06,136 --> 00:00:10,098
    some her impossible yes it's the leave
    that's somewhere sorry stop must okay.

    4
    00:00:12,358 --> 00:00:16,618
    Heard car can't come
    why window could river,

    5
    00:00:16,960 --> 00:00:18,910
    us keep can must.


    """

  expect_track("--seed 256 --length 20s --busy 0s..8s --quiet 8s..14s", expected)
}

test "a scene that passes the film's end eases by the part that's within it" with scenarios {
  expected = """
    1
    00:00:01,077 --> 00:00:02,657
    Train were then you window?

    2
    00:00:03,734 --> 00:00:08,109
    Mother anyone your doctor he said after
    already together night I her must your.

    3
    00:00:10,146 --> 00:00:13,292
    Secret did changed captain
    before together ready.


    """

  expect_track("--seed 118 --length 14s --quiet 6s..1h", expected)
}

test "a scene that starts at 0 sets the opening pause" with scenarios {
  expected = """
    1
    00:00:01,865 --> 00:00:04,188
    Everything find careful yes careful.

    2
    00:00:06,068 --> 00:00:08,828
    Us forget we it need believe?


    """

  expect_track("--length 9s --quiet 0s..9s", expected)
}

test "a seed always gives this track, with scenes that have room for their easing" with scenarios {
  expected = """
    1
    00:00:00,803 --> 00:00:03,337
    Did would impossible to do
    back take anyone maybe?

    2
    00:00:04,105 --> 00:00:06,299
    Are let's she secret
    understand everything no a.

    3
    00:00:07,404 --> 00:00:10,707
    Had door must take try would where at,

    4
    00:00:11,066 --> 00:00:14,619
    is try let's our together before nobody.


    """

  expect_track(
    "--seed 5 --length 16s --scene-length 15s --busy 1s..6s --quiet 7s..15.999s",
    expected,
  )
}

// How often the rate goes from the top third of 1..4 words per second to the bottom third, or back.
fn count_swings(cues: [ReadCue]) -> Int {
  extremes = cues.map(cue => ms_per_word(cue)).filter(ms => ms < 333 or ms > 500)
  extremes.chunks_by(ms => ms < 333).size - 1
}

test "--scene-length sets how often the pace swings between busy and quiet" with scenarios {
  seconds = each(20, 300)
  with_tool(() => {
    run = run_command("--rate 1..4 --length {60 * seconds}s --scene-length {seconds}s")
    expect 20 <= count_swings(read_cues(run.stdout)) <= 40  // The film is 60 scene lengths long.
  })
}

test "scenes that can't be played are refused" with scenarios {
  with_tool(() => {
    expect run_command("--busy 1m..3m --quiet 2m..4m")
      == refusal("--busy and --quiet scenes can't overlap")
    expect run_command("--busy 1m") == refusal("a --busy or --quiet scene must end after it starts")
    expect run_command("--quiet 1h..2h")
      == refusal("a --busy or --quiet scene must start before the film ends")
  })
}

test "a word list that can't be used is refused" with scenarios {
  with_tool(() => {
    expect run_command("--words missing") == refusal("\"missing\": no such file or folder")
    expect run_command("--words empty") == refusal("the word list has no words")
    expect run_command("--words bad")
      == refusal("\"Mr.\", on line 2 of the word list, would look like the end of a sentence")
  })
}

test "a bare carriage return ends a line of the word list" with scenarios {
  with_tool(() => {
    scenarios.write_file("list", "one\rtwo\r\nthree\n\rMr.\r")
    expect run_command("--words list")
      == refusal("\"Mr.\", on line 5 of the word list, would look like the end of a sentence")
  })
}

test "a word list that's separated by commas is refused" with scenarios {
  reason = "ends in a comma or a like mark (words are separated by spaces or line breaks)"
  with_tool(() => {
    scenarios.write_file("list", "apple, pear, plum\n")
    expect run_command("--words list -o film.srt --chart pace.svg")
      == refusal("\"apple,\", on line 1 of the word list, {reason}")
    expect read_file("film.srt") is none and read_file("pace.svg") is none

    scenarios.write_file("list", "1,000 10:30\n\"no;\"\n")
    expect run_command("--words list")
      == refusal("\"\"no;\"\", on line 2 of the word list, {reason}")
  })
}

test "a Hangul filler doesn't hide a word's mark" with scenarios {
  (word, reason) = each(
    ("end.\u{3164}", "would look like the end of a sentence"),
    ("pear,\u{3164}", "ends in a comma or a like mark"),
  )

  with_tool(() => {
    scenarios.write_file("w.txt", "stop\n{word}\n")
    run = run_command("--words w.txt --length 5s")
    expect run.exit_code == 2 and run.stdout == ""
    expect run.stderr.contains("on line 2 of the word list, {reason}")
  })
}

test "a comma or a colon inside a word is written as given" with scenarios {
  expected = """
    1
    00:00:01,000 --> 00:00:03,000
    10:30 10:30 10:30 10:30 10:30.

    2
    00:00:04,000 --> 00:00:06,000
    1,000 1,000 1,000 1,000 1,000?


    """

  with_tool(() => {
    scenarios.write_file("list", "1,000 10:30\n")
    expect run_command("--words list --length 6s --rate 2.5 --pause 100ms --sentence-pause 1s")
      == CommandResult { stdout: expected }
  })
}

test "the chart is saved, and leaves the track as it was" with scenarios {
  with_tool(() => {
    expect run_command("--length 7s --chart pace.svg") == run_command("--length 7s")
    svg = read_file("pace.svg") else panic("no chart was saved")
    expect svg.starts_with("<svg ") and svg.ends_with("</svg>\n")
    expect svg.contains("Seed 1: 16 words in 2 cues")
  })
}

test "a 20-second film's rate that counts pauses is a dot that can be seen" with scenarios {
  with_tool(() => {
    expect run_command("--length 20s --chart pace.svg").exit_code == 0
    svg = read_file("pace.svg") else panic("no chart was saved")
    (_, some(rest)) =
      svg.cut_text(`h0" fill="none" stroke="#8fb3d9" stroke-width="`) else panic("no line")
    expect rest.cut('"').0.to_int() is some(pixels) and pixels >= 8
  })
}

test "the chart can't overwrite the track, even a new one" with scenarios {
  with_tool(() => {
    expect run_command("-o film --chart ./film") == refusal("--chart and --out are the same file")
    expect read_file("film") == run_command("").stdout
  })
}

test "neither output can overwrite the word list" with scenarios {
  with_tool(() => {
    expect run_command("--words words -o ./words") == refusal("--out and --words are the same file")
    expect run_command("--words words --chart words")
      == refusal("--chart and --words are the same file")
    expect read_file("words") == "été no\nwhy\n"
  })
}

test "a track that can't be saved ends the tool with 3" with scenarios {
  with_tool(() => {
    expect run_command("-o missing/film.srt") == CommandResult {
      exit_code: 3,
      stderr: "pace: \"missing/film.srt\": no such file or folder\n",
    }
  })
}

// The system won't even say whether this exists, just as for a file in a folder that's locked.
const overlong_name: Text = "x".repeat(300)

test "a track whose name can't be looked up ends the tool with 3" with scenarios {
  with_tool(() => {
    expect run_command("-o {overlong_name} --words words").exit_code == 3
  })
}

// It doesn't matter why the file can't be used, or what other files are named.
test "a bad output ends the tool with 3, and a bad word list with 2" with scenarios {
  bad = each("{overlong_name}", "missing/name", "words/name", ".")
  (culprit, exit_code) = each(("--out", 3), ("--chart", 3), ("--key", 3), ("--words", 2))
  var arguments = "--length 7s {culprit} {bad}"
  others = [("--out", "empty"), ("--chart", "bad"), ("--key", "key.csv"), ("--words", "words")]
  for (option, file) in others {
    if option != culprit and each(false, true) { arguments += " {option} {file}" }
  }

  if arguments.contains("--key") { arguments += " --max-cps 17" }

  with_tool(() => { expect run_command(arguments).exit_code == exit_code })
}

test "an output replaces an existing file" with scenarios {
  with_tool(() => {
    expect run_command("--length 7s -o bad --chart words") == CommandResult {}
    expect read_file("bad") == run_command("--length 7s").stdout
    expect read_file("words") is some(svg) and svg.starts_with("<svg ")
  })
}

test "the track stays if the chart can't be saved" with scenarios {
  with_tool(() => {
    expect run_command("--length 7s -o film.srt --chart missing/pace.svg") == CommandResult {
      exit_code: 3,
      stderr: "pace: \"missing/pace.svg\": no such file or folder\n",
    }

    expect read_file("film.srt") == run_command("--length 7s").stdout
  })
}

test "a reader that goes away ends the tool with 141" with scenarios {
  with_tool(() => {
    process = start_command("")
    process.close_output()
    expect process.wait_for_exit(1m) == 141
  })
}

test "a cue that's too quick for --max-cps is held, and the last sentence is cut to fit"
    with scenarios {
  expected = """
    1
    00:00:00,713 --> 00:00:02,831
    Everything find careful yes careful.

    2
    00:00:03,565 --> 00:00:06,918
    Us forget we it need believe
    close had we're because must?

    3
    00:00:07,696 --> 00:00:09,744
    I truth can't I'm how while to.


    """

  expect_track("--length 10s --max-cps 17", expected)
}

test "the track ends at the first sentence whose first word has no time for its hold"
    with scenarios {
  expected = """
    1
    00:00:00,200 --> 00:00:08,200
    Must to the who again here road.

    2
    00:00:08,400 --> 00:00:09,650
    Door.

    3
    00:00:09,850 --> 00:00:11,600
    Why he.


    """

  expect_track(
    "--seed 59 --length 12s --rate 2.5 --pause 100ms --sentence-pause 200ms --max-cps 4",
    expected,
  )
}

test "a film with no time to hold its first word is too short" with scenarios {
  with_tool(() => {
    expect run_command("--length 3s --sentence-pause 1s --min-duration 2001ms")
      == refusal("the film is too short for a pause and a word, given --min-duration")
    expect run_command("--length 3s --sentence-pause 1s --min-duration 2s").stdout
      == "1\n00:00:01,000 --> 00:00:03,000\nEverything find careful yes careful.\n\n"
  })
}

test "a bad reading limit is refused by name, and nothing is written" with scenarios {
  (option, values) = each(
    ("--max-cps", ["0", "-1", "0.0009", "17.0001", "1000.001", "nan", "17..20"]),
    ("--min-duration", ["0s", "-1s", "1.5ms", "100h", "833", "soon", "1s..2s"]),
  )

  with_tool(() => {
    for value in values {
      run = run_command("{option} {value} -o film.srt --chart pace.svg")
      expect run.exit_code == 2 and run.stdout == "" and run.stderr.starts_with("pace: {option}")
      expect read_file("film.srt") is none and read_file("pace.svg") is none
    }
  })
}

test "the reading limits can be at the ends of their ranges" with scenarios {
  with_tool(() => {
    expect run_command("--max-cps 1000 --min-duration 1ms") == run_command("")
    expect run_command("--length 3h --max-cps 0.001").stdout == ""
    expect run_command("--length 4h --max-cps 0.001").stdout
      == "1\n00:00:00,713 --> 03:03:20,713\nEverything.\n\n2\n03:03:22,455 --> 03:53:22,455\nUs?\n\n"
    expect run_command("--length 99h59m59.999s --min-duration 99h59m59.999s")
      == refusal("the film is too short for a pause and a word, given --min-duration")
  })
}

test "--fault-every 1 holds no cue" with scenarios {
  expected = """
    1
    00:00:00,713 --> 00:00:02,173
    Everything find careful yes careful.

    2
    00:00:02,902 --> 00:00:06,116
    Us forget we it need believe
    close had we're because must?


    """

  expect_track("--length 7s --min-duration 2s --fault-every 1", expected)
}

test "faults go by characters and not bytes" with scenarios {
  expected = """
    1
    00:00:01,000 --> 00:00:02,300
    Été été 猫猫猫猫?

    2
    00:00:03,300 --> 00:00:06,500
    Été 猫猫猫猫 été été
    été été été 猫猫猫猫

    3
    00:00:06,600 --> 00:00:07,800
    猫猫猫猫 été 猫猫猫猫,

    4
    00:00:07,900 --> 00:00:09,200
    été 猫猫猫猫 été,

    5
    00:00:09,300 --> 00:00:11,700
    été été 猫猫猫猫
    猫猫猫猫 猫猫猫猫 été.


    """

  with_tool(() => {
    scenarios.write_file("w.txt", "été 猫猫猫猫\n")
    arguments = "--seed 7 --length 12s --words w.txt --max-chars 20 --rate 2.5 --pause 100ms"
      + " --sentence-pause 1s --max-cps 10 --fault-every 2"
    expect run_command(arguments) == CommandResult { stdout: expected }
  })
}

test "--fault-every is refused without a limit, or unless it's a whole number from 1"
    with scenarios {
  with_tool(() => {
    expect run_command("--length 10s --fault-every 3")
      == refusal("--fault-every needs --max-cps or --min-duration (see --help)")
    for value in ["0", "-1", "1.5", "often"] {
      run = run_command("--max-cps 17 --fault-every {value} -o film.srt")
      expect run.exit_code == 2 and run.stderr.starts_with("pace: --fault-every")
      expect read_file("film.srt") is none
    }

    expect run_command("--max-cps 17 --fault-every {Int.max_value()}")
      == run_command("--max-cps 17")
  })
}

const key_header = "cue,start_ms,end_ms,characters,cps,breaks\n"

test "the key lists the faults" with scenarios {
  expected = """
    1
    00:00:00,775 --> 00:00:03,187
    Little will bring the night truth any we,

    2
    00:00:03,297 --> 00:00:04,118
    that leave already,

    3
    00:00:04,228 --> 00:00:05,061
    isn't.

    4
    00:00:05,834 --> 00:00:07,211
    On without stranger want I.

    5
    00:00:07,984 --> 00:00:10,220
    Where under tonight home road trouble.

    6
    00:00:10,997 --> 00:00:13,510
    Until back take run on close truth to she?


    """

  with_tool(() => {
    arguments = "--seed 18 --length 14s --busy 0s..14s --max-cps 17 --min-duration 833ms"
      + " --fault-every 2 --key k.csv"
    expect run_command(arguments) == CommandResult { stdout: expected }
    expect read_file("k.csv")
      == "{key_header}2,3297,4118,19,23.143,cps+duration\n4,5834,7211,27,19.608,cps\n"
  })
}

test "with no faults the key has only its header, and it replaces an existing file" with scenarios {
  limit = each("--max-cps 17", "--min-duration 2s")
  with_tool(() => {
    expect run_command("{limit} --key bad") == run_command(limit)
    expect read_file("bad") == key_header
  })
}

type Period = Int where 1 <= it <= 4

test "the key has just the cues that a checker of the file would flag" (
  seed: u64,
  max_chars: Width,
  max_cps: Speed,
  extra_duration: Spread,
  period: Period?,
) with scenarios {
  min_duration = 1 + extra_duration
  var arguments = "--words words --seed {seed} --length 1m --max-chars {max_chars}"
    + " --max-cps {max_cps} --min-duration {min_duration}ms --key key.csv"
  if period is some(n) { arguments += " --fault-every {n}" }

  with_tool(() => {
    var flagged = Text(key_header)
    for at, cue in read_cues(run_command(arguments).stdout) {
      (characters, length) = (cue.lines.join("").char_count(), cue.end - cue.start)
      var breaks = List<Text>()
      if 1000 * characters > max_cps * length { breaks.push("cps") }
      if length < min_duration { breaks.push("duration") }
      if breaks.is_empty() { continue }

      cps = (1_000_000 * characters + length - 1) / length
      flagged += "{at + 1},{cue.start},{cue.end},{characters},"
      flagged += "{cps / 1000}.{(cps % 1000).zero_pad(3)},{breaks.join("+")}\n"
    }

    expect read_file("key.csv") == flagged
    expect period is not none or flagged == key_header
  })
}

test "--key is refused without a limit, and a refused run saves no key" with scenarios {
  with_tool(() => {
    expect run_command("--key key.csv -o film.srt")
      == refusal("--key needs --max-cps or --min-duration (see --help)")
    expect run_command("--key key.csv -o film.srt --max-cps 0").exit_code == 2
    expect run_command("--key key.csv -o film.srt --min-duration 1h").exit_code == 2
    expect read_file("film.srt") is none and read_file("key.csv") is none
  })
}

test "the key can't overwrite the word list, or an existing track or chart" with scenarios {
  option = each("--words", "--out", "--chart")
  name = each("w.txt", "./w.txt")
  with_tool(() => {
    scenarios.write_file("w.txt", "apple pear\n")
    expect run_command("--length 10s {option} w.txt --max-cps 17 --key {name}")
      == refusal("--key and {option} are the same file")
    expect read_file("w.txt") == "apple pear\n"
  })
}

test "the key can't overwrite a new track or chart" with scenarios {
  (option, name) = each(("--out", "film"), ("--chart", "pace"))
  with_tool(() => {
    expect run_command("--max-cps 17 -o film --chart pace --key ./{name}")
      == refusal("--key and {option} are the same file")
    expect read_file("film") == run_command("--max-cps 17").stdout
    expect read_file("pace") is some(svg) and svg.starts_with("<svg ")
  })
}

test "the key is written last" with scenarios {
  with_tool(() => {
    expect run_command("--max-cps 17 --chart missing/pace.svg --key key.csv").exit_code == 3
    expect read_file("key.csv") is none

    expect run_command("--max-cps 17 -o film.srt --chart pace.svg --key missing/key.csv")
      == CommandResult {
        exit_code: 3,
        stderr: "pace: \"missing/key.csv\": no such file or folder\n",
      }

    expect read_file("film.srt") is not none and read_file("pace.svg") is not none
  })
}

test "nothing is written if the key's name can't be looked up" with scenarios {
  out = each("", " -o film.srt")
  with_tool(() => {
    run = run_command("--max-cps 17 --chart pace.svg --key {overlong_name}{out}")
    expect run.exit_code == 3 and run.stdout == ""
    expect read_file("film.srt") is none and read_file("pace.svg") is none
  })
}

test "a silence with none of the film's time is refused, and nothing is written" with scenarios {
  with_tool(() => {
    expect run_command("--length 10s --silent 10s..12s")
      == refusal("a --silent stretch must start before the film ends")
    expect run_command("--silent 5s") == refusal("a --silent stretch must end after it starts")
    for value in ["5s..5s", "6s..5s", "10m..11m", "0s...5s", "1s..1.0005s", "0s..100h", "soon"] {
      run = run_command("--silent 1s..9s --silent {value} -o film.srt --chart pace.svg")
      expect run.exit_code == 2 and run.stdout == "" and run.stderr.contains("--silent")
      expect read_file("film.srt") is none and read_file("pace.svg") is none
    }
  })
}

const steady_pace = "--rate 2 --pause 200ms --sentence-pause 1s"

test "a cue that would be on screen during a silence waits for its end" with scenarios {
  expected = """
    1
    00:00:01,000 --> 00:00:03,500
    Everything find careful yes careful.

    2
    00:00:15,000 --> 00:00:20,500
    Us forget we it need believe
    close had we're because must?

    3
    00:00:21,500 --> 00:00:28,500
    I truth can't I'm how while to mother
    should said them I forget where,

    4
    00:00:28,700 --> 00:00:29,700
    isn't go.


    """

  expect_track("--length 30s {steady_pace} --silent 6s..15s", expected)
}

test "the dialogue starts again at the pace where a silence ends" with scenarios {
  expected = """
    1
    00:01:00,000 --> 00:01:02,554
    Everything find careful yes careful.

    2
    00:01:04,760 --> 00:01:10,439
    Us forget we it need believe
    close had we're because must?


    """

  expect_track("--length 72s --silent 0s..1m --quiet 50s..72s", expected)
}

test "a cue may end just as a silence starts, and start just as one ends" with scenarios {
  expected = """
    1
    00:00:01,000 --> 00:00:03,500
    Everything find careful yes careful.

    2
    00:00:04,500 --> 00:00:10,000
    Us forget we it need believe
    close had we're because must?

    3
    00:00:11,001 --> 00:00:14,501
    I truth can't I'm how while to.


    """

  expect_track("--length 15s {steady_pace} --silent 3.5s..4.5s --silent 10s..11.001s", expected)
}

test "silences may overlap and come in any order" with scenarios {
  expected = """
    1
    00:00:01,000 --> 00:00:03,500
    Everything find careful yes careful.

    2
    00:00:10,000 --> 00:00:14,000
    Us forget we it need believe close had.

    3
    00:00:20,000 --> 00:00:21,500
    We're because must?

    4
    00:00:22,500 --> 00:00:26,000
    I truth can't I'm how while to.


    """

  expect_track(
    "--length 26s {steady_pace} --silent 14s..20s --silent 7s..10s --silent 4s..8s",
    expected,
  )
}

test "a hold counts toward waiting for a silence, and the key has the times after it"
    with scenarios {
  expected = """
    1
    00:00:05,000 --> 00:00:06,900
    Close time time do,

    2
    00:00:07,000 --> 00:00:11,500
    yes impossible the just
    tomorrow I'm must you.

    3
    00:00:12,500 --> 00:00:15,700
    Happened stop but but
    must home can't were?

    4
    00:00:16,700 --> 00:00:17,600
    Have you.

    5
    00:00:18,600 --> 00:00:20,800
    Kitchen call with who?


    """

  with_tool(() => {
    arguments = "--seed 2 --length 22s --rate 2.5 --pause 100ms --sentence-pause 1s"
      + " --max-cps 10 --fault-every 3 --key k.csv --silent 2.7s..5s"
    expect run_command(arguments) == CommandResult { stdout: expected }
    expect read_file("k.csv") == "{key_header}3,12500,15700,42,13.125,cps\n"
  })
}

test "a silence that passes the film's end works like an earlier end" with scenarios {
  expected = """
    1
    00:00:01,000 --> 00:00:03,500
    Everything find careful yes careful.

    2
    00:00:04,500 --> 00:00:07,000
    Us forget we it need?


    """

  expect_track("--length 20s {steady_pace} --silent 7.2s..1m", expected)
}

test "a film that silences leave no room in is too short" with scenarios {
  with_tool(() => {
    for silent in ["0s..9.9s", "0s..10s", "0s..99h59m59.999s", "0s..5s --silent 5.1s..9.9s"] {
      expect run_command("--length 10s --silent {silent}")
        == refusal("the film is too short for a pause and a word, given --silent")
    }
  })
}

// With no silence, the film runs out after "We're this?", which ends just where this one starts.
test "a sentence keeps its words if it fits the film at the pace after a silence" with scenarios {
  arguments = "--seed 7 --length 2.5s --rate 0.1..10 --pause 0s --sentence-pause 100ms"
    + " --quiet 0s..1s --busy 1s..9s"
  with_tool(() => {
    expect read_cues(run_command(arguments).stdout)[0]
      == ReadCue { start: 100, end: 1738, lines: ["We're this?"] }
    expect read_cues(run_command("{arguments} --silent 1738ms..1739ms").stdout)[0]
      == ReadCue { start: 1739, end: 2114, lines: ["We're this look?"] }
  })
}

// A second of silence in every eight.
fn every_eight_seconds(film_seconds: Int) -> Text {
  List.filled_by((film_seconds - 1) / 8, at => "--silent {8 * at + 8}s..{8 * at + 9}s").join(" ")
}

test "the dialogue goes on between close silences" with scenarios {
  with_tool(() => {
    cues = read_cues(run_command("--seed 2 {every_eight_seconds(600)}").stdout)
    expect cues.size == 137
    for at in 1..cues.size { expect cues[at].start - cues[at - 1].end <= 10_000 }
  })
}

test "a sentence that would wait twice is split, with a full stop in place of a comma"
    with scenarios {
  expected = """
    1
    00:00:01,000 --> 00:00:03,500
    Everything find careful yes careful.

    2
    00:00:09,000 --> 00:00:14,500
    Us forget we it need believe
    close had we're because must?

    3
    00:00:17,000 --> 00:00:24,000
    I truth can't I'm how while to mother
    should said them I forget where.

    4
    00:00:25,000 --> 00:00:27,500
    Isn't go come last don't.

    5
    00:00:28,500 --> 00:00:32,000
    Yes good to still so wait road.


    """

  expect_track("--length 32s {steady_pace} {every_eight_seconds(32)}", expected)
}

test "a sentence waits on if no word fits, and its other words may be split again" with scenarios {
  expected = """
    1
    00:00:01,000 --> 00:00:03,500
    Everything find careful yes careful.

    2
    00:00:06,000 --> 00:00:08,000
    Us forget we it.

    3
    00:00:11,000 --> 00:00:13,000
    Need believe close had.

    4
    00:00:15,000 --> 00:00:16,500
    We're because must?

    5
    00:00:17,500 --> 00:00:22,000
    I truth can't I'm how
    while to mother should.


    """

  silent =
    "--silent 4s..5s --silent 5.4s..6s --silent 8s..9s --silent 9.5s..11s --silent 13.2s..15s"
  expect_track("--length 22s {steady_pace} {silent}", expected)
}

test "a split sentence keeps its other commas, at a pace that drifts" with scenarios {
  expected = """
    1
    00:00:01,118 --> 00:00:02,268
    Close time time do,

    2
    00:00:02,439 --> 00:00:04,740
    yes impossible the just
    tomorrow I'm must you.

    3
    00:00:09,000 --> 00:00:11,321
    Happened stop but but
    must home can't were?

    4
    00:00:12,438 --> 00:00:13,022
    Have you.

    5
    00:00:14,142 --> 00:00:15,314
    Kitchen call with who?

    6
    00:00:17,000 --> 00:00:19,066
    Won't to stranger the understand a that's,

    7
    00:00:19,240 --> 00:00:20,130
    so I'm how.

    8
    00:00:21,264 --> 00:00:22,458
    Last see will tonight.

    9
    00:00:25,000 --> 00:00:25,904
    Well they think,

    10
    00:00:26,080 --> 00:00:26,987
    had want isn't.

    11
    00:00:28,131 --> 00:00:30,259
    Night we morning me should station hear.

    12
    00:00:33,000 --> 00:00:35,769
    Any door last to careful
    wrong I key impossible,

    13
    00:00:35,942 --> 00:00:38,731
    please come please ready good
    take something if still,

    14
    00:00:38,902 --> 00:00:39,838
    this to a.

    15
    00:00:41,000 --> 00:00:42,255
    Run truth can the.

    16
    00:00:43,353 --> 00:00:45,248
    Should don't happened late see isn't.


    """

  expect_track("--seed 2 --length 46s {every_eight_seconds(46)}", expected)
}

test "holds count toward a split, and only the cues that are kept count toward a fault"
    with scenarios {
  expected = """
    1
    00:00:03,000 --> 00:00:04,900
    Close time time do,

    2
    00:00:05,000 --> 00:00:07,400
    yes impossible the just.

    3
    00:00:10,000 --> 00:00:11,600
    Tomorrow I'm must you.

    4
    00:00:12,600 --> 00:00:15,800
    Happened stop but but must home?


    """

  with_tool(() => {
    arguments = "--seed 2 --length 16s --rate 2.5 --pause 100ms --sentence-pause 1s"
      + " --max-cps 10 --fault-every 3 --key k.csv --silent 2s..3s --silent 8s..10s"
    expect run_command(arguments) == CommandResult { stdout: expected }
    expect read_file("k.csv") == "{key_header}3,10000,11600,22,13.750,cps\n"
  })
}

test "a sentence that has waited loses words at a silence that reaches the film's end"
    with scenarios {
  expected = """
    1
    00:00:01,000 --> 00:00:03,500
    Everything find careful yes careful.

    2
    00:00:04,500 --> 00:00:10,000
    Us forget we it need believe
    close had we're because must?

    3
    00:00:40,000 --> 00:00:44,000
    I truth can't I'm how while to mother.


    """

  expect_track("--length 60s {steady_pace} --silent 11s..40s --silent 44s..60s", expected)
}

// With only the later silence, the third cue waits from 10 seconds until 19.5.
test "a silence within a wait can change the track" with scenarios {
  expected = """
    1
    00:00:01,000 --> 00:00:03,500
    Everything find careful yes careful.

    2
    00:00:04,500 --> 00:00:10,000
    Us forget we it need believe
    close had we're because must?

    3
    00:00:12,000 --> 00:00:19,000
    I truth can't I'm how while to mother
    should said them I forget where,

    4
    00:00:19,500 --> 00:00:22,000
    isn't go come last don't.

    5
    00:00:23,000 --> 00:00:28,500
    Yes good to still so wait road
    happened already would okay,

    6
    00:00:28,700 --> 00:00:29,700
    late bring.


    """

  arguments = "--length 30s {steady_pace} --silent 19s..19.5s"
  with_tool(() => {
    expect read_cues(run_command(arguments).stdout)[2].start == 19_500
    expect run_command("{arguments} --silent 11s..12s") == CommandResult { stdout: expected }
  })
}

// The first and the last x of each measured line or dot. The film runs from x = 64 to 1064.
fn read_line_ends(svg: Str) -> List<(F64, F64)> {
  svg.lines().filter_map(line => {
    (path, some(_)) = line.cut_text(`h0" fill="none"`) else return none
    xs = (try path.cut_text(`d="M`).1).words().filter_map(point => point.cut(',').0.to_float())
    (xs[0], xs[xs.size - 1])
  })
}

test "the chart draws no dialogue in a silence" with scenarios {
  (arguments, passages) = each(
    (
      "--silent 0s..2m --silent 3m..7m --silent 8m..10m --busy 2m..3m",
      [(264.0, 364.0), (764.0, 864.0)],
    ),
    (
      "--length 60s {steady_pace} --silent 11s..40s --silent 44s..60s",
      [(64.0, 247.3), (730.7, 797.3)],
    ),
  )

  with_tool(() => {
    expect run_command("{arguments} --chart c.svg").exit_code == 0
    lines = read_line_ends(read_file("c.svg") else panic("no chart was saved"))
    counts =
      passages.map(((from, to)) => lines.count(((first, last)) => from <= first and last <= to))
    expect counts.sum() == lines.size and counts.all(count => count >= 2)
  })
}

test "a film that's too short for its --min-duration, or is all silence, is told so"
    with scenarios {
  with_tool(() => {
    expect run_command("--length 5s --min-duration 833s")
      == refusal("the film is too short for a pause and a word, given --min-duration")
    expect run_command("--silent 0s..10m")
      == refusal("the film is too short for a pause and a word, given --silent")
  })
}

test "\"too short\" names just those of the limits and --silent that were given" with scenarios {
  options = [("--max-cps", "17"), ("--min-duration", "833ms"), ("--silent", "0s..1ms")]
  given = options.filter(_ => each(false, true))
  arguments = given.map(((name, value)) => " {name} {value}").join("")
  with_tool(() => {
    run = run_command("--length 500ms{arguments}")
    expect run.exit_code == 2 and run.stdout == "" and run.stderr.contains("too short")
    expect run.stderr.count("--") == given.size
    for (name, _) in given { expect run.stderr.contains(name) }
  })
}
