// These tests run the real main on a simulated machine. So do those in command/, which has a file
// for each subject, and uses the helpers here.
import server/scenarios { CommandResult, read_file, run_command }

// A word takes 500 ms, and the pauses don't drift.
pub const steady_pace = "--rate 2 --pause 200ms --sentence-pause 1s"

// What `--length 7s` prints.
pub const seven_seconds = """
  1
  00:00:00,713 --> 00:00:02,173
  Everything find careful yes careful.

  2
  00:00:02,902 --> 00:00:06,116
  Us forget we it need believe
  close had we're because must?


  """

pub const key_header = "cue,start_ms,end_ms,characters,cps,breaks\n"

pub fn with_tool(scene: fn()) {
  files: [(Str, [u8])] = [("words", "été no\nwhy\n"), ("empty", ""), ("bad", "no\nMr.\n")]
  scenarios.run(main, autostart: false, files: files, scene)
}

pub fn refusal(message: Str) -> CommandResult {
  CommandResult { exit_code: 2, stderr: "pace: {message}\n" }
}

// A cue as another tool would read it from the file, using none of the program's code.
pub data ReadCue { start: Int, end: Int, lines: List<Text> }

fn read_time(stamp: Str) -> Int {
  expect stamp.size == 12 and stamp[2] == ':' and stamp[5] == ':' and stamp[8] == ','
  parts = stamp.replace(",", ":").split(':').map(part => part.to_int() else panic("not a number"))
  expect parts[1] < 60 and parts[2] < 60
  ((parts[0] * 60 + parts[1]) * 60 + parts[2]) * 1000 + parts[3]
}

pub fn read_cues(file: Str) -> List<ReadCue> {
  var cues = List<ReadCue>()
  blocks = file.strip_suffix("\n\n") else panic("no blank line ends the last cue")
  for block in blocks.split_text("\n\n") {
    lines = block.lines()
    expect lines[0] == "{cues.size + 1}"
    (start, some(end)) = lines[1].cut_text(" --> ") else panic("no timing")
    cues.push(ReadCue {
      start: read_time(start),
      end: read_time(end),
      lines: lines[2..].map(line => Text(line)),
    })
  }

  cues
}

// A cue's start and end in milliseconds, and its text, with " / " between two lines.
pub type ExpectedCue = (Int, Int, Str)

fn timestamp(ms: Int) -> Text {
  clock = [ms / 3_600_000, ms / 60_000 % 60, ms / 1000 % 60].map(part => part.zero_pad(2))
  "{clock.join(":")},{(ms % 1000).zero_pad(3)}"
}

// The result of a run that prints just these cues, byte for byte.
pub fn printed(cues: [ExpectedCue]) -> CommandResult {
  var stdout = ""
  for at, (start, end, text) in cues {
    stdout += "{at + 1}\n{timestamp(start)} --> {timestamp(end)}\n{text.replace(" / ", "\n")}\n\n"
  }

  CommandResult { stdout }
}

// With `words`, the run has that word list. With `key`, it has to save a key that has those lines.
pub fn expect_track(
  arguments: Str,
  cues: [ExpectedCue],
  words: Str? = none,
  key: List<Str>? = none,
) {
  var command = Text(arguments)
  if words is not none { command += " --words w.txt" }
  if key is not none { command += " --key k.csv" }

  with_tool(() => {
    if words is some(list) { scenarios.write_file("w.txt", list) }
    expect run_command(command) == printed(cues)
    expect read_file("k.csv") == key.map(lines => "{key_header}{lines.join("\n")}\n")
  })
}

type Spread = Int where 0 <= it <= 1000
type Speed = Int where 1 <= it <= 20
type Width = Int where 4 <= it <= 60

// The ranges are built from steps, so that they're always valid.
data Request {
  seed: u64,
  extra_length: u16,
  max_chars: Width,
  slowest: Speed,
  rate_spread: Speed?,
  shortest_pause: Spread,
  pause_spread: Spread,
  pause_margin: Spread,
  sentence_pause_spread: Spread,
}

test "the file keeps every rule, whatever the options" (request: Request) with scenarios {
  length = 5001 + Int(request.extra_length)  // There's always time for a pause and a word.
  fastest = request.slowest + (request.rate_spread else 0)
  longest_pause = request.shortest_pause + request.pause_spread
  sentence_pause = longest_pause + 1 + request.pause_margin
  longest_gap = sentence_pause + request.sentence_pause_spread
  arguments = "--words words --seed {request.seed} --length {length}ms --scene-length 10s"
    + " --chart pace.svg"
    + " --max-chars {request.max_chars} --rate {request.slowest}..{fastest}"
    + " --pause {request.shortest_pause}ms..{longest_pause}ms"
    + " --sentence-pause {sentence_pause}ms..{longest_gap}ms"

  with_tool(() => {
    run = run_command(arguments)
    expect run.exit_code == 0 and run.stderr == ""
    cues = read_cues(run.stdout)
    for at, cue in cues {
      expect 0 <= cue.start < cue.end <= length
      expect 1 <= cue.lines.size <= 2
      expect cue.lines.all(line => 1 <= line.char_count() <= request.max_chars)

      text = cue.lines.join(" ")
      words = text.words().map(word => word.trim_chars(ascii_set(".,?!")))
      expect words.all(word => word is "été" | "no" | "why" | "Été" | "No" | "Why")
      expect 1000 * words.size / fastest
        <= cue.end - cue.start
        <= (1000 * words.size).ceil_div(request.slowest)

      // Punctuation only comes at the end of a cue.
      expect text.bytes[..text.size - 1].find_in(ascii_set(".,?!")) is none

      next = cues.get(at + 1) else continue
      if text.contains(".") or text.contains("?") or text.contains("!") {
        expect sentence_pause <= next.start - cue.end <= longest_gap
      } else {
        expect request.shortest_pause <= next.start - cue.end <= longest_pause
      }
    }
  })
}

// People keep a seed in place of a file, so a change to this output is a change that they'd notice.
test "a seed always gives this track" with scenarios {
  with_tool(() => {
    expect run_command("--length 7s") == CommandResult { stdout: seven_seconds }
    expect run_command("--length 7s -o film.srt") == CommandResult {}
    expect read_file("film.srt") == seven_seconds
  })
}

test "options that can't make a track are refused" with scenarios {
  with_tool(() => {
    expect run_command("--pause 100ms..600ms --sentence-pause 600ms..1s")
      == refusal("the shortest --sentence-pause must be above the longest --pause (see --help)")
    for length in ["0s", "100h", "1.5ms"] {
      expect run_command("--length {length}")
        == refusal("--length: must be whole milliseconds, above 0 and below 100h (see --help)")
    }

    expect run_command("--max-chars 1")
      == refusal("--max-chars: must be at least 2, for a letter and a full stop (see --help)")
  })
}
