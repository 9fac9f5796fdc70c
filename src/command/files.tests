// Which outputs are written, in what order, and that no file has two jobs.
import server/scenarios { CommandResult, read_file, run_command, start_command }
import ../main { printed, refusal, steady_pace, with_tool }

// The system won't even say whether this exists, just as for a file in a folder that's locked.
const overlong_name: Text = "x".repeat(300)

test "an output replaces an existing file" with scenarios {
  with_tool(() => {
    expect run_command("--length 7s -o bad --chart words") == CommandResult {}
    expect read_file("bad") == run_command("--length 7s").stdout
    expect read_file("words") is some(svg) and svg.starts_with("<svg ")
  })
}

test "neither output can overwrite the word list" with scenarios {
  with_tool(() => {
    expect run_command("--words words -o ./words") == refusal("--out and --words are the same file")
    expect run_command("--words words --chart words")
      == refusal("--chart and --words are the same file")
    expect read_file("words") == "été no\nwhy\n"
  })
}

test "the chart can't overwrite the track, even a new one" with scenarios {
  with_tool(() => {
    expect run_command("-o film --chart ./film") == refusal("--chart and --out are the same file")
    expect read_file("film") == run_command("").stdout
  })
}

test "the key can't overwrite the word list, or an existing track or chart" with scenarios {
  option = each("--words", "--out", "--chart")
  name = each("w.txt", "./w.txt")
  with_tool(() => {
    scenarios.write_file("w.txt", "apple pear\n")
    expect run_command("--length 10s {option} w.txt --max-cps 17 --key {name}")
      == refusal("--key and {option} are the same file")
    expect read_file("w.txt") == "apple pear\n"
  })
}

test "the key can't overwrite a new track or chart" with scenarios {
  (option, name) = each(("--out", "film"), ("--chart", "pace"))
  with_tool(() => {
    expect run_command("--max-cps 17 -o film --chart pace --key ./{name}")
      == refusal("--key and {option} are the same file")
    expect read_file("film") == run_command("--max-cps 17").stdout
    expect read_file("pace") is some(svg) and svg.starts_with("<svg ")
  })
}

test "of several clashes, the one that the outputs would meet first is refused" with scenarios {
  (files, names) = each(
    ("--words words --key words --chart words -o ./words", "--out and --words"),
    ("--words words --key words --chart words", "--chart and --words"),
    ("--words words --key bad --chart words -o bad", "--chart and --words"),
    ("--words words --key words --chart bad -o bad", "--chart and --out"),
    ("--key bad --chart bad -o bad", "--chart and --out"),
  )

  with_tool(() => {
    expect run_command("--max-cps 17 {files}") == refusal("{names} are the same file")
    expect read_file("words") == "été no\nwhy\n" and read_file("bad") == "no\nMr.\n"
  })
}

test "a track that can't be saved ends the tool with 3" with scenarios {
  with_tool(() => {
    expect run_command("-o missing/film.srt") == CommandResult {
      exit_code: 3,
      stderr: "pace: \"missing/film.srt\": no such file or folder\n",
    }
  })
}

test "the track stays if the chart can't be saved" with scenarios {
  with_tool(() => {
    expect run_command("--length 7s -o film.srt --chart missing/pace.svg") == CommandResult {
      exit_code: 3,
      stderr: "pace: \"missing/pace.svg\": no such file or folder\n",
    }

    expect read_file("film.srt") == run_command("--length 7s").stdout
  })
}

test "the track is still printed if a later output fails or is refused" with scenarios {
  arguments = "--length 4s {steady_pace}"
  stdout = printed([(1000, 3500, "Everything find careful yes careful.")]).stdout
  with_tool(() => {
    expect run_command("{arguments} --chart missing/c.svg") == CommandResult {
      exit_code: 3,
      stdout,
      stderr: "pace: \"missing/c.svg\": no such file or folder\n",
    }

    expect run_command("{arguments} --max-cps 17 --chart c --key ./c")
      == CommandResult { ..refusal("--key and --chart are the same file"), stdout }
    expect read_file("c") is some(svg) and svg.starts_with("<svg ")
  })
}

test "the key is written last" with scenarios {
  with_tool(() => {
    expect run_command("--max-cps 17 --chart missing/pace.svg --key key.csv").exit_code == 3
    expect read_file("key.csv") is none

    expect run_command("--max-cps 17 -o film.srt --chart pace.svg --key missing/key.csv")
      == CommandResult {
        exit_code: 3,
        stderr: "pace: \"missing/key.csv\": no such file or folder\n",
      }

    expect read_file("film.srt") is not none and read_file("pace.svg") is not none
  })
}

test "a track whose name can't be looked up ends the tool with 3" with scenarios {
  with_tool(() => {
    expect run_command("-o {overlong_name} --words words").exit_code == 3
  })
}

test "nothing is written if the key's name can't be looked up" with scenarios {
  out = each("", " -o film.srt")
  with_tool(() => {
    run = run_command("--max-cps 17 --chart pace.svg --key {overlong_name}{out}")
    expect run.exit_code == 3 and run.stdout == ""
    expect read_file("film.srt") is none and read_file("pace.svg") is none
  })
}

// It doesn't matter why the file can't be used, or what other files are named.
test "a bad output ends the tool with 3, and a bad word list with 2" with scenarios {
  bad = each("{overlong_name}", "missing/name", "words/name", ".")
  (culprit, exit_code) = each(("--out", 3), ("--chart", 3), ("--key", 3), ("--words", 2))
  var arguments = "--length 7s {culprit} {bad}"
  others = [("--out", "empty"), ("--chart", "bad"), ("--key", "key.csv"), ("--words", "words")]
  for (option, file) in others {
    if option != culprit and each(false, true) { arguments += " {option} {file}" }
  }

  if arguments.contains("--key") { arguments += " --max-cps 17" }

  with_tool(() => { expect run_command(arguments).exit_code == exit_code })
}

test "a reader that goes away ends the tool with 141" with scenarios {
  with_tool(() => {
    process = start_command("")
    process.close_output()
    expect process.wait_for_exit(1m) == 141
  })
}
