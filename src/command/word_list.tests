// The words that --words accepts and refuses.
import server/scenarios { read_file, run_command }
import ../main { expect_track, read_cues, refusal, with_tool }

test "words that look like parts of SubRip, or have a mark inside, leave the file readable"
    with scenarios {
  with_tool(() => {
    scenarios.write_file("odd", "2 -- > 00:00:01,000\r3.14\u{2028}u.s\u{85}so,so")
    cues = read_cues(run_command("--words odd --max-chars 13 --length 2m").stdout)
    for at, cue in cues {
      expect 1 <= cue.lines.size <= 2
      expect cue.lines.all(
        line => not line.contains("-->") and line.bytes.all(byte => ' ' <= byte <= '~')
      )

      next = cues.get(at + 1) else continue
      ends_sentence = cue.lines.join(" ").bytes.last() is some('.' | '?' | '!')
      expect (next.start - cue.end >= 600) == ends_sentence
    }
  })
}

test "a comma or a colon inside a word is written as given" with scenarios {
  arguments = "--length 6s --rate 2.5 --pause 100ms --sentence-pause 1s"
  expect_track(
    arguments,
    [
      (1000, 3000, "10:30 10:30 10:30 10:30 10:30."),
      (4000, 6000, "1,000 1,000 1,000 1,000 1,000?"),
    ],
    words: "1,000 10:30\n",
  )
}

test "a word list that can't be used is refused" with scenarios {
  with_tool(() => {
    expect run_command("--words missing") == refusal("\"missing\": no such file or folder")
    expect run_command("--words empty") == refusal("the word list has no words")
    expect run_command("--words bad")
      == refusal("\"Mr.\", on line 2 of the word list, would look like the end of a sentence")
  })
}

test "a bare carriage return ends a line of the word list" with scenarios {
  with_tool(() => {
    scenarios.write_file("list", "one\rtwo\r\nthree\n\rMr.\r")
    expect run_command("--words list")
      == refusal("\"Mr.\", on line 5 of the word list, would look like the end of a sentence")
  })
}

test "a word list that's separated by commas is refused" with scenarios {
  reason = "ends in a comma or a like mark (words are separated by spaces or line breaks)"
  with_tool(() => {
    scenarios.write_file("list", "apple, pear, plum\n")
    expect run_command("--words list -o film.srt --chart pace.svg")
      == refusal("\"apple,\", on line 1 of the word list, {reason}")
    expect read_file("film.srt") is none and read_file("pace.svg") is none

    scenarios.write_file("list", "1,000 10:30\n\"no;\"\n")
    expect run_command("--words list")
      == refusal("\"\"no;\"\", on line 2 of the word list, {reason}")
  })
}

test "a Hangul filler doesn't hide a word's mark" with scenarios {
  (word, reason) = each(
    ("end.\u{3164}", "would look like the end of a sentence"),
    ("pear,\u{3164}", "ends in a comma or a like mark"),
  )

  with_tool(() => {
    scenarios.write_file("w.txt", "stop\n{word}\n")
    run = run_command("--words w.txt --length 5s")
    expect run.exit_code == 2 and run.stdout == ""
    expect run.stderr.contains("on line 2 of the word list, {reason}")
  })
}
