// Writes a track in the SubRip (.srt) format.
import ./layout
import ./ranges { Ms }
import ./track { Cue }

pub fn encode(cues: [Cue]) -> Text {
  proved require every cue in cues {
    every line in cue.caption.lines { layout.is_line(line) }
  }

  // Split at its line breaks, the file has just the lines that it should, and a break ends the
  // last.
  claim result.parts('\n') == file_lines(cues) + [""] by {
    no_line_has_a_break(cues)
    lines_read_back(file_lines(cues))
  }

  var text = ""
  for at, cue in cues {
    invariant text == joined(file_lines(cues[..at]))

    text.add("{at + 1}\n{timestamp(cue.start)} --> {timestamp(cue.end)}\n")
    spec headed = text
    for row, line in cue.caption.lines {
      invariant text == headed + joined(cue.caption.lines[..row])

      text.add("{line}\n")
    }

    text.add("\n")
    spec up_to_words = file_lines(cues[..at]) + heading(at + 1, cue)
    prove headed == joined(up_to_words)
    prove file_lines(cues[..at + 1]) == up_to_words + cue.caption.lines + [""]
  }

  text
}

// For each cue: its number, its times, its own lines and an empty one.
spec fn file_lines(cues: [Cue]) -> [[u8]] {
  cue = cues.last() else return []
  file_lines(cues[..cues.size - 1]) + heading(cues.size, cue) + cue.caption.lines + [""]
}

spec fn heading(number: Int, cue: Cue) -> [[u8]] {
  [signed_decimal(number), timestamp_of(cue.start) + " --> " + timestamp_of(cue.end)]
}

// The time as HH:MM:SS,mmm.
spec fn timestamp_of(time: Ms) -> [u8] {
  claim result.size == 12 and not result.has('\n')

  (hours, minutes, seconds) = (time / 3_600_000, time / 60_000 % 60, time / 1000 % 60)
  clock = zero_padded(hours, 2) + ":" + zero_padded(minutes, 2) + ":" + zero_padded(seconds, 2)
  clock + "," + zero_padded(time % 1000, 3)
}

spec fn joined(lines: [[u8]]) -> [u8] { lines.flat_map(line => line + "\n") }

proof fn no_line_has_a_break(cues: [Cue]) {
  require every cue in cues {
    every line in cue.caption.lines { layout.is_line(line) }
  }

  claim every line in file_lines(cues) { not line.has('\n') }
}

proof fn lines_read_back(lines: [[u8]]) {
  require every line in lines { not line.has('\n') }
  claim joined(lines).parts('\n') == lines + [""]

  if lines.size > 0 {
    lines_read_back(lines[1..])
    prove joined(lines) == lines[0] + ['\n'] + joined(lines[1..])
  }
}

fn timestamp(time: Ms) -> Text {
  claim result == timestamp_of(time)

  // A reader that adds the fields up gets the same millisecond.
  claim result[..2].to_int() is some(h)
    and result[3..5].to_int() is some(m)
    and result[6..8].to_int() is some(s)
    and result[9..].to_int() is some(ms)
    and m < 60
    and s < 60
    and ((h * 60 + m) * 60 + s) * 1000 + ms == time

  hours = time / 3_600_000
  minutes = time / 60_000 % 60
  seconds = time / 1000 % 60
  prove timestamp_of(time)[..2] == zero_padded(hours, 2)
  prove timestamp_of(time)[3..5] == zero_padded(minutes, 2)
  prove timestamp_of(time)[6..8] == zero_padded(seconds, 2)
  prove parsed_int(zero_padded(hours, 2)) == hours
  prove parsed_int(zero_padded(minutes, 2)) == minutes
  prove parsed_int(zero_padded(seconds, 2)) == seconds
  prove parsed_int(zero_padded(time % 1000, 3)) == time % 1000
  "{hours.zero_pad(2)}:{minutes.zero_pad(2)}:{seconds.zero_pad(2)},{(time % 1000).zero_pad(3)}"
}

expect timestamp(0) == "00:00:00,000"
expect timestamp(3_723_004) == "01:02:03,004"
expect timestamp(ranges.max_ms) == "99:59:59,999"
