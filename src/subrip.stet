// Writes a track in the SubRip (.srt) format.
import ./ranges { Ms }
import ./track { Cue }

pub fn encode(cues: [Cue]) -> Text {
  var text = ""
  for at, cue in cues {
    text.add("{at + 1}\n{timestamp(cue.start)} --> {timestamp(cue.end)}\n")
    for line in cue.caption.lines { text.add("{line}\n") }
    text.add("\n")
  }

  text
}

fn timestamp(time: Ms) -> Text {
  hours = time / 3_600_000
  minutes = time / 60_000 % 60
  seconds = time / 1000 % 60
  "{hours.zero_pad(2)}:{minutes.zero_pad(2)}:{seconds.zero_pad(2)},{(time % 1000).zero_pad(3)}"
}

expect timestamp(0) == "00:00:00,000"
expect timestamp(3_723_004) == "01:02:03,004"
expect timestamp(ranges.max_ms) == "99:59:59,999"
