// Writes the answer key, as CSV. It measures the finished cues, as a reading-speed checker would.
import ./ranges { Thousandths }
import ./reading { ReadingLimits }
import ./track { Cue }

const header = "cue,start_ms,end_ms,characters,cps,breaks\n"

pub fn encode(cues: [Cue], limits: ReadingLimits) -> Text {
  var text = Text(header)
  for at, cue in cues {
    characters = cue.caption.char_count()
    length_ms = cue.end - cue.start
    if limits.breach(characters, length_ms) is some(breach) {
      cps = cps_rounded_up(characters, length_ms)
      text.add("{at + 1},{cue.start},{cue.end},{characters},{cps},{breach.label}\n")
    }
  }

  text
}

// Rounding up means that a fault never looks as if it met the limit.
fn cps_rounded_up(characters: Int, length_ms: Int) -> Thousandths {
  require length_ms > 0

  Thousandths.units((1_000_000 * characters).ceil_div(length_ms))
}
