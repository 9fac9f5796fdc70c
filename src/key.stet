// Writes the answer key, as CSV. It measures the finished cues, as a reading-speed checker would.
import ./layout
import ./ranges { Thousandths }
import ./reading { ReadingLimits }
import ./track { Cue }

const header = "cue,start_ms,end_ms,characters,cps,breaks\n"

pub fn encode(cues: [Cue], reading: ReadingLimits) -> Text {
  proved require every cue in cues { cue.start < cue.end }
  claim result == header.bytes + fault_lines(cues, reading)

  var text = Text(header)
  for at, cue in cues {
    if line_for(at + 1, cue, reading) is some(line) { text.add(line) }
  }

  text
}

// Returns none if the cue meets the limits.
fn line_for(number: Int, cue: Cue, reading: ReadingLimits) -> Text? {
  proved require cue.start < cue.end
  claim (result is none) == track.is_readable(cue, reading)
  claim if result is some(line) { line == fault_line(number, cue, reading) }

  (characters, length_ms) = (cue.caption.char_count(), cue.end - cue.start)
  breach = try reading.breach(characters, length_ms)
  cps = cps_rounded_up(characters, length_ms)
  prove cps.units == (1_000_000 * layout.characters_in(cue.caption)).ceil_div(length_ms)
  "{number},{cue.start},{cue.end},{characters},{cps.text()},{breach.label}\n"
}

// A line for each cue that breaks a limit, in order, and for no other.
spec fn fault_lines(cues: [Cue], reading: ReadingLimits) -> [u8] {
  cue = cues.last() else return []
  earlier = fault_lines(cues[..cues.size - 1], reading)
  if track.is_readable(cue, reading) {
    earlier
  } else {
    earlier + fault_line(cues.size, cue, reading)
  }
}

spec fn fault_line(number: Int, cue: Cue, reading: ReadingLimits) -> [u8] {
  (characters, length_ms) = (layout.characters_in(cue.caption), cue.end - cue.start)
  cps = if length_ms > 0 { (1_000_000 * characters).ceil_div(length_ms) } else { 0 }
  breaks = reading.broken_names(characters, length_ms)
  times = signed_decimal(cue.start) + "," + signed_decimal(cue.end)
  speed = signed_decimal(characters) + "," + fixed_point_text(cps, 3)
  signed_decimal(number) + "," + times + "," + speed + "," + breaks + "\n"
}

// Rounding up means that a fault never looks as if it met the limit.
fn cps_rounded_up(characters: Int, length_ms: Int) -> Thousandths {
  require length_ms > 0
  claim (result.units - 1) * length_ms < 1_000_000 * characters <= result.units * length_ms

  Thousandths.units((1_000_000 * characters).ceil_div(length_ms))
}
