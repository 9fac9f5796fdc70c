// The limits that give a viewer time to read a cue.
import ./layout { Caption }
import ./ranges { Ms, Thousandths }

// Characters per second.
pub type Cps = Thousandths where 0.001 <= it <= 1000, "must be from 0.001 to 1000"

pub data ReadingLimits { max_cps: Cps? = none, min_duration: Ms? = none }

// Whether a cue of this length meets both limits. It does if it's exactly at one.
pub spec fn ReadingLimits.allows(self, characters: Int, length_ms: Int) -> Bool {
  @is_slow_enough(characters, length_ms) and @is_long_enough(length_ms)
}

pub spec fn ReadingLimits.is_slow_enough(self, characters: Int, length_ms: Int) -> Bool {
  if @max_cps is some(cps) { 1_000_000 * characters <= cps.units * length_ms } else { true }
}

pub spec fn ReadingLimits.is_long_enough(self, length_ms: Int) -> Bool {
  length_ms >= (@min_duration else 0)
}

// The fewest whole milliseconds that meet both limits.
pub fn ReadingLimits.shortest_ms(self, caption: Caption) -> Int {
  claim @allows(layout.characters_in(caption), result)
  claim not @allows(layout.characters_in(caption), result - 1)

  for_duration = @min_duration else 0
  cps = @max_cps else return for_duration
  max((1_000_000 * caption.char_count()).ceil_div(cps.units), for_duration)
}

// Which limits a cue breaks, and the key's name for that.
pub table Breach | label: Str {
  cps            | "cps"
  duration       | "duration"
  both           | "cps+duration"
}

// What the key calls the limits that a fault breaks.
pub spec fn ReadingLimits.broken_names(self, characters: Int, length_ms: Int) -> [u8] {
  if @is_slow_enough(characters, length_ms) { return "duration" }
  if @is_long_enough(length_ms) { "cps" } else { "cps+duration" }
}

// Returns none if a cue of this length meets both limits.
pub fn ReadingLimits.breach(self, characters: Int, length_ms: Ms) -> Breach? {
  claim (result is none) == @allows(characters, length_ms)
  claim if result is some(breach) { breach.label == @broken_names(characters, length_ms) }

  is_too_fast = @max_cps is some(cps) and 1_000_000 * characters > cps.units * length_ms
  is_too_brief = @min_duration is some(shortest) and length_ms < shortest
  match (is_too_fast, is_too_brief) {
    (false, false) => none
    (true, false) => :cps
    (false, true) => :duration
    (true, true) => :both
  }
}
