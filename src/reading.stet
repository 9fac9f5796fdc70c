// The limits that give a viewer time to read a cue.
import ./layout { Caption }
import ./ranges { Ms, Thousandths }

// Characters per second.
pub type Cps = Thousandths where 0.001 <= it <= 1000, "must be from 0.001 to 1000"

pub data ReadingLimits { max_cps: Cps? = none, min_duration: Ms? = none }

// Whether a cue of this length meets both limits. It does if it's exactly at one.
pub spec fn ReadingLimits.allows(self, characters: Int, length_ms: Int) -> Bool {
  (if @max_cps is some(cps) { 1_000_000 * characters <= cps.units * length_ms } else { true })
    and length_ms >= (@min_duration else 0)
}

// The fewest whole milliseconds that meet both limits.
pub fn ReadingLimits.shortest_ms(self, caption: Caption) -> Int {
  for_duration = @min_duration else 0
  cps = @max_cps else return for_duration
  max((1_000_000 * caption.char_count()).ceil_div(cps.units), for_duration)
}
