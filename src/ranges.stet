// The times and pacing ranges that a user asks for, and how to pick a value from a range.
import time

// 99:59:59,999, which is the latest time that a SubRip timestamp can hold.
pub const max_ms = 100 * 60 * 60 * 1000 - 1

// A time in the film, or a length of time, in milliseconds.
pub type Ms = Int where 0 <= it <= max_ms

pub type Thousandths = Decimal(3)

// Words per second. Any faster, and a word would take less than the millisecond that a cue needs.
pub type Rate = Thousandths where 0.001 <= it <= 1000

// A place in a range, from its low end at 0 to its high end at `top_level`.
pub const top_level = 1_000_000
pub type Level = Int where 0 <= it <= top_level

// Two times, written as 80ms..1.5s. As a range of pauses, it includes both. As a stretch of the
// film, such as a silence or a scene, it lasts from `low` until just before `high`.
pub data TimeRange { low: Ms, high: Ms } where low <= high

// A range of speaking rates that includes both ends, written as 1.8..3.6.
pub data RateRange { low: Rate, high: Rate } where low <= high

// The ranges that the user asked for. A Tempo picks a place in each, at each moment of the film.
pub data Pacing { rate: RateRange, pause: TimeRange, sentence_pause: TimeRange }
  where pause.high < sentence_pause.low

// Returns none for a time that's negative, too long or has a fraction of a millisecond.
pub fn whole_ms(duration: Duration) -> Ms? {
  if duration.micros() % 1000 == 0 { Ms.of(duration.ms()) } else { none }
}

pub fn TimeRange.at(self, level: Level) -> Ms {
  claim @low <= result <= @high

  @low + (@high - @low) * level / top_level
}

pub fn RateRange.at(self, level: Level) -> Rate {
  claim @low <= result <= @high

  Thousandths.units(@low.units + (@high.units - @low.units) * level / top_level)
}

// A single value stands for a range that holds only that value.
fn range_ends(text: Str) -> (Str, Str)? {
  if text.contains("...") { return none }  // The third dot would pass for a decimal point.
  (low, high) = text.cut_text("..")
  (low, high else low)
}

pub TimeRange is Shown {
  fn text(self) -> Text { "{Duration.from_ms(@low)}..{Duration.from_ms(@high)}" }
}

pub TimeRange is FromText {
  misfit = "must be LOW..HIGH, such as 80ms..1.5s, in whole milliseconds below 100h"

  fn read(text: Str) -> TimeRange? {
    (low_text, high_text) = try range_ends(text)
    low = try whole_ms(try time.parse_duration(low_text))
    high = try whole_ms(try time.parse_duration(high_text))
    if low <= high { TimeRange { low, high } } else { none }
  }
}

pub RateRange is Shown {
  fn text(self) -> Text {
    "{@low.text().without_trailing_zeros()}..{@high.text().without_trailing_zeros()}"
  }
}

pub RateRange is FromText {
  misfit = "must be LOW..HIGH, such as 1.8..3.6, from 0.001 to 1000 in steps of 0.001"

  fn read(text: Str) -> RateRange? {
    (low_text, high_text) = try range_ends(text)
    low = try Rate.of(try Thousandths.read(low_text))
    high = try Rate.of(try Thousandths.read(high_text))
    if low <= high { RateRange { low, high } } else { none }
  }
}
