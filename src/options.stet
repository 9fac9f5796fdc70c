// The command line. The comments on `Options` are the text of --help.
import cli
import ./dialogue { Film }
import ./ranges { Ms, Pacing, RateRange, TimeRange }
import ./reading { Cps, ReadingLimits }
import ./scenes { Schedule }
import ./silences { Silences }
import ./track { FaultEvery, Limits }

// Generates a SubRip test track whose speaking rate and pauses drift smoothly over a film.
pub data Options {
  seed: u64 = 1,  // the same seed and options give the same files
  length: Length = 10m,  // the film's length, such as 1h30m
  words: cli.File?,  // the word list, in UTF-8 (default: everyday English)
  rate: RateRange = RateRange { low: 1.8, high: 3.8 },  // words per second within a cue
  pause: TimeRange = TimeRange { low: 80, high: 400 },  // the gap between cues in a sentence
  sentence_pause: TimeRange = TimeRange { low: 600, high: 2400 },  // the gap after a sentence
  scene_length: Length = 2m,  // about how long the pace takes to drift from busy to quiet
  busy: List<TimeRange>,  // a scene that's meant to feel busy, such as 2m..3m30s
  quiet: List<TimeRange>,  // a scene that's meant to feel quiet
  silent: List<TimeRange>,  // a stretch with no dialogue, such as 0s..1m30s
  max_chars: MaxChars = 42,  // the most characters on a line
  max_cps: Cps?,  // hold each cue long enough to have at most this many characters a second
  min_duration: Length?,  // hold each cue for at least this long, such as 833ms
  fault_every: FaultEvery?,  // of the cues that need holding, leave every Nth as a fault
  out: cli.File?,  // where to save the track (default: print it)
  chart: cli.File?,  // where to save an SVG chart of its pace
  key: cli.File?,  // where to save a CSV list of the cues that break a reading limit
}
  where pause.high < sentence_pause.low,
    "the shortest --sentence-pause must be above the longest --pause",
    fault_every is none or max_cps is not none or min_duration is not none,
    "--fault-every needs --max-cps or --min-duration",
    key is none or max_cps is not none or min_duration is not none,
    "--key needs --max-cps or --min-duration"

pub Options is cli.Cli {
  rate as "--rate LOW..HIGH",
  pause as "--pause LOW..HIGH",
  sentence_pause as "--sentence-pause LOW..HIGH",
  busy as "--busy FROM..TO",
  quiet as "--quiet FROM..TO",
  silent as "--silent FROM..TO",
  chart as "--chart FILE",
  key as "--key FILE",
  out as "-o --out FILE"
}

pub type Length = Duration where is_length(it), "must be whole milliseconds, above 0 and below 100h"
pub type MaxChars = Int where it >= 2, "must be at least 2, for a letter and a full stop"

fn is_length(duration: Duration) -> Bool { ranges.whole_ms(duration) is some(ms) and ms > 0 }

// Fails if the scenes don't make a schedule, or a silence has none of the film's time.
pub fn Options.film(self) -> Film {
  claim if succeeds {
    result.seed == @seed
      and result.scene_length == @scene_length.ms()
      and result.schedule.plays(@busy, @quiet)
      and result.schedule.film_length == @length.ms()
      and result.limits.max_chars == @max_chars
      and result.limits.film_length == @length.ms()
      and result.limits.reading.max_cps == @max_cps
      and result.limits.reading.min_duration == @min_duration?.ms()
      and result.limits.fault_every == @fault_every
      and result.limits.silences.are(@silent)
      and result.limits.pacing
        == Pacing { rate: @rate, pause: @pause, sentence_pause: @sentence_pause }
  }

  pacing = Pacing { rate: @rate, pause: @pause, sentence_pause: @sentence_pause }
  reading = ReadingLimits { max_cps: @max_cps, min_duration: @min_duration?.ms() }
  Film {
    seed: @seed,
    scene_length: @scene_length.ms(),
    schedule: Schedule(@busy, @quiet, @length.ms()),
    limits: Limits {
      film_length: @length.ms(),
      max_chars: @max_chars,
      pacing,
      reading,
      fault_every: @fault_every,
      silences: Silences(@silent, @length.ms()),
    },
  }
}
