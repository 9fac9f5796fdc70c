// Builds the values that several modules' tests need. Start with a plain film, and add to it.
import ./dialogue { Film }
import ./ranges { Ms, Pacing, TimeRange }
import ./reading { ReadingLimits }
import ./scenes { Schedule }
import ./silences { Silences }
import ./track { FaultEvery, Limits }

pub fn span(low: Ms, high: Ms) -> TimeRange { TimeRange { low, high } }

// A film with no marked scenes, reading limits or silences, and the default scene length.
pub fn plain_film(seed: u64, film_length: Ms, pacing: Pacing, max_chars: Int = 42) -> Film {
  limits = Limits { film_length, max_chars, pacing }
  Film { seed, scene_length: 120_000, schedule: Schedule([], [], film_length), limits }
}

pub fn marked(film: Film, busy: [TimeRange] = [], quiet: [TimeRange] = []) -> Film {
  Film { ..film, schedule: Schedule(busy, quiet, film.limits.film_length) }
}

pub fn limited(film: Film, reading: ReadingLimits, fault_every: FaultEvery? = none) -> Film {
  Film { ..film, limits: Limits { ..film.limits, reading, fault_every } }
}

pub fn silenced(film: Film, silent: [TimeRange]) -> Film {
  Film {
    ..film,
    limits: Limits { ..film.limits, silences: Silences(silent, film.limits.film_length) },
  }
}
