// How fast people talk, and how long they pause, at each moment of the film.
import random
import extra/perlin
import ./ranges { Level, Ms, top_level }
import ./scenes { EasedScene, Schedule }

pub type SceneLength = Ms where it > 0

pub type Tempo { drift: Curve, rate_wobble: Curve, pause_wobble: Curve, marked: List<EasedScene> }

// Rate and pauses both follow the film's busyness. This share of each comes from a quicker curve
// of its own, so that one can't be worked out from the other.
const wobble_share = 0.15

// In a marked scene, busyness still drifts, but only over this share of its range.
const marked_drift_share = 0.2

// `scene_length` is about how long the pace takes to go from busy to quiet.
pub fn Tempo.new(edit rng: random.Rng, scene_length: SceneLength, schedule: Schedule) -> Tempo {
  period = 2.0 * F64(scene_length)
  Tempo {
    drift: Curve(edit rng, period),
    rate_wobble: Curve(edit rng, period / 3.0),
    pause_wobble: Curve(edit rng, period / 3.0),
    marked: schedule.eased(scene_length),
  }
}

// The speaking rate's place in its range, which is high when the film is busy.
pub fn Tempo.rate_level(self, time: Ms) -> Level {
  level_of(mix(@busyness(time), @rate_wobble.at(time), wobble_share))
}

// A pause's place in its range, which is low when the film is busy.
pub fn Tempo.pause_level(self, time: Ms) -> Level {
  level_of(mix(1.0 - @busyness(time), @pause_wobble.at(time), wobble_share))
}

// From 0 for quiet to 1 for busy. It follows the noise, until a marked scene pulls it to one end.
fn Tempo.busyness(self, time: Ms) -> F64 {
  drift = @drift.at(time)
  var busyness = drift
  for scene in @marked {
    if scene.is_yet_to_come(time) { break }

    extreme = match scene.mood {
      :busy => 1.0
      :quiet => 0.0
    }

    target = mix(extreme, drift, marked_drift_share)
    busyness += (target - drift) * scene.presence(time)
  }

  busyness
}

// A smooth curve from 0 to 1, along one row of a plane of noise.
type Curve { noise: perlin.Noise, row: F64 }

fn Curve.new(edit rng: random.Rng, period: F64) -> Curve {
  // The noise is 0 at the origin for every seed, so row 0 would start every film at the same pace.
  Curve {
    noise: perlin.Noise { grid_spacing: period, seed: rng.next() },
    row: period * rng.float(),
  }
}

fn Curve.at(self, time: Ms) -> F64 { (1.0 + @noise.sample(F64(time), @row)) / 2.0 }

fn mix(base: F64, other: F64, share: F64) -> F64 { base + (other - base) * share }

fn level_of(fraction: F64) -> Level {
  (fraction * F64(top_level)).round().to_int(0, top_level) else panic("a mix of curves is 0 to 1")
}
