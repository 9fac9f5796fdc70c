// The scenes that a user marks as busy or quiet.
import ./ranges { Ms, TimeRange }

pub type Mood = busy | quiet
pub data Scene { mood: Mood, span: TimeRange }

// Scenes in the order that they're played. They don't overlap, so each moment has one mood at most.
pub type Schedule { pub readonly scenes: List<Scene> }
  claim every scene in @scenes { scene.span.low < scene.span.high }
  claim every at in 1..@scenes.size { @scenes[at - 1].span.high <= @scenes[at].span.low }

// Whether the schedule has just these scenes, each with the mood that it was marked with.
pub spec fn Schedule.plays(self, busy: [TimeRange], quiet: [TimeRange]) -> Bool {
  (every span in busy { @scenes.has(Scene { mood: :busy, span }) })
    and (every span in quiet { @scenes.has(Scene { mood: :quiet, span }) })
    and every scene in @scenes {
      (if scene.mood is :busy { busy } else { quiet }).has(scene.span)
    }
}

pub table Error | message: Str {
  empty         | "a --busy or --quiet scene must end after it starts"
  after_film    | "a --busy or --quiet scene must start before the film ends"
  overlapping   | "--busy and --quiet scenes can't overlap"
}

pub fn Schedule.new(busy: [TimeRange], quiet: [TimeRange], film_length: Ms) -> Schedule {
  claim if succeeds { result.plays(busy, quiet) }

  var scenes =
    busy.map(span => Scene { mood: :busy, span }) + quiet.map(span => Scene { mood: :quiet, span })
  scenes.sort_by(scene => scene.span.low)

  for at, scene in scenes {
    if scene.span.low == scene.span.high { fail Error.empty }
    if scene.span.low >= film_length { fail Error.after_film }
    if at > 0 and scenes[at - 1].span.high > scene.span.low { fail Error.overlapping }
  }

  Schedule { scenes }
}

// How far the scene has taken over at this time, from 0 to 1. The easing is centered on each edge,
// so one scene fades out just as its neighbor fades in, and they never add up to more than 1.
pub fn Scene.presence(self, time: Ms, easing_ms: F64) -> F64 {
  ease(F64(time - @span.low) / easing_ms) - ease(F64(time - @span.high) / easing_ms)
}

// Rises smoothly from 0 at -0.5 to 1 at 0.5.
fn ease(offset: F64) -> F64 {
  progress = (offset + 0.5).clamp(0.0, 1.0)
  progress * progress * (3.0 - 2.0 * progress)
}
