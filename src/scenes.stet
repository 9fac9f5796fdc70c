// The scenes that a user marks as busy or quiet.
import ./ranges { Ms, TimeRange }

pub type Mood = busy | quiet
pub data Scene { mood: Mood, span: TimeRange }

// Scenes in the order that they're played. They don't overlap, so each moment has one mood at most.
pub type Schedule { pub readonly scenes: List<Scene>, pub readonly film_length: Ms }
  claim every scene in @scenes { scene.span.low < scene.span.high }
  claim every scene in @scenes { scene.span.low < @film_length }
  claim every later in 0..@scenes.size {
    every earlier in 0..later { @scenes[earlier].span.high <= @scenes[later].span.low }
  }

// Whether the schedule has just these scenes, each with the mood that it was marked with.
pub spec fn Schedule.plays(self, busy: [TimeRange], quiet: [TimeRange]) -> Bool {
  (every span in busy { @scenes.has(Scene { mood: :busy, span }) })
    and (every span in quiet { @scenes.has(Scene { mood: :quiet, span }) })
    and every scene in @scenes {
      (if scene.mood is :busy { busy } else { quiet }).has(scene.span)
    }
}

pub table Error | message: Str {
  empty         | "a --busy or --quiet scene must end after it starts"
  after_film    | "a --busy or --quiet scene must start before the film ends"
  overlapping   | "--busy and --quiet scenes can't overlap"
}

pub fn Schedule.new(busy: [TimeRange], quiet: [TimeRange], film_length: Ms) -> Schedule {
  claim if succeeds {
    result.plays(busy, quiet) and result.film_length == film_length
  }

  var scenes =
    busy.map(span => Scene { mood: :busy, span }) + quiet.map(span => Scene { mood: :quiet, span })
  scenes.sort_by(scene => scene.span.low)

  for at, scene in scenes {
    if scene.span.low == scene.span.high { fail Error.empty }
    if scene.span.low >= film_length { fail Error.after_film }
    if at > 0 and scenes[at - 1].span.high > scene.span.low { fail Error.overlapping }
  }

  Schedule { scenes, film_length }
}

// A change of pace that's centered on a scene's edge. It reaches `reach` twelfths of a millisecond
// to each side, a unit in which both a quarter of a scene and half of the usual easing are whole.
data Easing { edge: Ms, reach: Int }

// A scene, with the easing at each of its edges. There's none at an end of the film.
pub type EasedScene { pub readonly mood: Mood, ease_in: Easing?, ease_out: Easing? }

// Whether the time is in the middle half of the part of the scene that's within the film, or
// between there and an end of the film that the scene touches.
spec fn needs_full_pace(span: TimeRange, film_length: Int, time: Int) -> Bool {
  end = min(span.high, film_length)
  (span.low == 0 or 4 * time >= 3 * span.low + end)
    and (end == film_length or 4 * time <= span.low + 3 * end)
}

pub fn Schedule.eased(self, scene_length: Ms) -> List<EasedScene> {
  claim result.size == @scenes.size and every at, scene in @scenes { result[at].mood == scene.mood }

  // Wherever a scene needs its full pace, it has taken over fully and no other has any effect.
  claim every at, scene in @scenes {
    every time: Ms {
      if needs_full_pace(scene.span, @film_length, time) {
        every other, eased in result {
          eased.presence(time) == if other == at { 1.0 } else { 0.0 }
        }
      }
    }
  }

  List.filled_by(@scenes.size, at => {
    span = @scenes[at].span
    EasedScene {
      mood: @scenes[at].mood,
      ease_in: @easing(at, span.low, scene_length),
      ease_out: @easing(at, span.high, scene_length),
    }
  })
}

// The easing at an edge of scene `at`. It takes a sixth of `scene_length`, or just enough less to
// stay out of every scene's middle half. Only the scene's own and its neighbors' can be the
// nearest.
fn Schedule.easing(self, at: Size, edge: Ms, scene_length: Ms) -> Easing? {
  proved require at < @scenes.size
    and (edge == @scenes[at].span.low or edge == @scenes[at].span.high)
  claim (result is none) == (edge == 0 or edge >= @film_length)
  claim if result is some(found) {
    found.edge == edge
      and 0 <= found.reach <= scene_length
      and every scene in @scenes { found.reach <= room(scene.span, @film_length, edge) }
      and (found.reach == scene_length
        or any scene in @scenes { found.reach == room(scene.span, @film_length, edge) })
  }

  if edge == 0 or edge >= @film_length { return none }

  var reach: Int = scene_length
  for near in max(at - 1, 0)..min(at + 2, @scenes.size) {
    span = @scenes[near].span
    end = min(span.high, @film_length)
    gap = max(span.low - edge, edge - end)
    reach = min(reach, 12 * gap + 3 * (end - span.low))
  }

  Easing { edge, reach }
}

// The time from an edge to the middle half of a scene, in twelfths of a millisecond.
spec fn room(span: TimeRange, film_length: Int, edge: Int) -> Int {
  end = min(span.high, film_length)
  if edge <= span.low {
    9 * span.low + 3 * end - 12 * edge
  } else {
    12 * edge - 3 * span.low - 9 * end
  }
}

// How far the scene has taken over at this time, from 0 to 1. An easing never gets ahead of one at
// an earlier edge, so the scenes never add up to more than 1.
pub fn EasedScene.presence(self, time: Ms) -> F64 {
  (@ease_in?.progress(time) else 1.0) - (@ease_out?.progress(time) else 0.0)
}

// Easings start in the order of their edges, so if this is true, it's true of every later scene.
pub fn EasedScene.is_yet_to_come(self, time: Ms) -> Bool {
  @ease_in is some(easing) and 12 * (time - easing.edge) <= -easing.reach
}

// Rises smoothly from 0 to 1.
fn Easing.progress(self, time: Ms) -> F64 {
  offset = time - @edge
  if 12 * offset <= -@reach { return 0.0 }
  if 12 * offset >= @reach { return 1.0 }
  share = F64(offset) / (F64(@reach) / 6.0) + 0.5
  share * share * (3.0 - 2.0 * share)
}
