import ./fixtures { span }

test "scenes are put in order, and may touch or run past the end of the film" {
  schedule = Schedule([span(50, 200), span(0, 10)], [span(10, 50)], 100)
  expect schedule.scenes.map(scene => scene.mood) == [:busy, :quiet, :busy]
}

test "scenes that overlap are refused" {
  other = each(span(0, 11), span(19, 30), span(12, 13), span(10, 20))
  expect Schedule([span(10, 20)], [other], 100) fails :overlapping
  expect Schedule([span(10, 20), other], [], 100) fails :overlapping
}

test "a scene needs some of the film's time" {
  expect Schedule([span(5, 5)], [], 100) fails :empty
  expect Schedule([], [span(100, 110)], 100) fails :after_film
}

test "a scene eases in and out around its edges" {
  scene = Schedule([span(100, 200)], [], 300).eased(120)[0]
  times: List<Ms> = [0, 90, 100, 110, 190, 200, 210]
  expect times.map(time => scene.presence(time)) == [0.0, 0.0, 0.5, 1.0, 1.0, 0.5, 0.0]
}

// When each scene's easing in and out starts and stops, in milliseconds, at the default scene
// length.
fn easing_times(schedule: Schedule) -> List<(Int, Int)> {
  schedule.eased(120_000).flat_map(scene => {
    [scene.ease_in, scene.ease_out].filter_map(easing => {
      easing.map(found => (found.edge - found.reach / 12, found.edge + found.reach / 12))
    })
  })
}

test "easing stops at the nearest middle half, even across a gap" {
  expect easing_times(Schedule([span(6000, 12_000)], [], 60_000))
    == [(4500, 7500), (10_500, 13_500)]
  expect easing_times(Schedule([span(0, 8000)], [span(8000, 14_000)], 60_000))
    == [(6500, 9500), (6500, 9500), (12_500, 15_500)]
  expect easing_times(Schedule([span(0, 50_000)], [span(51_000, 90_000)], 55_000))
    == [(48_000, 52_000), (50_000, 52_000)]
}
