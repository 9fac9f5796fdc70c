fn span(low: Ms, high: Ms) -> TimeRange { TimeRange { low, high } }

test "scenes are put in order, and may touch or run past the end of the film" {
  schedule = Schedule([span(50, 200), span(0, 10)], [span(10, 50)], 100)
  expect schedule.scenes.map(scene => scene.mood) == [:busy, :quiet, :busy]
}

test "scenes that overlap are refused" {
  other = each(span(0, 11), span(19, 30), span(12, 13), span(10, 20))
  expect Schedule([span(10, 20)], [other], 100) fails :overlapping
  expect Schedule([span(10, 20), other], [], 100) fails :overlapping
}

test "a scene needs some of the film's time" {
  expect Schedule([span(5, 5)], [], 100) fails :empty
  expect Schedule([], [span(100, 110)], 100) fails :after_film
}

test "a scene eases in and out around its edges" {
  scene = Scene { mood: :busy, span: span(100, 200) }
  times: List<Ms> = [0, 90, 100, 110, 190, 200, 210]
  expect times.map(time => scene.presence(time, 20.0)) == [0.0, 0.0, 0.5, 1.0, 1.0, 0.5, 0.0]
}
