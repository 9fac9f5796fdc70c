import ./chart_reader { DrawnLine, lines_in }
import ./fixtures { limited, marked, plain_film, silenced, span }
import ./layout { Caption }
import ./ranges { Pacing, RateRange, TimeRange }
import ./reading { ReadingLimits }

// The rate axis goes up to 4, and pauses to 2.
fn film_lasting(film_length: ranges.Ms, max_cps: Cps? = none) -> Film {
  pacing = Pacing {
    rate: RateRange { low: 1, high: 4 },
    pause: TimeRange { low: 0, high: 500 },
    sentence_pause: TimeRange { low: 1000, high: 2000 },
  }

  limited(plain_film(9, film_length, pacing), ReadingLimits { max_cps })
}

// A film of 10 seconds, so each is 100 pixels wide.
fn short_film() -> Film { film_lasting(10_000) }

fn cue(start: ranges.Ms, end: ranges.Ms, line: Str) -> Cue {
  Cue { start, end, caption: Caption { lines: [line] } }
}

// Fills the film with one-word cues, each followed by as long a pause. Every other ends a sentence.
fn even_cues(film_length: ranges.Ms, every_ms: Int) -> List<Cue> {
  List.filled_by(film_length / every_ms, at => {
    cue(at * every_ms, at * every_ms + every_ms / 2, if at % 2 == 0 { "A," } else { "b." })
  })
}

// These have 8, 20 and 2 characters a second.
fn uneven_cues() -> List<Cue> {
  [cue(0, 1000, "A b c d,"), cue(1500, 1700, "e f."), cue(4500, 6500, "G h.")]
}

// The rate that counts pauses comes first.
fn drawn_lines(film_length: ranges.Ms, cues: [Cue], max_cps: Cps? = none) -> List<DrawnLine> {
  lines_in(draw(film_lasting(film_length, max_cps), cues))
}

type FewCues = Int where 1 <= it <= 6
type CueSpacing = Int where 2 <= it <= 60_000

test "any line of one point is a dot 8 pixels across or more, and the others are thin" (
  count: FewCues,
  every_ms: CueSpacing,
) {
  lines = drawn_lines(count * every_ms, even_cues(count * every_ms, every_ms))
  expect lines.size == min(count + 1, 4)
  for line in lines {
    expect if line.points.size == 1 {
      line.round_stroke_width >= 8
    } else {
      line.round_stroke_width == 2
    }
  }
}

// With one cue that runs to the end of the film, there's no pause to tell the two rates apart.
test "a dot still shows when another is painted in the same place" {
  [under, over] = drawn_lines(3000, [cue(1000, 3000, "A b.")]) else panic("not two lines")
  expect under.points == over.points
  expect under.round_stroke_width >= over.round_stroke_width + 4
}

type CrowdedFilm = ranges.Ms where it >= 10_000

test "a line has at most 1000 points, however many cues there are" (film_length: CrowdedFilm) {
  sizes = drawn_lines(film_length, even_cues(film_length, film_length / 2500))
    .map(line => line.points.size)
  expect sizes.size == 4 and sizes[0] <= 150
  expect sizes[1..].all(size => 900 <= size <= 1000)
}

test "the rate that counts pauses is averaged over 15 seconds or more" {
  expect drawn_lines(60_000, even_cues(60_000, 100))[0].points
    == ["189,215", "439,215", "689,215", "939,215"]
  expect drawn_lines(59_999, even_cues(59_999, 100))[0].points.size == 3
}

// The last cue was once averaged by itself, and showed as 4 words per second.
test "a cue at the very end makes no spike in the rate that counts pauses" {
  cues = even_cues(15_000, 1000) + [cue(15_750, 16_000, "End.")]
  expect drawn_lines(16_000, cues)[0].points == ["564,282.5"]
}

test "each line passes through what the cues measure" {
  svg = draw(short_film(), [
    cue(0, 1000, "A b c d,"),
    cue(1500, 2500, "e f."),
    cue(4500, 6500, "G h."),
  ])
  expect svg.contains(">Seed 9: 8 words in 3 cues<")
  expect svg.contains(`d="M114,80 264,215 614,282.5h0" fill="none" stroke="#14508f"`)
  expect svg.contains(`,296h0" fill="none" stroke="#8fb3d9"`)  // 0.8 words per second overall
  expect svg.contains(`d="M164,525h0" fill="none" stroke="#c98a1b"`)
  expect svg.contains(`d="M314,420h0" fill="none" stroke="#7a3b8f"`)
}

test "a marked scene is shaded, as far as the end of the film" {
  svg = draw(marked(short_film(), quiet: [span(8000, 60_000)]), [cue(0, 1000, "A.")])
  expect svg.contains(`<rect x="864" y="80" width="200" height="270" fill="#e2f2e8"`)
  expect svg.count(">quiet<") == 2
}

test "a busy scene has its own shade, and a narrow one no label" {
  svg = draw(marked(short_film(), busy: [span(1000, 1300)]), [cue(0, 1000, "A.")])
  expect svg.contains(`<rect x="164" y="80" width="30" height="270" fill="#fde6dc"`)
  expect not svg.contains(">busy<")
}

test "a track with no pauses has no legend for them" {
  svg = draw(short_film(), [cue(0, 1000, "A.")])
  expect svg.contains("1 word in 1 cue<") and not svg.contains("a sentence")
}

test "the axis grows to hold a rate above the range" {
  expect draw(short_film(), [cue(0, 200, "A.")]).contains(`d="M74,80h0"`)
}

test "--max-cps adds a panel below the others, with the same times and scenes" {
  film = marked(short_film(), quiet: [span(8000, 60_000)])
  plain = draw(film, uneven_cues())
  svg = draw(limited(film, ReadingLimits { max_cps: 12.5 }), uneven_cues())
  expect plain.contains(`viewBox="0 0 1100 600" width="1100" height="600"`)

  others = plain.trim_suffix("</svg>\n").replace(`600"`, `870"`)
  panel = svg.strip_prefix(others) else panic("the other panels changed")
  expect panel.starts_with(`<text x="64" y="618" font-weight="bold">Characters per second<`)
  expect panel.contains(`<rect x="864" y="630" width="200" height="200" fill="#e2f2e8"`)
  expect panel.contains(`<text x="564" y="850" text-anchor="middle">0:05<`)
  expect panel.contains(`d="M114,750 224,630 614,810h0" fill="none"`)
  expect panel.contains(`d="M64 705h1000" stroke="#c0392b" stroke-width="1.5" stroke-dasharray`)
  expect panel.contains(">limit of 12.5<") and panel.contains(">fastest cue<")
}

test "--min-duration alone adds no panel" {
  expect draw(limited(short_film(), ReadingLimits { min_duration: 500 }), uneven_cues())
    == draw(short_film(), uneven_cues())
}

test "the axis reaches a limit that's far above every cue" {
  svg = draw(limited(short_film(), ReadingLimits { max_cps: 1000 }), uneven_cues())
  expect svg.contains(`d="M64 630h1000" stroke="#c0392b"`)
}

test "the reading speed of a single cue is a dot" {
  expect drawn_lines(3000, [cue(1000, 3000, "A b.")], max_cps: 4).last()
    == DrawnLine { points: ["730.7,730"], round_stroke_width: 12 }
}

type CueIndex = Int where 0 <= it < 2500

test "one fault among thousands of cues keeps its height, in at most 1000 points" (at: CueIndex) {
  var cues = even_cues(2_500_000, 1000)  // Each has 4 characters a second.
  cues[at].end = cues[at].start + 100
  line = drawn_lines(2_500_000, cues, max_cps: 10)[4]
  expect 900 <= line.points.size <= 1000
  expect line.points.count(point => point.ends_with(",630")) == 1
  expect line.points.count(point => point.ends_with(",790")) == line.points.size - 1
}

test "silences that overlap are one grey band in every panel, as far as the end of the film" {
  film = limited(marked(short_film(), quiet: [span(8000, 60_000)]), ReadingLimits { max_cps: 17 })
  svg = draw(silenced(film, [span(9000, 60_000), span(8000, 9500)]), uneven_cues())
  expect svg.count(`fill="#808080"`) == 3 and svg.count(">silent<") == 3
  for (top, height) in [(80, 270), (420, 140), (630, 200)] {
    expect svg.contains(
      `<rect x="864" ` + "y=\"{top}\" width=\"200\" height=\"{height}\" fill=\"#808080\""
    )

    // The scene that's under it keeps its own label.
    for (drop, label) in [(14, "quiet"), (28, "silent")] {
      expect svg.contains(
        "x=\"964\" y=\"{top + drop}\" text-anchor=\"middle\" font-size=\"12\">{label}<"
      )
    }
  }
}

test "the briefest silence can be seen, and is labelled in the legend" {
  svg = draw(silenced(short_film(), [span(3000, 3001), span(4000, 4300)]), uneven_cues())
  expect svg.contains(`<rect x="364" y="80" width="1" height="270" fill="#808080"`)
  expect svg.contains(`<text x="615" y="68">silent<`)
    and svg.contains(`<text x="615" y="408">silent<`)
  expect svg.count(">silent<") == 2
}

test "a wait for a silence doesn't flatten the pauses" {
  cues = [cue(0, 500, "A."), cue(1500, 2000, "B."), cue(9000, 9500, "C.")]
  svg = draw(silenced(short_film(), [span(3000, 9000)]), cues)
  expect svg.contains(`d="M114,490h0" fill="none" stroke="#7a3b8f"`)
}

// Even cues at a pace of their own, and then a silence that's over two pixels wide.
data Talk { half_seconds: HalfSeconds, cue_count: CueCount, silent_ms: SilentMs }
type HalfSeconds = Int where 1 <= it <= 4
type CueCount = Int where 1 <= it <= 40
type SilentMs = Int where 2000 <= it <= 60_000
type Talks = List<Talk> where 1 <= it.size <= 4

// The pace is steady between silences, so a point is only off if it counts something beyond them.
test "each line has one piece between silences, which shows just the dialogue there" (
  talks: Talks,
  opening_ms: SilentMs?,
  ends_silent: Bool,
) {
  var cues = List<Cue>(), spans = List<TimeRange>(), time: Int = opening_ms else 0
  var silent: List<TimeRange> = if time > 0 { [span(0, time)] } else { [] }
  for talk in talks {
    length = 500 * talk.half_seconds * talk.cue_count
    for each in even_cues(length, 500 * talk.half_seconds) {
      cues.push(Cue { ..each, start: time + each.start, end: time + each.end })
    }

    spans.push(span(time, time + length))
    silent.push(span(time + length, time + length + talk.silent_ms))
    time += length + talk.silent_ms
  }

  if not ends_silent { time = (silent.pop() else panic("there's a talk")).low }
  svg = draw(silenced(film_lasting(time, max_cps: 10), silent), cues)

  // A line needs so many cues to have a point. Its height is for a cue each second, and is then
  // multiplied by a power of the seconds for each cue.
  (color, least_cues, bottom, height, power) = each(
    ("#8fb3d9", 1, 350.0, 67.5, -1),
    ("#14508f", 1, 350.0, 135.0, -1),
    ("#c98a1b", 2, 560.0, 35.0, 1),
    ("#7a3b8f", 3, 560.0, 35.0, 1),
    ("#1f7a6b", 1, 830.0, 80.0, -1),
  )

  var pieces = lines_in(svg, color)
  for at, talk in talks {
    if talk.cue_count < least_cues { continue }

    expect not pieces.is_empty()
    piece = pieces.remove(0)
    expect (piece.round_stroke_width >= 8) == (piece.points.size == 1)
    for (x, y) in piece.coordinates() {
      expect F64(spans[at].low) < (x - 64.0) * F64(time) / 1000.0 < F64(spans[at].high)
      expect (y - (bottom - height * (F64(talk.half_seconds) / 2.0).powi(power))).abs() < 0.1
    }
  }

  expect pieces.is_empty()
}

test "a line stops at a silence of two pixels, and runs on across a narrower one" {
  (silent_ms, piece_count) = each((19, 1), (20, 2))
  svg = draw(silenced(short_film(), [span(3000, 3000 + silent_ms)]), uneven_cues())
  expect lines_in(svg, "#14508f").size == piece_count
    and lines_in(svg, "#8fb3d9").size == piece_count
  expect svg.count(">while speaking<") == 1
}

type BriefMs = Int where 1 <= it <= 200

// The silences are from under a pixel wide to over two, and the cues fill the time between them.
test "a line has at most 1000 points, however many pieces it's in" (
  talk_ms: BriefMs,
  silent_ms: BriefMs,
) {
  set_time_limit(120s)
  var cues = List<Cue>(), silent = List<TimeRange>()
  for start in 0..50_000 - talk_ms by talk_ms + silent_ms {
    for time in start..start + talk_ms by 10 {
      cues.push(
        cue(time, min(time + 5, start + talk_ms), if cues.size % 2 == 0 { "A," } else { "b." })
      )
    }

    silent.push(span(start + talk_ms, start + talk_ms + silent_ms))
  }

  svg = draw(silenced(film_lasting(50_000, max_cps: 10), silent), cues)
  for color in ["#8fb3d9", "#14508f", "#c98a1b", "#7a3b8f", "#1f7a6b"] {
    expect lines_in(svg, color).sum(piece => piece.points.size) <= 1000
  }
}
