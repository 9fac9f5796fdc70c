// Draws a track's words per second over time as SVG, with its pauses and any reading speed below.
import markup
import ./axis { Tick }
import ./dialogue { Film }
import ./measure { Passage, Point }
import ./ranges { Thousandths, TimeRange }
import ./reading { Cps }
import ./scenes { Mood }
import ./track { Cue }

const width = 1100
const plot_left = 64.0
const plot_pixels = 1000
const plot_width = F64(plot_pixels)
const bottom_margin = 40.0

// How many points a line has at most, however long the film is.
const most_points = 1000

// The overall rate jumps at every pause, so it's averaged over several sentences.
const most_overall_points = 150
const shortest_overall_window_ms = 15_000

// A line stops at a silence that's at least this many pixels wide. No window of time reaches across
// so wide a silence, so stopping there doesn't take a line past `most_points`.
const narrowest_break = 2

// A panel's second line is painted over its first, so the first has the larger dots.
const large_dot = 12
const small_dot = 8

// A line has a piece for each passage, which is empty if there's nothing to measure there.
data Series { name: Text, color: Text, dot_width: Int, pieces: List<List<Point>> }

// `highest` is the top of the range that was asked for, which the axis shows even if it's unused.
data Panel {
  title: Text,
  top: F64,
  height: F64,
  highest: F64,
  series: List<Series>,
  limit: Cps? = none,
}

pub fn draw(film: Film, cues: [Cue]) -> Text {
  words = cues.sum(cue => cue.caption.word_count())
  summary =
    "Seed {film.seed}: {words.with_noun("word", "words")} in {cues.size.with_noun("cue", "cues")}"
  passages = passages_of(film, cues)
  var panels: List<Panel> = [rate_panel(film, passages), pause_panel(film, passages)]
  if film.limits.reading.max_cps is some(limit) {
    panels.push(reading_panel(film, passages, limit))
  }

  lowest = panels[panels.size - 1]
  height = lowest.top + lowest.height + bottom_margin
  svg: Html = """
    <svg xmlns="http://www.w3.org/2000/svg" viewBox="0 0 {width} {height}" width="{width}" height="{height}" font-family="sans-serif" font-size="13" fill="#444">
    <title>Dialogue pace. {summary}</title>
    <rect width="{width}" height="{height}" fill="white"/>
    <text x="{plot_left}" y="32" font-size="20" font-weight="bold" fill="#111">Dialogue pace</text>
    <text x="{plot_left + plot_width}" y="32" text-anchor="end">{summary}</text>
    {panels.map(panel => draw_panel(panel, film))}</svg>

    """

  svg.xml()
}

fn passages_of(film: Film, cues: [Cue]) -> List<Passage> {
  film_length = film.limits.film_length
  breaks = film.limits.silences.at_least((narrowest_break * film_length).ceil_div(plot_pixels))
  measure.passages(cues, breaks, film_length)
}

fn window_ms(film: Film, point_count: Int) -> Int { film.limits.film_length / point_count + 1 }

fn rate_panel(film: Film, passages: [Passage]) -> Panel {
  speaking = passages.map(each => measure.speaking_rate(each.cues, window_ms(film, most_points)))
  overall_window = max(window_ms(film, most_overall_points), shortest_overall_window_ms)
  overall = passages.map(each => measure.overall_rate(each.cues, each.end, overall_window))
  Panel {
    title: "Words per second",
    top: 80.0,
    height: 270.0,
    highest: float_of(film.limits.pacing.rate.high),
    series: [
      Series { name: "counting pauses", color: "#8fb3d9", dot_width: large_dot, pieces: overall },
      Series { name: "while speaking", color: "#14508f", dot_width: small_dot, pieces: speaking },
    ],
  }
}

fn pause_panel(film: Film, passages: [Passage]) -> Panel {
  window = window_ms(film, most_points)
  silent = film.limits.silences
  after_sentence = passages.map(each => measure.pauses(each.cues, :after_sentence, silent, window))
  mid_sentence = passages.map(each => measure.pauses(each.cues, :mid_sentence, silent, window))
  Panel {
    title: "Pauses, in seconds",
    top: 420.0,
    height: 140.0,
    highest: F64(film.limits.pacing.sentence_pause.high) / 1000.0,
    series: [
      Series {
        name: "within a sentence",
        color: "#c98a1b",
        dot_width: large_dot,
        pieces: mid_sentence,
      },
      Series {
        name: "after a sentence",
        color: "#7a3b8f",
        dot_width: small_dot,
        pieces: after_sentence,
      },
    ],
  }
}

fn reading_panel(film: Film, passages: [Passage], limit: Cps) -> Panel {
  peaks = passages.map(each => measure.peak_reading_speed(each.cues, window_ms(film, most_points)))
  Panel {
    title: "Characters per second",
    top: 630.0,
    height: 200.0,
    highest: float_of(limit),
    series: [Series { name: "fastest cue", color: "#1f7a6b", dot_width: large_dot, pieces: peaks }],
    limit,
  }
}

fn float_of(number: Thousandths) -> F64 { F64(number.units) / 1000.0 }

// Where a panel's times and values go on the page.
data Scale { film_length: F64, top_value: F64, top: F64, bottom: F64 }

fn Scale.x(self, time_ms: F64) -> F64 { tenths(plot_left + plot_width * time_ms / @film_length) }

fn Scale.y(self, value: F64) -> F64 { tenths(@bottom - (@bottom - @top) * value / @top_value) }

// The baseline of the panel's title and its legend.
fn Scale.heading_y(self) -> F64 { @top - 12.0 }

// The width of the part of the span that's within the film.
fn Scale.width(self, span: TimeRange) -> F64 {
  tenths(@x(min(F64(span.high), @film_length)) - @x(F64(span.low)))
}

fn tenths(pixels: F64) -> F64 { (pixels * 10.0).round() / 10.0 }

fn draw_panel(panel: Panel, film: Film) -> Html {
  // Rounding a very short cue to whole milliseconds can take its rate above the range.
  var highest = panel.highest
  for series in panel.series {
    for piece in series.pieces {
      for point in piece { highest = max(highest, point.value) }
    }
  }

  ticks = axis.value_ticks(highest)
  scale = Scale {
    film_length: F64(film.limits.film_length),
    top_value: ticks[ticks.size - 1].value,
    top: panel.top,
    bottom: panel.top + panel.height,
  }

  // From the right, the legend has a slot for each line, then for any limit, and then for silences.
  limit_slot = panel.series.size
  silent_slot = if panel.limit is none { limit_slot } else { limit_slot + 1 }

  bands = film.schedule.scenes.map(scene => draw_band(band_for(scene.mood), scene.span, scale))
  silent = draw_silences(film.limits.silences.spans, silent_slot, scale)
  values = ticks.map(tick => draw_value_tick(tick, scale))
  times = axis.time_ticks(film.limits.film_length).map(tick => draw_time_tick(tick, scale))
  lines = List.filled_by(panel.series.size, slot => draw_series(panel.series[slot], slot, scale))

  // Held cues lie along the limit, so it's painted over their line.
  limit: Html = if panel.limit is some(cps) { draw_limit(cps, limit_slot, scale) } else { "" }

  """
    <text x="{plot_left}" y="{scale.heading_y()}" font-weight="bold">{panel.title}</text>
    {bands}{silent}{values}{times}{lines}{limit}
    """
}

const label_width = 34.0  // A narrower band has no room for its label.

// How each kind of band is drawn. The name is its label. A silence may overlap a marked scene, so
// it lets the scene show through, and its label is further from the top.
table Band | color: Str | opacity: Str? | label_drop: F64 | least_width: F64 {
  busy     | "#fde6dc"  | none          | 14.0            | 0.0
  quiet    | "#e2f2e8"  | none          | 14.0            | 0.0
  silent   | "#808080"  | "0.25"        | 28.0            | 1.0
}

table band_for(mood: Mood) -> Band {
  :busy  => :busy
  :quiet => :quiet
}

fn draw_band(band: Band, span: TimeRange, scale: Scale) -> Html {
  left = scale.x(F64(span.low))
  band_width = max(scale.width(span), band.least_width)
  label = if band_width >= label_width { band.name } else { "" }
  """
    <rect x="{left}" y="{scale.top}" width="{band_width}" height="{scale.bottom - scale.top}" fill="{band.color}" fill-opacity="{band.opacity}"/>
    <text x="{tenths(left + band_width / 2.0)}" y="{scale.top + band.label_drop}" text-anchor="middle" font-size="12">{label}</text>

    """
}

// Draws the bands, and an entry in the legend if any is too narrow for its label.
fn draw_silences(spans: [TimeRange], slot: Int, scale: Scale) -> Html {
  bands = spans.map(span => draw_band(:silent, span, scale))
  if spans.all(span => scale.width(span) >= label_width) { return "{bands}" }
  "{bands}{draw_legend_entry(:box(:silent), Band.silent.name, slot, scale)}"
}

fn draw_value_tick(tick: Tick, scale: Scale) -> Html {
  y = scale.y(tick.value)
  """
    <path d="M{plot_left} {y}h{plot_width}" stroke="black" stroke-opacity="0.12"/>
    <text x="{plot_left - 8.0}" y="{y}" dy="4" text-anchor="end">{tick.label}</text>

    """
}

fn draw_time_tick(tick: Tick, scale: Scale) -> Html {
  x = scale.x(tick.value)
  """
    <path d="M{x} {scale.bottom}v5" stroke="#888"/>
    <text x="{x}" y="{scale.bottom + 20.0}" text-anchor="middle">{tick.label}</text>

    """
}

// Draws the line and its entry in the legend.
fn draw_series(series: Series, slot: Int, scale: Scale) -> Html {
  if series.pieces.all(piece => piece.is_empty()) { return "" }
  pieces = series.pieces.map(piece => draw_piece(piece, series.color, series.dot_width, scale))
  "{pieces}{draw_legend_entry(:line(series.color), series.name, slot, scale)}"
}

// The segment of no length, h0, makes a single point show as a dot as wide as the stroke.
fn draw_piece(piece: [Point], color: Str, dot_width: Int, scale: Scale) -> Html {
  if piece.is_empty() { return "" }
  points = piece.map(point => "{scale.x(point.time_ms)},{scale.y(point.value)}").join(" ")
  stroke_width = if piece.size == 1 { dot_width } else { 2 }
  """
    <path d="M{points}h0" fill="none" stroke="{color}" stroke-width="{stroke_width}" stroke-linejoin="round" stroke-linecap="round"/>

    """
}

// Draws the dashed line and its entry in the legend.
fn draw_limit(limit: Cps, slot: Int, scale: Scale) -> Html {
  label = "limit of {limit.text().without_trailing_zeros()}"
  """
    {draw_dashes(plot_left, scale.y(float_of(limit)), plot_width)}
    {draw_legend_entry(:dashes, label, slot, scale)}
    """
}

fn draw_dashes(left: F64, y: F64, length: F64) -> Html {
  """
    <path d="M{left} {y}h{length}" stroke="#c0392b" stroke-width="1.5" stroke-dasharray="8 4"/>
    """
}

// The sample that an entry in the legend shows before its label.
type Swatch = line(color: Str) | dashes | box(Band)

const first_slot_left = plot_left + plot_width - 145.0
const slot_width = 165.0
const swatch_width = 20.0
const swatch_height = 12.0
const swatch_gap = 6.0  // This is between a swatch and its label.

// The legend's slots are counted from the right.
fn draw_legend_entry(swatch: Swatch, label: Str, slot: Int, scale: Scale) -> Html {
  left = first_slot_left - slot_width * F64(slot)
  middle = scale.heading_y() - 4.0  // This is halfway up the label's letters.
  sample: Html = match swatch {
    :line(color) => """
      <path d="M{left} {middle}h{swatch_width}" stroke="{color}" stroke-width="3"/>
      """
    :dashes => draw_dashes(left, middle, swatch_width)
    :box(band) => """
      <rect x="{left}" y="{middle - swatch_height / 2.0}" width="{swatch_width}" height="{swatch_height}" fill="{band.color}" fill-opacity="{band.opacity}"/>
      """
  }

  """
    {sample}
    <text x="{left + swatch_width + swatch_gap}" y="{scale.heading_y()}">{label}</text>

    """
}
