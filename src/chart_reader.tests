// Reads the measured lines back from a chart's SVG, using none of the program's code.

// The points are written "x,y". A round stroke on a single point is a dot as wide as the stroke.
pub data DrawnLine { points: List<Text>, round_stroke_width: Int }

// The lines and dots in the order that they're painted. With a color, it leaves out the other
// lines.
pub fn lines_in(svg: Str, color: Str = "") -> List<DrawnLine> {
  svg.lines().filter_map(line => {
    (path, some(style)) = line.cut_text(`h0" fill="none" stroke="` + color) else return none
    expect style.contains(`stroke-linecap="round"`)
    DrawnLine {
      points: (try path.cut_text(`d="M`).1).words().map(point => Text(point)),
      round_stroke_width: try (try style.cut_text(`stroke-width="`).1).cut('"').0.to_int(),
    }
  })
}

pub fn DrawnLine.coordinates(self) -> List<(F64, F64)> {
  @points.map(point => {
    (x, some(y)) = point.cut(',') else panic("not a point")
    (x.to_float() else panic("no x"), y.to_float() else panic("no y"))
  })
}
