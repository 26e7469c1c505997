// Turns data into SVG paths. One path holds all of a chart's dots, so thousands stay quick.
import ../rules/curve { Curve, Piece, Point }
import ./scale { Scale }

const pixels_per_segment = 6.0

pub data Plane { x: Scale, y: Scale }

fn Plane.place(self, point: Point) -> Text { "{@x.pixel(point.x)} {@y.pixel(point.y)}" }

// Each dot is a line of no length, which a round cap turns into a circle.
pub fn Plane.dots(self, points: [Point]) -> Text {
  points.map(point => "M{@place(point)}h0").join("")
}

pub fn Plane.stems(self, points: [Point]) -> Text {
  zero = @y.pixel(0.0)
  points.map(point => "M{@place(point)}V{zero}").join("")
}

pub fn Plane.line(self, points: [Point]) -> Text {
  "M" + points.map(point => @place(point)).join("L")
}

// The corners of the area between a line and a level, wherever the line is the lower.
pub fn Plane.area(self, points: [Point], level: F64) -> Text {
  var outline = points.map(point => Point { x: point.x, y: min(point.y, level) })
  outline.extend([points[points.size - 1], points[0]].map(point => Point { x: point.x, y: level }))
  outline.map(point => @place(point)).join(" ")
}

// Each piece is traced from end to end, so a corner is drawn exactly at its knot.
pub fn Plane.trace(self, curve: Curve) -> Text {
  @line(curve.pieces.flat_map(piece => @along(piece)))
}

fn Plane.along(self, piece: Piece) -> List<Point> {
  width = @x.pixel(piece.end) - @x.pixel(piece.start)
  segments = (width / pixels_per_segment).to_int_clamped(4, 500)
  List.filled_by(segments + 1, i => {
    x = piece.start + (piece.end - piece.start) * F64(i) / F64(segments)
    Point { x, y: piece.at(x) }
  })
}
