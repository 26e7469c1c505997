// What the charts pick out. None of this changes the study.
import ../rules/curve { Point }
import ../rules/split { Fold }
import ./session

var chosen: Fold? = none

// With fewer than five rows, the chosen fold may be empty.
pub live fold: Fold? = if @chosen is some(number) and has_rows(number) { number } else { none }

pub fn has_rows(number: Fold) -> Bool { session.study.rows.any(row => row.fold == number) }

pub fn toggle(number: Fold) {
  @chosen = if @chosen == number { none } else { number }
}

// Given a point for each of the study's rows, this returns those of the fold that's picked out.
pub fn in_fold(points: [Point]) -> List<Point> {
  var found = List<Point>()
  for i, row in session.study.rows {
    if @fold == row.fold { found.push(points[i]) }
  }

  found
}
