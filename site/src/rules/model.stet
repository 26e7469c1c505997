// What the analyst chooses: the shape of the pieces, and the knots between them.

pub const max_knots = 12

pub table Shape | degree: Size | label: Str {
  straight      | 1            | "Straight"
  quadratic     | 2            | "Quadratic"
  cubic         | 3            | "Cubic"
}

// The pieces on either side of a knot always meet. At a smooth knot their slopes agree too, and so
// does their curvature if they're cubic.
pub table Joint | label: Str {
  sharp         | "Sharp"
  smooth        | "Smooth"
}

// A knot keeps its id, and so its letter, when it's dragged past another.
pub type KnotId = Int where 0 <= it < max_knots

pub data Knot { key id: KnotId, x: F64, joint: Joint = :sharp }

pub fn Knot.letter(self) -> Text { "{Char(u8(65 + @id))}" }

// The knots run from left to right. Any that didn't would leave an empty piece, which is refused.
pub data Model { shape: Shape, knots: List<Knot> = [] }

pub spec fn Model.is_in_order(self) -> Bool {
  every later in 0..@knots.size {
    not @knots[later].x.is_nan()
      and every earlier in 0..later { @knots[earlier].x < @knots[later].x }
  }
}

// Piece 0 is left of the first knot, and each knot starts the next piece.
pub spec fn Model.has_in_piece(self, x: F64, piece: Int) -> Bool {
  0 <= piece <= @knots.size
    and (piece == 0 or @knots[piece - 1].x <= x)
    and (piece == @knots.size or x < @knots[piece].x)
}

pub spec fn Model.has_in_one_piece(self, x: F64) -> Bool {
  any piece in 0..=@knots.size {
    @has_in_piece(x, piece)
      and every other in 0..=@knots.size { other == piece or not @has_in_piece(x, other) }
  }
}

pub proof fn lies_in_one_piece(x: F64, model: Model) {
  require model.is_in_order() and not x.is_nan()
  claim model.has_in_one_piece(x)

  // An x is in the piece that ends at the first knot beyond it, or else in the last piece.
  prove model.has_in_piece(x, model.knots.find_where(knot => x < knot.x) else model.knots.size)
}

// The stretch of x that one piece covers. The first and last pieces each have an open end.
pub data Stretch { from: F64?, to: F64? }

// A point that's exactly on a knot belongs to the piece on its right. Nothing is on either side
// of a knot that isn't a number.
pub fn Stretch.holds(self, x: F64) -> Bool {
  if @from is some(from) and not (from <= x) { return false }
  if @to is some(to) and not (x < to) { return false }
  true
}

pub fn Model.stretch(self, piece: Int) -> Stretch {
  require 0 <= piece <= @knots.size
  claim every x: F64 { result.holds(x) == @has_in_piece(x, piece) }

  Stretch { from: @knots.get(piece - 1)?.x, to: @knots.get(piece)?.x }
}

pub fn Model.knot(self, id: KnotId) -> Knot? { @knots.first_where(knot => knot.id == id) }

// Two straight pieces with the same slope would be one line, so they can only meet at a corner. The
// knot remembers its own choice for when the pieces are curved again.
pub fn Model.joint_at(self, knot: Knot) -> Joint {
  if @shape == :straight { :sharp } else { knot.joint }
}

pub fn Model.has_distinct_ids(self) -> Bool {
  every later in 0..@knots.size {
    every earlier in 0..later { @knots[earlier].id != @knots[later].id }
  }
}

pub fn Model.unused_id(self) -> KnotId? {
  for id in 0..max_knots {
    if @knot(id) is none { return id }
  }

  none
}

pub fn Model.without(self, id: KnotId) -> Model {
  claim result.shape == @shape
  claim identical(result.knots, @knots.filter(knot => knot.id != id))

  Model { shape: @shape, knots: @knots.filter(knot => knot.id != id) }
}

pub proof fn takes_away_one_knot(model: Model, i: Int) {
  require model.has_distinct_ids() and 0 <= i < model.knots.size
  claim identical(model.without(model.knots[i].id).knots, model.knots.without(i))

  // No knot on either side has its id, so the filter keeps them all.
  (knots, id) = (model.knots, model.knots[i].id)
  filter_all(knots[..i], knot => knot.id != id)
  filter_all(knots[i + 1..], knot => knot.id != id)
}

// Adds the knot, in place of any that has its id.
pub fn Model.placing(self, knot: Knot) -> Model {
  claim result.shape == @shape
  claim any i, placed in result.knots {
    identical(placed, knot) and identical(result.knots.without(i), @without(knot.id).knots)
  }

  var model = @without(knot.id)
  model.knots.insert(model.knots.count(other => other.x < knot.x), knot)
  model
}
