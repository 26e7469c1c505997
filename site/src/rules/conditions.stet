// Finds all the ways to meet some conditions, each of which says that a weighted sum of the
// unknowns is zero. This is Gaussian elimination, for weights of wildly different sizes.

// Rounding that's magnified this much is still under a billionth, which is what scoring allows.
const most_magnification = 1e6

// A page is slow to make lists of numbers, so all the conditions share two.
pub type Conditions {
  unknowns: Size,
  rows: List<Row>,
  weights: List<F64>,
  // For each weight, the size of the largest number that went into it, which sets its rounding.
  sources: List<F64>,
}

type Row {
  // Its weights are the numbers from `at` on, and are zero except for the unknowns in from..to.
  at: Size,
  from: Size,
  to: Size,
  // The unknown with the largest weight, and that weight's share of them all.
  lead: Size,
  lead_share: F64,
}

// This has room for `count` conditions.
pub fn Conditions.new(count: Size, unknowns: Size) -> Conditions {
  size = count * unknowns
  Conditions {
    unknowns,
    rows: [],
    weights: List.filled(size, 0.0),
    sources: List.filled(size, 0.0),
  }
}

// Asks for the unknowns from `first` on, multiplied by `weights`, to add up to zero.
pub fn Conditions.add(edit self, first: Size, weights: [F64]) {
  at = @rows.size * @unknowns
  for i, weight in weights {
    @weights[at + first + i] = weight
    @sources[at + first + i] = weight.abs()
  }

  @rows.push(@row_for(at, first, first + weights.size))
}

fn Conditions.row_for(self, at: Size, from: Size, to: Size) -> Row {
  var lead = from, largest = 0.0, total = 0.0
  for unknown in from..to {
    size = @weights[at + unknown].abs()
    total += size
    if size > largest { (lead, largest) = (unknown, size) }
  }

  Row { at, from, to, lead, lead_share: largest / total }
}

// Returns none if rounding could spoil the solutions.
pub fn Conditions.solve(take self) -> Solutions? {
  var used = List<Row>()
  while not @rows.is_empty() {
    // The condition that comes nearest to naming a single unknown disturbs the others least.
    var best = 0
    for i, row in @rows {
      if row.lead_share > @rows[best].lead_share { best = i }
    }

    next = @rows.swap_remove(best)
    if not @is_sound(next) { return none }
    for i in 0..@rows.size {
      if @sources[@rows[i].at + next.lead] != 0.0 { @eliminate(i, next) }
    }

    used.push(next)
  }

  var found = Solutions(@unknowns, used)
  for row in reverse used { found.bind(row, @weights[row.at..]) }
  found
}

fn Conditions.is_sound(self, row: Row) -> Bool {
  size = @weights[row.at + row.lead].abs()
  @sources[row.at + row.from..row.at + row.to].all(source => source / size <= most_magnification)
}

// Takes away from a row the multiple of `used` that leaves out its lead.
fn Conditions.eliminate(edit self, index: Int, used: Row) {
  (at, pivot) = (@rows[index].at, @weights[used.at + used.lead])
  factor = @weights[at + used.lead] / pivot
  factor_source = @sources[at + used.lead] / pivot.abs()
  for unknown in used.from..used.to {
    source = @sources[used.at + unknown]
    if source == 0.0 { continue }
    weight = @weights[used.at + unknown]
    @weights[at + unknown] -= factor * weight
    added = max(factor.abs() * source, factor_source * weight.abs())
    @sources[at + unknown] = max(@sources[at + unknown], added)
  }

  @weights[at + used.lead] = 0.0
  @sources[at + used.lead] = 0.0
  @rows[index] = @row_for(at, min(@rows[index].from, used.from), max(@rows[index].to, used.to))
}

// Any values of the free unknowns give a solution, and there are no others.
pub type Solutions {
  pub readonly free_count: Size,
  // Each unknown's place among the free ones, unless it's a mix of them.
  places: List<Size?>,
  // Such a mix has the shares from its unknown × `free_count` on.
  shares: List<F64>,
}

fn Solutions.new(unknowns: Size, used: [Row]) -> Solutions {
  var places: List<Size?> = List.filled(unknowns, some(0))
  for row in used { places[row.lead] = none }
  var free_count: Size = 0
  for edit place in places {
    if place is none { continue }
    place = free_count
    free_count += 1
  }

  Solutions { free_count, places, shares: List.filled(unknowns * free_count, 0.0) }
}

// Works out the row's lead from its other unknowns, which have to be free or already worked out.
fn Solutions.bind(edit self, row: Row, weights: [F64]) {
  var others = List.filled(@free_count, 0.0)
  @in_free_unknowns(row.from, weights[row.from..row.to], edit others)
  for place, weight in others {
    @shares[row.lead * @free_count + place] = -weight / weights[row.lead]
  }
}

// Rewrites a weighted sum of the unknowns from `first` on as one of the free unknowns alone.
pub fn Solutions.in_free_unknowns(self, first: Size, weights: [F64], edit rewritten: List<F64>) {
  rewritten.fill(0.0)
  for i, weight in weights {
    if weight == 0.0 { continue }
    if @places[first + i] is some(place) {
      rewritten[place] += weight
    } else {
      at = (first + i) * @free_count
      for place in 0..@free_count { rewritten[place] += weight * @shares[at + place] }
    }
  }
}

pub fn Solutions.value(self, unknown: Size, free_values: [F64]) -> F64 {
  if @places[unknown] is some(place) { return free_values[place] }
  var total = 0.0
  for place, value in free_values { total += @shares[unknown * @free_count + place] * value }
  total
}

test "if a − 2b and b + 4c are 0, then a is free, and b and c follow" {
  var conditions = Conditions(2, 3)
  conditions.add(0, [1.0, -2.0])
  conditions.add(1, [1.0, 4.0])
  found = conditions.solve() else panic("they weren't solved")
  expect List.filled_by(3, unknown => found.value(unknown, [8.0])) == [8.0, 4.0, -1.0]

  var rewritten = List.filled(found.free_count, 7.0)
  found.in_free_unknowns(1, [2.0, 16.0], edit rewritten)
  expect rewritten == [-1.0]
}

test "conditions that overflow, or differ by little more than rounding, aren't solved" {
  (last, is_solved) =
    each((1.0 + 1e-5, true), (1.0 + 1e-7, false), (F64.infinity(), false), (F64.nan(), false))
  var conditions = Conditions(2, 3)
  for weight in [1.0, last] { conditions.add(0, [1.0, 1.0, weight]) }
  expect (conditions.solve() is not none) == is_solved
}
