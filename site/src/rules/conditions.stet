// Finds all the ways to meet some conditions. Each says that the unknowns, times its multipliers,
// add up to zero. This is Gaussian elimination, for multipliers of wildly different sizes.

// Rounding that's magnified this much is still under a billionth, which is what scoring allows.
const most_magnification = 1e6

// A page is slow to make lists of numbers, so all the conditions share two.
pub type Conditions {
  unknowns: Size,
  unsolved: List<Condition>,
  multipliers: List<F64>,
  // For each multiplier, the size of the largest number that went into it, which sets its rounding.
  sources: List<F64>,
}

type Condition {
  // Its multipliers are the numbers from `at` on, and are zero except for the unknowns in from..to.
  at: Size,
  from: Size,
  to: Size,
  // The unknown with the largest multiplier, and that multiplier's share of them all.
  lead: Size,
  lead_share: F64,
}

// This has room for `count` conditions.
pub fn Conditions.new(count: Size, unknowns: Size) -> Conditions {
  size = count * unknowns
  Conditions {
    unknowns,
    unsolved: [],
    multipliers: List.filled(size, 0.0),
    sources: List.filled(size, 0.0),
  }
}

// Asks for the unknowns from `first` on, times these multipliers, to add up to zero.
pub fn Conditions.add(edit self, first: Size, multipliers: [F64]) {
  at = @unsolved.size * @unknowns
  for i, multiplier in multipliers {
    @multipliers[at + first + i] = multiplier
    @sources[at + first + i] = multiplier.abs()
  }

  @unsolved.push(@condition_for(at, first, first + multipliers.size))
}

fn Conditions.condition_for(self, at: Size, from: Size, to: Size) -> Condition {
  var lead = from, largest = 0.0, total = 0.0
  for unknown in from..to {
    size = @multipliers[at + unknown].abs()
    total += size
    if size > largest { (lead, largest) = (unknown, size) }
  }

  Condition { at, from, to, lead, lead_share: largest / total }
}

// Returns none if rounding could spoil the solutions.
pub fn Conditions.solve(take self) -> Solutions? {
  var solved = List<Condition>()
  while not @unsolved.is_empty() {
    // The condition that comes nearest to naming a single unknown disturbs the others least.
    var best = 0
    for i, condition in @unsolved {
      if condition.lead_share > @unsolved[best].lead_share { best = i }
    }

    next = @unsolved.swap_remove(best)
    if not @is_sound(next) { return none }
    for i in 0..@unsolved.size {
      if @sources[@unsolved[i].at + next.lead] != 0.0 { @eliminate(i, next) }
    }

    solved.push(next)
  }

  var found = Solutions(@unknowns, solved)
  for condition in reverse solved { found.bind(condition, @multipliers[condition.at..]) }
  found
}

fn Conditions.is_sound(self, condition: Condition) -> Bool {
  size = @multipliers[condition.at + condition.lead].abs()
  sources = @sources[condition.at + condition.from..condition.at + condition.to]
  sources.all(source => source / size <= most_magnification)
}

// Takes away from a condition the multiple of `used` that leaves out its lead.
fn Conditions.eliminate(edit self, index: Int, used: Condition) {
  (at, pivot) = (@unsolved[index].at, @multipliers[used.at + used.lead])
  factor = @multipliers[at + used.lead] / pivot
  factor_source = @sources[at + used.lead] / pivot.abs()
  for unknown in used.from..used.to {
    source = @sources[used.at + unknown]
    if source == 0.0 { continue }
    multiplier = @multipliers[used.at + unknown]
    @multipliers[at + unknown] -= factor * multiplier
    added = max(factor.abs() * source, factor_source * multiplier.abs())
    @sources[at + unknown] = max(@sources[at + unknown], added)
  }

  @multipliers[at + used.lead] = 0.0
  @sources[at + used.lead] = 0.0
  @unsolved[index] =
    @condition_for(at, min(@unsolved[index].from, used.from), max(@unsolved[index].to, used.to))
}

// Any values of the free unknowns give a solution, and there are no others.
pub type Solutions {
  pub readonly free_count: Size,
  // Each unknown's place among the free ones, unless it's a mix of them.
  places: List<Size?>,
  // Such a mix has the shares from its unknown × `free_count` on. They're in one list for speed.
  shares: List<F64>,
}

fn Solutions.new(unknowns: Size, solved: [Condition]) -> Solutions {
  var places: List<Size?> = List.filled(unknowns, some(0))
  for condition in solved { places[condition.lead] = none }
  var free_count: Size = 0
  for edit place in places {
    if place is none { continue }
    place = free_count
    free_count += 1
  }

  Solutions { free_count, places, shares: List.filled(unknowns * free_count, 0.0) }
}

// Works out the condition's lead from its other unknowns, which have to be free or already worked
// out.
fn Solutions.bind(edit self, condition: Condition, multipliers: [F64]) {
  var others = List.filled(@free_count, 0.0)
  @in_free_unknowns(condition.from, multipliers[condition.from..condition.to], edit others)
  for place, multiplier in others {
    @shares[condition.lead * @free_count + place] = -multiplier / multipliers[condition.lead]
  }
}

// Turns multipliers of the unknowns from `first` on into multipliers of the free unknowns that give
// the same sum.
pub fn Solutions.in_free_unknowns(
  self,
  first: Size,
  multipliers: [F64],
  edit rewritten: List<F64>,
) {
  rewritten.fill(0.0)
  for i, multiplier in multipliers {
    if multiplier == 0.0 { continue }
    if @places[first + i] is some(place) {
      rewritten[place] += multiplier
    } else {
      at = (first + i) * @free_count
      for place in 0..@free_count { rewritten[place] += multiplier * @shares[at + place] }
    }
  }
}

pub fn Solutions.value(self, unknown: Size, free_values: [F64]) -> F64 {
  if @places[unknown] is some(place) { return free_values[place] }
  var total = 0.0
  for place, value in free_values { total += @shares[unknown * @free_count + place] * value }
  total
}

test "if a − 2b and b + 4c are 0, then a is free, and b and c follow" {
  var conditions = Conditions(2, 3)
  conditions.add(0, [1.0, -2.0])
  conditions.add(1, [1.0, 4.0])
  found = conditions.solve() else panic("they weren't solved")
  expect List.filled_by(3, unknown => found.value(unknown, [8.0])) == [8.0, 4.0, -1.0]

  var rewritten = List.filled(found.free_count, 7.0)
  found.in_free_unknowns(1, [2.0, 16.0], edit rewritten)
  expect rewritten == [-1.0]
}

test "conditions that overflow, or differ by little more than rounding, aren't solved" {
  (last, is_solved) =
    each((1.0 + 1e-5, true), (1.0 + 1e-7, false), (F64.infinity(), false), (F64.nan(), false))
  var conditions = Conditions(2, 3)
  for multiplier in [1.0, last] { conditions.add(0, [1.0, 1.0, multiplier]) }
  expect (conditions.solve() is not none) == is_solved
}
