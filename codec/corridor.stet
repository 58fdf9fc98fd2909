// Finds the steps of all the straight lines that pass through a series of windows, without
// going back over them. This is O'Rourke's algorithm (CACM 24(9), 1981).
//
// It works in floats, and so only proposes. The fitter settles each line in whole numbers.

must only panic explicitly

// The steps from `least` to `most`, in ticks.
pub data Steps { least: F64, most: F64 }

pub const any_step = Steps { least: -F64.infinity(), most: F64.infinity() }

pub fn Steps.is_empty(self) -> Bool { @least > @most }

pub fn Steps.width(self) -> F64 { @most - @least }

// A line passes through a gate if its height at `x` is from `floor` to `ceiling`.
pub data Gate { x: F64, floor: F64, ceiling: F64 }

// `falling` sees every gate upside down, so its steepest line is the one with the least step.
pub type Corridor { rising: Side, falling: Side }

// The steepest line so far has the step `limit`, and rests on `hull[pivot]`. The hull is the upper
// convex hull of the floors that it might yet rest on.
type Side { hull: List<Point>, pivot: Size = 0, limit: F64 = F64.infinity() }
  claim @pivot < @hull.size

type Point { x: F64, y: F64 }

pub fn Corridor.new(first: Gate) -> Corridor {
  Corridor {
    rising: Side { hull: [Point { x: first.x, y: first.floor }] },
    falling: Side { hull: [Point { x: first.x, y: -first.ceiling }] },
  }
}

// Forgets every gate, but keeps the memory.
pub fn Corridor.restart(edit self, first: Gate) {
  @rising.restart(Point { x: first.x, y: first.floor })
  @falling.restart(Point { x: first.x, y: -first.ceiling })
}

// Returns those of `steps` that would be left if the gate were added.
pub inline fn Corridor.steps_through(self, gate: Gate, steps: Steps) -> Steps {
  (most, _) = @rising.steepest_under(gate.x, gate.ceiling)
  (least, _) = @falling.steepest_under(gate.x, -gate.floor)
  steps.within(-least, most)
}

// Adds a gate beyond the others, and narrows `steps` to suit it. If they'd be empty, or
// narrower than `min_width`, it changes nothing and returns false.
pub inline fn Corridor.add(edit self, gate: Gate, edit steps: Steps, min_width: F64 = 0.0) -> Bool {
  spec left = (old self).steps_through(gate, old steps)
  claim result == not (left.is_empty() or left.width() < min_width)

  (most, rising_pivot) = @rising.steepest_under(gate.x, gate.ceiling)
  (least, falling_pivot) = @falling.steepest_under(gate.x, -gate.floor)
  narrowed = steps.within(-least, most)
  if narrowed.is_empty() or narrowed.width() < min_width { return false }
  steps = narrowed

  // A ceiling that the steepest line clears can never matter, and nor can a floor of that sort.
  ceiling_matters = most < @rising.limit
  floor_matters = least < @falling.limit
  (@rising.limit, @rising.pivot) = (most, rising_pivot)
  (@falling.limit, @falling.pivot) = (least, falling_pivot)
  if floor_matters { @rising.push(Point { x: gate.x, y: gate.floor }) }
  if ceiling_matters { @falling.push(Point { x: gate.x, y: -gate.ceiling }) }
  true
}

pub inline fn Steps.within(self, least: F64, most: F64) -> Steps {
  Steps {
    least: if least > @least { least } else { @least },
    most: if most < @most { most } else { @most },
  }
}

fn Side.restart(edit self, floor: Point) {
  @hull.clear()
  @hull.push(floor)
  (@pivot, @limit) = (0, F64.infinity())
}

// Returns the limit and the pivot of the steepest line that also stays under this ceiling.
inline fn Side.steepest_under(self, x: F64, y: F64) -> (F64, Size) {
  claim result.1 < @hull.size

  if @hull[@pivot].y + @limit * (x - @hull[@pivot].x) <= y { return (@limit, @pivot) }

  // This bisects, since a caller may try many gates that it never adds.
  ceiling = Point { x, y }
  ahead = @hull[@pivot..]
  pivot =
    @pivot + (ahead.size - 1).partition_point(i => not is_under(ahead[i + 1], ahead[i], ceiling))
  ((y - @hull[pivot].y) / (x - @hull[pivot].x), pivot)
}

fn Side.push(edit self, floor: Point) {
  while @hull.size > @pivot + 1 and is_under(@hull[@hull.size - 1], @hull[@hull.size - 2], floor) {
    _ = @hull.pop()
  }

  @hull.push(floor)
}

// Whether a point is under the line between a point to its left and one to its right.
inline fn is_under(point: Point, left: Point, right: Point) -> Bool {
  (point.y - left.y) * (right.x - left.x) < (right.y - left.y) * (point.x - left.x)
}
