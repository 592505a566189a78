// Smooths the cloud, to outline the water where most of its weight lies. This is only for the eye:
// every chance is worked out from the rafts themselves.
import vectors { vec2 }
import ./bounds { Bounds }
import ./cloud { Dot }
import ./sea { Point }

// The grid's nodes along each side, and how many of those are left round the edge for smoothing.
const nodes = 52
const border = 5
const smoothing_passes = 3

pub type Density { origin: Point, step: F64, values: List<F64> }

pub fn Density.new(dots: [Dot]) -> Density {
  around = Bounds.around(dots.map(dot => dot.position))
  step = max(max(around.extent().x, around.extent().y), 1.0) / F64(nodes - 1 - 2 * border)
  origin = around.low - vec2(step, step) * F64(border)
  var density = Density { origin, step, values: List.filled(nodes * nodes, 0.0) }
  for dot in dots {
    node = density.node_near(dot.position)
    density.values[node] += F64(dot.weight)
  }

  for _ in 0..smoothing_passes {
    density.values = smoothed(smoothed(density.values, 1), nodes)
  }

  density
}

// Blends each value with its two neighbors, which are `stride` places away.
fn smoothed(values: [F64], stride: Int) -> List<F64> {
  var blended = List.filled(values.size, 0.0)
  for i in stride..values.size - stride {
    blended[i] = (values[i - stride] + 2.0 * values[i] + values[i + stride]) / 4.0
  }

  blended
}

fn Density.node_near(self, point: Point) -> Int {
  steps = (point - @origin) * (1.0 / @step)
  steps.y.round().to_int_clamped() * nodes + steps.x.round().to_int_clamped()
}

fn Density.point_of(self, node: Int) -> Point {
  @origin + vec2(F64(node % nodes), F64(node / nodes)) * @step
}

// The densest water that holds this share of the weight, as polygons that fit together like tiles.
pub fn Density.likeliest(self, share: F64, dots: [Dot]) -> List<List<Point>> {
  level = @level_holding(share, dots)
  var tiles = List<List<Point>>()
  for row in 0..nodes - 1 {
    for column in 0..nodes - 1 {
      tile = @part_above(level, row * nodes + column)
      if not tile.is_empty() { tiles.push(tile) }
    }
  }

  tiles
}

fn Density.level_holding(self, share: F64, dots: [Dot]) -> F64 {
  var wanted = share * F64(dots.sum(dot => dot.weight))
  levels = dots.map(dot => (@values[@node_near(dot.position)], dot.weight))
  for (level, weight) in levels.sorted_by(pair => -pair.0) {
    wanted -= F64(weight)
    if wanted <= 0.0 { return level }
  }

  0.0
}

// Marching squares: walks round one cell, and keeps its corners that reach the level and the points
// where its edges cross it.
fn Density.part_above(self, level: F64, cell: Int) -> List<Point> {
  corners = [cell, cell + 1, cell + nodes + 1, cell + nodes]
  var outline = List<Point>()
  for i, corner in corners {
    next = corners[(i + 1) % 4]
    (here, there) = (@values[corner], @values[next])
    if here >= level { outline.push(@point_of(corner)) }
    if (here >= level) != (there >= level) {
      outline.push(@point_of(corner).mix(@point_of(next), (level - here) / (there - here)))
    }
  }

  outline
}
