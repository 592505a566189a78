import math { tau }
import ./drift
import ./samples { flat_calm }

fn round_cloud() -> List<Dot> {
  drift.wakes(flat_calm, 0).map(wake => Dot { position: wake.at(0.0) })
}

fn area(tile: [Point]) -> F64 {
  List.filled_by(tile.size, i => tile[i].cross(tile[(i + 1) % tile.size])).sum() / 2.0
}

test "the likeliest water of a round cloud has the area that the normal distribution gives" {
  share = each(0.5, 0.8, 0.95)
  dots = round_cloud()
  variance = 4.0
  expected = -tau * variance * (1.0 - share).ln()
  expect (Density(dots).likeliest(share, dots).sum(tile => area(tile)) / expected).is_near(1.0, 0.1)
}

test "the outline leaves water whose weight is gone" {
  dots = round_cloud().map(dot => Dot { ..dot, weight: if dot.position.x < 0.0 { 1 } else { 99 } })
  tiles = Density(dots).likeliest(0.5, dots)
  expect tiles.size > 20 and tiles.all(tile => tile.all(corner => corner.x > -0.3))
}

test "a cloud that's all in one place has an outline" {
  dots = [Dot { position: vec2(3.0, 4.0) }]
  expect not Density(dots).likeliest(0.5, dots).is_empty()
}
