import math { tau }
import ./drift
import ./samples { flat_calm }

fn round_cloud() -> List<Spot> {
  drift.wakes(flat_calm, 0).map(wake => Spot { position: wake.at(0.0) })
}

fn area(tile: [Point]) -> F64 {
  List.filled_by(tile.size, i => tile[i].cross(tile[(i + 1) % tile.size])).sum() / 2.0
}

test "the likeliest water of a round cloud has the area that the normal distribution gives" {
  share = each(0.5, 0.8, 0.95)
  spots = round_cloud()
  variance = 4.0
  expected = -tau * variance * (1.0 - share).ln()
  expect (Density(spots).likeliest(share, spots).sum(tile => area(tile)) / expected).is_near(
    1.0,
    0.1,
  )
}

test "the outline leaves water whose weight is gone" {
  spots =
    round_cloud().map(spot => Spot { ..spot, weight: if spot.position.x < 0.0 { 1 } else { 99 } })
  tiles = Density(spots).likeliest(0.5, spots)
  expect tiles.size > 20 and tiles.all(tile => tile.all(corner => corner.x > -0.3))
}

test "a cloud that's all in one place has an outline" {
  spots = [Spot { position: vec2(3.0, 4.0) }]
  expect not Density(spots).likeliest(0.5, spots).is_empty()
}
