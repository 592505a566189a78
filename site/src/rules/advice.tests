test "a first box is near the weight of the cloud, and not just its points" {
  spots = [Spot { position: vec2(6.0, 0.0) }, Spot { position: vec2(6.0, -90.0), weight: 1 }]
  expect first_box(:lifeboat, spots).center() == vec2(6.0, 5.0)
}

test "a boat's first box is in deep water, even if the cloud is on the beach" (east: i8) {
  beach = vec2(F64(east), sea.shoreline(F64(east)))
  expect first_box(:cutter, [Spot { position: beach }]).corners().all(sea.is_deep)
}
