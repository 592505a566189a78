import ./cloud
import ./craft { Craft }
import ./exercise
import ./plan
import ./samples { Sketch, four_craft, trawler }

test "an estimate from every spot is the exact figure, before and after empty searches" (
  craft: Craft,
  sketch: Sketch,
  is_reweighted: Bool,
) {
  sweep = plan.sweep(plan.sortie_for(craft, sketch.box()) else return, trawler)
  wakes = exercise.wakes_for(trawler)[..300]
  history = exercise.weight_history(trawler, [four_craft(), four_craft()], wakes)
  spots = exercise.spots_at(history[if is_reweighted { 2 } else { 0 }], wakes, 12)
  expect Estimator(spots).approximate_prospect(sweep) == cloud.prospect(spots, [sweep])
}
