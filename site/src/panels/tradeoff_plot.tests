import test_tabs { css }
import ../helpers { open_with_helicopter, percent_in, points_in }

with test_tabs

fn percent_at(y: F64) -> F64 { (92.0 - y) / 0.86 }

test "each curve passes through its own figure at the box's area" {
  tab = open_with_helicopter()

  // 64 square miles is 2.356 of the scale's 7 doublings.
  x = 32.0 + 314.0 * 2.356 / 7.0
  for (curve, figure) in [(".in-box", 21.1), (".seen", 83.4), (".found", 17.6)] {
    expect points_in(tab, curve, "d")
      .any(point => (point.x - x).abs() < 0.1 and (percent_at(point.y) - figure).abs() < 0.11)
  }
}

test "resizing gives the chance that was promised, which is the top of the curve" {
  tab = open_with_helicopter()
  promise = tab.texts(css(".peak"))[0]
  highest = points_in(tab, ".found", "d").map(point => percent_at(point.y)).max() else 0.0
  tab.click("Resize")
  expect promise.contains("peaks at {tab.texts(css("#chance"))[0]}")

  // A square of 13.5 miles there holds about 52% of the cloud, and its 10 tracks see 44.7%.
  expect highest.is_near(23.3, 0.5) and (percent_in(tab, "#chance") - highest).abs() < 0.11
}
