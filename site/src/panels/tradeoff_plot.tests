import test_tabs { css }
import ../helpers { open_with_helicopter, percent_in, points_in }

with test_tabs

fn percent_at(y: F64) -> F64 { (92.0 - y) / 0.86 }

test "each curve passes through its own figure at the box's area" {
  tab = open_with_helicopter()

  // 64 square miles is 2.356 of the scale's 7 doublings.
  x = 32.0 + 314.0 * 2.356 / 7.0
  for (curve, figure) in [(".passed", 11.4), (".seen", 85.8), (".found", 9.7)] {
    expect points_in(tab, curve, "d")
      .any(point => (point.x - x).abs() < 0.1 and (percent_at(point.y) - figure).abs() < 0.11)
  }
}

test "the curves are named in words" {
  expect open_with_helicopter().texts(css(".curves li"))
    == ["Raft passed", "Seen if passed", "Success"]
}

test "resizing gives the chance that was promised, which is the top of the curve" {
  tab = open_with_helicopter()
  promise = tab.texts(css(".peak"))[0]
  highest = points_in(tab, ".found", "d").map(point => percent_at(point.y)).max() else 0.0
  tab.click("Resize")
  expect promise.contains("peaks at {tab.texts(css("#chance"))[0]}")

  // The plain model gives 17.8% for a square of 16 miles there, and less at 13.5 or 19.
  expect highest.is_near(17.8, 0.5) and (percent_in(tab, "#chance") - highest).abs() < 0.11
}
