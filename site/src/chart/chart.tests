import test_tabs { css }
import vectors { vec2 }
import ../helpers { Pointer, has_cloud_at, on_screen, open_chart, pixel_of, points_in }
import ../rules/bounds { Bounds }

with test_tabs

test "the last position is marked where the scenario puts it" {
  tab = open_chart()
  marked = points_in(tab, ".last-position", "transform")[0]
  expect (marked - pixel_of(tab, -6.0, 9.0)).length() < 0.1
}

test "each base is marked where its craft's routes start" {
  tab = open_chart()
  for (name, east, north) in [
    ("helicopter", -22.0, 26.0), ("plane", 36.0, 28.0), ("cutter", -14.0, -12.0),
    ("lifeboat", 6.0, 23.5),
  ] {
    marked = points_in(tab, ".base.{name}", "transform")[0]
    expect (marked - pixel_of(tab, east, north)).length() < 0.1
  }
}

test "dragging the water pans the chart, and a button brings it back" {
  tab = open_chart()
  start = pixel_of(tab, -20.0, 0.0)
  Pointer.mouse.drag(tab, on_screen(tab, start), on_screen(tab, start + vec2(60.0, -40.0)))
  expect (pixel_of(tab, -20.0, 0.0) - start - vec2(60.0, -40.0)).length() < 1.0
  tab.click("Show the bases too")
  expect pixel_of(tab, -20.0, 0.0) == start
}

test "zooming in makes a mile half as long again" {
  tab = open_chart()
  before = points_in(tab, "#sea", "transform")[1].x
  tab.click("Zoom in")
  expect points_in(tab, "#sea", "transform")[1].x.is_near(before * 1.5, 1e-9)
}

test "the cloud is drawn where 12 hours of wind and current have taken it" {
  // The current goes 9.6 miles on 100°, and the leeway 6.4 miles on 128°.
  expect has_cloud_at(open_chart(), 8.5, 3.4)
}

test "the legend gives the wind as it has veered by the time of the search" {
  expect open_chart().texts(css(".legend li"))
    == ["Wind 18 kn from 326°", "Current 0.8 kn to 100°", "Likeliest 50% 80% 95%"]
}

test "the legend's arrows point the way that the raft is pushed" {
  tab = open_chart()
  (line, angle) = each((1, "146deg"), (2, "100deg"))
  expect (tab.attribute(css(".legend li:nth-child({line}) svg"), "style") else "").contains(angle)
}

test "each shade is as wide as its share of a normal cloud" {
  // These are the shades' radii, in standard deviations.
  (percent, radius) = each((50, 1.18), (80, 1.79), (95, 2.45))
  tab = open_chart()
  deviation = (points_in(tab, ".dots", "d").sum(dot => (dot.x - 8.4).powi(2)) / 2000.0).sqrt()
  width = Bounds.around(points_in(tab, ".shading.holds-{percent}", "d")).extent().x
  expect (width / 2.0 / deviation).is_near(radius, 0.25)
}
