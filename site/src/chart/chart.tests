import test_tabs { open_tab }
import vectors { vec2 }
import ../helpers { chart, pixel_of, point_at, points_in }

with test_tabs

test "the last position is marked where the scenario puts it" {
  tab = open_tab("/")
  marked = points_in(tab, ".last-position", "transform")[0]
  expect (marked - pixel_of(tab, -6.0, 9.0)).length() < 0.1
}

test "dragging the water pans the chart, and a button brings it back" {
  tab = open_tab("/")
  start = pixel_of(tab, -20.0, 0.0)
  point_at(tab, -20.0, 0.0)
  tab.pointer_down()
  tab.point_at(chart, start.x + 60.0, start.y - 40.0)
  tab.pointer_up()
  expect (pixel_of(tab, -20.0, 0.0) - start - vec2(60.0, -40.0)).length() < 1.0
  tab.click("Show the bases too")
  expect pixel_of(tab, -20.0, 0.0) == start
}

test "zooming in makes a mile half as long again" {
  tab = open_tab("/")
  before = points_in(tab, "#sea", "transform")[1].x
  tab.click("Zoom in")
  expect points_in(tab, "#sea", "transform")[1].x.is_near(before * 1.5, 1e-9)
}
