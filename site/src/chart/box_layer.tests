import test_tabs { css }
import vectors { vec2 }
import ../helpers { enter, is_drawn_at, open_plan }
import ../rules/samples { alone }
import ../rules/search_box { SearchBox }

with test_tabs

test "a route shows where its first track starts and which way it runs, unless it's refused" {
  tab = open_plan(alone(:cutter, SearchBox(vec2(-11.0, 0.0), 18.0, 8.0, 0)))
  expect is_drawn_at(tab, ".start.cutter", -14.0, -9.0)
  expect tab.attribute(css(".start path"), "transform") == "rotate(0)"

  // Half a turn starts it from the east side, and still from the end that's nearer its base.
  tab.click("Cutter")
  enter(tab, "Heading (°)", "180")
  expect is_drawn_at(tab, ".start.cutter", -8.0, -9.0)
  expect tab.attribute(css(".start path"), "transform") == "rotate(0)"

  enter(tab, "Heading (°)", "90")
  expect is_drawn_at(tab, ".start.cutter", -20.0, 3.0)
  expect tab.attribute(css(".start path"), "transform") == "rotate(90)"

  enter(tab, "Length (nm)", "60")
  enter(tab, "Width (nm)", "60")
  expect tab.count(css(".box.refused")) == 1 and tab.count(css(".start")) == 0
}
