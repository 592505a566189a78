import test_tabs { css }
import ./helpers { open_chart, open_with_helicopter, points_in, readout }

with test_tabs

test "the hint follows the trainee through a first search" {
  tab = open_chart()
  expect tab.has_text(css(".hint"), "Send a craft")
  tab.click("Send the plane")
  expect tab.has_text(css(".hint"), "Drag the box")
  tab.click("Mark as empty")
  expect tab.has_text(css(".hint"), "Plan the next search")
}

test "README.md's first search shows the figures that it gives" {
  tab = open_chart()
  expect tab.is_visible("Overdue trawler") and tab.texts(readout)[0] == "Hour 12"
  tab.click("Send the helicopter")
  expect tab.texts(css("#chance")) == ["9.7%"]
  tab.click("Suggest a box")
  expect tab.texts(css("#chance")) == ["30.4%"]
  tab.click("Mark as empty")
  expect tab.texts(readout) == ["Hour 18", "Search 2 of 5"]
  tab.click("Log")
  expect tab.texts(css("tbody td")) == ["1", "12", "140", "30.4%", "30.4%"]
}

test "the page fits a phone, and the chart's controls don't cover each other" {
  tab = open_with_helicopter()
  tab.resize(360, 740)
  for pane in ["Scenario", "Log", "Plan"] {
    tab.click(pane)
    expect not tab.overflows_horizontally(css("html"))
      and not tab.overflows_horizontally(css(".pane"))
  }

  [zoom, legend, timeline] = [".zoom", ".legend", ".timeline"].map(
    part => tab.bounding_box(css(part))
  ) else panic("three were asked for")
  expect not zoom.overlaps(legend) and not zoom.overlaps(timeline) and not legend.overlaps(timeline)
}

test "a new scenario is brought into view" {
  tab = open_chart()
  start = points_in(tab, "#sea", "transform")
  tab.click("Zoom in")
  tab.click("Scenario")
  tab.click("Overdue trawler")
  expect points_in(tab, "#sea", "transform") == start
}

test "random use never makes the page panic" {
  set_time_limit(120s)
  open_with_helicopter().run_random_steps(80)
}

test "on a short screen, a card that opens is scrolled into view" {
  tab = open_chart()
  tab.resize(1280, 680)
  tab.click("Send the lifeboat")
  peak = tab.bounding_box(css(".peak"))
  expect peak.y + peak.height <= tab.bounding_box(css("aside > footer")).y
}
