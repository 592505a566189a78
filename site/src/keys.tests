import test_tabs { css, role }
import ./helpers {
  begin_drag, chart, has_corner_at, messages, open_chart, open_plan, open_with_helicopter, pixel_of,
  point_at, saved,
}
import ./rules/samples { alone, plane_box }

with test_tabs

test "a box can be laid, shaped and recalled with the keyboard alone" {
  tab = open_chart()
  for key in ["1", "up", "up", "down", "left", "left", "left", "right"] { tab.press(key) }
  expect has_corner_at(tab, -0.7, 10.9)
  for key in [
    "shift+up", "shift+up", "shift+down", "shift+left", "shift+left", "shift+right", "q", "q", "e",
  ] {
    tab.press(key)
  }

  expect ["Length (nm)", "Width (nm)", "Heading (°)"].map(field => tab.value(field))
    == ["8.5", "7.5", "355"]
  tab.press("delete")
  expect tab.count(css(".box")) == 0
  tab.press("ctrl+z")
  expect tab.value("Heading (°)") == "355"
  tab.press("ctrl+shift+z")
  expect tab.count(css(".box")) == 0
}

test "the keys stop quietly at a side's limits, and turn a box through north" {
  tab = open_plan(alone(:plane, plane_box.reshaped(plane_box.center(), 59.8, 1.2, 357)))
  tab.click("Plane")
  for key in ["shift+up", "shift+left", "e"] { tab.press_in(chart, key) }
  expect ["Length (nm)", "Width (nm)", "Heading (°)"].map(field => tab.value(field))
    == ["60", "1", "2"]
  expect messages(tab).is_empty()
}

test "Escape ends a drag, though the pointer goes on moving" {
  tab = open_with_helicopter()
  begin_drag(tab, (3.0, 5.0), (-5.0, 0.0))
  tab.press("escape")
  point_at(tab, -10.0, 0.0)
  tab.pointer_up()
  expect has_corner_at(tab, 0.3, 10.4)
}

test "the arrows in a field or on a slider leave the box alone" {
  tab = open_with_helicopter()
  tab.press_in("Width (nm)", "left")
  tab.click("Scenario")
  tab.press_in("Wind speed", "up")
  expect tab.value("Wind speed") == "19" and has_corner_at(tab, 0.3, 10.4)
}

test "digits and Delete in the spacing field neither send nor recall a craft" {
  tab = open_with_helicopter()
  for key in ["2", "delete"] { tab.press_in("Spacing (nm)", key) }
  expect tab.count(css(".box")) == 1 and tab.count(css(".box.helicopter")) == 1
}

test "keys do nothing behind the help" {
  tab = open_chart()
  tab.click("Help")
  expect tab.has_text(role(:dialog), "Read the cloud.")
    and tab.has_text(role(:dialog), "Lead the drift.")
    and tab.has_text(role(:dialog), "Order a spacing")
  tab.press("1")
  tab.click("Close")
  expect tab.count(role(:dialog)) == 0 and tab.count(css(".box")) == 0
}

test "the keys pan the chart, whether or not a box is selected" {
  tab = if each(true, false) { open_with_helicopter() } else { open_chart() }
  planned = saved(tab)

  // To look north, the sea moves down the screen.
  for (key, across, down) in [
    ("w", 0.0, 80.0), ("a", 80.0, 0.0), ("s", 0.0, -80.0), ("d", -80.0, 0.0),
  ] {
    before = pixel_of(tab, 0.0, 0.0)
    tab.press_in(chart, key)
    expect (pixel_of(tab, 0.0, 0.0) - before - vec2(across, down)).length() < 0.01
  }

  expect saved(tab) == planned
}
