import test_tabs { css, role }
import ./helpers { begin_drag, has_corner_at, open_chart, open_with_helicopter, point_at }

with test_tabs

test "a box can be laid, shaped and recalled with the keyboard alone" {
  tab = open_chart()
  for key in ["1", "up", "up", "down", "left", "left", "left", "right"] { tab.press(key) }
  expect has_corner_at(tab, -0.7, 10.9)
  for key in [
    "shift+up", "shift+up", "shift+down", "shift+left", "shift+left", "shift+right", "q", "q", "e",
  ] {
    tab.press(key)
  }

  expect ["Length (nm)", "Width (nm)", "Heading (°)"].map(field => tab.value(field))
    == ["8.5", "7.5", "355"]
  tab.press("delete")
  expect tab.count(css(".box")) == 0
  tab.press("ctrl+z")
  expect tab.value("Heading (°)") == "355"
  tab.press("ctrl+shift+z")
  expect tab.count(css(".box")) == 0
}

test "Escape ends a drag, though the pointer goes on moving" {
  tab = open_with_helicopter()
  begin_drag(tab, (3.0, 5.0), (-5.0, 0.0))
  tab.press("escape")
  point_at(tab, -10.0, 0.0)
  tab.pointer_up()
  expect has_corner_at(tab, 0.3, 10.4)
}

test "the arrows in a field or on a slider leave the box alone" {
  tab = open_with_helicopter()
  tab.press_in("Width (nm)", "left")
  tab.click("Scenario")
  tab.press_in("Wind speed", "up")
  expect tab.value("Wind speed") == "19" and has_corner_at(tab, 0.3, 10.4)
}

test "keys do nothing behind the help" {
  tab = open_chart()
  tab.click("Help")
  expect tab.has_text(role(:dialog), "Read the cloud.")
  tab.press("1")
  tab.click("Close")
  expect tab.count(role(:dialog)) == 0 and tab.count(css(".box")) == 0
}
