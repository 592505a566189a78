import test_tabs { css }
import vectors { vec2 }

import ../helpers {
  Pointer, begin_drag, chart, drag, enter, has_corner_at, on_screen, open_chart, open_plan,
  open_with_helicopter, pixel_of, point_at, points_in, saved,
}
import ../rules/craft { Craft }
import ../rules/search_box { SearchBox }

with test_tabs

test "a box that's dragged off the cloud has no chance, even before it's dropped" {
  tab = open_with_helicopter()
  begin_drag(tab, (3.0, 5.0), (-17.0, 0.0))
  expect tab.texts(css("#chance")) == ["0.0%"]
  tab.pointer_up()
  point_at(tab, 0.0, 0.0)
  expect has_corner_at(tab, -19.7, 5.4)
}

test "a corner resizes a box" {
  tab = open_with_helicopter()
  drag(tab, (8.3, 2.4), (14.3, 0.4))
  expect (tab.value("Length (nm)"), tab.value("Width (nm)")) == ("10", "14")
  expect has_corner_at(tab, 0.3, 10.4)
}

test "the knob turns a box" {
  tab = open_with_helicopter()
  tab.hover(css(".knob"))
  tab.pointer_down()
  point_at(tab, 30.0, 6.4)
  tab.pointer_up()
  expect has_corner_at(tab, 8.3, 10.4)
}

test "a tap on the water puts the handles away, and one on a box brings them back" {
  tab = open_with_helicopter()
  drag(tab, (-20.0, 0.0), (-20.0, 0.0))
  expect tab.count(css(".corner")) == 0
  drag(tab, (3.0, 5.0), (3.0, 5.0))
  expect tab.count(css(".corner")) == 4 and has_corner_at(tab, 0.3, 10.4)
}

test "a touch that's canceled, or joined by a second finger, puts the box back" {
  tab = open_with_helicopter()
  start = on_screen(tab, pixel_of(tab, 4.3, 6.4))
  Pointer.finger.press(tab, start)
  Pointer.finger.move(tab, start + vec2(80.0, 0.0))
  expect not has_corner_at(tab, 0.3, 10.4)
  if each(true, false) {
    tab.cancel_touch()
  } else {
    tab.finger_down(chart, 99.0, 300.0, finger: 2)
  }

  expect has_corner_at(tab, 0.3, 10.4)
}

test "a box that's under the selected one can be picked up by its badge" {
  tab = open_with_helicopter()
  tab.click("Send the plane")
  enter(tab, "Width (nm)", "30")
  drag(tab, (1.0, 3.5), (0.0, 3.5))
  expect has_corner_at(tab, 0.3, 10.4)
  drag(tab, (4.3, 6.4), (-5.7, 6.4))
  expect has_corner_at(tab, -9.7, 10.4)
}

test "a width that has been typed is kept when a finger taps another craft's box" {
  tab = open_with_helicopter()
  tab.click("Send the plane")
  tab.type("Width (nm)", "10")
  Pointer.finger.click(tab, on_screen(tab, pixel_of(tab, 4.3, 6.4)))
  tab.click("Plane")
  expect tab.value("Width (nm)") == "10"
}

test "a finger leaves the same boxes as a mouse does, whatever was being typed" {
  set_time_limit(120s)
  field = each("Length (nm)", "Width (nm)", "Heading (°)")

  // These are on the other craft's box, on the field's own box, and on the water.
  east = each(4.3, 12.2, -20.0)
  pixels = each(0.0, 80.0)
  tab = open_chart()
  [by_mouse, by_finger] = [Pointer.mouse, Pointer.finger].map(pointer => {
    for key in ["1", "2"] { tab.press(key) }
    tab.type(field, "10")
    exact = on_screen(tab, pixel_of(tab, east, 6.4))
    start = vec2(exact.x.round(), exact.y.round())
    pointer.drag(tab, start, start + vec2(pixels, 0.0))
    left = saved(tab)
    for key in ["1", "delete", "2", "delete"] { tab.press_in(chart, key) }
    left
  }) else panic("two were asked for")

  expect by_mouse is not none and by_finger == by_mouse
}

test "boxes that share a center have badges that can each be seen and dragged" {
  set_time_limit(120s)

  // A small box's corners and knob are right among the badges.
  side = each(10.0, 1.0)
  tab = open_plan(Map.of(Craft.all, craft => (craft, SearchBox(vec2(8.0, 4.0), side, side, 90))))
  tab.click("Helicopter")
  badges = Craft.all.map(craft => points_in(tab, ".{craft.name} > .tag", "transform")[0])
  knob = points_in(tab, ".knob", "transform")[0]
  for i, badge in badges {
    expect (badges[..i] + [knob]).all(other => (other - badge).length() >= 24.0)
  }

  corner = points_in(tab, ".box.plane .outline", "d")[0]
  scale = points_in(tab, "#sea", "transform")[1].x
  for i, dragged in Craft.all {
    start = on_screen(tab, badges[i])
    Pointer.mouse.drag(tab, start, start - vec2(10.0 * scale, 0.0))
    for craft in Craft.all {
      moved = points_in(tab, ".box.{craft.name} .outline", "d")[0] - corner
      expect (moved - vec2(if craft == dragged { -10.0 } else { 0.0 }, 0.0)).length() < 0.15
    }

    tab.press("ctrl+z")
  }
}
