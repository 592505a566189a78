import test_tabs { BoundingBox, BrowserTab, css, open_tab, wait }
import ../helpers {
  animate, chart, drag, enter, has_cloud_at, has_corner_at, is_drawn_at, messages, open_chart,
  open_plan, open_with_helicopter, pixel_of, points_in, readout, saved,
}
import ../rules/samples { alone, plane_box, with_the_drift }

with test_tabs

test "the page opens by drifting the cloud from the last position" {
  tab = open_tab("/")
  tab.set_frame_rate(4)
  expect tab.texts(readout) == ["Hour 0", "Looking back"] and has_cloud_at(tab, -6.0, 9.0)
  wait(4s)
  expect tab.texts(readout) == ["Hour 12", "Search 1 of 5"] and has_cloud_at(tab, 8.5, 3.4)
}

// The cloud is just setting off from the first search's hour for the second's.
fn open_drifting_on() -> BrowserTab {
  tab = open_with_helicopter()
  animate(tab, 4)
  tab.click("Mark as empty")
  tab
}

test "after an empty search the cloud is drifting on until the next, and a replay looks back" {
  tab = open_drifting_on()
  expect tab.texts(readout) == ["Hour 12", "Drifting on"]
  wait(2s)
  expect tab.texts(readout)[0] != "Hour 12" and tab.texts(readout)[1] == "Drifting on"
  wait(1s)
  expect tab.texts(readout) == ["Hour 18", "Search 2 of 5"]
  tab.click("Play the drift")
  expect tab.texts(readout) == ["Hour 0", "Looking back"]
}

test "drifting on ends when the timeline is moved or the search is undone" {
  tab = open_drifting_on()
  if each(true, false) {
    tab.type("Hour shown", "13")
    expect tab.texts(readout) == ["Hour 13", "Looking back"]
  } else {
    tab.click("Undo")
    expect tab.texts(readout) == ["Hour 12", "Search 1 of 5"]
  }
}

test "looking back shows a search's effect only from its own hour" {
  tab = open_with_helicopter()
  tab.click("Mark as empty")
  expect tab.texts(readout) == ["Hour 18", "Search 2 of 5"] and tab.value("Hour shown") == "18"
  tab.type("Hour shown", "12")
  expect tab.count(css(".dots")) == 2 and tab.count(css(".searched")) == 1
  tab.type("Hour shown", "11")
  expect tab.count(css(".dots")) == 1 and tab.count(css(".searched")) == 0
}

test "boxes are never drawn over an earlier hour's cloud" {
  tab = open_with_helicopter()
  tab.type("Hour shown", "3")
  expect tab.count(css(".box")) == 0 and tab.texts(css("#chance")) == ["9.7%"]
  tab.click("Send the plane")
  expect tab.count(css(".box")) == 2 and tab.texts(readout)[0] == "Hour 12"
}

test "looking back or ahead leaves a craft's figures as they are for the search" {
  tab = open_with_helicopter()
  figures = css(".alone, .product dd, .peak, #covered")
  planned = tab.texts(figures)
  tab.type("Hour shown", each("3", "16.5"))
  expect planned.size == 6 and tab.texts(figures) == planned
}

test "looking ahead shows the cloud and the craft then, and lasts through an edit and its undo" {
  tab = open_plan(alone(:cutter, with_the_drift))
  before = saved(tab)
  expect has_cloud_at(tab, 8.3, 3.5) and tab.count(css(".under-way")) == 0
  tab.type("Hour shown", "15")
  expect tab.texts(readout) == ["Hour 15", "Looking ahead"] and has_cloud_at(tab, 11.4, 1.6)
  expect is_drawn_at(tab, ".under-way > g", 2.7, -6.1) and tab.count(css(".raft")) == 0
  expect tab.texts(css("#chance")) == ["20.4%"]
  expect saved(tab) == before and tab.is_disabled("Undo")

  tab.click("Cutter")
  enter(tab, "Heading (°)", "230")
  expect tab.texts(readout)[0] == "Hour 15" and tab.texts(css("#chance")) == ["18.2%"]
  tab.click("Undo")
  expect tab.texts(readout)[0] == "Hour 15" and tab.value("Heading (°)") == "50"
  tab.reload()
  expect tab.texts(readout) == ["Hour 12", "Search 1 of 5"]
}

// The second search, with the helicopter sent, at a quarter past hour 20.
fn open_looking_ahead() -> BrowserTab {
  tab = open_with_helicopter()
  tab.click("Mark as empty")
  tab.click("Send the helicopter")
  tab.type("Hour shown", "20.25")
  tab
}

test "the time stays put however the boxes are changed, here or in another tab" {
  set_time_limit(120s)
  tab = open_looking_ahead()
  corner = points_in(tab, ".outline", "d")[0]
  drag(tab, (corner.x + 2.0, corner.y - 2.0), (corner.x + 7.0, corner.y - 2.0))
  expect has_corner_at(tab, corner.x + 5.0, corner.y)
  for key in ["up", "2", "delete", "ctrl+z", "ctrl+shift+z", "escape"] { tab.press_in(chart, key) }
  drag(tab, (-20.0, 0.0), (-20.0, 0.0))
  tab.click("Helicopter")
  tab.click("Suggest a box")
  open_chart().click("Send the cutter")
  expect tab.count(css(".under-way")) == 2 and tab.texts(readout) == ["Hour 20:15", "Looking ahead"]
}

type Change = marked | undone | marked_elsewhere | started_over | other_exercise | played

test "a look ahead ends with its search or its exercise, or when the drift is played" {
  set_time_limit(120s)
  tab = open_looking_ahead()
  change = each(Change.all)
  match change {
    :marked => tab.click("Mark as empty")
    :undone => for _ in 0..2 { tab.press_in(chart, "ctrl+z") }
    :marked_elsewhere => open_chart().click("Mark as empty")
    :started_over | :other_exercise => {
      tab.click("Scenario")
      tab.click(if change == :started_over { "Start over" } else { "Lee shore" })
    }
    :played => tab.click("Play the drift")
  }

  expect tab.texts(readout) == match change {
    :marked | :marked_elsewhere => ["Hour 24", "Search 3 of 5"]
    :played => ["Hour 18", "Search 2 of 5"]
    else => ["Hour 12", "Search 1 of 5"]
  }
}

test "changing the weather ends a look ahead" {
  tab = open_chart()
  tab.type("Hour shown", "15")
  tab.click("Scenario")
  expect tab.is_visible("Looking ahead")
  tab.type("Wind speed", "33")
  expect tab.texts(readout) == ["Hour 12", "Search 1 of 5"]
}

test "the fifth search looks ahead to hour 42, and the debrief no further than its end" {
  tab = open_chart()
  for _ in 0..4 {
    tab.click("Send the plane")
    tab.click("Mark as empty")
  }

  tab.click("Send the plane")
  tab.press_in("Hour shown", "end")
  expect tab.texts(readout) == ["Hour 42", "Looking ahead"]
  tab.press_in("Hour shown", "left")
  expect tab.texts(readout) == ["Hour 41:45", "Looking ahead"]
  tab.click("Mark as empty")
  expect tab.texts(readout) == ["Hour 42", "Debrief"] and tab.attribute("Hour shown", "max") == "42"
}

test "a look back outlasts a zoom and a pan, and ends at the search's hour on a tap or a selection" {
  tab = open_plan(alone(:plane, plane_box))
  for hour in ["15", "5"] { tab.type("Hour shown", hour) }
  expect tab.texts(readout) == ["Hour 5", "Looking back"]
  tab.click("Zoom in")
  expect tab.texts(readout) == ["Hour 5", "Looking back"]
  before = pixel_of(tab, 0.0, 0.0)
  drag(tab, (-8.0, 0.0), (-5.0, 2.0))
  expect pixel_of(tab, 0.0, 0.0) != before and tab.texts(readout) == ["Hour 5", "Looking back"]
  drag(tab, (-8.0, 0.0), (-8.0, 0.0))
  expect tab.texts(readout) == ["Hour 12", "Search 1 of 5"]

  tab.type("Hour shown", "5")
  expect tab.texts(readout) == ["Hour 5", "Looking back"]
  tab.click("Plane")
  expect tab.texts(readout) == ["Hour 12", "Search 1 of 5"]
}

fn open_plane_animated() -> BrowserTab {
  tab = open_plan(alone(:plane, plane_box))
  animate(tab, 4)
  tab
}

test "a search that's marked as empty during a look ahead drifts on from there" {
  tab = open_plane_animated()
  tab.type("Hour shown", "15")
  tab.click("Mark as empty")
  expect tab.texts(readout) == ["Hour 15", "Drifting on"]
  wait(4s)
  expect tab.texts(readout) == ["Hour 18", "Search 2 of 5"]
}

test "the drift is played from a look back, and a launch goes on behind one" {
  set_time_limit(120s)
  tab = open_plane_animated()
  tab.type("Hour shown", "5")
  tab.click("Play the drift")
  expect tab.texts(readout) == ["Hour 5", "Looking back"]
  wait(4s)
  expect tab.texts(readout) == ["Hour 12", "Search 1 of 5"]

  tab.click("Launch search")
  wait(1s)
  tab.type("Hour shown", "5")
  time_out = tab.texts(css(".actions .primary"))
  wait(1s)
  expect tab.texts(readout) == ["Hour 5", "Looking back"] and tab.is_visible("Skip to the result")
  expect tab.texts(css(".actions .primary")) != time_out
  wait(8s)
  expect tab.texts(readout) == ["Hour 18", "Search 2 of 5"]
}

test "a replay during a launch runs to the search's hour, and then the launch is followed again" {
  tab = open_plane_animated()
  tab.click("Launch search")
  wait(1s)
  tab.type("Hour shown", "11")
  tab.click("Play the drift")
  wait(2s)
  expect tab.texts(readout)[0].starts_with("Hour 11:") and tab.is_visible("Looking back")
  wait(500ms)
  expect tab.texts(readout)[0].starts_with("Hour 13:") and tab.is_visible("Search 1 of 5")
}

test "playing the drift while it's drifting on goes on from where it has got to" {
  tab = open_drifting_on()
  wait(2s)
  reached = tab.texts(readout)[0]
  tab.click("Play the drift")
  expect reached != "Hour 12" and tab.texts(readout) == [reached, "Drifting on"]
  wait(3s)
  expect tab.texts(readout) == ["Hour 18", "Search 2 of 5"]
}

fn open_touch_screen_with_plane() -> BrowserTab {
  tab = open_chart(device: :touch_screen)
  tab.click("Send the plane")
  tab
}

test "a finger can look ahead on a small phone, held either way" {
  set_time_limit(120s)
  tab = open_touch_screen_with_plane()
  for (width, height) in [(640, 360), (568, 320), (667, 375), (320, 568)] {
    tab.resize(width, height)
    tab.type("Hour shown", "12")
    slider = tab.bounding_box("Hour shown")
    expect slider.width >= 90.0

    // The slider runs to hour 18, and its thumb is 16 pixels wide.
    hour_pixels = (slider.width - 16.0) / 18.0
    tab.finger_down("Hour shown", 8.0 + 12.0 * hour_pixels, 10.0)
    tab.finger_move("Hour shown", 8.0 + 15.0 * hour_pixels, 10.0)
    tab.finger_up()
    expect tab.texts(readout) == ["Hour 15", "Looking ahead"]
  }
}

fn is_inside(part: BoundingBox, whole: BoundingBox) -> Bool {
  whole.x <= part.x
    and part.x + part.width <= whole.x + whole.width
    and whole.y <= part.y
    and part.y + part.height <= whole.y + whole.height
}

fn are_apart(boxes: [BoundingBox]) -> Bool {
  List.filled_by(boxes.size, i => boxes[..i].any(other => other.overlaps(boxes[i]))).count(it => it)
    == 0
}

test "on every screen the timeline is usable, its parts are inside it, and nothing lies over it" {
  set_time_limit(120s)
  tab = if each(true, false) { open_touch_screen_with_plane() } else { open_with_helicopter() }
  (short, is_upright) = (each(320, 360, 375, 414, 568, 801), each(true, false))

  // These leave a toast and one of Stet's own notices showing.
  enter(tab, "Width (nm)", "61")
  tab.type("Width (nm)", "wide")
  tab.type("Hour shown", "15.75")
  expect tab.texts(readout) == ["Hour 15:45", "Looking ahead"] and messages(tab).size == 2

  // Some of these are on either side of a change of layout.
  for long in [568, 600, 640, 667, 679, 680, 720, 740, 800, 801, 1000, 1001, 1280] {
    if long < short { continue }
    if is_upright { tab.resize(short, long) } else { tab.resize(long, short) }
    panel = tab.bounding_box(css(".timeline"))
    parts = tab.bounding_boxes(css(".timeline :is(button, b, span, input)"))
    controls = tab.bounding_boxes(css(".timeline, .legend, .zoom"))
    others = tab.bounding_boxes(css(".hint, .toast, #notices [role=alert]"))
    expect tab.bounding_box("Hour shown").width >= 90.0
    expect parts.size == 4 and are_apart(parts) and parts.all(part => is_inside(part, panel))
    expect are_apart(controls) and controls.all(part => is_inside(part, tab.bounding_box(chart)))
    expect others.size == 3 and not others.any(other => other.overlaps(panel))
    expect not tab.overflows_horizontally(css("html, aside, .timeline p, .legend"))
  }
}
