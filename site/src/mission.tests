import json
import test_tabs { BrowserTab, css, wait }
import vectors { vec2 }
import ./helpers {
  animate, begin_drag, drag, drawn_dots, enter, has_cloud_at, has_corner_at, is_drawn_at,
  open_chart, open_plan, open_saved, open_with_helicopter, pixel_of, points_in, readout,
}
import ./rules/craft { Craft }
import ./rules/exercise { Exercise }
import ./rules/plain_model { minutes_of_passes }
import ./rules/samples { alone, four_craft, trawler }
import ./rules/search_box { SearchBox }
import ./rules/sortie { Sortie }
import ./rules/truth

with test_tabs

fn launch_with_animation() -> BrowserTab {
  tab = open_with_helicopter()
  animate(tab, 4)
  tab.double_click("Launch search")
  wait(1s)
  tab
}

test "a search that misses runs its course, and is marked as empty once" {
  tab = launch_with_animation()
  expect tab.count(css(".under-way.helicopter")) == 1 and tab.is_visible("Search 1 of 5")
  wait(7s)
  expect tab.is_visible("Nothing was sighted, so the search is marked as empty.")
  expect tab.is_visible("Search 2 of 5") and tab.count(css(".under-way, .raft")) == 0
}

test "a plan can't be changed while it's under way, but it can be skipped to its end" {
  tab = launch_with_animation()
  drag(tab, (3.0, 5.0), (-17.0, 0.0))
  for key in ["1", "up", "ctrl+z"] { tab.press(key) }
  expect has_corner_at(tab, 0.3, 10.4) and tab.is_disabled("Recall the helicopter")
  tab.click("Skip to the result")
  wait(4s)
  expect tab.is_visible("Search 2 of 5")
}

test "a box over the raft finds it, and the debrief shows the moment of the sighting" {
  // The first exercise's raft is at 13.3 east and 3.7 south as the craft leave. The plain model
  // has the helicopter pass it at minute 111.3, on a track at 15.75 east.
  tab = open_with_helicopter()
  drag(tab, (4.3, 6.4), (12.0, -2.0))
  chance = tab.texts(css("#chance"))
  tab.double_click("Launch search")
  expect tab.is_visible("The helicopter found the raft") and tab.texts(css(".debrief b")) == chance
  expect is_drawn_at(tab, ".raft", 15.55, -5.17)
    and is_drawn_at(tab, ".under-way > g", 15.75, -5.17)
  expect tab.is_visible("It was sighted 1 h 51 after the launch.")
  expect tab.texts(readout) == ["Hour 13:51", "Debrief"] and has_cloud_at(tab, 10.2, 2.3)
  expect tab.count(css("tbody tr")) == 1 and tab.count(css(".corner")) == 0
}

test "a search that's made in the middle of a drag uses the box as it's shown" {
  tab = open_with_helicopter()
  begin_drag(tab, (4.3, 6.4), (12.0, -2.0))
  chance = tab.texts(css("#chance"))
  tab.press_in(each("Launch search", "Mark as empty"), "enter")
  tab.pointer_up()
  tab.click("Log")
  expect chance != ["9.7%"] and tab.texts(css("tbody td:last-child")) == chance
}

test "after the debrief, a new raft can be hidden in the same weather" {
  tab = open_with_helicopter()
  drag(tab, (4.3, 6.4), (12.0, -2.0))
  tab.click("Launch search")
  wait(1s)
  tab.click("Hide a new raft")
  expect tab.texts(css("hgroup h2")) == ["Overdue trawler"] and tab.count(css(".raft")) == 0
  tab.click("Scenario")
  expect tab.value("Case number") == "1108"
}

// Sends a craft, and drags its 8-mile square here. No other craft may have a box.
fn send_to(tab: BrowserTab, craft: Craft, center: (F64, F64)) {
  tab.click("Send the {craft.name}")
  corner = points_in(tab, ".outline", "d")[0]
  drag(tab, (corner.x + 4.0, corner.y - 4.0), center)
}

test "a later search looks for the raft where it has drifted to" {
  // By hour 18 it's at 20.3 east and 8.5 south.
  tab = open_with_helicopter()
  tab.click("Mark as empty")
  send_to(tab, :helicopter, (20.0, -8.0))
  tab.click("Launch search")
  expect tab.is_visible("The helicopter found the raft")
}

// Lays the plane's box here, so wide that it would see a raft on only two passes in three.
fn send_plane_thinly(tab: BrowserTab, center: (F64, F64)) {
  send_to(tab, :plane, center)
  enter(tab, "Width (nm)", "20")
}

test "a craft that misses the raft does so again after an undo, but has new luck in the next search" {
  tab = open_chart()

  // From here it passes the raft once.
  send_plane_thinly(tab, (11.8, -3.7))
  tab.click("Launch search")
  expect tab.is_visible("Search 2 of 5")
  tab.click("Undo")
  tab.click("Launch search")
  expect tab.is_visible("Search 2 of 5")

  send_plane_thinly(tab, (20.3, -8.5))
  tab.click("Launch search")
  expect tab.is_visible("The plane found the raft")
  tab.type("Hour shown", "18")
  expect is_drawn_at(tab, ".raft", 20.3, -8.5)
}

// Lays the helicopter's box here, so small that it would miss a raft only one time in 25.
fn send_helicopter_tightly(tab: BrowserTab, center: (F64, F64), side: Str) {
  send_to(tab, :helicopter, center)
  for field in ["Length (nm)", "Width (nm)"] { enter(tab, field, side) }
}

test "the raft isn't left in water that marking a search as empty has all but ruled out" {
  tab = open_chart()
  send_helicopter_tightly(tab, (13.3, -3.7), "5")
  tab.click("Mark as empty")

  // This is where that raft would be as the helicopter went by.
  send_helicopter_tightly(tab, (21.0, -9.0), "1")
  expect tab.texts(css("#chance")) == ["0.0%"]
  tab.click("Launch search")
  expect tab.is_visible("Search 3 of 5")
}

test "the plan that found the raft can't be changed with the keys" {
  tab = open_with_helicopter()
  drag(tab, (4.3, 6.4), (12.0, -2.0))

  // It's launched from another tab, so that this one still has its box selected.
  open_chart().click("Launch search")
  expect tab.is_visible("The helicopter found the raft")
  for key in ["up", "delete", "2"] { tab.press_in(css("#chart"), key) }
  expect tab.count(css(".box")) == 1 and has_corner_at(tab, 8.0, 2.0)
}

test "a search isn't marked as empty until its slowest craft is home" {
  tab = open_with_helicopter()
  tab.click("Send the lifeboat")
  animate(tab, 4)
  tab.click("Launch search")

  // The helicopter is home in under 2 h 30, and the lifeboat in under 5 h.
  wait(6s)
  expect tab.has_text(css(".actions .primary"), "Out for 3 h")
  wait(5s)
  expect tab.is_visible("Search 2 of 5")
}

test "a craft under way has gone as far as the clock says" {
  tab = launch_with_animation()
  clock = tab.texts(css(".actions .primary"))[0]
  shown = clock.replace("Out for ", "").replace(" min", "").to_float() else panic("no clock")
  trail = points_in(tab, ".trail", "d")
  expect (trail[0] - pixel_of(tab, -22.0, 26.0)).length() < 0.1
  expect trail.last() == points_in(tab, ".under-way > g", "transform")[0]
  pixels = List.filled_by(trail.size - 1, i => (trail[i + 1] - trail[i]).length()).sum()
  miles = pixels / points_in(tab, "#sea", "transform")[1].x

  // At 90 knots, it covers a mile and a half each minute.
  expect shown > 5.0 and shown <= miles / 1.5 < shown + 1.0
}

test "a result is dropped if another tab has changed the plan meanwhile" {
  tab = launch_with_animation()
  open_chart().click("Send the plane")
  wait(8s)
  expect tab.is_visible("Search 1 of 5") and tab.is_enabled("Launch search")
}

fn hours_shown(tab: BrowserTab) -> F64 {
  tab.value("Hour shown").to_float() else panic("the slider has no value")
}

test "the cloud drifts as the craft move" {
  tab = launch_with_animation()
  wait(3s)
  clock = tab.texts(css(".actions .primary"))[0].replace("Out for 1 h ", "")
  expect tab.texts(readout) == ["Hour 13:{clock}", "Search 1 of 5"]

  // Its middle goes from 8.3 east and 3.5 north, at a knot east and 0.6 south.
  hours = 1.0 + (clock.to_float() else panic("no clock")) / 60.0
  expect hours > 1.5 and has_cloud_at(tab, 8.3 + hours, 3.5 - 0.6 * hours)
}

// The trawler's cloud only ever drifts east. This is in whole hundredths, so that its sum is exact.
fn cloud_east(tab: BrowserTab) -> F64 { drawn_dots(tab).sum(dot => (dot.x * 100.0).round()) }

test "an empty search drifts on to the next without going back, even if it's skipped" {
  set_time_limit(120s)
  tab = launch_with_animation()
  wait(3s)

  var reached = (cloud_east(tab), hours_shown(tab))
  if each(true, false) { tab.click("Skip to the result") }
  for _ in 0..20 {
    wait(250ms)
    now = (cloud_east(tab), hours_shown(tab))
    expect now.0 >= reached.0 and now.1 >= reached.1
    expect not tab.is_visible("Looking back")
    reached = now
  }

  expect tab.texts(readout) == ["Hour 18", "Search 2 of 5"]
}

test "the timeline can't look ahead of a launch" {
  tab = launch_with_animation()
  tab.type("Hour shown", "17")
  expect hours_shown(tab) < 13.0 and tab.is_visible("Search 1 of 5")
}

// What the debrief says, and where the chart has the cloud, the raft and the craft.
fn debrief_of(tab: BrowserTab) -> (List<Text>, List<Text?>) {
  parts = [
    (".dots", "d"),
    (".raft", "transform"),
    (".under-way.helicopter > g", "transform"),
    (".under-way.plane > g", "transform"),
    (".under-way.cutter > g", "transform"),
    (".under-way.lifeboat > g", "transform"),
  ]
  (
    tab.texts(css(".debrief, .timeline p")),
    parts.map(((part, name)) => tab.attribute(css(part), name)),
  )
}

type Way = watched | skipped | looking_ahead

test "a find is the same however the launch is seen, and after a reload" {
  set_time_limit(120s)
  lucky = json.encode(Exercise { scenario: trawler.next_case(), plan: four_craft() })
  first = open_saved(lucky)
  first.click("Launch search")
  found = debrief_of(first)
  expect first.count(css(".sighted")) == 1
  first.reload()
  expect debrief_of(first) == found
  first.close()

  tab = open_saved(lucky)
  way = each(Way.all)
  if way == :looking_ahead { tab.type("Hour shown", "17") }
  animate(tab, 2)
  tab.click("Launch search")
  wait(1s)
  expect hours_shown(tab) < 13.0 and tab.count(css(".raft")) == 0
  if way == :skipped { tab.click("Skip to the result") }
  wait(if way == :skipped { 1s } else { 9s })
  expect debrief_of(tab) == found
}

test "a launch runs the ordered tracks, and sights the raft from one of them" {
  box = SearchBox(vec2(12.0, -2.0), 8.0, 8.0, 0)
  wake = truth.real_wake(trawler, [], exercise.wakes_for(trawler))
  [on_auto, as_ordered] = [box, box.with_spacing(60)].map(
    laid => minutes_of_passes(Sortie.plan(:helicopter, laid), wake.hourly[12..])
  ) else panic("two were asked for")
  expect as_ordered.size == 1 and on_auto.all(minutes => minutes > as_ordered[0] + 5.0)

  tab = open_plan(alone(:helicopter, box.with_spacing(60)))
  tab.click("Launch search")
  minutes = as_ordered[0].to_int_clamped()
  expect tab.is_visible("It was sighted {minutes / 60} h {minutes % 60} after the launch.")
  expect points_in(tab, ".box .tracks", "d").size == 2 * 14
}
