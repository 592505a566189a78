import json
import test_tabs { css, wait }
import vectors { vec2 }
import ./helpers {
  animate, begin_drag, drag, enter, has_cloud_at, has_corner_at, is_drawn_at, open_chart,
  open_saved, open_with_helicopter, point_at, points_in, readout, saved,
}
import ./rules/exercise { Exercise }

with test_tabs

test "a whole drag is one step to undo, and a tap is none" {
  tab = open_with_helicopter()
  begin_drag(tab, (3.0, 5.0), (-5.0, 0.0))
  point_at(tab, -17.0, 0.0)
  tab.pointer_up()
  drag(tab, (-17.0, 0.0), (-17.0, 0.0))
  tab.click("Undo")
  expect has_corner_at(tab, 0.3, 10.4)
  tab.click("Redo")
  expect has_corner_at(tab, -19.7, 5.4) and tab.is_disabled("Redo")
}

test "undoing an empty search brings back its plan and the weights" {
  tab = open_with_helicopter()
  tab.click("Mark as empty")
  tab.click("Undo")
  expect tab.texts(css("#chance")) == ["9.7%"] and has_cloud_at(tab, 8.5, 3.4)
}

test "a reload brings back the searches, the plan and exactly the same cloud" {
  tab = open_with_helicopter()
  tab.click("Mark as empty")
  tab.click("Send the plane")

  // A selected craft colors some dots, and a reload selects none.
  tab.click("Plane")
  before = (tab.texts(css("#chance")), tab.attribute(css(".dots.band-1"), "d"))
  tab.reload()
  expect (tab.texts(css("#chance")), tab.attribute(css(".dots.band-1"), "d")) == before
}

test "another tab's work is shown, and can't be undone or dragged over from here" {
  first = open_with_helicopter()
  second = open_chart()
  begin_drag(first, (3.0, 5.0), (-5.0, 0.0))
  second.click("Mark as empty")
  point_at(first, -10.0, 0.0)
  first.pointer_up()
  expect first.is_visible("Search 2 of 5") and first.count(css(".box")) == 0
  expect first.is_disabled("Undo")
}

test "a case number that's half typed doesn't erase a search that another tab makes" {
  first = open_with_helicopter()
  second = open_chart()
  first.click("Scenario")
  first.type("Case number", "7")
  second.click("Mark as empty")
  first.click("Plan")
  expect first.is_visible("Search 2 of 5") and second.is_visible("Search 2 of 5")
}

test "the page works when storage is full" {
  tab = open_chart()
  tab.set_storage_full(true)
  tab.click("Send the helicopter")
  expect tab.texts(css("#chance")) == ["9.7%"]
}

test "a saved box that breaks the limits isn't used" {
  tab = open_with_helicopter()
  text = saved(tab) else panic("nothing was saved")
  tab.store(:local, "exercise", text.replace(`"width":8`, `"width":0`))
  tab.reload()
  expect tab.count(css(".box")) == 0 and has_cloud_at(tab, 8.5, 3.4)
}

// These are written out as the page saved them while it still allowed a box this wide.
const saved_trawler = `{"east":-6,"north":9,"position_error":3,"hours_adrift":12,"wind_from":290,`
  + `"wind_knots":18,"wind_veer":3,"current_toward":100,"current_tenths":8,"visibility":"clear",`
  + `"seed":1107}`

const saved_wide_plan = `[["lifeboat",{"east":6,"north":-25,"length":10,"width":60,"heading":0}]]`

fn old_save(searches: Str, plan: Str, stage: Str) -> Text {
  "\{\"scenario\":{saved_trawler},\"empty_searches\":{searches},\"plan\":{plan},\"stage\":{stage}}"
}

test "a saved search whose only box is now refused is still made, but rules nothing out" {
  tab = open_saved(old_save("[{saved_wide_plan}]", "[]", `"planning"`))
  expect tab.is_visible("Search 2 of 5") and points_in(tab, ".dots.band-5", "d").size == 2000
  tab.click("Log")
  expect tab.texts(css("tbody td")) == ["1", "12", "0", "0.0%", "0.0%"]
}

test "a saved find stands, though its box is now refused" {
  tab = open_saved(old_save("[]", saved_wide_plan, `{"found":"lifeboat"}`))
  expect tab.is_visible("The lifeboat found the raft") and tab.count(css(".box.refused")) == 1
  expect tab.texts(css(".debrief b")) == ["0.0%"]
}

test "a saved find that passes wouldn't give stands at its search's hour, with no time" {
  // The raft is in this box as the helicopter leaves, and has drifted out before it's reached.
  outrun = `["helicopter",{"east":12,"north":-2,"length":4,"width":4,"heading":0}]`

  // The plane would see the raft, but the find isn't its own.
  plane = `["plane",{"east":14,"north":-4,"length":8,"width":20,"heading":0}]`
  tab = open_saved(
    old_save("[]", each("[{outrun}]", "[{outrun},{plane}]"), `{"found":"helicopter"}`)
  )
  expect tab.is_visible("The helicopter found the raft")
    and tab.count(css(".sighted, .under-way")) == 0
  expect tab.texts(readout) == ["Hour 12", "Debrief"] and has_cloud_at(tab, 8.3, 3.5)
  expect is_drawn_at(tab, ".raft", 13.3, -3.7)
}

const saved_four_craft = `[["cutter",{"east":8,"north":0,"length":16,"width":11,"heading":50}],`
  + `["helicopter",{"east":8,"north":4,"length":9,"width":13,"heading":300}],`
  + `["plane",{"east":9,"north":4,"length":19,"width":14,"heading":44}],`
  + `["lifeboat",{"east":8,"north":9,"length":13,"width":13,"heading":324}]]`

const saved_two_searches =
  "[{saved_four_craft}," + `[["plane",{"east":17,"north":0,"length":20,"width":16,"heading":44}]]]`

test "searches that were saved while the cloud held still open with a log that goes by passes" {
  tab = open_saved(old_save(saved_two_searches, "[]", `"planning"`))
  tab.click("Log")
  expect tab.texts(css("tbody td"))
    == ["1", "12", "728", "59.0%", "59.0%", "2", "18", "320", "15.4%", "65.3%"]
}

test "boxes that were saved before a spacing could be ordered open on Auto" {
  tab = open_saved(old_save("[]", saved_four_craft, `"planning"`))
  expect tab.texts(css("#chance")) == ["59.0%"]
  for craft in ["Helicopter", "Plane", "Cutter", "Lifeboat"] {
    tab.click(craft)
    expect tab.value("Spacing (nm)") == "" and tab.has_text(css(".spacing"), "Time for")
  }
}

test "a search keeps its ordered spacings, and the next search's boxes start on Auto" {
  set_time_limit(120s)
  tab = open_saved(old_save("[]", saved_four_craft, `"planning"`))
  tab.click("Cutter")
  enter(tab, "Spacing (nm)", "4")
  expect tab.texts(css(".spacing b, .cutter .alone")) == ["17.5%", "3 tracks, spaced 3.67 nm"]
  tab.click("Plane")
  enter(tab, "Spacing (nm)", "1")
  expect tab.texts(css("#covered, #chance")) == ["76.4%", "58.0%"]

  animate(tab, 2)
  tab.click("Mark as empty")
  expect tab.is_visible("Drifting on")
  wait(4s)
  expect tab.texts(readout) == ["Hour 18", "Search 2 of 5"]
  tab.set_reduced_motion(true)

  tab.click("Send the plane")
  expect tab.value("Spacing (nm)") == ""

  // A pointer can't place the box exactly, so it's moved as another tab would move it.
  var stored = json.decode<Exercise>(saved(tab) else panic("nothing was saved"))
  stored.plan[:plane] = stored.plan[:plane].reshaped(vec2(17.0, 0.0), 20.0, 16.0, 44)
  tab.store(:local, "exercise", json.encode(stored))
  expect tab.has_text(css(".spacing"), "Time for 14 tracks")
  expect tab.texts(css("#chance")) == ["16.1%"]

  enter(tab, "Spacing (nm)", "2")
  for _ in 0..2 {
    tab.click("Log")
    expect tab.texts(css("tbody td")) == ["1", "12", "728", "58.0%", "58.0%"]
    tab.reload()
  }
}
