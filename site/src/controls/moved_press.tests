import json
import test_tabs { BrowserTab, css, wait }
import ../helpers { Device, Pointer, messages, middle_of, open_chart, open_plan, saved }
import ../rules/exercise { Exercise }
import ../rules/samples { alone, plane_box, trawler }
import ../rules/search_box { SearchBox }

with test_tabs

// `opener` is the button that shows the field.
data Entry { box: SearchBox, opener: Text, field: Text, typed: Text }

fn spacing(box: SearchBox, typed: Str) -> Entry {
  Entry { box, opener: "Plane", field: "Spacing (nm)", typed }
}

fn start_typing(tab: BrowserTab, entry: Entry) {
  planned = Exercise { scenario: trawler, plan: alone(:plane, entry.box) }
  tab.store(:local, "exercise", json.encode(planned))
  tab.reload()
  tab.click(entry.opener)
  tab.type("Hour shown", "15")
  wait(1s)
  tab.type(entry.field, entry.typed)
}

fn outcome_of(tab: BrowserTab) -> (Text?, List<Text>, List<Text>, Bool) {
  (saved(tab), tab.texts(css("aside, .timeline")), messages(tab), tab.is_disabled("Redo"))
}

// Enter may remove or disable the button, and then there's nothing to press.
fn expect_same_as_enter_first(entry: Entry, buttons: [Str]) {
  tab = open_chart()
  tab.resize(1280, 1000)
  button = each(buttons)
  start_typing(tab, entry)
  if tab.count(button) == 0 { return }
  tab.press("enter")
  if tab.count(button) == 1 and tab.is_enabled(button) { tab.click(button) }
  expected = outcome_of(tab)
  for pointer in Pointer.all {
    start_typing(tab, entry)
    pointer.click(tab, middle_of(tab, button))
    expect (pointer, outcome_of(tab)) == (pointer, expected)
  }
}

test "a press just after typing in a card does what it would after Enter" {
  set_time_limit(120s)

  // These refuse the box, end its refusal, change its figures, and are turned down.
  entry = each(
    spacing(plane_box, "0.5"),
    spacing(plane_box.with_spacing(50), "1"),
    spacing(plane_box.resized(8.0, 8.0), "2"),
    spacing(plane_box, "11"),
  )
  expect_same_as_enter_first(entry, [
    "Suggest a box", "Resize", "Recall the plane", "Send the cutter", "Lifeboat", "Mark as empty",
    "Launch search", "Undo", "Log",
  ])
}

test "a button that the entry takes away or disables does nothing" {
  set_time_limit(120s)
  expect_same_as_enter_first(spacing(plane_box.resized(40.0, 8.0), "0.5"), [
    "Resize", "Mark as empty",
  ])
}

test "a press just after typing something that isn't a number says so, as it would after Enter" {
  set_time_limit(120s)
  expect_same_as_enter_first(spacing(plane_box, "wide"), ["Suggest a box", "Send the cutter"])
}

test "a press just after typing a case number does what it would after Enter" {
  set_time_limit(120s)
  entry = Entry { box: plane_box, opener: "Scenario", field: "Case number", typed: "1110" }
  expect_same_as_enter_first(entry, ["Lee shore", "Launch search", "Undo", "Plan"])
}

test "a double click just after typing doesn't press the button that takes the first one's place" {
  tab = open_chart()
  start_typing(tab, spacing(plane_box, "1"))
  tab.double_click("Recall the plane")
  expect tab.count(css(".box")) == 0
}

fn open_plane_card(box: SearchBox, device: Device) -> BrowserTab {
  tab = open_plan(alone(:plane, box), device: device)
  tab.click("Plane")
  tab
}

// Presses once, where the button is as the typing ends.
fn type_and_press(tab: BrowserTab, pointer: Pointer, field: Str, typed: Str, button: Str) {
  tab.type(field, typed)
  if pointer == :finger { tab.tap(button) } else { tab.click(button) }
}

test "Suggest runs at one press, though the spacing just typed refuses the box or ends its refusal" {
  set_time_limit(120s)
  pointer = each(Pointer.all)
  (box, typed, chance) =
    each((plane_box, "0.5", "39.7%"), (plane_box.with_spacing(50), "1", "40.0%"))
  tab = open_plane_card(box, pointer.device)
  type_and_press(tab, pointer, "Spacing (nm)", typed, "Suggest a box")
  expect tab.texts(css("#chance")) == [chance] and tab.value("Spacing (nm)") == typed
}

test "the next craft is sent at one press, though the width just typed refuses the box" {
  pointer = each(Pointer.all)
  tab = open_plane_card(plane_box.with_spacing(100), pointer.device)
  type_and_press(tab, pointer, "Width (nm)", "20", "Send the cutter")
  expect tab.count(css(".box.cutter")) == 1
  expect tab.has_text(
    css(".plane .danger"),
    "That order takes 20 tracks, and it has time for only 14.",
  )
  tab.click("Plane")
  expect tab.value("Width (nm)") == "20"
}
