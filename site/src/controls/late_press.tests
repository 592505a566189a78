import json
import test_tabs { BrowserTab, becomes_true, css, wait }
import ../helpers { Device, Pointer, animate, middle_of, open_chart, open_saved, saved }
import ../rules/exercise { Exercise }
import ../rules/samples { alone, plane_box, trawler }
import ../rules/scenario { Scenario }
import ../rules/sea { Point }

with test_tabs

const skip = "Skip to the result"

// The plane finds this raft.
const lucky = Exercise {
  scenario: Scenario { ..trawler, seed: 1110 },
  plan: alone(:plane, plane_box),
}

// The fifth search sees nothing.
const last_chance = Exercise {
  scenario: trawler,
  empty_searches: List.filled(4, alone(:plane, plane_box.resized(2.0, 2.0))),
  plan: alone(:plane, plane_box.resized(5.0, 5.0)),
}

// Launches with animation, and gives the place where Skip is.
fn launch(planned: Exercise, device: Device) -> (BrowserTab, Point) {
  tab = open_saved(json.encode(planned), device: device)
  animate(tab, 1)
  tab.click("Launch search")
  (tab, middle_of(tab, skip))
}

fn wait_for_skip_to_go(tab: BrowserTab) { expect becomes_true(10s, () => tab.count(skip) == 0) }

test "a press that's meant for Skip, just after a find, leaves the debrief" {
  set_time_limit(120s)
  pointer = each(Pointer.all)
  (tab, place) = launch(lucky, pointer.device)
  wait_for_skip_to_go(tab)
  debrief: List<Text> = [
    "The plane found the raft",
    "It was sighted 1 h 09 after the launch.",
    "39.2%",
  ]
  for delay in [200ms, 700ms] {
    wait(delay)
    pointer.click(tab, place)
    expect tab.texts(css(".debrief :is(h2, .sighted, b)")) == debrief
  }

  wait(1100ms)
  pointer.click(tab, middle_of(tab, "Try this scenario again"))
  expect tab.count(css(".debrief")) == 0 and tab.is_visible("Send the plane")
  tab.click("Undo")
  expect tab.texts(css(".debrief :is(h2, .sighted, b)")) == debrief
  tab.reload()
  expect tab.texts(css(".debrief :is(h2, .sighted, b)")) == debrief
}

test "a press that's meant for Skip, just after the fifth search, leaves the debrief" {
  set_time_limit(120s)
  (tab, place) = launch(last_chance, :desktop)
  wait_for_skip_to_go(tab)
  wait(200ms)
  Pointer.mouse.click(tab, place)
  expect tab.texts(css(".debrief :is(h2, b)")) == ["The search is called off", "2.1%"]
  expect tab.count(css("tbody tr")) == 5
}

// Each way in which Skip can go.
type Ending = found | called_off | empty | skipped | changed_elsewhere | found_elsewhere

table Way | pointer: Pointer | key_name: Str? {
  mouse   | :mouse           | none
  finger  | :finger          | none
  enter   | :mouse           | "enter"
  space   | :mouse           | "space"
}

fn Way.press(self, tab: BrowserTab, place: Point) {
  if @key_name is some(key_name) { tab.key_down(key_name) } else { @pointer.press(tab, place) }
}

fn Way.lift(self, tab: BrowserTab) {
  if @key_name is some(key_name) { tab.key_up(key_name) } else { @pointer.lift(tab) }
}

test "no press that begins within a second of Skip's going changes what's saved" {
  set_time_limit(120s)
  (ending, way) = (each(Ending.all), each(Way.all))
  planned = match ending {
    :called_off => last_chance
    :empty => Exercise { ..last_chance, empty_searches: [] }
    else => lucky
  }

  (tab, place) = launch(planned, way.pointer.device)
  tab.focus(skip)
  match ending {
    :skipped => tab.click(skip)
    :changed_elsewhere => open_chart().click("Send the cutter")
    :found_elsewhere => open_chart().click("Launch search")
    else => {}
  }

  wait_for_skip_to_go(tab)
  outcome = saved(tab)
  expect outcome != json.encode(planned)

  // The last is still down when the second is up.
  for (pause, hold) in [(0ms, 0ms), (600ms, 0ms), (300ms, 300ms)] {
    wait(pause)
    way.press(tab, place)
    wait(hold)
    way.lift(tab)
    expect saved(tab) == outcome

    // The first key goes wherever the focus was left, and the rest to the button in Skip's place.
    if ending != :empty { tab.focus(css("aside > footer button:first-child")) }
  }

  // Then one press is enough. After an empty search there's no plan for it to act on.
  wait(600ms)
  way.press(tab, place)
  way.lift(tab)
  expect (saved(tab) == outcome) == (ending == :empty)
}
