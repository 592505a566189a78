import test_tabs { BoundingBox, BrowserTab, css }
import vectors { vec2 }
import ../helpers {
  Pointer, chart, enter, has_cloud_at, messages, open_chart, open_with_helicopter, saved, screen,
}
import ../rules/sea { Point }

with test_tabs

fn drawn_cloud(tab: BrowserTab) -> Text? { tab.attribute(css(".dots"), "d") }

test "an invented scenario puts the cloud where the wind and current would take it" {
  tab = open_chart()
  tab.click("Scenario")
  for (slider, value) in [
    ("East or west", "20"), ("North or south", "-5"), ("Likely error", "1"), ("Time adrift", "10"),
    ("Current toward", "270"), ("Current speed", "15"),
    ("Wind from", "180"), ("Wind speed", "30"), ("Wind shift", "0"),
  ] {
    tab.type(slider, value)
  }

  expect tab.texts(css(".slider b"))
    == ["20 E", "5 S", "±1 nm", "10 h", "270°", "1.5 kn", "180°", "30 kn", "steady"]
  expect has_cloud_at(tab, 20.0 - 15.0, -5.0 + 9.0) and tab.is_visible("Your own scenario")
}

test "coming back to a scenario brings back exactly its cloud" {
  tab = open_chart()
  first = drawn_cloud(tab)
  tab.click("Scenario")
  enter(tab, "Case number", "7")
  expect drawn_cloud(tab) != first
  tab.click("Lee shore")
  tab.click("Overdue trawler")
  expect drawn_cloud(tab) == first
}

test "a slider that's dragged keeps its place, and a gale in fog narrows the sweep" {
  tab = open_chart()
  tab.click("Scenario")
  tab.type("Visibility", "Fog patches")
  tab.point_at("Wind speed", 40.0, 10.0)
  tab.pointer_down()
  tab.point_at("Wind speed", tab.bounding_box("Wind speed").width - 1.0, 10.0)
  tab.pointer_up()
  tab.click("Plan")
  tab.click("Send the helicopter")
  expect tab.has_text(css(".legend"), "Wind 45 kn")
  expect tab.has_text(css(".spacing"), "sweep 0.27 nm")
}

test "the scenario can't be changed under a search that has been made" {
  tab = open_with_helicopter()
  tab.click("Mark as empty")
  tab.click("Scenario")
  expect tab.is_disabled("Wind speed") and tab.is_disabled("Case number")
  tab.click("Start over")
  expect tab.is_enabled("Wind speed") and has_cloud_at(tab, 8.5, 3.4)
}

test "a case number that's out of range leaves the cloud alone, and is told the range" {
  tab = open_chart()
  before = drawn_cloud(tab)
  tab.click("Scenario")
  enter(tab, "Case number", each("0", "10000"))
  expect messages(tab) == ["Case number: Give a number from 1 to 9999."]
  expect drawn_cloud(tab) == before and tab.value("Case number") == "1107"
}

fn open_scenario_at_phone_size() -> BrowserTab {
  tab = open_chart(device: :phone_size)
  tab.click("Scenario")
  tab
}

// Scrolls a slider to where the tab can still scroll either way, and gives where it then is.
fn bring_into_view(tab: BrowserTab, slider: Str) -> BoundingBox {
  tab.scroll_by(css("aside"), 0.0, tab.bounding_box(slider).y - 620.0)
  tab.bounding_box(slider)
}

// The point of Wind speed's slider that stands for this many knots. Its thumb is 16 pixels wide.
fn place_of(wind: BoundingBox, knots: F64) -> Point {
  vec2(wind.x + 8.0 + (wind.width - 16.0) * knots / 45.0, wind.y + wind.height / 2.0)
}

fn wind_shown(tab: BrowserTab) -> List<Text> {
  [tab.value("Wind speed")] + tab.texts(css("hgroup h2, .legend li:first-child"))
}

const trawlers_wind: List<Text> = ["18", "Wind 18 kn from 326°", "Overdue trawler"]

test "a swipe that starts on Wind speed scrolls the tab, and leaves the wind alone" {
  tab = open_scenario_at_phone_size()
  wind = bring_into_view(tab, "Wind speed")
  start = place_of(wind, 42.0)
  Pointer.finger.press(tab, start)
  tab.finger_move(screen, start.x, start.y + 80.0)
  tab.finger_up()
  expect tab.bounding_box("Wind speed").y > wind.y + 40.0
  expect wind_shown(tab) == trawlers_wind and tab.is_disabled("Undo")
  tab.reload()
  tab.click("Scenario")
  expect wind_shown(tab) == trawlers_wind
}

test "a finger's drag along a slider, or its tap, is saved as one step" {
  tab = open_scenario_at_phone_size()
  before = drawn_cloud(tab)
  wind = bring_into_view(tab, "Wind speed")
  end = place_of(wind, 42.0)
  if each(true, false) {
    Pointer.finger.press(tab, place_of(wind, 18.0))
    Pointer.finger.move(tab, end)
    expect drawn_cloud(tab) != before and saved(tab) is none
  } else {
    Pointer.finger.press(tab, end)
  }

  tab.finger_up()
  expect wind_shown(tab) == ["42", "Wind 42 kn from 326°", "Your own scenario"]
  expect saved(tab)?.contains(`"wind_knots":42`) == true
  tab.click("Undo")
  expect wind_shown(tab) == trawlers_wind and tab.is_disabled("Undo")
}

const sliders: List<Text> = [
  "East or west", "North or south", "Likely error", "Time adrift", "Current toward",
  "Current speed", "Wind from", "Wind speed", "Wind shift",
]

test "each slider reaches both ends of its range, and is there after a reload" {
  set_time_limit(120s)
  (key_name, readings) = each(
    ("home", "30 W, 30 S, ±1 nm, 2 h, 000°, 0.0 kn, 000°, 0 kn, backs 6°/h"),
    ("end", "30 E, 12 N, ±10 nm, 24 h, 359°, 2.5 kn, 359°, 45 kn, veers 6°/h"),
  )
  tab = open_chart()
  tab.click("Scenario")
  for slider in sliders { tab.press_in(slider, key_name) }
  expect tab.texts(css(".slider b")).join(", ") == readings
  tab.reload()
  tab.click("Scenario")
  expect tab.texts(css(".slider b")).join(", ") == readings
}

// All that a slider could change: the sliders, the chart, the hour shown, Undo and the save.
fn state_of(tab: BrowserTab) -> (List<Text>, Text?, Bool, Text?) {
  (
    sliders.map(slider => tab.value(slider)) + tab.texts(css("hgroup h2, .slider b, .timeline p")),
    drawn_cloud(tab),
    tab.is_disabled("Undo"),
    saved(tab),
  )
}

test "a swipe that scrolls changes nothing, even for a moment, whichever slider it starts on" {
  set_time_limit(120s)
  (share, down) = (each(0.05, 0.95), each(-60.0, 60.0))
  tab = open_scenario_at_phone_size()

  // A change of scenario would end this look ahead, even if it were taken back.
  tab.type("Hour shown", "15")
  before = state_of(tab)
  expect tab.count(css("aside [type=range]")) == sliders.size
  for i, slider in sliders {
    box = bring_into_view(tab, slider)
    start = vec2(box.x + box.width * share, box.y + box.height / 2.0)
    Pointer.finger.press(tab, start)

    // A thumb seldom goes quite straight.
    tab.finger_move(screen, start.x + 15.0 * F64(i % 3 - 1), start.y + down)
    tab.finger_up()
    expect (tab.bounding_box(slider).y - box.y) / down > 0.25 and state_of(tab) == before
  }
}

test "a canceled touch puts the wind back at once" {
  tab = open_scenario_at_phone_size()
  before = drawn_cloud(tab)
  wind = bring_into_view(tab, "Wind speed")
  Pointer.finger.press(tab, place_of(wind, 18.0))
  Pointer.finger.move(tab, place_of(wind, 42.0))
  expect tab.value("Wind speed") == "42"
  tab.cancel_touch()
  expect wind_shown(tab) == trawlers_wind and drawn_cloud(tab) == before and tab.is_disabled("Undo")
  tab.click("Plan")
  tab.click("Send the plane")
  for _ in 0..2 {
    tab.click("Scenario")
    expect wind_shown(tab) == trawlers_wind
    tab.reload()
  }
}

// What may come in the middle of a slide.
type Interruption = cancel | escape | undo | other_pane | other_tab | second_finger

test "however a slide is interrupted, the scenario that's left on show is the one that's saved" {
  set_time_limit(120s)
  (pointer, interruption) = (each(Pointer.all), each(Interruption.all))
  if pointer == :mouse and interruption == :cancel { return }

  // It may stop where it is, go on, or go back to where it began.
  last_knots = each(42.0, 30.0, 10.0)
  tab = open_scenario_at_phone_size()
  tab.type("Wind speed", "10")

  // A finger doesn't give a slider the focus, whose loss would end the slide by itself.
  tab.focus(chart)
  wind = bring_into_view(tab, "Wind speed")
  pointer.press(tab, place_of(wind, 10.0))
  pointer.move(tab, place_of(wind, 42.0))
  expect tab.has_text(css(".legend"), "Wind 42 kn")
  match interruption {
    :cancel => tab.cancel_touch()
    :escape => tab.press("escape")
    :undo => tab.press("ctrl+z")
    :other_pane => tab.press_in("Log", "enter")
    :other_tab => open_chart().click("Send the plane")
    :second_finger => {
      tab.finger_down(chart, 40.0, 150.0, finger: 2)
      tab.finger_up(finger: 2)
    }
  }

  if interruption != :cancel {
    if last_knots != 42.0 { pointer.move(tab, place_of(wind, last_knots)) }
    pointer.lift(tab)
  }

  if interruption == :other_pane { tab.press_in("Scenario", "enter") }
  shown = (wind_shown(tab), drawn_cloud(tab))
  tab.reload()
  tab.click("Scenario")
  expect (wind_shown(tab), drawn_cloud(tab)) == shown
}
