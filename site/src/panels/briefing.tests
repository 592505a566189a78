import test_tabs { BrowserTab, css }
import ../helpers { enter, has_cloud_at, messages, open_chart, open_with_helicopter }

with test_tabs

fn drawn_cloud(tab: BrowserTab) -> Text? { tab.attribute(css(".dots"), "d") }

test "an invented scenario puts the cloud where the wind and current would take it" {
  tab = open_chart()
  tab.click("Scenario")
  for (slider, value) in [
    ("East or west", "20"), ("North or south", "-5"), ("Likely error", "1"), ("Time adrift", "10"),
    ("Current toward", "270"), ("Current speed", "15"),
    ("Wind from", "180"), ("Wind speed", "30"), ("Wind shift", "0"),
  ] {
    tab.type(slider, value)
  }

  expect tab.texts(css(".slider b"))
    == ["20 E", "5 S", "±1 nm", "10 h", "270°", "1.5 kn", "180°", "30 kn", "steady"]
  expect has_cloud_at(tab, 20.0 - 15.0, -5.0 + 9.0) and tab.is_visible("Your own scenario")
}

test "coming back to a scenario brings back exactly its cloud" {
  tab = open_chart()
  first = drawn_cloud(tab)
  tab.click("Scenario")
  enter(tab, "Case number", "7")
  expect drawn_cloud(tab) != first
  tab.click("Lee shore")
  tab.click("Overdue trawler")
  expect drawn_cloud(tab) == first
}

test "a slider that's dragged keeps its place, and a gale in fog narrows the sweep" {
  tab = open_chart()
  tab.click("Scenario")
  tab.type("Visibility", "Fog patches")
  tab.point_at("Wind speed", 40.0, 10.0)
  tab.pointer_down()
  tab.point_at("Wind speed", tab.bounding_box("Wind speed").width - 1.0, 10.0)
  tab.pointer_up()
  tab.click("Plan")
  tab.click("Send the helicopter")
  expect tab.has_text(css(".legend"), "Wind 45 kn")
  expect tab.has_text(css(".spacing"), "sweep 0.27 nm")
}

test "the scenario can't be changed under a search that has been made" {
  tab = open_with_helicopter()
  tab.click("Mark as empty")
  tab.click("Scenario")
  expect tab.is_disabled("Wind speed") and tab.is_disabled("Case number")
  tab.click("Start over")
  expect tab.is_enabled("Wind speed") and has_cloud_at(tab, 8.5, 3.4)
}

test "a case number that's out of range leaves the cloud alone, and is told the range" {
  tab = open_chart()
  before = drawn_cloud(tab)
  tab.click("Scenario")
  enter(tab, "Case number", each("0", "10000"))
  expect messages(tab) == ["Case number: Give a number from 1 to 9999."]
  expect drawn_cloud(tab) == before and tab.value("Case number") == "1107"
}
