import test_tabs { css }
import ../helpers {
  enter, open_chart, open_plan, open_with_helicopter, percent_in, points_in, readout,
}
import ../rules/samples { alone, plane_box, with_the_drift }

with test_tabs

test "a search can't be marked as empty unless some craft can make it" {
  tab = open_chart()
  expect tab.is_disabled("Mark as empty")
  tab.click("Send the lifeboat")
  expect tab.is_enabled("Mark as empty")
  enter(tab, "Length (nm)", "40")
  expect tab.is_disabled("Mark as empty")
  tab.click("Log")
  expect tab.is_visible("No search has been made yet.")
}

test "an empty search fades just the points that it passed" {
  tab = open_with_helicopter()
  passed = percent_in(tab, ".product div:first-child dd")
  tab.double_click("Mark as empty")

  // The helicopter would miss a raft 16.5% of the time on one pass, which is in the faintest fifth.
  faded = points_in(tab, ".dots.band-1", "d").size
  expect (F64(faded) / 20.0).is_near(passed, 0.1)
  expect points_in(tab, ".dots.band-5", "d").size == 2000 - faded
  expect tab.count(css(".box")) == 0 and tab.count(css(".searched")) == 1
}

test "the log has each search's own chance, and their chance together" {
  tab = open_with_helicopter()
  tab.click("Mark as empty")
  tab.click("Send the plane")
  enter(tab, "Width (nm)", "20")
  second = percent_in(tab, "#chance")
  tab.click("Mark as empty")
  tab.click("Log")
  expect tab.texts(css("tbody td"))[..9]
    == ["1", "12", "64", "9.7%", "9.7%", "2", "18", "160", "{second.to_fixed(1)}%"]
  expect percent_in(tab, "tbody tr:last-child td:last-child").is_near(9.7 + 0.903 * second, 0.2)
}

test "five empty searches end the exercise, and it can be tried again" {
  tab = open_chart()
  for _ in 0..5 {
    tab.click("Send the plane")
    tab.click("Mark as empty")
  }

  expect tab.is_visible("The search is called off") and not tab.is_visible("Send the plane")
  expect percent_in(tab, ".debrief b") == percent_in(tab, "tbody tr:last-child td:last-child")
  tab.click("Try this scenario again")
  expect tab.is_visible("Send the plane") and tab.count(css(".dots")) == 1
}

test "after case 9999, a new raft is hidden in case 1" {
  tab = open_chart()
  tab.click("Scenario")
  enter(tab, "Case number", "9999")
  tab.click("Plan")
  for _ in 0..5 {
    tab.click("Send the plane")
    tab.click("Mark as empty")
  }

  tab.click("Hide a new raft")
  tab.click("Scenario")
  expect tab.value("Case number") == "1" and tab.texts(css("hgroup h2")) == ["Overdue trawler"]
  expect tab.texts(readout) == ["Hour 12", "Search 1 of 5"]
}

test "a craft whose order is refused stays out of the search, the log and the searched outlines" {
  var plan = alone(:plane, plane_box.with_spacing(50))
  plan[:cutter] = with_the_drift.with_spacing(400)
  tab = open_plan(plan)
  expect tab.count(css(".box.refused.plane")) == 1 and tab.texts(css("#chance")) == ["17.5%"]
  tab.type("Hour shown", "13")
  expect tab.count(css(".under-way")) == 1 and tab.count(css(".under-way.cutter")) == 1
  tab.click("Mark as empty")
  tab.click("Log")
  expect tab.texts(css("tbody td")) == ["1", "12", "176", "17.5%", "17.5%"]
  expect tab.count(css(".searched")) == 1
}
