import test_tabs { BrowserTab, css, open_blank_tab }
import ./helpers { drag, enter, has_corner_at, open_chart, open_with_helicopter, points_in, saved }
import ./rules/drift
import ./rules/presets { presets }
import ./rules/samples { trawler }
import ./rules/sea

with test_tabs

test "a link gives another browser exactly the same cloud" {
  teacher = open_chart()
  teacher.click("Scenario")
  teacher.type("Wind speed", "33")
  teacher.click("Copy a link to this scenario")
  (_, some(code)) = (teacher.copied() else "").cut_text("/?scenario=") else panic("no link")

  trainee = open_blank_tab(browser: "trainee")
  trainee.set_reduced_motion(true)
  trainee.visit("/?scenario={code}")
  expect trainee.has_text(css(".legend"), "Wind 33 kn") and trainee.address() == "/"
  expect trainee.attribute(css(".dots"), "d") == teacher.attribute(css(".dots"), "d")
}

test "an old link draws every raft where the same rules put it outside a browser" {
  tab = open_chart("/?scenario=-12_3_4_12_195_24_1_60_6_fog_3452")
  dots = points_in(tab, ".dots", "d")
  expect tab.texts(css("hgroup h2")) == ["Lee shore"] and dots.size == 2000

  // A dot is drawn to a hundredth of a mile each way.
  for i, wake in drift.wakes(presets[2].scenario, 12) {
    expect (dots[i] - wake.hourly[12]).length() < 0.0071
  }
}

test "an offshore gale's rafts start clear of the beach, and a reload gives the same ones" {
  tab = open_chart("/?scenario=-30_12_10_12_320_40_0_100_8_clear_1107")
  tab.type("Hour shown", "0")
  dots = points_in(tab, ".dots", "d")
  expect tab.is_visible("Hour 0") and dots.size == 2000
  expect dots.count(dot => dot.y > sea.shoreline(dot.x) - 0.5) < 100
  tab.reload()
  tab.type("Hour shown", "0")
  expect points_in(tab, ".dots", "d") == dots
}

test "work that a link replaces can be brought back" {
  tab = open_with_helicopter()
  tab.visit("/?scenario=0_0_3_12_290_18_3_100_8_fog_1")
  tab.click("Replace my exercise")
  expect tab.is_visible("Your own scenario") and tab.count(css(".box")) == 0
  tab.click("Undo")
  expect has_corner_at(tab, 0.3, 10.4)
}

test "a link to the scenario that's open leaves its work alone" {
  tab = open_with_helicopter()
  tab.visit("/?scenario={trawler.code()}")
  expect has_corner_at(tab, 0.3, 10.4)
}

test "a broken link says so, and changes nothing" {
  tab = open_with_helicopter()
  tab.visit("/?scenario=0_0_3")
  expect tab.is_visible("That link's scenario couldn't be read.") and has_corner_at(tab, 0.3, 10.4)
}

test "a link that's opened in a new tab, and closed again, doesn't wipe the exercise" {
  tab = open_with_helicopter()
  tab.click("Mark as empty")
  open_chart("/?scenario=0_0_3_12_290_18_3_100_8_fog_1").close()
  expect tab.is_visible("Search 2 of 5")
}

type Work = box | search | raft_found | weather | case_number

fn open_with(work: Work) -> BrowserTab {
  tab = open_chart()
  tab.click(if work is :weather | :case_number { "Scenario" } else { "Send the helicopter" })
  match work {
    :box => {}
    :search => tab.click("Mark as empty")
    :raft_found => {
      drag(tab, (4.3, 6.4), (12.0, -2.0))
      tab.click("Launch search")
    }
    :weather => tab.type("Wind speed", "33")
    :case_number => enter(tab, "Case number", "7")
  }

  tab
}

test "no kind of work is replaced just by opening a link" {
  tab = open_with(each(Work.all))
  before = saved(tab) else panic("nothing was saved")
  tab.visit("/?scenario={presets[1].scenario.code()}")
  expect saved(tab) == before
  tab.click("Keep my exercise")
  expect saved(tab) == before and tab.address() == "/"
}
