import test_tabs { css, open_tab, wait }
import ../helpers { has_cloud_at, open_with_helicopter }

with test_tabs

const readout = css(".timeline p > *")

test "the page opens by drifting the cloud from the last position" {
  tab = open_tab("/")
  tab.set_frame_rate(4)
  expect tab.texts(readout) == ["Hour 0", "Looking back"] and has_cloud_at(tab, -6.0, 9.0)
  wait(4s)
  expect tab.texts(readout) == ["Hour 12", "Search 1 of 5"] and has_cloud_at(tab, 8.5, 3.4)
}

test "looking back shows a search's effect only from its own hour" {
  tab = open_with_helicopter()
  tab.click("Mark as empty")
  expect tab.texts(readout) == ["Hour 18", "Search 2 of 5"] and tab.value("Hour shown") == "18"
  tab.type("Hour shown", "12")
  expect tab.count(css(".dots")) == 2 and tab.count(css(".searched")) == 1
  tab.type("Hour shown", "11")
  expect tab.count(css(".dots")) == 1 and tab.count(css(".searched")) == 0
}

test "boxes are never drawn over another hour's cloud" {
  tab = open_with_helicopter()
  tab.type("Hour shown", "3")
  expect tab.count(css(".box")) == 0 and tab.texts(css("#chance")) == ["9.7%"]
  tab.click("Send the plane")
  expect tab.count(css(".box")) == 2 and tab.texts(readout)[0] == "Hour 12"
}

test "looking back leaves a craft's figures as they are for the search" {
  tab = open_with_helicopter()
  figures = css(".alone, .product dd, .peak, #covered")
  planned = tab.texts(figures)
  tab.type("Hour shown", "3")
  expect planned.size == 6 and tab.texts(figures) == planned
}
