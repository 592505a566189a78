// A long exercise with all four craft, read back from the page and compared with the plain model.
import json
import test_tabs { BrowserTab, css }
import vectors { vec2 }
import ../helpers { enter, open_plan, open_saved, percent_in, points_in }
import ../rules/craft { Craft }
import ../rules/exercise { Exercise }
import ../rules/plain_model { chance_of_missing, minutes_of_passes }
import ../rules/plan { Plan }
import ../rules/samples { four_craft, trawler, with_the_drift }
import ../rules/search_box { SearchBox }
import ../rules/sortie { Sortie }

with test_tabs

// The four boxes cross like the spokes of a wheel, and follow the cloud from search to search.
fn searches() -> List<Plan> {
  List.filled_by(5, index => {
    center = vec2(6.0, 2.0) + vec2(4.0, -3.0) * F64(index)
    Map.of(Craft.all, craft => (craft, SearchBox(center, 30.0, 8.0, 45 * Int(craft))))
  })
}

fn open_at_fifth_search() -> BrowserTab {
  saved = Exercise { scenario: trawler, empty_searches: searches()[..4], plan: searches()[4] }
  open_saved(json.encode(saved))
}

// The share of the cloud that the first so many searches would miss.
fn missed_by(made: Int) -> F64 {
  earlier = searches()[..made]
  exercise.wakes_for(trawler).sum(wake => chance_of_missing(wake, trawler, earlier)) / 2000.0
}

// A chance is shown rounded down to a tenth of a percent, and the rules round to a hundredth.
fn shows(tab: BrowserTab, selector: Str, chance: F64) -> Bool {
  -0.02 < 100.0 * chance - percent_in(tab, selector) < 0.12
}

test "each dot is as faint as all the searches up to the hour that's shown have made it" {
  set_time_limit(120s)
  (hour, made) = each((42, 4), (36, 4), (24, 3), (23, 2))
  tab = open_at_fifth_search()
  tab.type("Hour shown", "{hour}")
  expect tab.count(css(".searched")) == 4 * made

  (wakes, earlier) = (exercise.wakes_for(trawler), searches()[..made])
  for band in 1..=5 {
    dots = points_in(tab, ".dots.band-{band}", "d")
    wanted =
      wakes.filter(wake => (5.0 * chance_of_missing(wake, trawler, earlier)).ceil() == F64(band))
    expect dots.size == wanted.size
    for i, wake in wanted { expect (dots[i] - wake.hourly[hour]).length() < 0.0071 }
    expect tab.attribute(css(".dots.band-{band}"), "stroke-opacity")?.to_float() == F64(band) / 5.0
  }
}

test "the fifth search's chance and the log allow for every search before them" {
  tab = open_at_fifth_search()
  missed = List.filled_by(6, made => missed_by(made))
  expect shows(tab, "#chance", 1.0 - missed[5] / missed[4])
  tab.click("Mark as empty")
  for row in 1..=5 {
    cell = "tbody tr:nth-child({row}) td"
    expect shows(tab, "{cell}:nth-child(4)", 1.0 - missed[row] / missed[row - 1])
    expect shows(tab, "{cell}:nth-child(5)", 1.0 - missed[row])
  }

  expect shows(tab, ".debrief b", 1.0 - missed[5])
}

test "the dots that the selected craft passes take its color, wherever they have drifted to" {
  tab = open_plan(four_craft())
  expect tab.count(css(".is-passed")) == 0
  tab.click("Cutter")
  sortie = Sortie.plan(:cutter, with_the_drift)
  wanted = exercise.wakes_for(trawler)
    .filter(wake => not minutes_of_passes(sortie, wake.hourly[12..]).is_empty())
  for hour in [12, 15] {
    tab.type("Hour shown", "{hour}")
    dots = points_in(tab, ".cutter > .dots.is-passed", "d")
    expect dots.size == 804 and points_in(tab, ".dots:not(.is-passed)", "d").size == 2000 - 804
    for i, wake in wanted { expect (dots[i] - wake.hourly[hour]).length() < 0.0071 }
  }

  enter(tab, "Heading (°)", "230")
  expect points_in(tab, ".dots.is-passed", "d").size == 895
  tab.type("Hour shown", "11")
  expect tab.count(css(".is-passed")) == 0
}
