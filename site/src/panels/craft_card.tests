import test_tabs { BrowserTab, css, role }
import vectors { vec2 }
import ../helpers { chart, drag, enter, messages, open_chart, open_plan, percent_in, points_in }
import ../rules/bounds { Bounds }
import ../rules/craft { Craft }
import ../rules/exercise
import ../rules/plain_model { minutes_of_passes }
import ../rules/samples { alone, four_craft, plane_box, trawler }
import ../rules/sea { Point }
import ../rules/search_box { SearchBox }
import ../rules/sortie { Sortie }

with test_tabs

// How often the plain model has a craft pass each raft, from an 8-mile square in the first search.
fn passes_from(craft: Craft, center: Point) -> List<Int> {
  sortie = Sortie.plan(craft, SearchBox(center, 8.0, 8.0, 0))
  exercise.wakes_for(trawler).map(wake => minutes_of_passes(sortie, wake.hourly[12..]).size)
}

test "a craft's figures agree with those worked out by hand from the chart" {
  tab = open_chart()
  tab.click("Send the helicopter")
  corners = points_in(tab, ".box.helicopter .outline", "d")
  expect corners == [vec2(0.3, 10.4), vec2(8.3, 10.4), vec2(8.3, 2.4), vec2(0.3, 2.4)]

  // Of its 225 miles, 27.4 go on the trip out, 151.6 on 18 tracks and their turns, and 33.9 on the
  // trip home. That's a coverage of 0.8 / 0.444, and 1 - e^-1.8 is 83.47%.
  expect tab.texts(css(".endurance li"))
    == ["Out 19 min", "Search 1 h 41", "Home 22 min", "Spare 8 min"]
  expect tab.texts(css(".spacing"))
    == ["Time for 18 tracks, spaced 0.44 nm. Its lookouts sweep 0.80 nm in this weather."]
  passes = passes_from(:helicopter, vec2(4.3, 6.4))
  passed = F64(passes.count(times => times > 0)) / 20.0
  success = passes.sum(times => 1.0 - (-1.8 * F64(times)).exp()) / 20.0
  expect tab.texts(css(".product dt")) == ["Raft passed", "Seen if passed", "Success"]
  expect percent_in(tab, ".product div:first-child dd").is_near(passed, 0.11)
  expect percent_in(tab, ".product div:nth-child(2) dd").is_near(100.0 * success / passed, 0.11)
  for figure in [".product div:last-child dd", ".alone", "#chance"] {
    expect percent_in(tab, figure).is_near(success, 0.11)
  }

  drag(tab, (4.3, 6.4), (-17.0, 6.4))
  enter(tab, "Length (nm)", "4")

  // It passes no raft there, and 1 - e^-3.2 is 95.92%.
  expect tab.texts(css(".product dd")) == ["0.0%", "95.9%", "0.0%"]
}

test "four craft's cards and their plan have the chances that their passes give" {
  tab = open_plan(four_craft())
  expect tab.texts(css(".alone")) == ["28.4%", "39.7%", "20.4%", "10.9%"]
  expect tab.texts(css(".outlook small, #chance"))
    == ["The tracks pass 74.3% of the cloud.", "59.0%"]
  tab.click("Cutter")
  expect tab.texts(css(".product dd")) == ["40.2%", "50.9%", "20.4%"]
  enter(tab, "Heading (°)", "230")
  expect tab.texts(css(".product dd")) == ["44.7%", "40.7%", "18.2%"]
}

test "the cards give the speeds and times that make the ranges below" {
  expect open_chart().texts(css(".name small"))
    == ["90 kn for 2 h 30", "150 kn for 2 h 30", "18 kn for 6 h", "22 kn for 5 h"]
}

test "the route that's drawn for each craft is within its range" {
  tab = open_chart()
  for (name, range) in [
    ("helicopter", 225.0), ("plane", 375.0), ("cutter", 108.0), ("lifeboat", 110.0),
  ] {
    tab.click("Send the {name}")
    enter(tab, "Width (nm)", "20")
    [first, base, last] = points_in(tab, ".box.{name} .transit", "d") else panic("no transit")
    tracks = points_in(tab, ".box.{name} .tracks", "d")
    expect tracks.first() == first and tracks.last() == last
    trip = [base] + tracks + [base]
    miles = List.filled_by(trip.size - 1, i => (trip[i + 1] - trip[i]).length()).sum()

    // One more track would add at most twice its 8 miles.
    expect range - 16.5 < miles <= range
  }
}

test "two boxes that overlap are worth less than their sum" {
  tab = open_chart()
  tab.click("Send the helicopter")
  tab.click("Send the plane")
  expect tab.has_text(css(".spacing"), "Room for only 16 tracks")
  drag(tab, (12.0, 7.0), (7.0, 6.0))
  first = passes_from(:helicopter, vec2(4.3, 6.4))
  second = passes_from(:plane, Bounds.around(points_in(tab, ".box.plane .outline", "d")).middle())

  // Their coverages are 0.8 / 0.444 and 0.64 / 0.5.
  counted_twice = List
    .filled_by(2000, i => {
      (1.0 - (-1.8 * F64(first[i])).exp()) * (1.0 - (-1.28 * F64(second[i])).exp()) / 20.0
    })
    .sum()
  sum = percent_in(tab, ".helicopter .alone") + percent_in(tab, ".plane .alone")
  expect counted_twice > 0.5 and percent_in(tab, "#chance").is_near(sum - counted_twice, 0.3)
  by_either = List.filled_by(2000, i => first[i] + second[i]).count(times => times > 0)
  expect percent_in(tab, "#covered").is_near(F64(by_either) / 20.0, 0.2)
}

test "a boat's box over the shoals is explained, and counts for nothing" {
  tab = open_chart()
  tab.click("Send the lifeboat")
  enter(tab, "Length (nm)", "40")
  expect tab.has_text(role(:alert), "run aground")
  expect tab.count(css(".box.refused")) == 1 and tab.count(css(".tracks")) == 0
  expect tab.texts(css("#chance")) == ["0.0%"]
}

test "a box whose tracks would be over 10 miles apart is explained, and counts for nothing" {
  plan = alone(:lifeboat, SearchBox(vec2(6.0, 0.0), 30.0, 20.0, 0))
  tab = open_plan(plan)
  tab.click("Lifeboat")
  expect tab.texts(css(".spacing b")) == ["2 tracks, spaced 10.00 nm"]

  // One pass sees 9.1%, and two see 17.5%.
  expect tab.is_visible("Spare 55 min") and tab.texts(css(".product dd"))[1] == "9.9%"

  enter(tab, "Width (nm)", "20.1")
  expect tab.texts(css(".craft .danger")) == [
    "Its tracks would be more than 10 miles apart. Make the box smaller, or move it nearer its base.",
  ]
  expect tab.count(css(".box.refused")) == 1 and tab.count(css(".tracks")) == 0
  expect tab.texts(css("#chance")) == ["0.0%"] and tab.is_disabled("Mark as empty")
}

// What the page says about an entry, which has to leave the box alone.
fn refusal_of(field: Str, typed: Str) -> List<Text> {
  tab = open_chart()
  tab.click("Send the plane")
  before = points_in(tab, ".outline", "d")
  enter(tab, field, typed)
  expect points_in(tab, ".outline", "d") == before
  messages(tab)
}

test "a size that makes no sense leaves the box alone, and is told the range" {
  (field, typed) = each(
    ("Width (nm)", "0"),
    ("Width (nm)", "61"),
    ("Length (nm)", "0.96"),
    ("Length (nm)", "60.1"),
  )
  expect refusal_of(field, typed) == ["{field}: Give from 1 to 60 miles."]
}

test "a heading that's off the compass leaves the box alone, and is told the range" {
  expect refusal_of("Heading (°)", each("360", "-1"))
    == ["Heading (°): Give a bearing from 0 to 359."]
}

test "an entry that isn't a number leaves the box alone, and a blank one does so quietly" {
  (typed, said) = each(("wide", "Width (nm): This isn't valid."), ("", ""))
  expect refusal_of("Width (nm)", typed).join("") == said
}

test "the ends of each field's range are accepted" {
  tab = open_chart()
  tab.click("Send the plane")
  fields = ["Length (nm)", "Width (nm)", "Heading (°)"]
  for entries in [["60", "1", "359"], ["1", "60", "0"]] {
    for i, field in fields { enter(tab, field, entries[i]) }
    for i, field in fields { expect tab.value(field) == entries[i] }
    expect messages(tab).is_empty()
  }

  expect Bounds.around(points_in(tab, ".outline", "d")).extent().x.is_near(60.0, 0.01)
}

test "recalling a craft takes its box and its chance away" {
  tab = open_chart()
  tab.click("Send the cutter")
  tab.click("Recall the cutter")
  expect tab.count(css(".box")) == 0 and tab.texts(css("#chance")) == ["0.0%"]
}

test "a suggested box is better than the first one, or the page says that there's none" {
  tab = open_chart()
  tab.click("Send the helicopter")
  tab.click("Suggest a box")
  expect percent_in(tab, "#chance") > 30.0
  tab.click("Scenario")
  tab.click("Edge of range")
  tab.type("Time adrift", "24")
  tab.click("Plan")
  tab.click("Send the lifeboat")
  expect tab.has_text(css(".craft .danger"), "get home")
  tab.click("Suggest a box")
  expect tab.is_visible("No useful box was found within the lifeboat's reach.")
}

const spacing_field = "Spacing (nm)"

fn open_ordered(craft: Craft, box: SearchBox, typed: Str) -> BrowserTab {
  tab = open_plan(alone(craft, box))
  tab.click(craft.label)
  enter(tab, spacing_field, typed)
  tab
}

// What the open card says of its tracks, which have to be the ones that are drawn, and its chance.
fn tracks_and_chance(tab: BrowserTab) -> Text {
  ends = points_in(tab, ".selected .tracks", "d")
  said = tab.texts(css(".spacing"))[0].cut_text(". Its lookouts").0
  apart = said.cut_text("spaced ").1?.cut(' ').0.to_float() else panic("no spacing is given")
  expect said.contains(" {ends.size / 2} tracks,")
  for turn in 1..ends.size / 2 {
    // The chart is drawn to a hundredth of a mile, as the card is written.
    expect (ends[2 * turn] - ends[2 * turn - 1]).length().is_near(apart, 0.02)
  }

  chances = tab.texts(css(".alone, .product div:last-child dd, #chance"))
  expect chances == [chances[0]; 3]
  "{said}: {chances[0]}"
}

const ordered_at_1 = "You ordered 14 tracks, spaced 1.00 nm: 36.9%"

test "a box starts on Auto, and an ordered spacing changes its tracks, times and chances" {
  tab = open_plan(alone(:plane, plane_box))
  tab.click("Plane")
  expect tab.value(spacing_field) == "" and tab.attribute(spacing_field, "placeholder") == "Auto"
  expect tracks_and_chance(tab) == "Time for 16 tracks, spaced 0.88 nm: 39.7%"
  expect tab.is_visible("Spare 1 min")
  enter(tab, spacing_field, "1")
  expect tracks_and_chance(tab) == ordered_at_1 and tab.is_visible("Spare 16 min")
  expect tab.texts(css(".product dd")) == ["71.5%", "51.6%", "36.9%"]
  enter(tab, spacing_field, "1.2")
  expect tracks_and_chance(tab) == "You ordered 12 tracks, spaced 1.17 nm: 33.8%"
  expect tab.is_visible("Spare 31 min")
  enter(tab, spacing_field, "10")
  expect tracks_and_chance(tab) == "You ordered 2 tracks, spaced 7.00 nm: 7.2%"
}

test "a spacing stays with its box, however that's changed, and after a reload" {
  set_time_limit(120s)
  tab = open_ordered(:plane, plane_box, "1")
  enter(tab, "Width (nm)", "12")
  expect tracks_and_chance(tab) == "You ordered 12 tracks, spaced 1.00 nm: 34.2%"
  tab.press_in(chart, "shift+right")
  expect tab.value("Width (nm)") == "12.5"

  // It's just under 35.2%, and is shown rounded down.
  expect tracks_and_chance(tab) == "You ordered 13 tracks, spaced 0.96 nm: 35.1%"

  for change in 0..5 {
    corners = points_in(tab, ".outline", "d")
    match change {
      0 => drag(tab, (9.0, 4.0), (10.0, 3.0))
      1 => drag(tab, (corners[0].x, corners[0].y), (corners[0].x, corners[0].y - 3.0))
      2 => tab.press_in(chart, "e")
      3 => tab.click("Resize")
      else => tab.click("Suggest a box")
    }

    expect points_in(tab, ".outline", "d") != corners and tab.value(spacing_field) == "1"
  }

  suggested = tracks_and_chance(tab)
  tab.reload()
  tab.click("Plane")
  expect tab.value(spacing_field) == "1" and tracks_and_chance(tab) == suggested
}

test "a spacing is rounded to a hundredth, and one that divides the width adds no track" {
  tab = open_ordered(:helicopter, SearchBox(vec2(8.0, 4.0), 9.0, 8.4, 300), "1.2")
  seven = "You ordered 7 tracks, spaced 1.20 nm: 16.7%"
  expect tracks_and_chance(tab) == seven
  enter(tab, spacing_field, "1.19")
  expect tracks_and_chance(tab) == "You ordered 8 tracks, spaced 1.05 nm: 18.3%"
  for _ in 0..2 {
    enter(tab, spacing_field, "1.196")
    expect tracks_and_chance(tab) == seven and tab.value(spacing_field) == "1.2"
  }
}

test "an order for more tracks than can be steered gets those that can, and says so" {
  tab = open_ordered(:plane, plane_box.resized(6.0, 4.2), "0.2")
  expect tracks_and_chance(tab)
    == "You ordered 8 tracks, spaced 0.53 nm. It can't steer them any closer: 9.2%"
  expect tab.is_visible("Spare 1 h 42")
}

test "an order that outlasts the endurance is explained, and counts for nothing until it fits" {
  tab = open_ordered(:plane, plane_box, "0.5")
  expect tab.texts(css(".craft .danger")) == [
    "That order takes 28 tracks, and it has time for only 16. "
      + "Order a wider spacing, make the box smaller, or move it nearer its base.",
  ]
  expect tab.count(css(".box.refused")) == 1 and tab.count(css(".tracks")) == 0
  expect tab.texts(css("#chance")) == ["0.0%"] and tab.is_disabled("Launch search")
  tab.click("Suggest a box")
  expect tab.value(spacing_field) == "0.5" and percent_in(tab, "#chance") > 35.0
}

test "a spacing that's out of range or isn't a number changes nothing, and is told so" {
  set_time_limit(120s)
  typed = each("0", "0.19", "0.196", "10.5", "-1", "−1", "wide", "NaN")
  tab = open_ordered(:plane, plane_box, "1")
  enter(tab, spacing_field, typed)
  said = if typed is "wide" | "NaN" { "This isn't valid." } else { "Give from 0.2 to 10 miles." }
  expect messages(tab) == ["Spacing (nm): {said}"]
  tab.focus(chart)
  expect tracks_and_chance(tab) == ordered_at_1 and tab.value(spacing_field) == "1"
}

test "emptying the spacing goes back to Auto and can be undone, and a recall forgets it" {
  tab = open_ordered(:plane, plane_box, "1")
  enter(tab, spacing_field, "")
  expect tracks_and_chance(tab) == "Time for 16 tracks, spaced 0.88 nm: 39.7%"
  tab.click("Undo")
  expect tracks_and_chance(tab) == ordered_at_1 and tab.value(spacing_field) == "1"
  tab.click("Recall the plane")
  tab.click("Send the plane")
  expect tab.value(spacing_field) == "" and tab.has_text(css(".spacing"), "Room for only")
}

test "a card's fields are even on a phone, and their labels fit" {
  tab = open_ordered(:plane, plane_box, "1.25")
  width = each(320, 360, 390)
  tab.resize(width, 740)
  expect not tab.overflows_horizontally(css("html"))
    and not tab.overflows_horizontally(css(".open"))
  first = tab.bounding_box(css(".fields label:first-child"))
  for field in 2..=4 {
    other = tab.bounding_box(css(".fields label:nth-child({field})"))
    expect not tab.overflows_horizontally(css(".fields label:nth-child({field})"))
    expect other.height == first.height and other.width.is_near(first.width, 0.1)
    if width >= 360 { expect other.y == first.y }
  }
}
