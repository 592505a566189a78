// Steps and questions that the page tests share.
import json
import test_tabs { BrowserTab, css, open_blank_tab }
import vectors { vec2 }
import ./rules/exercise { Exercise }
import ./rules/plan { Plan }
import ./rules/samples { trawler }
import ./rules/sea { Point }

pub const chart = css("#chart")

// The timeline's hour, and its label.
pub const readout = css(".timeline p > *")

// A finger works on any of these, but only on `touch_screen` does the page size its controls for
// one. `phone_size` is just a window of 390 by 800.
pub type Device = desktop | phone_size | touch_screen

// The page as it is for someone who asks for no animation, so that there's nothing to wait for.
pub fn open_chart(address: Str = "/", device: Device = :desktop) -> BrowserTab {
  tab = open_blank_tab()
  match device {
    :desktop => {}
    :phone_size => tab.resize(390, 800)
    :touch_screen => tab.add_touch_screen()
  }

  tab.set_reduced_motion(true)
  tab.visit(address)
  tab
}

pub fn open_saved(exercise_json: Str, device: Device = :desktop) -> BrowserTab {
  tab = open_chart(device: device)
  tab.store(:local, "exercise", exercise_json)
  tab.reload()
  tab
}

// The trawler's first search, with these boxes laid.
pub fn open_plan(plan: Plan, device: Device = :desktop) -> BrowserTab {
  open_saved(json.encode(Exercise { scenario: trawler, plan }), device: device)
}

// Every frame has to be drawn, so a test keeps to a few a second.
pub fn animate(tab: BrowserTab, frame_rate: Int) {
  tab.set_reduced_motion(false)
  tab.set_frame_rate(frame_rate)
}

// The pairs of numbers in an attribute, such as a path's `d` or a `transform`.
pub fn points_in(tab: BrowserTab, selector: Str, attribute: Str) -> List<Point> {
  text = (tab.attribute(css(selector), attribute) else "").replace("h0", "")
  spaced = text.bytes.map(c => if c is '0'..='9' | '-' | '.' { c } else { ' ' }).utf8_lossy()
  numbers = spaced.split(' ').list().filter_map(word => word.to_float())
  List.filled_by(numbers.size / 2, i => vec2(numbers[2 * i], numbers[2 * i + 1]))
}

// Where a point of the sea is drawn on the chart, in pixels.
pub fn pixel_of(tab: BrowserTab, east: F64, north: F64) -> Point {
  [origin, scale] = points_in(tab, "#sea", "transform") else panic("the sea isn't placed")
  origin + vec2(east, north).times(scale)
}

pub fn point_at(tab: BrowserTab, east: F64, north: F64) {
  pixel = pixel_of(tab, east, north)
  tab.point_at(chart, pixel.x, pixel.y)
}

pub fn enter(tab: BrowserTab, field: Str, text: Str) {
  tab.type(field, text)
  tab.press("enter")
}

// The whole window, for steps that are aimed at a place and not at a control.
pub const screen = css(".app")

pub fn middle_of(tab: BrowserTab, target: Str) -> Point {
  box = tab.bounding_box(target)
  vec2(box.x + box.width / 2.0, box.y + box.height / 2.0)
}

// Where a pixel of the chart is in the window.
pub fn on_screen(tab: BrowserTab, pixel: Point) -> Point {
  box = tab.bounding_box(chart)
  vec2(box.x, box.y) + pixel
}

pub table Pointer | device: Device {
  mouse           | :desktop
  finger          | :phone_size
}

pub fn Pointer.press(self, tab: BrowserTab, place: Point) {
  if self == :finger { return tab.finger_down(screen, place.x, place.y) }
  tab.point_at(screen, place.x, place.y)
  tab.pointer_down()
}

pub fn Pointer.move(self, tab: BrowserTab, place: Point) {
  if self == :finger { return tab.finger_move(screen, place.x, place.y) }
  tab.point_at(screen, place.x, place.y)
}

pub fn Pointer.lift(self, tab: BrowserTab) {
  if self == :finger { tab.finger_up() } else { tab.pointer_up() }
}

pub fn Pointer.click(self, tab: BrowserTab, place: Point) {
  @press(tab, place)
  @lift(tab)
}

pub fn Pointer.drag(self, tab: BrowserTab, from: Point, to: Point) {
  @press(tab, from)
  @move(tab, to)
  @lift(tab)
}

pub fn saved(tab: BrowserTab) -> Text? { tab.stored(:local, "exercise") }

// What the page's toasts and Stet's own notices say, without their buttons.
pub fn messages(tab: BrowserTab) -> List<Text> {
  tab.texts(css(".toasts [data-kind], #notices [role=alert]"))
    .map(text => text.replace(" ×", "").replace(" Dismiss", ""))
}

pub fn percent_in(tab: BrowserTab, selector: Str) -> F64 {
  tab.texts(css(selector))[0].replace("%", "").to_float() else panic("that isn't a percentage")
}

// Presses at one point of the sea and moves to another, without letting go.
pub fn begin_drag(tab: BrowserTab, from: (F64, F64), to: (F64, F64)) {
  point_at(tab, from.0, from.1)
  tab.pointer_down()
  point_at(tab, to.0, to.1)
}

pub fn drag(tab: BrowserTab, from: (F64, F64), to: (F64, F64)) {
  begin_drag(tab, from, to)
  tab.pointer_up()
}

// The first exercise, with the helicopter's box from 0.3 to 8.3 east and from 2.4 to 10.4 north.
pub fn open_with_helicopter() -> BrowserTab {
  tab = open_chart()
  tab.click("Send the helicopter")
  tab
}

// Whether the first corner of the helicopter's box, which starts at the north-west, is drawn here.
// A pointer is only good to a pixel, which is about a tenth of a mile.
pub fn has_corner_at(tab: BrowserTab, east: F64, north: F64) -> Bool {
  (points_in(tab, ".box.helicopter .outline", "d")[0] - vec2(east, north)).length() < 0.15
}

// Whether something that's placed by a transform is drawn at this point of the sea.
pub fn is_drawn_at(tab: BrowserTab, selector: Str, east: F64, north: F64) -> Bool {
  (points_in(tab, selector, "transform")[0] - pixel_of(tab, east, north)).length() < 1.0
}

// Every dot, whichever path it's in.
pub fn drawn_dots(tab: BrowserTab) -> List<Point> {
  List
    .filled_by(tab.count(css(".dots")), i => points_in(tab, ".dots:nth-child({i + 1})", "d"))
    .flat_map(dots => dots)
}

// Whether the whole of the cloud is drawn, with its middle here.
pub fn has_cloud_at(tab: BrowserTab, east: F64, north: F64) -> Bool {
  dots = drawn_dots(tab)
  dots.size == 2000
    and (dots.sum(dot => dot.x) / 2000.0).is_near(east, 0.3)
    and (dots.sum(dot => dot.y) / 2000.0).is_near(north, 0.3)
}
