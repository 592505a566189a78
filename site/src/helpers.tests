// Steps and questions that the page tests share.
import test_tabs { BrowserTab, css }
import vectors { vec2 }
import ./rules/sea { Point }

pub const chart = css("#chart")

// The pairs of numbers in an attribute, such as a path's `d` or a `transform`.
pub fn points_in(tab: BrowserTab, selector: Str, attribute: Str) -> List<Point> {
  text = (tab.attribute(css(selector), attribute) else "").replace("h0", "")
  spaced = text.bytes.map(c => if c is '0'..='9' | '-' | '.' { c } else { ' ' }).utf8_lossy()
  numbers = spaced.split(' ').list().filter_map(word => word.to_float())
  List.filled_by(numbers.size / 2, i => vec2(numbers[2 * i], numbers[2 * i + 1]))
}

// Where a point of the sea is drawn on the chart, in pixels.
pub fn pixel_of(tab: BrowserTab, east: F64, north: F64) -> Point {
  [origin, scale] = points_in(tab, "#sea", "transform") else panic("the sea isn't placed")
  origin + vec2(east, north).times(scale)
}

pub fn point_at(tab: BrowserTab, east: F64, north: F64) {
  pixel = pixel_of(tab, east, north)
  tab.point_at(chart, pixel.x, pixel.y)
}

pub fn enter(tab: BrowserTab, field: Str, text: Str) {
  tab.type(field, text)
  tab.press("enter")
}

pub fn percent_in(tab: BrowserTab, selector: Str) -> F64 {
  tab.texts(css(selector))[0].replace("%", "").to_float() else panic("that isn't a percentage")
}
