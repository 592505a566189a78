// How figures are written on the page.
import ./rules/chance { Chance }

pub fn bearing(degrees: Int) -> Text { "{degrees.floor_mod(360).zero_pad(3)}°" }

pub fn easting(miles: Int) -> Text {
  if miles < 0 { "{-miles} W" } else { "{miles} E" }
}

pub fn northing(miles: Int) -> Text {
  if miles < 0 { "{-miles} S" } else { "{miles} N" }
}

expect bearing(365) == "005°" and bearing(-10) == "350°"
expect easting(-6) == "6 W" and northing(9) == "9 N"

// It's rounded down, so that nothing short of certainty is shown as 100%.
pub fn percent(chance: Chance) -> Text { "{chance / 100}.{chance / 10 % 10}%" }

expect percent(9999) == "99.9%" and percent(705) == "7.0%"

pub fn duration(minutes: Int) -> Text {
  if minutes < 60 { return "{minutes} min" }
  if minutes % 60 == 0 {
    "{minutes / 60} h"
  } else {
    "{minutes / 60} h {(minutes % 60).zero_pad(2)}"
  }
}

expect [59, 60, 125].map(duration) == ["59 min", "1 h", "2 h 05"]

pub fn wind_shift(degrees_an_hour: Int) -> Text {
  if degrees_an_hour == 0 { return "steady" }
  "{if degrees_an_hour > 0 { "veers" } else { "backs" }} {degrees_an_hour.abs()}°/h"
}

expect [3, -2].map(wind_shift) == ["veers 3°/h", "backs 2°/h"]

// A time since the last position, to the minute that it's in.
pub fn hour(hours: F64) -> Text {
  minutes = (hours * 60.0).to_int_clamped()
  if minutes % 60 == 0 { "{minutes / 60}" } else { "{minutes / 60}:{(minutes % 60).zero_pad(2)}" }
}

expect [15.0, 15.25, 12.099].map(hour) == ["15", "15:15", "12:05"]
