// How figures are written on the page.

pub fn bearing(degrees: Int) -> Text { "{degrees.floor_mod(360).zero_pad(3)}°" }

pub fn easting(miles: Int) -> Text {
  if miles < 0 { "{-miles} W" } else { "{miles} E" }
}

pub fn northing(miles: Int) -> Text {
  if miles < 0 { "{-miles} S" } else { "{miles} N" }
}

expect bearing(365) == "005°" and bearing(-10) == "350°"
expect easting(-6) == "6 W" and northing(9) == "9 N"
