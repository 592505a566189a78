import vectors { vec2 }
import ./samples { Sketch }

const upright = SearchBox(vec2(0.0, 0.0), 10.0, 4.0, 0)

test "the body moves by as much as the pointer, wherever it's held" {
  expect dragged(upright, :body, vec2(1.0, 1.0), vec2(4.0, -1.0))
    == SearchBox(vec2(3.0, -2.0), 10.0, 4.0, 0)
}

test "the knob turns the box about its center, past north too" {
  expect dragged(upright, :knob, vec2(0.0, 7.0), vec2(-3.0, 3.0))
    == SearchBox(vec2(0.0, 0.0), 10.0, 4.0, 315)
}

test "a corner can be dragged past its opposite" {
  expect dragged(upright, :corner(1), vec2(2.0, 5.0), vec2(-8.0, -7.0))
    == SearchBox(vec2(-5.0, -6.0), 2.0, 6.0, 0)
}

test "the opposite corner stays put, however far one is dragged" (
  sketch: Sketch,
  corner: Corner,
  east: i8,
  north: i8,
) {
  box = sketch.box()
  anchor = box.corners()[(corner + 2) % 4]
  after = dragged(box, :corner(corner), box.corners()[corner], vec2(F64(east), F64(north)))

  // A box's measures are rounded to a tenth of a mile.
  expect after.corners().any(other => (other - anchor).length() < 0.11)
}

test "a box keeps its spacing, whichever grip is dragged" (grip: Grip) {
  (from, to) = (vec2(2.0, 5.0), vec2(6.0, 7.0))
  expect dragged(upright.with_spacing(120), grip, from, to)
    == dragged(upright, grip, from, to).with_spacing(120)
}
