import vectors { vec3 }
import ./floor { Floor }
import ./plans { flat, tolerance }

const south = vec3(0.0, -1.0, 0.0)

fn room(outline: [(F64, F64)]) -> Body {
  Body.raised(Floor(flat(outline), [], tolerance), vec3(0.0, 0.0, 3.0), tolerance)
}

fn corridor() -> Body { room([(0.0, 0.0), (20.0, 0.0), (20.0, 2.0), (0.0, 2.0)]) }

// The recess that runs south from an opening where y is 3.
fn recess(
  to: Body,
  from_x: F64,
  to_x: F64,
  thickest: F64 = 9.0,
  low: F64 = 0.0,
  high: F64 = 2.0,
) -> Recess? {
  corners = [
    vec3(from_x, 3.0, low),
    vec3(to_x, 3.0, low),
    vec3(to_x, 3.0, high),
    vec3(from_x, 3.0, high),
  ]
  Recess.toward(to, Polygon(corners, tolerance), south, thickest, tolerance)
}

fn Recess.holds(self, x: F64, y: F64) -> Bool { @body.holds(vec3(x, y, 1.0), tolerance) }

test "a recess runs from its opening to the room, if that's near enough" {
  made = recess(corridor(), 1.0, 2.0, each(1.0 - 9e-5, F64.infinity())) else panic("it lands")
  expect made.holds(1.0, 3.0) and made.holds(2.0, 2.0)
  expect not made.holds(1.5, each(1.9, 3.1)) and not made.holds(2.1, 2.5)
  expect recess(corridor(), 1.0, 2.0, 1.0 - 1.1e-4) is none
}

test "a recess may taper to nothing, but the room mustn't reach past its opening" {
  slanted = room([(0.0, 0.0), (4.0, 0.0), (4.0, 4.0), (0.0, 2.0)])
  made = recess(slanted, 1.0, 2.0) else panic("it lands")
  expect made.holds(1.0, 2.5) and not made.holds(1.5, 2.5)
  expect recess(slanted, 1.0, 2.001) is none
}

test "a recess lands on one wall, and on the first that it meets" {
  stepped = room([(0.0, 0.0), (9.0, 0.0), (9.0, 1.0), (4.0, 1.0), (4.0, 2.0), (0.0, 2.0)])
  expect recess(stepped, 3.0, 4.0) is not none and recess(stepped, 4.0, 5.0) is not none
  expect recess(stepped, 3.5, 4.5) is none and recess(stepped, 8.5, 9.5) is none

  // The end of a wing stands between the opening and a wall that's wide enough.
  hooked = room([
    (0.0, 0.0),
    (9.0, 0.0),
    (9.0, 1.0),
    (1.0, 1.0),
    (1.0, 2.0),
    (4.0, 2.0),
    (4.0, 2.5),
    (0.0, 2.5),
  ])
  expect recess(hooked, 3.9998, 5.0) is none and recess(hooked, 3.99991, 5.0) is not none
  expect recess(hooked, 2.0, 3.0) is some(made) and not made.holds(2.5, 1.5)
}

test "recesses touch if they come within the tolerance" {
  first = recess(corridor(), 1.0, 2.0) else panic("it lands")
  (gap, is_touching) = each((-0.5, true), (0.99e-4, true), (1.01e-4, false))
  diagonal = gap / 2.0.sqrt()
  second = each(
    recess(corridor(), 2.0 + gap, 3.0),
    recess(corridor(), 1.2, 1.8, low: 2.0 + gap, high: 2.5),
    recess(corridor(), 2.0 + diagonal, 3.0, low: 2.0 + diagonal, high: 2.5),
  ) else panic("it lands")

  expect first.touches(second, tolerance) == is_touching
    and second.touches(first, tolerance) == is_touching
}

test "a recess touches one that's inside it, or that crosses it" {
  first = recess(corridor(), 1.0, 2.0) else panic("it lands")
  second =
    recess(corridor(), each(0.5, 1.2), each(1.8, 2.5), low: 0.5, high: 1.5) else panic("it lands")
  expect first.touches(second, tolerance) and second.touches(first, tolerance)
}
