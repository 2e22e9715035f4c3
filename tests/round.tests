// Windows and rooms that have many sides.

import doorways { Point, Space, View, point }
import math { pi }
import /samples/shapes { x_door }
import ./houses { circle }
import ./scenes { Scene, add_cell, facing, has_corners }

const eye = point(0.0, 2.0, 1.5)
const east = point(1.0, 0.0, 0.0)

// A window that's straight ahead of the eye. All of them look the same size from there.
fn porthole(x: F64, sides: Size, turn: F64 = 0.0) -> List<Point> {
  circle(eye + east * x, east, x / 10.0, sides, turn)
}

// A row of cells, with these portals at x = 4, 8 and so on.
fn row(outlines: [List<Point>]) -> Scene {
  var space = Space()
  rooms = List.filled_by(outlines.size + 1, column => add_cell(edit space, column, 0))
  doors = List.filled_by(outlines.size, i => space.add_portal(rooms[i], rooms[i + 1], outlines[i]))
  Scene { space, rooms, doors }
}

fn whole_wall(x: F64) -> List<Point> { x_door(x, 0.0, 4.0, high: 3.0) }

// The middle of each edge of a porthole, moved outward by a share of its distance from the center.
fn edge_middles(corners: [Point], beyond: F64) -> List<Point> {
  center = point(corners[0].x, eye.y, eye.z)
  List.filled_by(corners.size, i => {
    center.mix(corners[i].mix(corners[(i + 1) % corners.size], 0.5), 1.0 + beyond)
  })
}

test "every side of a round window clips the openings behind it" {
  sides = each(3, 9, 65, 300)
  scene = row([porthole(4.0, sides), whole_wall(8.0), whole_wall(12.0)])
  sight = scene.look(eye, facing(1.0, 0.0))
  for room in 1..=3 {
    [opening] = sight.openings_into(scene.rooms[room]) else panic("there's one route")
    expect has_corners(opening, porthole(4.0 * F64(room), sides))
  }
}

test "two round windows make a pyramid with the sides of both" {
  sides = each(5, 40)
  half_step = pi / F64(sides)
  scene = row([porthole(4.0, sides), porthole(8.0, sides, half_step), whole_wall(12.0)])
  [opening] =
    scene.look(eye, facing(1.0, 0.0)).openings_into(scene.rooms[3]) else panic("there's one route")
  radius = 1.2 * half_step.cos() / (half_step / 2.0).cos()
  expect has_corners(opening, circle(eye + east * 12.0, east, radius, 2 * sides, half_step / 2.0))
}

test "every side of a round window hides what's just beyond it, and shows what's just within" {
  sides = each(9, 65)
  (beyond, shows) = each((0.002, false), (-0.002, true))
  for speck in edge_middles(porthole(8.0, sides), beyond) {
    scene = row([porthole(4.0, sides), circle(speck, east, 1e-3, 4, 0.0)])
    sight = scene.look(eye, facing(1.0, 0.0))
    expect sight.reaches(scene.rooms[2]) == shows and sight.might_show(speck, speck) == shows
  }
}

test "every side of a round window stops a viewer" {
  scene = row([porthole(4.0, 65)])
  (beyond, passes) = each((0.001, false), (-0.001, true))
  for spot in edge_middles(porthole(4.0, 65), beyond) {
    var viewer = scene.viewer(spot - east)
    expect (scene.space.move(edit viewer, spot + east) is :arrived) == passes
  }
}

test "every wall of a round room stops a viewer, and hides a box" {
  var space = Space()
  floor = porthole(10.0, 65)
  _ = space.add_prism(floor.map(corner => corner - east), east * 2.0)
  center = eye + east * 10.0
  for i, wall in edge_middles(floor, 0.0) {
    var viewer = space.viewer_at(center) else panic("it's in the room")
    outside = edge_middles(floor, 0.001)[i]
    sight = space.look(viewer, View(wall - center, east, 1.0, 1.0))
    expect sight.might_show(wall, wall) and not sight.might_show(outside, outside)
    expect space.room_at(outside) is none
    expect space.move(edit viewer, outside) == :stopped_by_wall
    expect (viewer.position - wall).length() < 1e-12
  }
}
