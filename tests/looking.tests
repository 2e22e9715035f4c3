import doorways { Space, point }
import random
import /samples/shapes { x_door }
import ./model { hit }
import ./scenes { corridor, facing, has_corners, numbers, open_grid, toward }

const eye = point(0.0, 2.0, 1.0)

test "doors in line show every room, nearest first, but only ahead" {
  scene = corridor([(1.0, 3.0), (1.0, 3.0), (1.0, 3.0)])
  expect numbers(scene.look(eye, facing(1.0, 0.0))) == [0, 1, 2, 3]
  expect numbers(scene.look(eye, facing(-1.0, 0.0))) == [0]
  expect numbers(scene.look(point(10.0, 2.0, 1.0), facing(-1.0, 0.0))) == [2, 1, 0]
}

test "a shut door hides all that's behind it" {
  var scene = corridor([(1.0, 3.0), (1.0, 3.0), (1.0, 3.0)])
  scene.space.set_open(scene.doors[1], false)
  sight = scene.look(eye, facing(1.0, 0.0))
  expect numbers(sight) == [0, 1]
  expect sight.reaches(scene.rooms[1]) and not sight.reaches(scene.rooms[2])
  expect sight.openings_into(scene.rooms[2]).is_empty()
}

test "a sight doesn't change when a door is shut afterward" {
  var scene = corridor([(1.5, 2.5)])
  (from, view) = (point(1.0, 2.0, 1.6), toward(1.0, 0.0))
  (corner, opposite) = (point(5.9, 1.9, 1.0), point(6.1, 2.1, 1.2))
  earlier = scene.look(from, view)
  scene.space.set_open(scene.doors[0], false)
  later = scene.look(from, view)
  expect numbers(earlier) == [0, 1] and earlier.might_show(corner, opposite)
  expect numbers(later) == [0] and not later.might_show(corner, opposite)
}

test "an opening is the part of a portal that shows through the ones before it" {
  scene = corridor([(1.5, 2.5), (2.0, 4.0)])
  sight = scene.look(eye, facing(1.0, 0.0))
  expect sight.openings_into(scene.rooms[0]).is_empty()

  [opening] = sight.openings_into(scene.rooms[2]) else panic("there's one route")
  expect (opening.portal, opening.from, opening.into)
    == (scene.doors[1], scene.rooms[1], scene.rooms[2])
  expect has_corners(opening, x_door(8.0, 2.0, 3.0))
}

test "the view itself clips an opening" {
  scene = corridor([(1.0, 3.0)])
  sight = scene.look(point(3.5, 2.0, 1.0), facing(1.0, 0.0))
  [opening] = sight.openings_into(scene.rooms[1]) else panic("there's one route")
  expect has_corners(opening, x_door(4.0, 1.5, 2.5, 0.5, 1.5))
}

test "the thinnest gap shows a room, and grazing its frame doesn't" {
  view = facing(1.0, 0.0)
  expect numbers(corridor([(1.5, 2.5), (3.0 - 1e-10, 4.0)]).look(eye, view)) == [0, 1, 2]
  expect numbers(corridor([(1.5, 2.5), (3.0, 4.0)]).look(eye, view)) == [0, 1]
  expect numbers(corridor([(1.5, 2.5), (3.1, 4.0)]).look(eye, view)) == [0, 1]
}

test "a room that's seen through two windows has an opening for each" {
  var scene = corridor([(0.5, 1.5), (0.0, 4.0)])
  _ = scene.space.add_portal(scene.rooms[0], scene.rooms[1], x_door(4.0, 2.5, 3.5))
  openings = scene.look(eye, facing(1.0, 0.0)).openings_into(scene.rooms[2])
  expect openings.size == 2
  expect has_corners(openings[0], x_door(8.0, 0.0, 1.0))
  expect has_corners(openings[1], x_door(8.0, 3.0, 4.0))
}

test "a ring of rooms is seen both ways round, and once" {
  scene = open_grid(2)
  sight = scene.look(point(1.0, 2.0, 1.0), facing(1.0, 1.0, 170.0))
  expect numbers(sight) == [0, 1, 2, 3]
  expect scene.rooms.map(room => sight.openings_into(room).size) == [0, 1, 1, 2]
}

test "doubled doors don't double the work in every room" {
  var scene = corridor(List.filled(80, (1.0, 3.0)))
  for i in 0..80 {
    corners = x_door(4.0 * F64(i + 1), 1.0, 3.0)
    _ = scene.space.add_portal(scene.rooms[i], scene.rooms[i + 1], corners)
  }

  sight = scene.look(eye, facing(1.0, 0.0))
  expect sight.rooms().size == 81 and sight.openings_into(scene.rooms[80]).size == 2
}

test "a line through many corners doesn't double the work at each one" {
  scene = open_grid(30, overlap: each(0.0, 1e-5))
  sight = scene.look(point(2.0, 2.0, 1.0), facing(1.0, 1.0, 0.1))
  expect 1 <= sight.openings_into(scene.rooms[899]).size <= 100
}

test "in open space, every point in view has an opening around it, among many thousands" {
  scene = open_grid(24)
  from = point(1.3, 2.2, 1.7)
  sight = scene.look(from, facing(1.0, 1.0, 170.0))
  expect scene.rooms.sum(room => sight.openings_into(room).size) > 5000

  var rng = random.new(1)
  for room in scene.rooms[1..] {
    corner = point(F64(Int(room) % 24), F64(Int(room) / 24), 0.0) * 4.0
    for _ in 0..10 {
      speck = corner + point(4.0 * rng.float(), 4.0 * rng.float(), 3.0 * rng.float())
      expect sight.might_show(speck, speck) and sight.might_show_in(room, speck, speck)
      expect sight.openings_into(room).any(opening => {
        opening.outline is :clipped(corners) and hit(corners, from, speck - from).clearance > 0.0
      })
    }
  }
}

test "a hall with hundreds of doors shows the room behind each, and lets a viewer in" {
  var space = Space()
  hall = space.add_box(point(0.0, 0.0, 0.0), point(4.0, 300.0, 3.0))
  offices = List.filled_by(300, i => {
    y = F64(i)
    office = space.add_box(point(4.0, y, 0.0), point(8.0, y + 1.0, 3.0))
    _ = space.add_portal(hall, office, x_door(4.0, y + 0.1, y + 0.9))
    office
  })

  viewer = space.viewer_in(hall, point(2.0, 0.0, 1.0)) else panic("it's in the hall")
  expect space.look(viewer, facing(1.0, 1.0, 100.0)).rooms() == [hall] + offices
  for i, office in offices {
    var walker = copy viewer
    to = point(4.001, F64(i) + 0.7, 1.0)
    expect space.move(edit walker, to) == :arrived and walker.room == office
  }
}
