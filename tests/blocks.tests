// Random buildings with floor plans and thick walls. Each is also given cut up into convex cells,
// as a user would have had to, so that the model can follow lines through it. This shares no code
// with the package.

import doorways { Point, Space, Tolerance }
import random { Rng }
import vectors { vec3 }
import /samples/site { Site }
import ./houses { cut, prism }
import ./model { Cells, Door, any_direction, hit, middle, normal_of }
import ./scenes { Scene }

// The outline comes first, and then the holes.
pub data FloorPlan { rings: List<List<Point>>, rise: Point }
pub data Way { rooms: (Int, Int), corners: List<Point>, is_thick: Bool, is_open: Bool }

pub data Block {
  rooms: List<FloorPlan> = [],
  ways: List<Way> = [],

  // The room that each cell is part of, and the way that each door is. A cut is no way.
  cells: Cells = Cells { rooms: [], doors: [] },
  owners: List<Int> = [],
  door_ways: List<Int?> = [],
}

pub fn Block.build(self, tolerance: Tolerance = 1e-4) -> Scene {
  var space = Space(tolerance)
  rooms = @rooms.map(room => space.add_floor_plan(room.rings[0], room.rings[1..], room.rise))
  doors = @ways.map(way => {
    (one, other) = (rooms[way.rooms.0], rooms[way.rooms.1])
    if way.is_thick {
      space.add_doorway(one, other, way.corners, 5e4 * tolerance)
    } else {
      space.add_portal(one, other, way.corners)
    }
  })

  for i, way in @ways { space.set_open(doors[i], way.is_open) }
  Scene { space, rooms, doors }
}

// Moves every corner, and turns every rise.
pub fn Block.map(self, moved: fn(Point) -> Point, turned: fn(Point) -> Point) -> Block {
  Block {
    ..self,
    rooms: @rooms.map(room => FloorPlan {
      rings: room.rings.map(ring => ring.map(moved)),
      rise: turned(room.rise),
    }),
    ways: @ways.map(way => Way { ..way, corners: way.corners.map(moved) }),
    cells: @cells.map(moved),
  }
}

const size = 5
const height = 3.0
type Spot = (Int, Int)

// The corners of a square, counterclockwise, and the step across the edge that starts at each.
const around: List<Spot> = [(0, 0), (1, 0), (1, 1), (0, 1)]
const steps: List<Spot> = [(0, -1), (1, 0), (0, 1), (-1, 0)]

fn plus(a: Spot, b: Spot) -> Spot { (a.0 + b.0, a.1 + b.1) }

// Two stories on a lattice, whose squares may be narrow or out of true. It may be turned any way,
// and be far from the origin. If it has no thick walls, it may lean.
pub fn any_block(edit rng: Rng) -> Block {
  (has_thick_walls, jitter) = (rng.chance(0.7), if rng.chance(0.5) { 0.0 } else { 0.06 })
  nodes = any_nodes(edit rng, jitter)
  var block = Block {}
  slab = if has_thick_walls and rng.chance(0.5) { 0.25 } else { 0.0 }
  below = block.add_story(edit rng, nodes, 0.0)
  above = block.add_story(edit rng, nodes, height + slab)
  for cells in [below, above] {
    block.add_doors(edit rng, cells, has_thick_walls, jitter == 0.0)
  }

  block.add_hatches(edit rng, below, above, slab)
  if rng.chance(0.4) { return block }

  up = if rng.chance(0.5) { vec3(0.0, 0.0, 1.0) } else { any_direction(edit rng) }
  x = up.cross(any_direction(edit rng)).normalize() else panic("they're almost never parallel")
  z = if has_thick_walls { up } else { up + any_direction(edit rng) * 0.7 }
  y = up.cross(x) * if rng.chance(0.5) { 1.0 } else { -1.0 }
  origin = any_direction(edit rng) * if rng.chance(0.3) { 1e5 } else { 0.0 }
  site = Site { origin, x, y, z }
  block.map(corner => site.place(corner), rise => site.turn(rise))
}

// A wall that bends by less than the tolerance would be straightened, and the model would be off by
// that much. So each corner is either in line, or well out of it.
fn any_nodes(edit rng: Rng, jitter: F64) -> Map<Spot, Point> {
  (xs, ys) = (any_lines(edit rng), any_lines(edit rng))
  var nodes = Map<Spot, Point>()
  for y in 0..=size {
    for x in 0..=size {
      loop {
        node = vec3(xs[x] + jitter * rng.float(), ys[y] + jitter * rng.float(), 0.0)
        nodes[(x, y)] = node
        is_nearly_in_line = [(-1, 0), (0, -1)].any(step => {
          middle_node = nodes.get(plus((x, y), step)) else return false
          far = nodes.get(plus(plus((x, y), step), step)) else return false
          (middle_node - far).cross(node - far).length() < 1e-3 * (node - far).length()
        })

        if jitter == 0.0 or not is_nearly_in_line { break }
      }
    }
  }

  nodes
}

fn any_lines(edit rng: Rng) -> List<F64> {
  var lines: List<F64> = [0.0]
  for i in 0..size {
    lines.push(lines[i] + if rng.chance(0.25) { 1.0 } else { 3.0 })
  }

  lines
}

// Groups of squares that make rooms. The other squares are solid.
fn any_groups(edit rng: Rng) -> List<List<Spot>> {
  var colors = Map.of(List.filled_by(size * size, i => (i % size, i / size)), spot => (spot, 0))
  for color in 1..rng.between(1, 7) {
    (x, y, wide, deep) = (rng.below(size), rng.below(size), rng.between(1, 3), rng.between(1, 3))
    for spot, edit painted in colors {
      if x <= spot.0 < x + wide and y <= spot.1 < y + deep { painted = color }
    }
  }

  for _ in 0..rng.below(4) { _ = colors.swap_remove((rng.below(size), rng.below(size))) }
  for pillar in [(1, 1), (1, 3), (3, 1), (3, 3)] {
    if rng.chance(0.4) {
      _ = colors.swap_remove(pillar)
    } else if rng.chance(0.3) {
      colors[pillar] = -1
    }
  }

  // A room that touched itself at a corner would be refused.
  loop {
    groups = groups_of(colors)
    pinch = groups.flat_map(group => group.filter(spot => is_pinched(group, spot))).first()
      else return groups
    _ = colors.swap_remove(pinch)
  }
}

fn groups_of(colors: Map<Spot, Int>) -> List<List<Spot>> {
  var groups = List<List<Spot>>()
  for first in colors.keys().sorted() {
    if groups.any(group => group.has(first)) { continue }

    var group: List<Spot> = [first], at = 0
    while at < group.size {
      for step in steps {
        if colors.get(plus(group[at], step)) == colors[first] {
          group.push_unique(plus(group[at], step))
        }
      }

      at += 1
    }

    groups.push(group)
  }

  groups
}

fn is_pinched(group: [Spot], spot: Spot) -> Bool {
  [1, -1].any(
    y => group.has(plus(spot, (1, y)))
      and not group.has(plus(spot, (1, 0)))
      and not group.has(plus(spot, (0, y)))
  )
}

// The first square is the farthest west, so the ring that starts at its corner is the outline.
fn rings_of(group: [Spot]) -> List<List<Spot>> {
  var next = Map<Spot, Spot>(), rings = List<List<Spot>>()
  for spot in group {
    for side, step in steps {
      if not group.has(plus(spot, step)) {
        next[plus(spot, around[side])] = plus(spot, around[(side + 1) % 4])
      }
    }
  }

  while next.keys().min() is some(start) {
    var ring = List<Spot>(), at = start
    while next.swap_remove(at) is some(following) {
      ring.push(at)
      at = following
    }

    rings.push(ring)
  }

  rings
}

// Returns the cell that each square is.
fn Block.add_story(edit self, edit rng: Rng, nodes: Map<Spot, Point>, z: F64) -> Map<Spot, Int> {
  (lift, rise) = (vec3(0.0, 0.0, z), vec3(0.0, 0.0, height))
  var cells = Map<Spot, Int>()
  for group in any_groups(edit rng) {
    for spot in group {
      cells[spot] =
        @add_cell(prism(around.map(step => nodes[plus(spot, step)] + lift), rise), @rooms.size)
    }

    // A room may be given by its ceiling.
    (base, way) = if rng.chance(0.2) { (lift + rise, -rise) } else { (lift, rise) }
    @rooms.push(FloorPlan {
      rings: rings_of(group).map(ring => ring.map(node => nodes[node] + base)),
      rise: way,
    })
  }

  cells
}

fn Block.add_cell(edit self, take cell: model.Room, owner: Int) -> Int {
  @cells.rooms.push(cell)
  @owners.push(owner)
  @owners.size - 1
}

fn Block.add_door(edit self, cells: (Int, Int), corners: [Point], way: Int?) {
  is_open = if way is some(number) { @ways[number].is_open } else { true }
  @cells.doors.push(Door { rooms: cells, corners: copy corners, is_open })
  @door_ways.push(way)
}

fn Block.add_way(
  edit self,
  edit rng: Rng,
  cells: (Int, Int),
  corners: [Point],
  is_thick: Bool,
) -> Int {
  rooms = (@owners[cells.0], @owners[cells.1])
  @ways.push(Way { rooms, corners: copy corners, is_thick, is_open: rng.chance(0.85) })
  @ways.size - 1
}

// A thick wall is one solid square, and has at most one doorway.
fn Block.add_doors(
  edit self,
  edit rng: Rng,
  cells: Map<Spot, Int>,
  has_thick_walls: Bool,
  is_true: Bool,
) {
  var pierced = Set<Spot>()
  for spot, cell in cells {
    for side, step in steps {
      face = copy @cells.rooms[cell].faces[2 + side]
      beside = plus(spot, step)
      if cells.get(beside) is some(other) {
        if side >= 2 { continue }

        if @owners[cell] == @owners[other] {
          @add_door((cell, other), face, none)
        } else if rng.chance(0.6) {
          corners = if rng.chance(0.3) { face } else { any_part(edit rng, face, 0.0) }
          way = @add_way(edit rng, (cell, other), corners, false)
          @add_door((cell, other), corners, way)
        }
      } else if has_thick_walls
          and cells.get(plus(beside, step)) is some(other)
          and @owners[cell] != @owners[other]
          and rng.chance(0.6)
          and pierced.add(beside) {
        // Some fill their squares, but none that could touch another.
        is_full =
          is_true and beside.0 % 2 == 0 and beside.1 % 2 == 0 and side % 2 == 0 and face[0].z == 0.0
        corners = if is_full { face } else { any_part(edit rng, face, 0.25) }
        landing = copy @cells.rooms[other].faces[2 + (side + 2) % 4]
        mouth = corners.map(
          corner => corner + normal_of(face) * hit(landing, corner, normal_of(face)).distance
        )
        recess = @add_cell(tube(corners, mouth), @owners[other])
        way = @add_way(edit rng, (cell, other), corners, true)
        @add_door((cell, recess), corners, way)
        @add_door((recess, other), mouth, none)
      }
    }
  }
}

// A hatch may fill a square, or lie across two.
fn Block.add_hatches(
  edit self,
  edit rng: Rng,
  below: Map<Spot, Int>,
  above: Map<Spot, Int>,
  slab: F64,
) {
  var used = Set<Spot>()
  for spot, under in below {
    over = above.get(spot) else continue
    if not rng.chance(0.3) or not used.add(spot) { continue }

    face = copy @cells.rooms[under].faces[1]
    var corners = if slab == 0.0 and rng.chance(0.3) { face } else { any_part(edit rng, face, 0.1) }
    var pieces: List<(Int, Int, List<Point>)> = [(under, over, corners)]
    east = plus(spot, (1, 0))
    if below.get(east) is some(a)
        and above.get(east) is some(b)
        and @owners[a] == @owners[under]
        and @owners[b] == @owners[over]
        and rng.chance(0.5)
        and used.add(east) {
      far = copy @cells.rooms[a].faces[1]
      corners = [face[0].mix(face[2], 0.2), middle(far), face[3].mix(face[1], 0.2)]
      across = normal_of(@cells.rooms[under].faces[3])
      pieces = [
        (under, over, cut(corners, face[1], -across)),
        (a, b, cut(corners, face[1], across)),
      ]
    }

    way = @add_way(edit rng, (under, over), corners, slab > 0.0)
    if slab == 0.0 {
      for (one, other, piece) in pieces { @add_door((one, other), piece, way) }
      continue
    }

    lift = vec3(0.0, 0.0, slab)
    recess = @add_cell(prism(corners, lift), @owners[over])
    for (one, other, piece) in pieces {
      @add_door((one, recess), piece, way)
      @add_door((recess, other), piece.map(corner => corner + lift), none)
    }
  }
}

// Three or four corners in a face, at least this share of it away from its edges.
fn any_part(edit rng: Rng, face: [Point], border: F64) -> List<Point> {
  center = middle(face)
  corners = face.map(
    corner => center.mix(corner, (1.0 - 2.0 * border) * if rng.chance(0.5) { 1.0 } else { 0.6 })
  )
  if rng.chance(0.3) { copy corners[1..] } else { corners }
}

fn tube(near: [Point], far: [Point]) -> model.Room {
  var faces: List<List<Point>> = [copy near, copy far]
  for i, corner in near {
    next = (i + 1) % near.size
    faces.push([corner, near[next], far[next], far[i]])
  }

  model.Room { faces, kind: :faces }
}

test "blocks have holes, doors in them, recesses, and hatches across cuts" {
  var rng = random.new(1)
  blocks = List.filled_by(30, _ => any_block(edit rng))
  expect blocks.any(block => block.rooms.any(room => room.rings.size > 2))
  expect blocks.any(block => block.ways.count(way => way.is_thick) > 5)
  expect blocks.any(block => block.door_ways.count(way => way is not none) > block.ways.size)
  expect blocks.any(block => block.ways.any(way => {
    block.rooms[way.rooms.0].rings[1..].any(hole => hole.has(way.corners[0]))
  }))

  for block in blocks {
    expect block.build() succeeds and block.cells.build() succeeds
  }
}
