// The kinds of dish, and their outlines. A dish is a thin wall bent into a U. Its mass is given as
// the area of water that weighs the same, so a dish floats once it displaces that much.
import ./polygon { Polygon, area }
import ./vector { Vector, vec }

pub table Kind | label: Str    | mass: F64 {
  cup          | "Cup"         | 17.0
  glass        | "Glass"       | 56.0
  bowl         | "Bowl"        | 24.0
  mixing_bowl  | "Mixing bowl" | 44.0
  pan          | "Pan"         | 38.0
  pot          | "Pot"         | 76.0
}

// Half of a wall's thickness.
pub const wall_radius = 0.35

pub data Edge { from: Vector, to: Vector }

// Each line starts at the left lip, and runs round the base to the right lip.
pub data Outline {
  // The middle of the wall.
  wall: List<Vector>,
  // The outside of the wall, closed across the mouth. It's what pushes water aside.
  hull: Polygon,
  // The inside of the wall, closed across the mouth. It's what holds water.
  cavity: Polygon,
  // Handles bump into things, but are too thin to displace any water.
  handles: List<List<Vector>>,
}

// The right half of the wall, from the base up to the lip.
table profile(kind: Kind) -> List<Vector> {
  :cup         => flare(2.0, 4.1, 5.8, 4)
  :glass       => [vec(3.0, 0.0), vec(3.6, 10.0)]
  :bowl        => flare(2.4, 7.2, 6.2, 5)
  :mixing_bowl => flare(3.6, 11.0, 10.0, 6)
  :pan         => flare(8.0, 10.4, 4.2, 3)
  :pot         => [vec(11.4, 0.0), vec(12.4, 1.0), vec(12.4, 13.5)]
}

// A side that curves up from the edge of a flat base to a lip, in a few straight steps.
fn flare(base: F64, lip: F64, height: F64, steps: Int) -> List<Vector> {
  List.filled_by(steps + 1, step => {
    t = F64(step) / F64(steps)
    vec(base + (lip - base) * t * (1.9 - 0.9 * t), height * t * (0.15 + 0.85 * t))
  })
}

table handles(kind: Kind) -> List<List<Vector>> {
  :cup => [[vec(4.05, 4.8), vec(5.5, 4.9), vec(6.1, 3.8), vec(5.4, 2.5), vec(3.6, 1.9)]]
  :pan => [[vec(10.2, 3.3), vec(12.4, 4.7), vec(19.0, 5.8)]]
  :pot => [[vec(-12.4, 11.8), vec(-14.4, 12.1)], [vec(12.4, 11.8), vec(14.4, 12.1)]]
  else => []
}

// The center of mass. A pan leans toward its handle. A glass is heavier at the rim than a real one,
// so that it can float overturned until somebody tips it.
table balance(kind: Kind) -> Vector {
  :cup         => vec(0.08, 2.1)
  :glass       => vec(0.0, 6.5)
  :bowl        => vec(0.0, 2.2)
  :mixing_bowl => vec(0.0, 3.5)
  :pan         => vec(0.6, 1.3)
  :pot         => vec(0.0, 3.8)
}

pub data Shape {
  // Upright, with the center of mass at the origin.
  outline: Outline,
  hull_area: F64,
  // No part of the dish is further than this from its center of mass.
  reach: F64,
  // Its moment of inertia, for each unit of mass.
  gyration: F64,
}

const shapes: List<Shape> = Kind.all.map(kind => build(kind))

pub fn Kind.shape(self) -> read Shape { shapes[Int(self)] }

fn build(kind: Kind) -> Shape {
  right = profile(kind)
  wall = right.reversed().map(point => vec(-point.x, point.y)) + right
  drawn = Outline {
    wall,
    hull: offset(wall, wall_radius),
    cavity: offset(wall, -wall_radius),
    handles: handles(kind),
  }

  outline = drawn.moved(-balance(kind), 0.0)
  points = outline.corners()
  Shape {
    outline,
    hull_area: area(outline.hull),
    reach: (points.map(point => point.length()).max() else 0.0) + wall_radius,
    gyration: 0.7 * points.sum(point => point.dot(point)) / F64(points.size),
  }
}

// The line that runs `distance` outside a wall. Its ends stay level with the lips.
fn offset(wall: [Vector], distance: F64) -> Polygon {
  last = wall.size - 1
  Polygon.filled_by(wall.size, i => {
    before = outward(wall, max(i - 1, 0))
    after = outward(wall, min(i, last - 1))
    direction = if i == 0 or i == last { vec(after.x, 0.0) } else { before + after }
    wall[i] + direction * (distance / direction.dot(after))
  })
}

fn outward(wall: [Vector], edge: Int) -> Vector { -(wall[edge + 1] - wall[edge]).unit().left() }

// The outline turned counterclockwise about the origin, and then shifted.
pub fn Outline.moved(self, shift: Vector, angle: F64) -> Outline {
  across = vec(angle.cos(), angle.sin())
  Outline {
    wall: place(@wall, shift, across),
    hull: place(@hull, shift, across),
    cavity: place(@cavity, shift, across),
    handles: @handles.map(handle => place(handle, shift, across)),
  }
}

fn place(points: [Vector], shift: Vector, across: Vector) -> List<Vector> {
  up = across.left()
  points.map(point => shift + across * point.x + up * point.y)
}

// Every straight piece of the wall and the handles.
pub fn Outline.edges(self) -> List<Edge> {
  var edges = List<Edge>()
  add_edges(edit edges, @wall)
  for handle in @handles { add_edges(edit edges, handle) }
  edges
}

fn add_edges(edit edges: List<Edge>, line: [Vector]) {
  for i in 1..line.size { edges.push(Edge { from: line[i - 1], to: line[i] }) }
}

// The ends of those pieces.
pub fn Outline.corners(self) -> List<Vector> { @wall + @handles.flat_map(handle => handle) }

// A quick test, which is true of every point within `distance` and of a few that are further.
pub fn Edge.is_near(self, point: Vector, distance: F64) -> Bool {
  min(@from.x, @to.x) - distance < point.x < max(@from.x, @to.x) + distance
    and min(@from.y, @to.y) - distance < point.y < max(@from.y, @to.y) + distance
}
