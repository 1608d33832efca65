// Convex polygons, whose corners are listed counterclockwise, and how much of one is under water.
import ./vector { Vector, vec }

pub type Polygon = List<Vector>

// The top of some standing water. It passes through `pivot`, and has a slope while it sloshes.
pub data Surface { pivot: Vector, slope: F64 = 0.0 }

pub fn Surface.height_at(self, x: F64) -> F64 { @pivot.y + @slope * (x - @pivot.x) }

// It's negative for a point in the air.
pub fn Surface.depth_of(self, point: Vector) -> F64 { @height_at(point.x) - point.y }

// The same surface, raised or lowered until it meets `point`.
pub fn Surface.through(self, point: Vector) -> Surface { @raised_by(-@depth_of(point)) }

pub fn Surface.raised_by(self, rise: F64) -> Surface {
  Surface { pivot: vec(@pivot.x, @pivot.y + rise), slope: @slope }
}

// The part of a polygon that's under a surface. `waterline` is its width along that surface.
pub data WetPart { area: F64, center: Vector, waterline: F64 }

// This adds up a triangle from the pivot to each wet edge. The pivot is on the surface, so the edge
// along the surface adds nothing, and the clipped polygon never has to be built.
pub fn wet_part(polygon: [Vector], surface: Surface) -> WetPart {
  var twice_area = 0.0, moment = Vector {}, waterline = 0.0
  for i in 0..polygon.size {
    var from = polygon[i], to = polygon[(i + 1) % polygon.size]
    (from_depth, to_depth) = (surface.depth_of(from), surface.depth_of(to))
    if from_depth <= 0.0 and to_depth <= 0.0 { continue }
    if to_depth <= 0.0 {
      to = crossing(from, from_depth, to, to_depth)
      waterline += to.x
    } else if from_depth <= 0.0 {
      from = crossing(from, from_depth, to, to_depth)
      waterline -= from.x
    }

    (a, b) = (from - surface.pivot, to - surface.pivot)
    twice_area += a.cross(b)
    moment += (a + b) * a.cross(b)
  }

  if twice_area < 1e-9 {
    return WetPart { area: 0.0, center: surface.pivot, waterline }
  }

  WetPart { area: twice_area / 2.0, center: surface.pivot + moment / (3.0 * twice_area), waterline }
}

// Where an edge meets a line, given how far each of its ends is from that line.
pub fn crossing(from: Vector, from_distance: F64, to: Vector, to_distance: F64) -> Vector {
  from + (to - from) * (from_distance / (from_distance - to_distance))
}

pub fn area(polygon: [Vector]) -> F64 {
  var twice_area = 0.0
  for i, corner in polygon { twice_area += corner.cross(polygon[(i + 1) % polygon.size]) }
  twice_area / 2.0
}

pub fn contains(polygon: [Vector], point: Vector) -> Bool {
  for i, corner in polygon {
    edge = polygon[(i + 1) % polygon.size] - corner
    if edge.cross(point - corner) < 0.0 { return false }
  }

  true
}

// Whether any part of the straight line from `start` to `end` is within a polygon.
pub fn meets(polygon: [Vector], start: Vector, end: Vector) -> Bool {
  var from = start, to = end
  for i, corner in polygon {
    edge = polygon[(i + 1) % polygon.size] - corner
    (from_side, to_side) = (edge.cross(from - corner), edge.cross(to - corner))
    if from_side < 0.0 and to_side < 0.0 { return false }
    if from_side < 0.0 {
      from = crossing(from, from_side, to, to_side)
    } else if to_side < 0.0 {
      to = crossing(from, from_side, to, to_side)
    }
  }

  true
}

// Where a polygon's edges cut the straight line from `start` to `end`, as fractions of the way.
pub fn cuts_along(polygon: [Vector], start: Vector, end: Vector) -> List<F64> {
  line = end - start
  var cuts = List<F64>()
  for i, from in polygon {
    to = polygon[(i + 1) % polygon.size]
    (from_side, to_side) = (line.cross(from - start), line.cross(to - start))
    if (from_side > 0.0) == (to_side > 0.0) { continue }
    cut = (crossing(from, from_side, to, to_side) - start).dot(line) / line.dot(line)
    if 0.0 < cut < 1.0 { cuts.push(cut) }
  }

  cuts
}

// The edge by which a path came in, given that it ends inside. Edge i starts at corner i. If the
// path starts inside too, it's the edge that's nearest to its start.
pub fn entry_edge(polygon: [Vector], start: Vector, end: Vector) -> Int {
  var entry = 0, latest = F64.min_value()
  for i, corner in polygon {
    edge = (polygon[(i + 1) % polygon.size] - corner).unit()
    (start_depth, end_depth) = (edge.cross(start - corner), edge.cross(end - corner))
    lateness = if start_depth < 0.0 {
      start_depth / (start_depth - end_depth)
    } else {
      -start_depth
    }

    if lateness > latest {
      entry = i
      latest = lateness
    }
  }

  entry
}

// The part of a polygon that's to the left of the line from `start` to `end`.
pub fn left_of(polygon: [Vector], start: Vector, end: Vector) -> Polygon {
  line = end - start
  var kept = Polygon()
  for i, from in polygon {
    to = polygon[(i + 1) % polygon.size]
    (from_side, to_side) = (line.cross(from - start), line.cross(to - start))
    if from_side > 0.0 { kept.push(from) }
    if (from_side > 0.0) != (to_side > 0.0) { kept.push(crossing(from, from_side, to, to_side)) }
  }

  kept
}

pub fn clip_under(polygon: [Vector], surface: Surface) -> Polygon {
  left_of(polygon, surface.pivot, surface.pivot - vec(1.0, surface.slope))
}

// Cuts out the part of a polygon that's within `cutter`, and returns it. What's left over goes in
// `offcuts`, as convex pieces.
pub fn cut_out(take polygon: Polygon, cutter: [Vector], edit offcuts: List<Polygon>) -> Polygon {
  var within = polygon
  for i, end in cutter {
    start = cutter[(i + cutter.size - 1) % cutter.size]
    if within.all(corner => (end - start).cross(corner - start) >= 0.0) { continue }
    offcuts.push(left_of(within, end, start))
    within = left_of(within, start, end)
  }

  within
}

// The point between `from` and `to` that's nearest to `point`.
pub fn nearest_on_edge(from: Vector, to: Vector, point: Vector) -> Vector {
  edge = to - from
  if edge == Vector {} { return from }
  from + edge * ((point - from).dot(edge) / edge.dot(edge)).clamp(0.0, 1.0)
}
