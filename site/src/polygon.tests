fn box(left: F64, bottom: F64, width: F64, height: F64) -> Polygon {
  (right, top) = (left + width, bottom + height)
  [vec(left, bottom), vec(right, bottom), vec(right, top), vec(left, top)]
}

test "the wet part of a box is a lower box" {
  wet = wet_part(box(2.0, 1.0, 4.0, 10.0), Surface { pivot: vec(0.0, 4.0) })
  expect wet == WetPart { area: 12.0, center: vec(4.0, 2.5), waterline: 4.0 }
}

test "a sloping surface leaves a wedge, whose center is toward the deep side" {
  wet = wet_part(box(0.0, 0.0, 6.0, 6.0), Surface { pivot: vec(0.0, 0.0), slope: 0.5 })
  expect wet.area == 9.0 and wet.center == vec(4.0, 1.0)
}

test "a polygon can be quite dry or wholly under" {
  square = box(0.0, 0.0, 2.0, 2.0)
  expect wet_part(square, Surface { pivot: vec(5.0, -1.0) }).area == 0.0
  expect wet_part(square, Surface { pivot: vec(5.0, 9.0) })
    == WetPart { area: 4.0, center: vec(1.0, 1.0), waterline: 0.0 }
}

test "a cut keeps the overlap, and loses none of the rest" {
  (x, y) = (each(-5..=5), each(-5..=5))
  var offcuts = List<Polygon>()
  within = cut_out(box(F64(x), F64(y), 3.0, 3.0), box(0.0, 0.0, 4.0, 4.0), edit offcuts)
  overlap = max(0, min(x + 3, 4) - max(x, 0)) * max(0, min(y + 3, 4) - max(y, 0))
  expect area(within).is_near(F64(overlap), 1e-9)
  expect offcuts.sum(piece => area(piece)).is_near(F64(9 - overlap), 1e-9)
}

expect contains(box(0.0, 0.0, 2.0, 2.0), vec(1.0, 1.9))
expect not contains(box(0.0, 0.0, 2.0, 2.0), vec(1.0, 2.1))
expect nearest_on_edge(vec(0.0, 0.0), vec(4.0, 0.0), vec(1.0, 3.0)) == vec(1.0, 0.0)
expect nearest_on_edge(vec(0.0, 0.0), vec(4.0, 0.0), vec(9.0, 3.0)) == vec(4.0, 0.0)

test "a path past a corner comes in by the edge that it crosses last" {
  square = box(0.0, 0.0, 2.0, 2.0)
  expect entry_edge(square, vec(-0.1, 4.0), vec(0.5, 1.9)) == 2
  expect entry_edge(square, vec(-2.0, 2.1), vec(0.1, 1.5)) == 3
  expect entry_edge(square, vec(1.9, 1.0), vec(1.0, 1.0)) == 1
}

test "a line can meet a polygon that has neither of its ends" {
  square = box(0.0, 0.0, 2.0, 2.0)
  expect meets(square, vec(-1.0, 1.0), vec(3.0, 1.0))
    and meets(square, vec(0.5, 1.0), vec(1.5, 1.0))
  expect meets(square, vec(-1.0, 0.9), vec(1.0, 2.9))
  expect not meets(square, vec(-1.0, 1.1), vec(1.0, 3.1))
}

test "a line is cut where it enters a polygon and where it leaves, but not beyond its ends" {
  square = box(0.0, 0.0, 2.0, 2.0)
  expect cuts_along(square, vec(-1.0, 1.0), vec(3.0, 1.0)).sorted() == [0.25, 0.75]
  expect cuts_along(square, vec(1.0, 1.0), vec(1.0, 5.0)) == [0.25]
  expect cuts_along(square, vec(3.0, 1.0), vec(5.0, 1.0)).is_empty()
}
