import math { pi }

fn is_convex(corners: [Vector]) -> Bool {
  for i, corner in corners {
    (next, after) = (corners[(i + 1) % corners.size], corners[(i + 2) % corners.size])
    if (next - corner).cross(after - next) <= 0.0 { return false }
  }

  true
}

test "hulls and cavities are convex, as the polygon code needs" (kind: Kind) {
  expect is_convex(kind.shape().outline.hull) and is_convex(kind.shape().outline.cavity)
}

test "every dish floats when it's empty, and sinks when it's full" (kind: Kind) {
  shape = kind.shape()
  expect kind.mass < shape.hull_area < kind.mass + area(shape.outline.cavity)
}

test "a pot is 24.1 by 13.15 inside, less its two corners" {
  expect area(Kind.pot.shape().outline.cavity).is_near(24.1 * 13.15 - 0.63, 0.01)
}

test "half a turn puts a glass's lips underneath" {
  turned = Kind.glass.shape().outline.moved(vec(10.0, 20.0), pi)
  expect (turned.wall[0] - vec(13.6, 16.5)).length() < 1e-9
}
