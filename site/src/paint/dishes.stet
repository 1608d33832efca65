// A dish, as if it had been cut down the middle: the inside of its far half, and the cut wall.
import browser
import ../dish { Dish }
import ../shapes { Kind, wall_radius }
import ../vector { Vector, vec }
import ./picture { Pen, blend, disc, fill, line, stroke, trace_line }

pub data Glaze { wall: Literal, edge: Literal, inside: Literal, trim: Literal }

pub table glaze(kind: Kind) -> Glaze {
  :cup         => Glaze { wall: "#e85d4a", edge: "#97301f", inside: "#fff3ea", trim: "#ee8b7a" }
  :glass       => Glaze { wall: "#e9fbff", edge: "#5b93a3", inside: "#ffffff80", trim: "#ffffffb0" }
  :bowl        => Glaze { wall: "#4069b8", edge: "#22396e", inside: "#f7f8ff", trim: "#7f9ddb" }
  :mixing_bowl => Glaze { wall: "#f2b636", edge: "#9a6a0e", inside: "#fff6dc", trim: "#f5cf78" }
  :pan         => Glaze { wall: "#454a54", edge: "#1d2026", inside: "#a4a9b3", trim: "#767c88" }
  :pot         => Glaze { wall: "#d4763b", edge: "#7d3c15", inside: "#f6e3d0", trim: "#c9a384" }
}

// This goes behind the dish's water and its guests.
pub fn paint_inside(pen: Pen, dish: Dish) {
  colors = glaze(dish.kind)
  (left, right) = dish.lips()
  pen.begin_path()
  trace_line(pen, dish.outline.cavity)
  fill(pen, colors.inside)
  pen.fill_style =
    blend(pen, left, right, ["#3b2a1a30", "#3b2a1a00", "#3b2a1a00", "#3b2a1a0c", "#3b2a1a40"])
  if dish.kind != :glass { pen.fill() }
  paint_pattern(pen, dish, colors.trim)
  line(pen, [left, right], colors.wall, 0.22)
}

// A point on the far wall, as a fraction of the way from the middle to a lip, and a depth.
fn spot(dish: Dish, across: F64, depth: F64) -> Vector {
  (left, right) = dish.lips()
  (left + right) / 2.0 + (right - left) * (across / 2.0) - dish.facing() * depth
}

fn paint_pattern(pen: Pen, dish: Dish, color: Str) {
  match dish.kind {
    :cup => for i in -2..=2 {
      disc(pen, spot(dish, 0.36 * F64(i), 1.2 + 0.8 * F64(i.abs() % 2)), 0.33, color)
    }
    :glass => line(pen, [spot(dish, -0.55, 1.5), spot(dish, -0.45, 7.5)], color, 0.55)
    :bowl => {
      zigzag = List.filled_by(17, i => spot(dish, 0.115 * F64(i - 8), 0.9 + 0.8 * F64(i % 2)))
      line(pen, zigzag, color, 0.22)
    }
    :mixing_bowl => for depth in [1.4, 2.4] {
      line(pen, [spot(dish, -0.97, depth), spot(dish, 0.97, depth)], color, 0.45)
    }
    :pan => for across in [0.8, 0.88] { disc(pen, spot(dish, across, 1.1), 0.3, color) }
    :pot => for i in 1..=5 {
      depth = 2.2 * F64(i)
      line(pen, [spot(dish, 0.66 + 0.1 * F64(i % 2), depth), spot(dish, 0.88, depth)], color, 0.18)
    }
  }
}

pub fn trace_walls(pen: Pen, dish: Dish) {
  pen.begin_path()
  trace_line(pen, dish.outline.wall)
  for handle in dish.outline.handles { trace_line(pen, handle) }
}

pub fn paint_walls(pen: Pen, dish: Dish) {
  colors = glaze(dish.kind)
  trace_walls(pen, dish)
  stroke(pen, colors.edge, 2.0 * wall_radius + 0.12)
  stroke(pen, colors.wall, 2.0 * wall_radius - 0.18)
}
