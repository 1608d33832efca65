// The backdrop, which never moves and so has a canvas of its own.
import browser
import ../room { counter, side }
import ../vector { Vector, vec }
import ./picture { Pen, blend, box, disc, line, shape, stroke }

// The overflow joins the waste pipe under the plughole.
pub const overflow_pipe: List<Vector> = [
  vec(side + 1.2, room.overflow + 0.3),
  vec(side + 2.2, room.overflow),
  vec(side + 2.2, -4.5),
  vec(0.0, -5.5),
]

pub fn paint(pen: Pen) {
  picture.begin(pen)
  paint_tiles(pen)
  paint_window(pen)
  paint_cupboard(pen)
  paint_basin(pen)
  paint_soap(pen, vec(-44.5, counter))
  paint_plant(pen, vec(44.5, counter))
}

fn paint_tiles(pen: Pen) {
  glazes: List<Text> = ["#f6ecd9", "#f3e7d1", "#f8f0e0", "#f1e4cd", "#f6ecd9"]
  box(pen, vec(picture.left, counter), vec(picture.width, 30.0), "#e0d0b4")
  for row in 0..7 {
    for column in 0..13 {
      corner = vec(-54.0 + 8.4 * F64(column) - 4.2 * F64(row % 2), counter + 0.1 + 4.2 * F64(row))
      box(pen, corner, vec(8.2, 4.0), glazes[(row * 7 + column * column) % 5], rounding: 0.4)
    }
  }
}

// It's a fine day, which is why the dishes aren't done.
fn paint_window(pen: Pen) {
  box(pen, vec(-24.0, 36.0), vec(48.0, 22.0), "#fffdf7")
  pen.save()
  pen.begin_path()
  pen.rect(-22.6, 37.4, 45.2, 20.0)
  pen.clip()
  pen.fill_style = blend(pen, vec(0.0, 56.0), vec(0.0, 38.0), ["#a9d9ee", "#d6edf0", "#fdf0cf"])
  pen.fill()
  disc(pen, vec(14.0, 50.5), 4.6, "#fff7d966")
  disc(pen, vec(14.0, 50.5), 2.8, "#fff4c4")
  paint_cloud(pen, vec(-15.0, 51.0))
  paint_cloud(pen, vec(5.0, 46.0))
  disc(pen, vec(-14.0, 2.0), 40.0, "#c6dfb2")
  disc(pen, vec(17.0, 8.5), 32.0, "#aed19f")
  pen.restore()
  box(pen, vec(-26.0, 34.9), vec(52.0, 0.8), "#0000001a", rounding: 0.4)
  box(pen, vec(-26.0, 35.4), vec(52.0, 1.3), "#fffdf7", rounding: 0.4)
}

fn paint_cloud(pen: Pen, center: Vector) {
  line(pen, [center - vec(3.2, 0.0), center + vec(3.2, 0.0)], "#f7fcfd", 1.8)
  disc(pen, center + vec(-1.0, 0.9), 1.7, "#f7fcfd")
  disc(pen, center + vec(1.3, 0.7), 1.2, "#f7fcfd")
}

fn paint_cupboard(pen: Pen) {
  box(pen, vec(picture.left, -9.0), vec(picture.width, counter + 9.0), "#27474d")
  for x in [-52.0, 41.5] {
    box(pen, vec(x, -10.0), vec(10.5, 33.5), "#305960", rounding: 0.6)
    disc(pen, vec(x + if x < 0.0 { 8.3 } else { 2.2 }, 19.0), 0.8, "#dcae54")
  }

  line(pen, overflow_pipe, "#8fa3a6", 1.1)
  box(pen, vec(-2.2, -9.0), vec(4.4, 9.0), "#8fa3a6")
  box(pen, vec(-2.9, -3.0), vec(5.8, 1.3), "#b4c4c6", rounding: 0.3)

  for x in [picture.left, side] {
    box(pen, vec(x, counter - 2.8), vec(12.0, 2.8), "#c48d55")
    box(pen, vec(x, counter - 0.7), vec(12.0, 0.7), "#dba870")
  }
}

fn paint_basin(pen: Pen) {
  steel = ["#bcc8cc", "#dde5e7", "#cfd9dc", "#e4eaec", "#b9c6ca"]
  pen.fill_style = blend(pen, vec(-side, 0.0), vec(side, 0.0), steel)
  pen.fill_rect(-side, 0, 2.0 * side, counter)
  pen.fill_style =
    blend(pen, vec(0.0, counter), vec(0.0, counter - 3.0), ["#1d343b33", "#1d343b00"])
  pen.fill_rect(-side, 0, 2.0 * side, counter)
  box(pen, vec(-side, counter - 0.5), vec(2.0 * side, 0.7), "#eef3f4")
  for slot in 0..4 {
    box(
      pen,
      vec(side - 6.0 + 1.2 * F64(slot), room.overflow),
      vec(0.6, 1.8),
      "#54686e",
      rounding: 0.3,
    )
  }

  edge = side + 0.5
  half = [vec(edge + 2.0, counter), vec(edge, counter), vec(edge, -0.5), vec(2.6, -0.5)]
  line(pen, half, "#eef3f4", 1.0)
  line(pen, half.map(point => vec(-point.x, point.y)), "#eef3f4", 1.0)
  box(pen, vec(-1.7, -9.0), vec(3.4, 9.0), "#3a5157")
}

fn paint_soap(pen: Pen, base: Vector) {
  box(pen, base + vec(-0.9, 9.0), vec(1.8, 3.2), "#fffdf7", rounding: 0.3)
  box(pen, base + vec(-0.45, 12.0), vec(0.9, 1.2), "#e2604a", rounding: 0.2)
  box(pen, base + vec(-2.5, 0.0), vec(5.0, 10.0), "#7cc47f", rounding: 1.5)
  box(pen, base + vec(-2.5, 2.4), vec(5.0, 4.4), "#fff6d8")
  disc(pen, base + vec(0.0, 4.6), 1.35, "#f6c945")
  line(pen, [base + vec(-1.5, 7.6), base + vec(-1.4, 8.7)], "#ffffff99", 0.45)
}

fn paint_plant(pen: Pen, base: Vector) {
  for i, tip in [vec(-3.6, 10.5), vec(3.8, 11.0), vec(-1.6, 14.0), vec(1.7, 13.0), vec(0.0, 10.0)] {
    (root, end) = (base + vec(0.0, 4.0), base + tip)
    (middle, bulge) = (root * 0.35 + end * 0.65, (end - root).unit().left() * 2.1)
    pen.begin_path()
    pen.move_to(root.x, root.y)
    pen.quadratic_curve_to(middle.x + bulge.x, middle.y + bulge.y, end.x, end.y)
    pen.quadratic_curve_to(middle.x - bulge.x, middle.y - bulge.y, root.x, root.y)
    picture.fill(pen, if i < 2 { "#3f7f57" } else if i < 4 { "#55996a" } else { "#6fb07c" })
  }

  shape(
    pen,
    [vec(-2.0, 0.0), vec(2.0, 0.0), vec(2.7, 4.4), vec(-2.7, 4.4)].map(it => base + it),
    "#cf7550",
  )
  box(pen, base + vec(-3.0, 3.9), vec(6.0, 1.3), "#de8a63", rounding: 0.3)
}
