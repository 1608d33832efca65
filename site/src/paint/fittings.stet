// The faucet, its lever and the plug.
import browser
import ../plumbing { Plumbing, lever_pivot }
import ../room { counter, spout_height }
import ../vector { Vector, vec }
import ./picture { Pen, box, disc, line, shape, stroke, trace_circle, trace_line }

const brass = "#d9a648"
const dark_brass = "#9c6f26"
const bright_brass = "#fbe6a8"

pub fn paint_faucet(pen: Pen, plumbing: Plumbing) {
  tip = plumbing.lever_tip()
  line(pen, [lever_pivot, tip], dark_brass, 1.0)
  line(pen, [lever_pivot, tip], brass, 0.6)
  disc(pen, tip, 1.25, dark_brass)
  disc(pen, tip, 1.05, "#fffdf7")
  disc(pen, tip, 0.45, "#3a8fc4")
  fitting(pen, vec(0.0, counter + 1.6), vec(4.4, 2.2))

  // Seen from the side, the neck only seems to get shorter as it swings toward the viewer.
  (x, crown) = (plumbing.spout_x, spout_height + 6.2)
  bend = min(0.5 * x.abs(), 4.5).copysign(x)
  pen.begin_path()
  pen.move_to(0, counter + 1.0)
  pen.line_to(0, crown - 4.5)
  pen.quadratic_curve_to(0, crown, bend, crown)
  pen.line_to(x - bend, crown)
  pen.quadratic_curve_to(x, crown, x, crown - 4.5)
  stroke(pen, dark_brass, 2.1)
  stroke(pen, brass, 1.65)
  pen.translate(-0.3, 0.3)
  stroke(pen, bright_brass, 0.35)
  pen.translate(0.3, -0.3)

  fitting(pen, vec(-1.7, counter + 0.2), vec(3.4, 5.0))
  fitting(pen, vec(-2.8, counter + 0.1), vec(5.6, 0.9))
  fitting(pen, vec(x - 1.45, spout_height), vec(2.9, 2.6))
}

fn fitting(pen: Pen, corner: Vector, size: Vector) {
  box(pen, corner, size, brass, rounding: 0.45)
  stroke(pen, dark_brass, 0.22)
  if size.y > 2.0 {
    line(pen, [corner + vec(0.8, 0.6), corner + vec(0.8, size.y - 0.6)], bright_brass, 0.35)
  }
}

pub fn paint_plug(pen: Pen, plumbing: Plumbing) {
  (plug, hook) = (plumbing.plug(), vec(-5.0, counter - 1.6))
  pen.begin_path()
  pen.move_to(hook.x, hook.y)
  if plumbing.is_plugged {
    pen.quadratic_curve_to(hook.x, 6.0, plug.x, plug.y + 1.7)
  } else {
    pen.line_to(plug.x, plug.y + 1.7)
  }

  pen.set_line_dash([0.0, 0.62])
  stroke(pen, "#71858b", 0.42)
  pen.set_line_dash(List<F64>())
  disc(pen, hook, 0.55, "#71858b")

  pen.begin_path()
  trace_circle(pen, plug + vec(0.0, 1.1), 0.6)
  stroke(pen, "#71858b", 0.25)
  shape(
    pen,
    [vec(-1.6, -1.3), vec(1.6, -1.3), vec(2.1, 0.0), vec(-2.1, 0.0)].map(it => plug + it),
    "#b53f30",
  )
  box(pen, plug + vec(-2.6, -0.1), vec(5.2, 0.65), "#de5742", rounding: 0.3)
}
