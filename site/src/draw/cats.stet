// Cats, which are drawn facing right.
import ../camera { spot }
import ../rules/cat { Cat, lid_height }
import ../rules/point { Point }
import ../rules/trip { Trip }
import ./pen { Pen, ink, ivory, pick }

const coats = ["#f29a4a", "#e9e4dc", "#aeb4c4", "#e3bd86"]

// `hoist` is how far the movers have lifted the piano.
pub fn draw(pen: Pen, trip: Trip, cat: Cat, hoist: F64, clock: F64) {
  coat = pick(coats, cat.home.to_int_clamped(), trip.street.seed)

  // A cat that's on the lid rises and dips with it.
  pose = trip.rig.pose
  dip = (cat.at - trip.rig.distance - pose.pivot) * pose.angle().sin()
  height = cat.height + (hoist - dip) * cat.height / lid_height

  pen.placed(spot(trip.street, cat.at, cat.lane), angle: trip.street.slope_at(cat.at), () => {
    if cat.height == 0.0 { pen.oval("#00000030", 0.0, 0.0, 0.42, 0.06) }
    pen.placed(Point(0.0, -height), facing: cat.facing, () => {
      if cat.mood == :sitting {
        draw_sitting(pen, coat, clock)
      } else {
        draw_walking(pen, coat, clock)
      }
    })
  })
}

fn draw_sitting(pen: Pen, coat: Str, clock: F64) {
  pen.curve(coat, 0.09, (-0.2, -0.06), (-0.6, 0.0), (-0.52 + 0.12 * (4.0 * clock).sin(), -0.4))
  pen.oval(coat, -0.04, -0.25, 0.3, 0.27)
  pen.box(coat, -0.06, -0.55, 0.32, 0.55, radius: 0.1)
  pen.oval(ivory, 0.14, -0.32, 0.09, 0.15)
  pen.placed(Point(0.12, -0.63), () => draw_head(pen, coat))
}

fn draw_walking(pen: Pen, coat: Str, clock: F64) {
  stride = 0.09 * (11.0 * clock).sin()
  for (x, swing) in [(-0.25, stride), (-0.17, -stride), (0.15, stride), (0.23, -stride)] {
    pen.line(coat, 0.09, [(x, -0.25), (x + swing, -0.04)])
  }

  pen.curve(coat, 0.09, (-0.3, -0.38), (-0.62, -0.45), (-0.48 + stride / 2.0, -0.82))
  pen.oval(coat, 0.0, -0.34, 0.38, 0.21)
  for x in [-0.16, -0.04, 0.08] { pen.line("#00000026", 0.04, [(x, -0.5), (x - 0.02, -0.38)]) }
  pen.placed(Point(0.37, -0.52), () => draw_head(pen, coat))
}

fn draw_head(pen: Pen, coat: Str) {
  pen.oval(coat, 0.0, 0.0, 0.21, 0.18)
  for side in [-1.0, 1.0] {
    pen.shape(coat, [(0.2 * side, -0.03), (0.18 * side, -0.3), (0.02 * side, -0.14)])
    pen.oval(ink, 0.03 + 0.08 * side, -0.02, 0.025, 0.04)
  }

  pen.shape("#e2607a", [(0.0, 0.04), (0.07, 0.04), (0.035, 0.09)])
}
