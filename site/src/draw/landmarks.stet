// The movers' van at the top of the street, the drains along it, and the hall at the bottom.
import ../camera { Stretch, spot }
import ../rules/point { Point }
import ../rules/street { doorstep }
import ../rules/trip { Trip }
import ./cars { draw_wheel }
import ./pen { Pen, ink, ivory }

const red = "#c8402f"

pub fn draw(pen: Pen, trip: Trip, stretch: Stretch) {
  (street, finish) = (trip.street, trip.street.length)
  if stretch.has(-3.6) { pen.placed(spot(street, -3.6, -0.55), () => draw_van(pen)) }
  if stretch.has(finish) {
    pen.placed(spot(street, finish, doorstep), () => draw_hall(pen))
  }

  for drain in trip.drains {
    if not stretch.has(drain.at) { continue }
    pen.placed(street.point_at(drain.at), angle: street.slope_at(drain.at), () => {
      draw_drain(pen, drain.is_raised)
    })
  }
}

fn draw_van(pen: Pen) {
  pen.box(red, -4.3, -1.75, 1.5, 1.45, radius: 0.25)
  pen.box("#cfe9f5", -4.1, -1.6, 0.8, 0.55, radius: 0.1)
  pen.box(ivory, -3.1, -2.6, 3.1, 2.25, radius: 0.1)
  pen.box(red, -3.1, -0.85, 3.1, 0.5)
  pen.write(red, "SHARP & FLAT", -1.55, -1.9, 0.34)
  pen.write(ink, "We think of everything", -1.55, -1.4, 0.22)
  for x in [-3.6, -0.8] { draw_wheel(pen, x) }
}

fn draw_hall(pen: Pen) {
  pen.box("#e4d3b8", -3.9, -3.1, 7.8, 3.1)
  pen.shape("#d3bb98", [(-4.1, -3.3), (0.0, -4.4), (4.1, -3.3)])
  pen.outline(ivory, 0.12)
  pen.box(ivory, -4.15, -3.35, 8.3, 0.65)
  pen.write(red, "CONCERT HALL", 0.0, -3.0, 0.44)
  pen.box("#5d2c22", -0.85, -2.3, 1.7, 2.3)
  pen.box("#ffe27a", -0.7, -2.15, 1.4, 2.15)
  for x in [-3.5, -2.5, -1.5, 1.5, 2.5, 3.5] {
    pen.box(ivory, x - 0.2, -2.7, 0.4, 2.7)
    pen.box(ivory, x - 0.3, -0.18, 0.6, 0.18)
  }

  pen.shape(red, [(-0.85, 0.0), (0.85, 0.0), (2.1, 2.1), (-2.1, 2.1), (-0.85, 0.0)])
  pen.outline("#f0c05a", 0.06)
}

fn draw_drain(pen: Pen, is_raised: Bool) {
  pen.box("#17131f", -0.45, -0.18, 0.9, 0.4, radius: 0.06)
  pen.outline(if is_raised { "#ffc233" } else { "#9a97a8" }, 0.06)
  pen.placed(Point(0.42, 0.0), angle: if is_raised { 0.3 } else { 0.0 }, () => {
    for bar in 0..6 {
      pen.box("#b9b7c6", -0.82 + 0.145 * F64(bar), -0.13, 0.07, 0.3)
    }

    for y in [-0.15, 0.14] { pen.box("#b9b7c6", -0.82, y, 0.8, 0.05) }
  })
}
