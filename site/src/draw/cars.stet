// Parked cars and their doors.
import ../camera { spot }
import ../rules/car { Car }
import ../rules/street { Street }
import ./pen { Pen, ink, ivory, pick }

const paints = ["#e2574c", "#3f86d4", "#f2b93b", "#54b98b"]
const glass = "#cfe9f5"
const parking_lane = -0.62

pub fn paint_at(place: F64) -> Str { pick(paints, place.to_int_clamped(), 0) }

// A car is drawn about its door's hinge, which is a little past the edge of the open door.
pub fn draw(pen: Pen, street: Street, car: Car) {
  pen.placed(spot(street, car.at + 0.6, parking_lane), angle: street.slope_at(car.at), () => {
    draw_body(pen, paint_at(car.at))
    draw_driver(pen)
    if car.door != :torn_off { draw_door(pen, paint_at(car.at), car.swing) }
  })
}

fn draw_body(pen: Pen, paint: Str) {
  pen.oval("#00000030", -0.45, 0.0, 1.9, 0.1)
  cabin = [(-1.8, -0.9), (-1.35, -1.5), (-0.25, -1.5), (0.3, -0.9)]
  pen.shape(paint, cabin)
  pen.outline(paint, 0.18)
  pen.shape(glass, [(-1.62, -0.97), (-1.3, -1.42), (-1.1, -1.42), (-1.1, -0.97)])
  pen.box(paint, -2.2, -0.95, 3.5, 0.72, radius: 0.3)
  pen.box("#dfe3ea", -2.3, -0.38, 3.7, 0.13, radius: 0.06)
  pen.oval(ivory, 1.2, -0.68, 0.08, 0.11)
  for x in [-1.5, 0.6] { draw_wheel(pen, x) }
}

pub fn draw_wheel(pen: Pen, x: F64) {
  pen.disc(ink, x, -0.32, 0.32)
  pen.disc("#dfe3ea", x, -0.32, 0.16)
}

fn draw_driver(pen: Pen) {
  pen.shape("#40364d", [(-1.0, -0.38), (-1.0, -1.44), (-0.3, -1.44), (0.0, -0.97), (0.0, -0.38)])
  pen.box("#e9dfca", -0.85, -1.0, 0.42, 0.58, radius: 0.15)
  pen.disc("#6b4434", -0.67, -1.19, 0.18)
  pen.disc("#e8b48c", -0.6, -1.14, 0.16)
  pen.disc(ink, -0.53, -1.16, 0.025)
}

// As the door swings toward the viewer, its free edge moves down the picture.
pub fn draw_door(pen: Pen, paint: Str, swing: F64) {
  (x, y) = (0.4 * swing - 1.0, 0.75 * swing)
  pen.shape("#cfe9f588", [(x, y - 0.97), (x, y - 1.44), (0.3 * x, 0.3 * y - 1.44), (0.0, -0.97)])
  pen.outline(paint, 0.07)
  pen.shape(paint, [(0.0, -0.97), (x, y - 0.97), (x, y - 0.36), (0.0, -0.36), (0.0, -0.97)])
  pen.outline("#00000050", 0.03)
  pen.line(ivory, 0.05, [(0.88 * x, 0.88 * y - 0.82), (0.7 * x, 0.7 * y - 0.82)])
}
