// The piano, with a plumb line that shows its balance point.
import ../layout { beside_piano, slope_beside_piano }
import ../rules/balance { mass_height, support_span }
import ../rules/boards { board_height }
import ../rules/keys { Keys, is_black, key_count, left_edge, white_count, width_of }
import ../rules/point { Point }
import ../rules/rig { Rig }
import ../rules/trip { Trip }
import ./pen { Pen, ink, ivory }

const wood = "#8a4630"
const dark_wood = "#5d2c22"
const light_wood = "#a85d3c"
const brass = "#f0c05a"

// The plumb line turns amber when the balance point is this close to the end of the supports.
const narrow_margin = 0.45

pub fn draw(pen: Pen, trip: Trip, keys: Keys, hoist: F64) {
  pose = trip.rig.pose
  on_the_road(pen, trip, () => {
    pen.placed(Point(pose.pivot, -board_height - hoist), angle: pose.angle(), () => {
      pen.placed(Point(-pose.pivot, 0.0), () => {
        draw_case(pen)
        draw_music(pen)
        draw_keyboard(pen, keys)
        if trip.rig.is_rolling() { draw_plumb_line(pen, trip) }
      })
    })
  })
}

// Draws the piano's shadow, and a bar from its rearmost support to its foremost.
pub fn draw_footing(pen: Pen, trip: Trip) {
  on_the_road(pen, trip, () => {
    pen.oval("#00000030", 0.0, 0.0, 1.75, 0.13)
    if trip.rig.is_rolling() and support_span(trip.rig.boards) is some(span) {
      pen.box(signal_color(trip.rig), span.back, 0.1, span.front - span.back, 0.1, radius: 0.05)
    }
  })
}

fn on_the_road(pen: Pen, trip: Trip, paint: fn()) {
  pen.placed(beside_piano(trip, 0.0), angle: slope_beside_piano(trip, 0.0), () => paint())
}

fn signal_color(rig: Rig) -> Str {
  span = support_span(rig.boards) else return "#ff5a4f"
  margin = min(span.front - rig.balance, rig.balance - span.back)
  if margin < 0.0 { "#ff5a4f" } else if margin < narrow_margin { "#ffc233" } else { "#6ff0a0" }
}

fn draw_case(pen: Pen) {
  pen.box(dark_wood, -1.5, -2.2, 3.0, 2.2, radius: 0.04)
  pen.box(wood, -1.42, -2.1, 2.84, 0.95)
  pen.box(light_wood, -1.58, -2.25, 3.16, 0.13, radius: 0.05)
  pen.box(wood, -1.1, -0.76, 2.2, 0.54, radius: 0.05)
  pen.box(light_wood, -1.5, -0.13, 3.0, 0.13, radius: 0.03)
  for x in [-0.24, 0.0, 0.24] { pen.oval(brass, x, -0.09, 0.075, 0.05) }
  for facing in [-1.0, 1.0] {
    pen.placed(Point {}, facing: facing, () => draw_leg_and_candle(pen))
  }
}

fn draw_leg_and_candle(pen: Pen) {
  pen.box(light_wood, 1.26, -0.9, 0.14, 0.8)
  pen.oval(light_wood, 1.33, -0.68, 0.12, 0.15)
  pen.box(dark_wood, 0.66, -1.98, 0.64, 0.6, radius: 0.06)
  pen.curve(brass, 0.04, (0.84, -1.55), (0.96, -1.36), (1.02, -1.58))
  pen.box(brass, 0.93, -1.62, 0.18, 0.04)
  pen.box(ivory, 0.985, -1.86, 0.07, 0.24)
}

fn draw_music(pen: Pen) {
  pen.shape(ivory, [(-0.44, -1.96), (0.0, -1.9), (0.44, -1.96), (0.42, -1.42), (-0.42, -1.42)])
  for staff in 0..3 {
    y = -1.8 + 0.14 * F64(staff)
    for x in [-0.36, 0.06] { pen.box("#b5a999", x, y, 0.3, 0.03) }
  }

  pen.box(light_wood, -0.52, -1.44, 1.04, 0.06, radius: 0.02)
}

// A broken key leaves a gap, with the red felt showing through.
fn draw_keyboard(pen: Pen, keys: Keys) {
  unit = 2.86 / F64(white_count)
  pen.box(light_wood, -1.56, -1.3, 3.12, 0.46, radius: 0.05)
  pen.box("#b9ad9c", -1.43, -1.24, 2.86, 0.32)
  for (are_black, color, length) in [(false, ivory, 0.32), (true, ink, 0.19)] {
    for key in 0..key_count {
      if is_black(key) != are_black { continue }
      face = if keys.works(key) { color } else { "#a3212b" }
      pen.box(face, -1.43 + unit * left_edge(key), -1.24, unit * width_of(key) - 0.005, length)
    }
  }
}

fn draw_plumb_line(pen: Pen, trip: Trip) {
  (center, x, color) = (trip.center_of_mass(), trip.rig.balance, signal_color(trip.rig))
  bob = [(x, 0.0), (x - 0.13, -0.2), (x, -0.32), (x + 0.13, -0.2), (x, 0.0)]
  pen.line(color, 0.035, [(center, -mass_height), (x, -0.3)])
  pen.line(ink, 0.06, bob)
  pen.shape(color, bob)
  pen.disc(ink, center, -mass_height, 0.075)
  pen.disc(color, center, -mass_height, 0.05)
}
