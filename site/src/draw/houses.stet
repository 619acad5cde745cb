// The row of houses and gardens behind the street.
import ../camera { Stretch, spot }
import ../rules/point { Point }
import ../rules/street { doorstep, front_door_of, lot_at, lot_width }
import ../rules/trip { Trip }
import ./pen { Pen, ink, ivory, noise, pick }
import ./sky { daylight_on }

const wall_colors = ["#f4b6a6", "#f6d88e", "#a9d4c0", "#aec6e8", "#d5b8dd", "#f5c79b", "#ece2cc"]
const accent_colors = ["#c96f66", "#5e9296", "#7f78ab", "#c28a52"]

// A house is drawn about the middle of its lot, with its door on the left.
type House { wall: Str, accent: Str, glass: Str, height: F64, style: F64, is_open: Bool }

pub fn draw(pen: Pen, trip: Trip, stretch: Stretch) {
  for lot in lot_at(F64(stretch.from))..=lot_at(F64(stretch.to)) {
    (middle, door) = ((F64(lot) + 0.5) * lot_width, front_door_of(lot))
    base = Point(trip.street.point_at(middle).x, spot(trip.street, door, doorstep).y)
    resident = trip.cats.first_where(cat => cat.home == door)
    number = lot + 1000 * trip.street.seed
    pen.placed(base, facing: (middle - door).sign(), () => {
      if resident is none and noise(number, 1) < 0.27 {
        draw_garden(pen, number)
        return
      }

      draw_house(pen, House {
        wall: pick(wall_colors, number, 2),
        accent: pick(accent_colors, number, 3),
        glass: daylight_on(trip.street.route).glass,
        height: 2.65 + 0.4 * noise(number, 4),
        style: noise(number, 5),
        is_open: resident is some(cat) and cat.mood != :indoors,
      })
    })
  }
}

fn draw_house(pen: Pen, house: House) {
  top = -house.height
  pen.box(house.wall, -1.75, top, 3.5, house.height)
  for row in 1..13 { pen.box("#0000000b", -1.75, -0.2 * F64(row), 3.5, 0.03) }
  pen.box("#c4b1a6", -1.8, -0.1, 3.6, 1.4)
  draw_roof(pen, house)
  draw_door(pen, house)
  for x in [-1.25, -0.05, 0.85] { draw_window(pen, house, x, top + 0.32, 0.62) }

  // The ground floor has a bay window.
  pen.box("#00000014", -0.2, -1.3, 1.72, 1.2)
  pen.shape(house.accent, [(-0.3, -1.28), (-0.05, -1.5), (1.37, -1.5), (1.62, -1.28)])
  for x in [-0.11, 0.41, 0.93] { draw_window(pen, house, x, -1.2, 0.75) }
}

fn draw_roof(pen: Pen, house: House) {
  top = -house.height
  if house.style < 0.45 {
    pen.box("#b9776a", 0.9, top - 0.8, 0.28, 0.7)
    pen.shape(house.accent, [(-1.8, top), (0.0, top - 0.9), (1.8, top)])
    pen.line(ivory, 0.08, [(-1.85, top), (0.0, top - 0.92), (1.85, top)])
    pen.disc(ivory, 0.0, top - 0.38, 0.19)
    pen.disc(house.glass, 0.0, top - 0.38, 0.13)
  } else if house.style < 0.75 {
    pen.shape(house.accent, [(-1.8, top), (-1.45, top - 0.5), (1.45, top - 0.5), (1.8, top)])
  } else {
    pen.box(house.accent, -1.8, top - 0.22, 3.6, 0.22)
    for bracket in 0..9 { pen.box(ivory, -1.65 + 0.4 * F64(bracket), top, 0.1, 0.2) }
  }

  pen.box(ivory, -1.88, top - 0.03, 3.76, 0.1)
}

fn draw_door(pen: Pen, house: House) {
  pen.box(ivory, -1.42, -1.42, 0.84, 1.34, radius: 0.05)
  pen.box("#ded2c4", -1.5, -0.12, 1.0, 0.5)
  if house.is_open {
    pen.box(ink, -1.33, -1.33, 0.66, 1.21)
    pen.shape(house.accent, [(-1.33, -1.33), (-1.68, -1.4), (-1.68, 0.0), (-1.33, -0.12)])
  } else {
    pen.box(house.accent, -1.33, -1.33, 0.66, 1.21)
    pen.box(house.glass, -1.2, -1.2, 0.4, 0.32, radius: 0.04)
    pen.disc(ivory, -0.78, -0.66, 0.04)
  }
}

fn draw_window(pen: Pen, house: House, x: F64, y: F64, height: F64) {
  pen.box(ivory, x, y, 0.5, height)
  pen.box(house.glass, x + 0.06, y + 0.06, 0.38, height - 0.12)
  pen.box(ivory, x, y + 0.42 * height, 0.5, 0.04)
}

fn draw_garden(pen: Pen, number: Int) {
  leaves = pick(["#6fae7c", "#8dbb6c", "#eeaabd"], number, 6)
  for bush in 0..5 {
    pen.oval("#5f9e72", -1.7 + 0.85 * F64(bush), 0.5, 0.62, 0.85 + 0.2 * noise(number, 10 + bush))
  }

  pen.line("#7d5c4f", 0.16, [(-0.6, 0.4), (-0.6, -1.6)])
  pen.line("#7d5c4f", 0.09, [(-0.6, -0.8), (-0.1, -1.5)])
  for (x, y, radius) in [(-1.1, -1.65, 0.55), (0.0, -1.75, 0.58), (-0.55, -2.2, 0.7)] {
    pen.disc(leaves, x, y, radius)
  }

  pen.disc("#ffffff26", -0.35, -2.4, 0.36)
}
