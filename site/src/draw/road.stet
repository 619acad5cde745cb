// The road, its sidewalks and gutter, and the verge in front of them.
import ../camera { Stretch, spot }
import ../rules/point { Point }
import ../rules/street { Street, doorstep }
import ./pen { Pen, ivory, noise, pick }

// Each band begins at a lane, and runs to the start of the next.
const bands = [
  (doorstep, "#e2d6c6"),
  (-0.92, "#b3a599"),
  (-0.82, "#686478"),
  (0.84, "#555266"),
  (0.92, "#6fa9c9"),
  (1.14, "#efe5d6"),
  (1.24, "#d9ccbb"),
  (1.75, "#79b07a"),
  (3.0, "#69a372"),
  (5.0, "#5b966c"),
]

const nearest_lane = 30.0

pub fn draw(pen: Pen, street: Street, stretch: Stretch) {
  line = List.filled_by(stretch.to - stretch.from + 1, i => street.point_at(F64(stretch.from + i)))
  for i, (lane, color) in bands {
    // Bands overlap a little, or a hairline would show between them.
    end = (bands.get(i + 1).map(band => band.0) else nearest_lane) + 0.05
    pen.shape(color, edge(line, lane) + edge(line, end).reversed())
  }

  for meter in stretch.from..stretch.to {
    draw_paving(pen, street, meter)
    draw_verge(pen, street, meter)
  }
}

fn edge(line: [Point], lane: F64) -> List<(F64, F64)> {
  line.map(point => (point.x, point.y + lane * camera.lane_depth))
}

fn draw_paving(pen: Pen, street: Street, meter: Int) {
  at = F64(meter)
  mark(pen, street, "#00000018", 0.025, (at + 0.1, doorstep + 0.02), (at, -0.93))
  mark(pen, street, "#00000018", 0.03, (at, 1.26), (at - 0.18, 1.73))
  for salt in 0..2 {
    (along, lane) = (at + noise(meter, salt), -0.7 + 1.45 * noise(meter, 2 + salt))
    mark(pen, street, "#ffffff1a", 0.035, (along, lane), (along + 0.16, lane))
  }

  ripple = 0.97 + 0.12 * noise(meter, 4)
  mark(pen, street, "#ffffff70", 0.025, (at, ripple), (at + 0.35, ripple))
}

// Draws a line between two spots, each of which is a place on the street and a lane.
fn mark(pen: Pen, street: Street, color: Str, width: F64, from: (F64, F64), to: (F64, F64)) {
  pen.line(color, width, [spot(street, from.0, from.1).pair(), spot(street, to.0, to.1).pair()])
}

fn draw_verge(pen: Pen, street: Street, meter: Int) {
  for row in 0..3 {
    lane = 2.2 + 2.2 * F64(row) + 1.6 * noise(meter, 10 + row)
    pen.placed(spot(street, F64(meter) + noise(meter, 20 + row), lane), () => {
      if noise(meter, 30 + row) < 0.22 {
        pen.box("#4a8763", -0.6, -0.3, 1.2, 0.4, radius: 0.2)
        pen.disc("#4a8763", -0.14, -0.28, 0.32)
        pen.disc("#4a8763", 0.22, -0.24, 0.24)
      } else {
        pen.line("#4a8763", 0.035, [(-0.09, -0.1), (0.0, 0.0), (0.02, -0.22)])
        pen.disc(pick([ivory, "#ffd166", "#f59aa8"], meter, row), 0.02, -0.24, 0.065)
      }
    })
  }
}
