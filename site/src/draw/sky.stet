// The sky, the bay and the far hills, which slide by more slowly than the street.
import browser
import ../camera { Camera }
import ../rules/street { Route }
import ./pen { Pen, noise }

pub table Daylight | zenith: Str | horizon: Str | sun: Str | cloud: Str | hills: Str | bay: Str
    | glass: Str | shade: Str {
  morning   | "#6dbbe3" | "#e3f4ee" | "#fffbe0" | "#ffffff" | "#a3cdc6" | "#7dbdd6" | "#5f89a8" | "#ffffff00"
  afternoon | "#f2a184" | "#ffe7b0" | "#fff6d6" | "#fff0da" | "#dba08e" | "#8fb8bd" | "#6b7096" | "#ff8a3c1c"
  dusk      | "#35336e" | "#ff9c86" | "#ffe2b0" | "#c98bab" | "#82609a" | "#6866a8" | "#ffe27a" | "#2a1a6642"
}

pub table daylight_on(route: Route) -> Daylight {
  :adagio  => :morning
  :allegro => :afternoon
  :presto  => :dusk
}

// The part of the backdrop that's in view, in meters from the piano, and how far it has come.
type Outlook { left: F64, right: F64, top: F64, bottom: F64, travel: F64 }

const waterline = -2.6

pub fn draw(pen: Pen, camera: Camera, light: Daylight) {
  (near, far) = (camera.top_left() - camera.focus, camera.bottom_right() - camera.focus)
  outlook = Outlook {
    left: near.x,
    right: far.x,
    top: near.y,
    bottom: far.y,
    travel: camera.focus.x,
  }

  pen.placed(camera.focus, () => {
    draw_air(pen, outlook, light)
    draw_clouds(pen, outlook, light)
    draw_hills(pen, outlook, light)
    draw_bay(pen, outlook, light)
    draw_bridge(pen, 8.5 - 0.03 * outlook.travel)
  })
}

fn draw_air(pen: Pen, outlook: Outlook, light: Daylight) {
  air = pen.context.create_linear_gradient(0, outlook.top, 0, waterline)
  air.add_color_stop(0, light.zenith)
  air.add_color_stop(1, light.horizon)
  pen.context.fill_style = air
  pen.context.fill_rect(outlook.left, outlook.top, outlook.right - outlook.left, -outlook.top)
  (x, y) = (0.62 * outlook.right, 0.76 * outlook.top)
  pen.faded(0.25, () => pen.disc(light.sun, x, y, 0.85))
  pen.disc(light.sun, x, y, 0.55)
}

// Calls `draw` with the number and x of each thing in view, in a row that passes at `pace`.
fn Outlook.repeat(self, gap: F64, pace: F64, draw: fn(Int, F64)) {
  shift = @travel * pace
  first = ((@left + shift) / gap).floor().to_int_clamped() - 1
  last = ((@right + shift) / gap).ceil().to_int_clamped() + 1
  for index in first..=last { draw(index, F64(index) * gap - shift) }
}

fn draw_clouds(pen: Pen, outlook: Outlook, light: Daylight) {
  outlook.repeat(4.5, 0.08, (index, x) => {
    y = -4.2 + (outlook.top + 4.7) * noise(index, 1)
    width = 1.4 + 1.2 * noise(index, 2)
    pen.box(light.cloud, x, y, width, 0.34, radius: 0.17)
    pen.disc(light.cloud, x + 0.38 * width, y, 0.32)
    pen.disc(light.cloud, x + 0.38 * width + 0.42, y + 0.06, 0.24)
  })
}

fn draw_hills(pen: Pen, outlook: Outlook, light: Daylight) {
  outlook.repeat(3.5, 0.02, (index, x) => {
    pen.oval(light.hills, x, waterline + 0.5, 3.2, 0.8 + 0.9 * noise(index, 3))
  })
}

fn draw_bay(pen: Pen, outlook: Outlook, light: Daylight) {
  pen.box(
    light.bay,
    outlook.left,
    waterline,
    outlook.right - outlook.left,
    outlook.bottom - waterline,
  )
  outlook.repeat(0.7, 0.06, (index, x) => {
    pen.box("#ffffff40", x, waterline + 0.15 + 3.5 * noise(index, 4), 0.6, 0.03)
  })

  outlook.repeat(4.3, 0.07, (index, x) => {
    y = waterline + 0.6 + 1.6 * noise(index, 5)
    pen.shape(light.sun, [(x, y), (x + 0.2, y - 0.42), (x + 0.3, y)])
    pen.box("#5a4a66", x - 0.03, y + 0.03, 0.38, 0.06, radius: 0.03)
  })
}

fn draw_bridge(pen: Pen, middle: F64) {
  (color, deck, top) = ("#d9705f", waterline - 0.25, waterline - 1.3)
  pen.box(color, middle - 4.0, deck, 8.0, 0.07)
  pen.curve(color, 0.035, (middle - 1.7, top), (middle, deck + 0.8), (middle + 1.7, top))
  for side in [-1.0, 1.0] {
    tower = middle + 1.7 * side
    pen.box(color, tower - 0.06, top - 0.05, 0.12, 1.4)
    pen.box(color, middle + 4.0 * side - 0.1, deck, 0.2, 0.28)
    pen.curve(
      color,
      0.035,
      (tower, top),
      (tower + 0.8 * side, deck - 0.1),
      (middle + 4.0 * side, deck),
    )
  }
}
