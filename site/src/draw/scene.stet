// Draws a whole frame, from back to front.
import browser
import ../camera { Camera, Stretch }
import ../effects { Effects }
import ../motion { Motion }
import ../rules/glove { Glove }
import ../rules/keys { Keys }
import ../rules/trip { Trip }
import ./cars
import ./cats
import ./debris
import ./guides
import ./houses
import ./landmarks
import ./movers
import ./pen { Pen }
import ./piano
import ./road
import ./skateboards
import ./sky { daylight_on }

pub fn draw(
  pen: Pen,
  camera: Camera,
  trip: Trip,
  keys: Keys,
  motion: Motion,
  effects: Effects,
  glove: Glove?,
) {
  aim(pen, camera)
  draw_scenery(pen, camera, trip)
  draw_street_life(pen, camera.stretch(trip.rig.distance), trip, motion)
  piano.draw_footing(pen, trip)
  movers.draw(pen, trip, motion)
  piano.draw(pen, trip, keys, motion.hoist)
  if not trip.is_over() {
    guides.draw_slot(pen, trip, motion.hand)
    guides.draw_arrow(pen, trip, motion.clock)
  }

  skateboards.draw(pen, trip, motion, :in_line)
  skateboards.draw(pen, trip, motion, :loose)
  for cat in trip.cats {
    if cat.mood == :riding { cats.draw(pen, trip, cat, motion.hoist, motion.clock) }
  }

  debris.draw(pen, effects.particles)
  guides.draw_warnings(pen, camera, trip)
  skateboards.draw(pen, trip, motion, :held)
  if glove is some(shown) and not trip.is_over() {
    guides.draw_turns(pen, trip, shown)
    guides.draw_glove(pen, trip, shown)
  }
}

// Fits the canvas to the screen's own pixels, and sets the pen to draw in the scene's meters.
fn aim(pen: Pen, camera: Camera) {
  density = min(window.device_pixel_ratio, 2.0)
  (width, height) =
    ((camera.width * density).to_int_clamped(), (camera.height * density).to_int_clamped())
  canvas = pen.context.canvas
  if canvas.width != width { canvas.width = width }
  if canvas.height != height { canvas.height = height }

  (scale, corner) = (camera.scale * density, camera.top_left())
  pen.context.set_transform(scale, 0, 0, scale, -corner.x * scale, -corner.y * scale)
  pen.context.line_cap = :round
  pen.context.line_join = :round
}

fn draw_scenery(pen: Pen, camera: Camera, trip: Trip) {
  (light, stretch) = (daylight_on(trip.street.route), camera.stretch(trip.rig.distance))
  sky.draw(pen, camera, light)
  houses.draw(pen, trip, stretch)
  road.draw(pen, trip.street, stretch)

  // Only the scenery is tinted, so that whatever matters to the player stands out from it.
  corner = camera.top_left()
  pen.box(
    light.shade,
    corner.x,
    corner.y,
    camera.width / camera.scale,
    camera.height / camera.scale,
  )
}

fn draw_street_life(pen: Pen, stretch: Stretch, trip: Trip, motion: Motion) {
  landmarks.draw(pen, trip, stretch)
  for car in trip.cars {
    if stretch.has(car.at) { cars.draw(pen, trip.street, car) }
  }

  for cat in trip.cats {
    if cat.mood is :indoors | :riding or not stretch.has(cat.at) { continue }
    cats.draw(pen, trip, cat, motion.hoist, motion.clock)
  }
}
