// Converts between places on the street, the scene's meters and the screen's pixels.
import ./rules/point { Point }
import ./rules/street { Street }

// Lanes that are nearer the viewer are drawn lower down, by this many meters each.
pub const lane_depth = 1.15

// The window shows at least this many meters each way.
const narrowest_view = 11.5
const lowest_view = 10.0

// `focus` is the point in the scene that's drawn at the pixel `anchor`.
pub data Camera { width: F64, height: F64, scale: F64, anchor: Point, focus: Point }

// The piano stays in one spot on the screen, so that it's easy to aim at.
pub fn Camera.new(width: F64, height: F64, focus: Point) -> Camera {
  scale = max(min(width / narrowest_view, height / lowest_view), 1.0)
  anchor = Point(max(0.38 * width, 5.4 * scale), 0.64 * height)
  Camera { width, height, scale, anchor, focus }
}

pub fn Camera.to_scene(self, pixel: Point) -> Point { @focus + (pixel - @anchor) / @scale }

pub fn Camera.top_left(self) -> Point { @to_scene(Point {}) }
pub fn Camera.bottom_right(self) -> Point { @to_scene(Point(@width, @height)) }

// A stretch of the street, in whole meters.
pub data Stretch { from: Int, to: Int }

// Covers all that's in view with the piano at `distance`, with some to spare for slopes and houses.
pub fn Camera.stretch(self, distance: F64) -> Stretch {
  Stretch {
    from: (distance - 1.06 * @anchor.x / @scale).to_int_clamped() - 4,
    to: (distance + 1.06 * (@width - @anchor.x) / @scale).to_int_clamped() + 4,
  }
}

pub fn Stretch.has(self, distance: F64) -> Bool { F64(@from) <= distance <= F64(@to) }

// Finds a spot on the road in the scene.
pub fn spot(street: Street, distance: F64, lane: F64) -> Point {
  street.point_at(distance) + Point(0.0, lane * lane_depth)
}
