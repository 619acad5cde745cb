// In the rules, a board changes place at once, and so does a piano that's picked up. This lets the
// picture glide after them.
import ./layout { beside_piano, board_spot }
import ./rules/boards { BoardId, board_count }
import ./rules/point { Point, approach }
import ./rules/trip { Trip }

const carrying_height = 0.28

// A board is held by its deck.
const hand_to_wheels = Point { y: 0.29 }

pub data Motion {
  // Where each board is drawn, measured from the piano.
  boards: List<Point>,
  // How far the piano is above the height of the boards.
  hoist: F64 = carrying_height,
  // This runs from 0 when the movers are at their posts to 1 when they have hold of the piano.
  rescue: F64 = 1.0,
  // This runs from 0 when the mover is at the end of his rope to 1 when he's shoving the piano.
  shove: F64 = 0.0,
  hand: Point? = none,
  clock: F64 = 0.0,
}

pub fn Motion.new(trip: Trip) -> Motion {
  var motion = Motion { boards: List.filled(board_count, Point {}) }

  // A second is long enough for everything to glide into place.
  motion.advance(1.0, trip, none)
  motion
}

pub fn Motion.drawn_spot(self, trip: Trip, id: BoardId) -> Point {
  beside_piano(trip, 0.0) + @boards[id]
}

pub fn Motion.advance(edit self, seconds: F64, trip: Trip, hand: Point?) {
  pose = trip.rig.pose
  height = match pose.stance {
    :carried => carrying_height
    :grounded => -pose.clearance()
    else => 0.0
  }

  @clock += seconds
  @hand = hand
  @hoist = approach(@hoist, height, 2.0 * seconds)
  @rescue = approach(@rescue, if trip.rig.is_rolling() { 0.0 } else { 1.0 }, 1.8 * seconds)
  @shove = approach(@shove, if trip.is_pushing { 1.0 } else { 0.0 }, 6.0 * seconds)
  for id in 0..board_count {
    goal = if trip.rig.held() == some(id) and hand is some(point) {
      point + hand_to_wheels
    } else {
      board_spot(trip, id)
    }

    @boards[id] = glide(@boards[id], goal - beside_piano(trip, 0.0), seconds)
  }
}

// Covers a long way quickly, and keeps up exactly with anything that's only rolling.
fn glide(from: Point, to: Point, seconds: F64) -> Point {
  gap = from.distance_to(to)
  step = (7.0 + 20.0 * gap) * seconds
  if gap <= step { to } else { from + (to - from) * (step / gap) }
}
