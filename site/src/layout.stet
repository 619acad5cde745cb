// Where things are in the scene. Drawing and pointing both go by this, so they can't disagree.
import ./camera { spot }
import ./rules/boards { BoardId }
import ./rules/point { Point }
import ./rules/trip { Trip }

// Finds a spot on the road by its offset from the piano.
pub fn beside_piano(trip: Trip, offset: F64, lane: F64 = 0.0) -> Point {
  spot(trip.street, trip.rig.distance + offset, lane)
}

pub fn slope_beside_piano(trip: Trip, offset: F64) -> F64 {
  trip.street.slope_at(trip.rig.distance + offset)
}

// A board's spot is on the ground, midway between its wheels.
pub fn board_spot(trip: Trip, id: BoardId) -> Point {
  board = trip.rig.boards[id]
  beside_piano(trip, board.offset, lane: board.lane)
}
