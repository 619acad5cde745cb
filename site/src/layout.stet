// Where things are in the scene. Drawing and pointing both go by this, so they can't disagree.
import ./camera { lane_depth, spot }
import ./rules/boards { BoardId, board_count, feed_offset, nose }
import ./rules/point { Point }
import ./rules/trip { Drop, Trip }

// The player can miss a board, or its place under the nose, by this many meters.
const grab_radius = 1.1
const feed_radius = 1.7

// Finds a spot on the road by its offset from the piano.
pub fn beside_piano(trip: Trip, offset: F64, lane: F64 = 0.0) -> Point {
  spot(trip.street, trip.rig.distance + offset, lane)
}

pub fn slope_beside_piano(trip: Trip, offset: F64) -> F64 {
  trip.street.slope_at(trip.rig.distance + offset)
}

// A board's spot is on the ground, midway between its wheels.
pub fn board_spot(trip: Trip, id: BoardId) -> Point {
  board = trip.rig.boards[id]
  beside_piano(trip, board.offset, lane: board.lane)
}

pub fn feed_spot(trip: Trip) -> Point { beside_piano(trip, feed_offset(trip.rig.boards)) }

// A loose board wins a close call, since that's nearly always the one that was meant.
pub fn board_near(trip: Trip, point: Point) -> BoardId? {
  var candidates = List<(BoardId, F64)>()
  for id in 0..board_count {
    miss = (board_spot(trip, id) - Point(0.0, 0.2)).distance_to(point)
    handicap = if trip.rig.boards[id].place == :loose { 0.0 } else { 0.35 }
    if miss < grab_radius { candidates.push((id, miss + handicap)) }
  }

  (try candidates.min_by(candidate => candidate.1)).0
}

pub fn drop_at(trip: Trip, point: Point) -> Drop {
  miss = min(point.distance_to(feed_spot(trip)), point.distance_to(beside_piano(trip, nose)))
  if miss < feed_radius { :at_the_nose } else { road_under(trip, point) }
}

pub fn road_under(trip: Trip, point: Point) -> Drop {
  offset = (point.x - beside_piano(trip, 0.0).x) / slope_beside_piano(trip, 0.0).cos()
  :on_the_road(offset, (point.y - beside_piano(trip, offset).y) / lane_depth)
}
