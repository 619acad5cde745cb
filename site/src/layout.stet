// Where things are in the scene. Drawing and pointing both go by this, so they can't disagree.
import ./camera { Camera, lane_depth, spot }
import ./rules/boards { BoardId, board_count, feed_offset, nose }
import ./rules/glove { Glove }
import ./rules/point { Point }
import ./rules/trip { Drop, Nuisance, Trip }

// The player can miss a board, its place under the nose, or a cat or a door, by this many meters.
const grab_radius = 1.1
const feed_radius = 1.7
const shoo_radius = 1.3

// A board is drawn this many meters to each side of its spot, and this many above.
const board_reach = 0.47
const board_top = 0.36

// A miss is measured from this many meters above a board's spot.
const board_middle = 0.2

// A loose board wins a call that's this close, since that's nearly always the one that was meant.
const close_call = 0.35

// One that's in hand is drawn tilted and larger. The margin is as far as the picture ever shakes.
pub const carried_angle = -0.12
pub const carried_size = 1.2
const carried_margin = 0.2

// Finds a spot on the road by its offset from the piano.
pub fn beside_piano(trip: Trip, offset: F64, lane: F64 = 0.0) -> Point {
  spot(trip.street, trip.rig.distance + offset, lane)
}

pub fn slope_beside_piano(trip: Trip, offset: F64) -> F64 {
  trip.street.slope_at(trip.rig.distance + offset)
}

// A board's spot is on the ground, midway between its wheels.
pub fn board_spot(trip: Trip, id: BoardId) -> Point {
  board = trip.rig.boards[id]
  beside_piano(trip, board.offset, lane: board.lane)
}

pub fn glove_spot(trip: Trip, glove: Glove) -> Point {
  beside_piano(trip, glove.offset, lane: glove.lane) - Point(0.0, 0.35)
}

pub fn feed_spot(trip: Trip) -> Point { beside_piano(trip, feed_offset(trip.rig.boards)) }

// Finds the board that a press is meant for. One that's in hand counts as being where it was picked
// up, until another rolls there.
pub fn board_near(trip: Trip, point: Point) -> BoardId? {
  others = aims_at_boards_not_in_hand(trip, point)
  if trip.rig.held() is some(held)
      and aim_at(trip, held, board_spot(trip, held), point) is some(aim)
      and others.all(other => aim.wins_in_hand(other)) {
    return held
  }

  others.min_by(other => other.rank())?.id
}

// A carried board covers whatever it's passing. Outside its outline, it has to win the press.
pub fn is_on_carried_board(trip: Trip, drawn_at: Point, point: Point) -> Bool {
  held = trip.rig.held() else return false
  if is_in_carried_outline(point - drawn_at) { return true }
  aim = aim_at(trip, held, drawn_at, point) else return false
  aims_at_boards_not_in_hand(trip, point).all(other => aim.wins_in_hand(other))
}

// How near a press came to a board that it could be meant for.
data Aim { id: BoardId, miss: F64, is_loose: Bool }

fn aim_at(trip: Trip, id: BoardId, at: Point, point: Point) -> Aim? {
  miss = (at - Point(0.0, board_middle)).distance_to(point)
  is_loose = trip.rig.boards[id].place == :loose
  if miss < grab_radius { Aim { id, miss, is_loose } } else { none }
}

fn aims_at_boards_not_in_hand(trip: Trip, point: Point) -> List<Aim> {
  var aims = List<Aim>()
  for id in 0..board_count {
    if trip.rig.boards[id].place == :held { continue }
    if aim_at(trip, id, board_spot(trip, id), point) is some(aim) { aims.push(aim) }
  }

  aims
}

// The lowest wins.
fn Aim.rank(self) -> (F64, BoardId) {
  (if @is_loose { @miss } else { @miss + close_call }, @id)
}

// A board in hand never takes a press that's right on another.
fn Aim.wins_in_hand(self, other: Aim) -> Bool {
  other.miss >= board_reach and @rank() < other.rank()
}

// `point` is measured from the board's spot.
fn is_in_carried_outline(point: Point) -> Bool {
  level = point.turned(-carried_angle)
  level.x.abs() < carried_size * board_reach + carried_margin
    and -carried_size * board_top - carried_margin < level.y < carried_margin
}

pub fn drop_at(trip: Trip, point: Point) -> Drop {
  miss = min(point.distance_to(feed_spot(trip)), point.distance_to(beside_piano(trip, nose)))
  if miss < feed_radius { :at_the_nose } else { road_under(trip, point) }
}

pub fn road_under(trip: Trip, point: Point) -> Drop {
  offset = (point.x - beside_piano(trip, 0.0).x) / slope_beside_piano(trip, 0.0).cos()
  :on_the_road(offset, (point.y - beside_piano(trip, offset).y) / lane_depth)
}

pub fn nuisance_spot(trip: Trip, nuisance: Nuisance) -> Point {
  (at, lane, height) = match nuisance {
    :door(i) => (trip.cars[i].at, 0.0, 1.0)
    :cat(i) => (trip.cats[i].at, trip.cats[i].lane, trip.cats[i].height + 0.3)
  }

  spot(trip.street, at, lane) + Point(0.0, -height).turned(trip.street.slope_at(at))
}

// A warning hangs over each nuisance, and waits at the window's edge for one that isn't in view.
pub fn warning_spot(trip: Trip, camera: Camera, nuisance: Nuisance) -> Point {
  below = nuisance_spot(trip, nuisance)
  rise = if nuisance is :door(_) { 1.9 } else { 1.2 }
  Point(min(below.x, camera.bottom_right().x - 0.85), below.y - rise)
}

pub fn nuisance_near(trip: Trip, camera: Camera, point: Point) -> Nuisance? {
  trip.nuisances().first_where(nuisance => {
    spots = [nuisance_spot(trip, nuisance), warning_spot(trip, camera, nuisance)]
    spots.any(target => target.distance_to(point) < shoo_radius)
  })
}
