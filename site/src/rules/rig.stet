// The piano and its boards together. Other files can read a Rig, but only this one can change it.
import ./balance { End, balance_point, gravity }
import ./boards { Board, BoardId, Boards }
import ./point { approach }
import ./pose { Pose, Tick }
import ./rulebook {
  has_not_gone_back, is_beyond, is_hand_unchanged, is_loaded, is_support, only_the_held_board_moved,
  where_weight_falls,
}

// The movers set the piano down once this many boards are under it.
pub const boards_to_start = 3

// The piano loses these shares of its speed each second.
const rolling_drag = 0.55
const braking_drag = 0.9

// Below this speed, in meters a second, a mover pushes without being asked.
const walking_speed = 2.4

// These are in meters a second squared.
const hardest_push = 1.8
const shove = 2.5
const scraping = 7.0

pub type Rig {
  pub readonly boards: Boards,
  pub readonly pose: Pose = Pose(),
  pub readonly distance: F64 = 0.0,
  pub readonly speed: F64 = 0.0,
  pub readonly balance: F64 = 0.0,
  // What's left of a sudden deceleration, which dies away in a moment.
  shock: F64 = 0.0,
}
  claim @boards.count(board => board.place == :held) <= 1
  // Whatever the player has done, a piano that's rolling rests on a board,
  claim if @pose.stance is :level | :tipping | :righting {
    any board in @boards { is_loaded(board, @pose) }
  }
  // and one that's level has its balance point over its supports.
  claim if @pose.stance == :level {
    every end: End { not is_beyond(@balance, end, @boards) }
  }
  claim every pub method { has_not_gone_back(old @distance, @distance) }
  // No move but `pull` puts a board in hand, even one that's added later.
  claim every pub method except [pull] {
    every id: BoardId { @boards[id].place != :held or old @boards[id].place == :held }
  }

// What the piano has to put up with. `center` is the offset of its center of mass.
pub data Conditions {
  slope: F64 = 0.0,
  center: F64 = 0.0,
  is_braking: Bool = false,
  is_pushing: Bool = false,
}

// A trip begins with the movers holding the piano over two boards, and waiting for a third.
pub fn Rig.new() -> Rig {
  Rig {
    boards: [
      Board { place: :loose, offset: -4.05, lane: 0.7 },
      Board { place: :loose, offset: -3.15, lane: 0.6 },
      Board { place: :loose, offset: -2.25, lane: 0.5 },
      Board { place: :in_line, offset: -0.9 },
      Board { place: :in_line, offset: 0.1 },
    ],
  }
}

pub fn Rig.bears_weight(self, id: BoardId) -> Bool { @pose.presses_on(@boards[id]) }

pub fn Rig.held(self) -> BoardId? { @boards.find_where(board => board.place == :held) }

pub fn Rig.is_rolling(self) -> Bool { @pose.stance is :level | :tipping | :righting }

pub fn Rig.boards_in_line(self) -> Int { boards.count_in_line(@boards) }

// Takes a board in hand. Returns false if it's bearing weight, or the hand is full.
pub fn Rig.pull(edit self, id: BoardId) -> Bool {
  spec was_hand_empty = every board in old @boards { board.place != :held }
  claim result == (was_hand_empty and not is_loaded(old @boards[id], old @pose))
  claim if result { @boards[id].place == :held } else { identical(self, old self) }
  claim every other: BoardId { other == id or identical(@boards[other], old @boards[other]) }
  claim identical(self, Rig { ..old self, boards: @boards })

  // No pull takes any support from a piano that's level, or on its way back to level.
  claim if @pose.stance is :level | :righting {
    is_support(@boards[id]) == is_support(old @boards[id])
  }

  // Nor does it take away the edge that a tipping piano is turning on.
  claim if @pose.stance == :tipping {
    every point: F64 {
      is_beyond(point, @pose.end, @boards) == is_beyond(point, @pose.end, old @boards)
    }
  }

  if @bears_weight(id) or @held() is not none { return false }
  @boards[id].place = :held
  @boards[id].snag_left = 0.0
  true
}

// Puts the board that's in hand under the leading edge.
pub fn Rig.feed(edit self) {
  claim only_the_held_board_moved(old @boards, @boards)

  id = @held() else return
  offset = boards.feed_offset(@boards)
  @boards[id] = Board { place: :in_line, offset, is_wet: @boards[id].is_wet }
}

// Drops the board that's in hand on the open road.
pub fn Rig.let_go(edit self, offset: F64, lane: F64) {
  claim only_the_held_board_moved(old @boards, @boards)

  id = @held() else return
  @boards[id].set_down(offset, lane)
}

pub fn Rig.put_back(edit self) {
  claim only_the_held_board_moved(old @boards, @boards)

  id = @held() else return
  @boards[id].put_back()
}

pub fn Rig.jolt(edit self, deceleration: F64) {
  claim identical(self, Rig { ..old self, shock: @shock })

  @shock = max(@shock, deceleration)
}

// Snags the board that's over a drain, and returns it. `drain` is a place on the street.
pub fn Rig.snag(edit self, drain: F64) -> BoardId? {
  claim every id: BoardId { @boards[id].place == old @boards[id].place }

  if not @is_rolling() { return none }
  boards.snag(edit @boards, drain - @distance)
}

pub fn Rig.advance(edit self, seconds: Tick, conditions: Conditions) {
  // The balance point allows for the change in speed that really happened.
  claim identical(
    @balance,
    where_weight_falls(conditions.center, conditions.slope, (@speed - old @speed) / seconds),
  )

  // The tilt grows only while the balance point is beyond the supports at the low end.
  claim if @pose.tilt > old @pose.tilt { is_beyond(@balance, @pose.end, @boards) }
  claim @pose.end == old @pose.end or old @pose.tilt == 0.0

  // A level piano stays level for exactly as long as its balance point is over its supports.
  claim if old @pose.stance == :level {
    (@pose.stance == :level) == every end: End { not is_beyond(@balance, end, @boards) }
  }

  // It only hits the road at an end where its balance point is beyond its supports.
  claim if @pose.stance == :grounded and old @pose.stance != :grounded {
    is_beyond(@balance, @pose.end, @boards)
  }

  // No board can undo a crash. The piano stays down until it has stopped and been picked up.
  claim if old @pose.stance == :grounded {
    @pose.stance == if @speed == 0.0 { :carried } else { :grounded }
  }

  // Rolling never puts a board in the player's hand, so `pull` is the only way to get one.
  claim is_hand_unchanged(old @boards, @boards)

  acceleration = @change_speed(seconds, conditions)
  move_boards(edit @boards, edit @pose, @speed, seconds)
  @balance = balance_point(conditions.center, conditions.slope, acceleration)
  @pose.advance(seconds, @balance, @boards)
}

// At the end of the trip, the movers take the piano and bring it to a halt.
pub fn Rig.unload(edit self, seconds: Tick) {
  claim @pose.tilt <= old @pose.tilt and identical(@boards, old @boards)
  claim if old @speed >= 0.0 { @speed >= 0.0 }
  claim if old @speed >= 0.0 and old @distance >= 0.0 { @distance >= old @distance }

  @pose.lift()
  _ = @change_speed(seconds, Conditions {})
  @pose.advance(seconds, @balance, @boards)
}

// Returns the acceleration that the piano really had, which is less if it has come to a stop.
fn Rig.change_speed(edit self, seconds: Tick, conditions: Conditions) -> F64 {
  earlier = @speed
  @speed = max(@speed + @urge(conditions) * seconds, 0.0)
  @distance += @speed * seconds
  @shock = approach(@shock, 0.0, 18.0 * seconds)
  (@speed - earlier) / seconds
}

// Adds up everything that speeds the piano up or slows it down.
fn Rig.urge(self, conditions: Conditions) -> F64 {
  if not @is_rolling() { return -scraping }
  mover = if conditions.is_braking {
    -braking_drag * @speed
  } else if conditions.is_pushing {
    shove
  } else {
    (2.0 * (walking_speed - @speed)).clamp(0.0, hardest_push)
  }

  gravity * conditions.slope.sin() - rolling_drag * @speed + mover - @shock
}

// This takes a Rig's parts, since the Rig's claims don't hold again until its pose has caught up.
fn move_boards(edit all: Boards, edit pose: Pose, speed: F64, seconds: Tick) {
  claim pose.tilt == old pose.tilt and pose.end == old pose.end
  claim if old pose.stance == :level { pose.stance == :level }
  claim is_hand_unchanged(old all, all)

  travel = speed * seconds
  boards.drift(edit all, travel, seconds)
  match pose.stance {
    :level | :righting | :tipping => boards.slip(edit all, travel)
    :grounded => if speed == 0.0 { pose.lift() }
    :carried => {
      is_lined_up = boards.line_up(edit all, seconds)
      if is_lined_up and boards.count_in_line(all) >= boards_to_start { pose.set_down() }
    }
  }
}
