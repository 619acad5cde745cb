// What the words in the rules mean. The claims are written in these terms, and nothing here is ever
// run. It repeats the code's figures and formulas on purpose, and imports only types, so that a
// slip in the code can't change a claim along with it.
import ./balance { End }
import ./boards { Board, BoardId, Boards }
import ./pose { Pose }

// A board is 0.84 meters long.
pub spec fn front_of(board: Board) -> F64 { board.offset + 0.42 }
pub spec fn back_of(board: Board) -> F64 { board.offset - 0.42 }

// A support is a board that's in line, with some part of it under the piano's three-meter base.
pub spec fn is_support(board: Board) -> Bool {
  board.place == :in_line and -1.5 < front_of(board) and back_of(board) < 1.5
}

// A point is beyond the supports if it's off the piano's base, or past every one of them.
pub spec fn is_beyond(point: F64, end: End, boards: Boards) -> Bool {
  match end {
    :front => point > 1.5 or every board in boards {
      if is_support(board) { point > front_of(board) }
    }
    :back => point < -1.5 or every board in boards {
      if is_support(board) { point < back_of(board) }
    }
  }
}

// The supports stop exactly at this edge.
pub spec fn is_last_support_at(edge: F64, end: End, boards: Boards) -> Bool {
  every point: F64 {
    is_beyond(point, end, boards) == if end == :front { point > edge } else { point < edge }
  }
}

// The supports reach to within half a meter of the piano's nose.
pub spec fn is_nose_supported(boards: Boards) -> Bool {
  any board in boards { is_support(board) and front_of(board) >= 1.0 }
}

// The balance point. The center of mass is 1.1 meters up, and is pulled into the road by part of
// gravity, and along it by the rest of gravity less the piano's acceleration.
pub spec fn where_weight_falls(center: F64, slope: F64, acceleration: F64) -> F64 {
  into_the_road = 9.8 * slope.cos()
  along_the_road = 9.8 * slope.sin() - acceleration
  center + 1.1 * along_the_road / into_the_road
}

// Every support bears weight, unless the movers have the piano, or it has tipped far enough to show
// daylight and the whole board is on the raised side of the pivot.
pub spec fn is_loaded(board: Board, pose: Pose) -> Bool {
  is_on_raised_side = match pose.end {
    :front => not (front_of(board) >= pose.pivot)
    :back => not (back_of(board) <= pose.pivot)
  }

  is_support(board) and match pose.stance {
    :level | :righting => true
    :tipping | :grounded => not (pose.tilt >= 0.03 and is_on_raised_side)
    :carried => false
  }
}

// The piano is short of no place that it had reached. Unlike `>=`, this allows for a NaN.
pub spec fn has_not_gone_back(earlier: F64, later: F64) -> Bool {
  every place: F64 {
    if later < place { earlier < place }
  }
}

pub spec fn is_hand_unchanged(earlier: Boards, later: Boards) -> Bool {
  every id: BoardId { (later[id].place == :held) == (earlier[id].place == :held) }
}

// The hand is now empty, and every other board is where it was.
pub spec fn only_the_held_board_moved(earlier: Boards, later: Boards) -> Bool {
  every id: BoardId {
    later[id].place != :held and (earlier[id].place == :held or identical(later[id], earlier[id]))
  }
}
