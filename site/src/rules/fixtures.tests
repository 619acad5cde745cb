// Helpers that the rules' tests share.
import ./balance { End }
import ./boards { Board, Boards, board_count, broom, from_the_back }
import ./trip { Trip }

// Puts a board in line at each offset, and leaves the rest by the broom.
pub fn line_of(offsets: [F64]) -> Boards {
  var boards = [Board { place: :loose, offset: broom, lane: 0.5 }; board_count]
  for id, offset in offsets { boards[id] = Board { place: :in_line, offset } }
  boards
}

// Moves the rearmost loose board to the nose, or else the foremost, if there is one.
pub fn feed_one(edit trip: Trip, from: End = :back) {
  loose = from_the_back(trip.rig.boards, :loose)
  id = (if from == :back { loose.first() } else { loose.last() }) else return
  trip.grab(id)
  trip.release(:at_the_nose)
}
