// Helpers that the rules' tests share.
import ./boards { Board, Boards, board_count, broom }

// Puts a board in line at each offset, and leaves the rest by the broom.
pub fn line_of(offsets: [F64]) -> Boards {
  var boards = [Board { place: :loose, offset: broom, lane: 0.5 }; board_count]
  for id, offset in offsets { boards[id] = Board { place: :in_line, offset } }
  boards
}
