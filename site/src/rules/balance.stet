// Where the piano's weight falls, and whether the boards are there to take it.
import ./boards { Boards, nose, tail }
import ./rulebook { back_of, front_of, is_beyond, is_support, where_weight_falls }

pub const gravity = 9.8

// The piano's center of mass is this many meters above its base.
pub const mass_height = 1.1

pub type End = front | back

// Finds the offset at which the piano presses on the boards. That's where a line through its center
// of mass meets its base, if the line runs along gravity less the piano's acceleration. So a steady
// descent or a sudden stop moves it forward, a shove moves it back, and free rolling does neither.
pub fn balance_point(center: F64, slope: F64, acceleration: F64) -> F64 {
  claim identical(result, where_weight_falls(center, slope, acceleration))

  center + mass_height * (gravity * slope.sin() - acceleration) / (gravity * slope.cos())
}

// The stretch of the piano's base from its rearmost support to its foremost.
pub data Span { back: F64, front: F64 }

pub fn support_span(boards: Boards) -> Span? {
  claim (result is none) == every board in boards { not is_support(board) }

  // The bar that the player sees covers exactly the points at which the piano can balance.
  claim if result is some(span) {
    every point: F64 {
      is_beyond(point, :front, boards) == (point > span.front)
        and is_beyond(point, :back, boards) == (point < span.back)
    }
  }

  // Some support reaches each end of it.
  claim if result is some(span) {
    (any board in boards { is_support(board) and front_of(board) >= span.front })
      and (any board in boards { is_support(board) and back_of(board) <= span.back })
  }

  under = boards.filter(board => board.is_under())
  back = try under.map(board => board.back()).min()
  front = try under.map(board => board.front()).max()
  Span { back: max(back, tail), front: min(front, nose) }
}

// Finds the end of the supports that the balance point has passed, if it has passed either.
pub fn overhanging_end(balance: F64, boards: Boards) -> End? {
  claim match result {
    some(end) => is_beyond(balance, end, boards)
    none => not is_beyond(balance, :front, boards) and not is_beyond(balance, :back, boards)
  }

  if balance > nose or boards.all(b => not b.is_under() or balance > b.front()) { return :front }
  if balance < tail or boards.all(b => not b.is_under() or balance < b.back()) { return :back }
  none
}
