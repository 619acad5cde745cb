// How the piano tips, rights itself and hits the road.
import ./balance { End, Span, overhanging_end, support_span }
import ./boards { Board, Boards, board_height, nose, tail }
import ./rulebook { is_beyond, is_last_support_at, is_loaded, is_support }

// The simulation moves in steps of this many seconds.
pub type Tick = F64 where 0.0001 <= it <= 0.02

const steepest_tilt = 0.4
type Tilt = F64 where 0.0 <= it <= steepest_tilt

// From this tilt on, there's daylight between the raised end and its boards.
const daylight_tilt = 0.03

// These are in radians a second.
const righting_speed = 0.6
const fastest_spin = 1.5

pub type Stance = level | tipping | righting | grounded | carried

// `end` is the one that's down, and `pivot` is the offset that the piano turns about.
pub type Pose {
  pub readonly stance: Stance,
  pub readonly end: End = :front,
  pub readonly tilt: Tilt = 0.0,
  pub readonly pivot: F64 = 0.0,
  spin: F64 = 0.0,
}
  claim if @stance == :level { @tilt == 0.0 }

pub fn Pose.new() -> Pose { Pose { stance: :carried } }

// The tilt as a clockwise angle.
pub fn Pose.angle(self) -> F64 {
  if @end == :front { @tilt } else { -@tilt }
}

// How far the low corner is above the road, while the pivot is at the height of a board.
pub fn Pose.clearance(self) -> F64 {
  corner = if @end == :front { nose } else { tail }
  board_height - (corner - @pivot).abs() * @tilt.sin()
}

pub fn Pose.is_teetering(self) -> Bool { @stance == :tipping and @tilt >= daylight_tilt }

// A board under the piano bears weight, unless the piano has been lifted or has tipped off it.
pub fn Pose.presses_on(self, board: Board) -> Bool {
  claim result == is_loaded(board, self)
  claim if @stance == :level { result == is_support(board) }

  if @stance == :carried or not board.is_under() { return false }
  if @stance == :righting or @tilt < daylight_tilt { return true }
  if @end == :front { board.front() >= @pivot } else { board.back() <= @pivot }
}

pub fn Pose.lift(edit self) { @stance = :carried }

pub fn Pose.set_down(edit self) {
  if @tilt == 0.0 { @stance = :level }
}

pub fn Pose.advance(edit self, seconds: Tick, balance: F64, boards: Boards) {
  claim if @tilt > old @tilt { is_beyond(balance, @end, boards) }
  claim @end == old @end or old @tilt == 0.0
  claim if old @stance == :level {
    (@stance == :level) == every end: End { not is_beyond(balance, end, boards) }
  }

  claim if @stance == :level {
    every end: End { not is_beyond(balance, end, boards) }
  }

  claim if @stance == :tipping { is_beyond(balance, @end, boards) }
  claim if @stance == :tipping { is_last_support_at(@pivot, @end, boards) }
  claim if @stance == :grounded and old @stance != :grounded { is_beyond(balance, @end, boards) }
  claim if @stance is :level | :tipping | :righting {
    any board in boards { is_loaded(board, self) }
  }

  if @stance == :grounded { return }
  if @stance == :carried {
    @straighten(seconds)
    return
  }

  // With nothing under it, the piano drops on its low end, or on its nose if it's level.
  span = support_span(boards) else {
    if @tilt == 0.0 { @end = :front }
    @stance = :grounded
    return
  }

  // A piano that's leaning one way has to come level before it can tip the other.
  overhang = overhanging_end(balance, boards)
  if overhang is some(end) and (end == @end or @tilt == 0.0) {
    @end = end
    @stance = :tipping
    @fall(seconds, balance, span)
  } else {
    @straighten(seconds)
    @stance = if @tilt == 0.0 and overhang is none { :level } else { :righting }
  }
}

fn Pose.straighten(edit self, seconds: Tick) {
  @spin = 0.0
  @tilt = max(@tilt - righting_speed * seconds, 0.0)
}

// The piano falls more slowly than a real one would, which leaves about 0.7 seconds to save it.
fn Pose.fall(edit self, seconds: Tick, balance: F64, span: Span) {
  require @stance == :tipping

  @pivot = if @end == :front { span.front } else { span.back }
  @spin = min(@spin + (0.16 + 0.5 * (balance - @pivot).abs()) * seconds, fastest_spin)
  @tilt = min(@tilt + @spin * seconds, steepest_tilt)
  if @clearance() <= 0.0 { @stance = :grounded }
}
