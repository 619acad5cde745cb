// Turns presses on the street into taps and drags. The mouse counts as a finger.
import ./efforts
import ./game
import ./layout
import ./rules/boards { BoardId }
import ./rules/point { Point }

// A tap is let go within this many milliseconds, and never strays by more than this many pixels.
const longest_tap = 300.0
pub const tap_slack = 10.0

// What a finger that's down on a board can do. Once one finger has a board, no other may drag.
table Role  | has_board: Bool | may_drag: Bool | may_tap: Bool {
  // It has picked its board up, and will put it back if this turns out to be a tap.
  holding   | true            | true           | true
  dragging  | true            | true           | false
  // It leaves its board alone, so as not to interrupt the glove for what may be a tap.
  undecided | false           | true           | true
  // These two are behind another finger, until a tap ends and `offer_the_drag` lets them in.
  tapping   | false           | false          | true
  blocked   | false           | false          | false
}

data Press {
  role: Role,
  board: BoardId,
  start: Point,
  pixel: Point,
  time: F64,
  // It's for a board that's spoken for, or is on one that's being carried. This is settled as it
  // begins, or a board that was fed before the lift would be sent for again.
  tap_adds_nothing: Bool,
}

var presses = Map<Int, Press>()

// Where the player's hand is in the scene, while it has hold of a board.
pub live hand: Point? = @presses.values()
  .first_where(pressed => pressed.role.has_board)
  .map(pressed => game.camera.to_scene(pressed.pixel))

pub fn press(event: PointerEvent) {
  if event.button != 0 or game.phase != :playing { return }
  pixel = Point(event.x, event.y)
  point = game.camera.to_scene(pixel)
  if layout.nuisance_near(game.trip, game.camera, point) is some(nuisance) {
    game.shoo(nuisance)
  } else if layout.board_near(game.trip, point) is some(board) {
    role = first_role(event.id)
    @presses[event.id] = Press {
      role,
      board,
      start: pixel,
      pixel,
      time: event.time_stamp,
      tap_adds_nothing: game.is_spoken_for(board) or game.is_on_carried_board(point),
    }

    if role.has_board { game.grab(board) }
  }
}

fn first_role(finger: Int) -> Role {
  if @presses.any((other, pressed) => other != finger and pressed.role.may_drag) { return :tapping }

  // A finger whose last lift went unheard still has its board.
  if game.is_glove_busy() and @hand is none { :undecided } else { :holding }
}

pub fn move(event: PointerEvent) {
  edit pressed = @presses.get(event.id) else return
  pressed.pixel = Point(event.x, event.y)
  if pressed.start.distance_to(pressed.pixel) > tap_slack { rule_out_tap(event.id) }
}

// A finger that's held still sends no events, so each frame calls this.
pub fn notice_long_presses(now: F64) {
  for finger, pressed in copy @presses {
    if now - pressed.time > longest_tap { rule_out_tap(finger) }
  }
}

fn rule_out_tap(finger: Int) {
  edit pressed = @presses.get(finger) else return
  match pressed.role {
    :holding | :undecided => start_drag(finger)
    :tapping => pressed.role = :blocked
    :dragging | :blocked => {}
  }
}

fn start_drag(finger: Int) {
  game.dismiss_glove()
  for other, edit pressed in @presses {
    if other == finger {
      pressed.role = :dragging
      game.grab(pressed.board)
    } else if pressed.role == :undecided {
      pressed.role = :tapping
    }
  }
}

pub fn lift(event: PointerEvent) {
  move(event)
  notice_long_presses(event.time_stamp)
  lifted = @presses.swap_remove(event.id) else return
  if lifted.role.has_board { put_down(lifted) }
  if lifted.role.may_tap {
    if not lifted.tap_adds_nothing { game.tap(lifted.board) }
    offer_the_drag()
  }
}

fn put_down(lifted: Press) {
  point = game.camera.to_scene(lifted.pixel)
  game.release(if lifted.role.may_tap { :where_it_was } else { layout.drop_at(game.trip, point) })
}

// Unless a finger has a board, any that a tap leaves behind may drag. One that's already past being
// a tap starts at once.
fn offer_the_drag() {
  if @hand is not none { return }
  for _, edit pressed in @presses {
    if pressed.role == :tapping { pressed.role = :undecided }
  }

  blocked = @presses.filter((_, pressed) => pressed.role == :blocked).keys()
  if blocked.first() is some(finger) { start_drag(finger) }
}

// Losing a finger that may drag interrupts the player, whether or not a busy glove has kept it from
// picking its board up. One that's behind another just goes, so it can't drop the other's board.
pub fn cancel(event: PointerEvent) {
  if @presses.get(event.id) is some(pressed) and pressed.role.may_drag { let_go_of_everything() }
  @presses.swap_remove(event.id)
}

// A board that's in hand falls where it is.
pub fn let_go_of_everything() {
  if @hand is some(hand) { game.release(layout.road_under(game.trip, hand)) }
  @presses.clear()
  efforts.stop_all()
}
