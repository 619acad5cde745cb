// Turns the pointer and the keys into moves in the game.
import widgets/shortcuts { Command }
import ./game
import ./layout
import ./rules/boards { BoardId }
import ./rules/point { Point }

// A tap is let go within this many milliseconds, and never strays by more than this many pixels.
const longest_tap = 300.0
pub const tap_slack = 10.0

// A pointer that's down on a board.
data Press {
  board: BoardId,
  start: Point,
  pixel: Point,
  time: F64,
  // This is settled as it begins, or a board that was fed before the lift would be sent for again.
  is_repeat: Bool,
  may_be_tap: Bool = true,
  // The first finger down may drag. If a finger lifts from a tap, so may any that it leaves.
  may_drag: Bool,
}

// What a mover does for as long as its key or its button is held.
pub type Effort = brake | push

// Several of these may hold an effort on at once.
pub type Holder = key | pointer(Int)

pub type Action = snatch | feed | shoo | brake | push | pause

pub const commands: List<Command<Action>> = [
  Command { id: Action.snatch, label: "Snatch a board", keys: "left" },
  Command { id: Action.feed, label: "Feed it under the front", keys: "right" },
  Command { id: Action.shoo, label: "Shoo a cat or slam a door", keys: "up" },
  Command { id: Action.brake, label: "Brake (hold)", keys: "space" },
  Command { id: Action.push, label: "Push (hold)", keys: "down" },
  Command { id: Action.pause, label: "Pause", keys: "escape" },
]

var presses = Map<Int, Press>()

// The one pointer that has hold of a board. Another finger can shoo or tap, but can't drag.
var dragger: Int? = none

var listener = shortcuts.Listener()
var holds = Set<(Effort, Holder)>()

pub live wants_brake = @holds.any(((effort, _)) => effort == :brake)
pub live wants_push = @holds.any(((effort, _)) => effort == :push)

// Where the player's hand is in the scene, while it has hold of a board.
pub live hand: Point? = if @dragger is some(pointer) and @presses.get(pointer) is some(pressed) {
  game.camera.to_scene(pressed.pixel)
} else {
  none
}

task pause_when_away {
  loop {
    await Window.wait_for(["blur", "visibilitychange"])
    game.pause()
  }
}

// A key or a pointer that's let go while a menu is up may never be heard of again.
task let_go_for_menus {
  run while game.phase != :playing

  let_go()
}

pub fn press(event: PointerEvent) {
  if event.button != 0 or game.phase != :playing { return }
  pixel = Point(event.x, event.y)
  point = game.camera.to_scene(pixel)
  if layout.nuisance_near(game.trip, game.camera, point) is some(nuisance) {
    game.shoo(nuisance)
  } else if layout.board_near(game.trip, point) is some(board) {
    may_drag = not @presses.any((pointer, other) => pointer != event.id and other.may_drag)
    @presses[event.id] = Press {
      board,
      start: pixel,
      pixel,
      time: event.time_stamp,
      is_repeat: game.is_spoken_for(board) or game.is_on_carried_board(point),
      may_drag,
    }

    // The board is picked up at once, unless that would interrupt the glove for what may be a tap.
    if may_drag and not game.is_glove_busy() { pick_up(event.id, board) }
  }
}

fn pick_up(pointer: Int, board: BoardId) {
  game.grab(board)
  @dragger = pointer
  for other, edit pressed in @presses { pressed.may_drag = other == pointer }
}

pub fn move(event: PointerEvent) {
  edit pressed = @presses.get(event.id) else return
  pressed.pixel = Point(event.x, event.y)
  if pressed.start.distance_to(pressed.pixel) > tap_slack { rule_out_tap(event.id) }
}

// A pointer that's held still sends no events, so each frame calls this.
pub fn notice_long_presses(now: F64) {
  for pointer, pressed in copy @presses {
    if now - pressed.time > longest_tap { rule_out_tap(pointer) }
  }
}

fn rule_out_tap(pointer: Int) {
  edit pressed = @presses.get(pointer) else return
  if not pressed.may_be_tap { return }
  pressed.may_be_tap = false
  take_over_if_dragging(pointer)
}

fn take_over_if_dragging(pointer: Int) {
  pressed = @presses.get(pointer) else return
  if pressed.may_be_tap or not pressed.may_drag { return }
  game.dismiss_glove()
  pick_up(pointer, pressed.board)
}

pub fn lift(event: PointerEvent) {
  move(event)
  notice_long_presses(event.time_stamp)
  lifted = @presses.swap_remove(event.id) else return
  if @dragger == some(event.id) {
    point = game.camera.to_scene(lifted.pixel)
    game.release(if lifted.may_be_tap { :where_it_was } else { layout.drop_at(game.trip, point) })
    @dragger = none
  }

  if not lifted.may_be_tap { return }
  if not lifted.is_repeat { game.send_glove_for(lifted.board) }

  // Unless another finger has hold of a board, the next to stop being a tap gets the drag.
  if @dragger is not none { return }
  for _, edit pressed in @presses { pressed.may_drag = true }
  for pointer in @presses.keys() { take_over_if_dragging(pointer) }
}

pub fn cancel(event: PointerEvent) {
  if @presses.get(event.id)?.may_drag == some(true) { let_go() }
  @presses.swap_remove(event.id)
}

// Ends a gesture that has been interrupted. A board that's in hand falls where it is.
fn let_go() {
  if @hand is some(hand) { game.release(layout.road_under(game.trip, hand)) }
  @dragger = none
  @presses.clear()
  @holds.clear()
}

pub fn hold(effort: Effort, holder: Holder) { @holds.add((effort, holder)) }

pub fn release(effort: Effort, holder: Holder) { @holds.swap_remove((effort, holder)) }

// A key that's still down when a menu opens or closes would otherwise press whatever has the focus
// next. Keys don't bubble out of a dialog, so each one has to call this itself.
pub fn ignore_held_key(event: KeyEvent) {
  if event.repeat and event.key is "Escape" | "Enter" | " " { event.prevent_default() }
}

pub fn key_down(event: KeyEvent) {
  ignore_held_key(event)
  if game.phase != :playing { return }
  chosen = @listener.press(event, commands) else return
  match chosen {
    :snatch => if @hand is none { game.send_glove_back() } else { game.dismiss_glove() }
    :feed => game.send_glove_forward()
    :shoo => if not event.repeat and game.trip.nuisances().first() is some(first) {
      game.shoo(first)
    }
    :brake => hold(:brake, :key)
    :push => hold(:push, :key)
    :pause => if not event.repeat { game.pause() }
  }
}

pub fn key_up(event: KeyEvent) {
  if event.key == "ArrowDown" { release(:push, :key) }
  if event.key != " " or not @holds.has((:brake, :key)) { return }

  // Otherwise, this would also press whichever button has the focus.
  event.prevent_default()
  release(:brake, :key)
}
