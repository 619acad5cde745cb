// Turns the pointer and the keys into moves in the game.
import widgets/shortcuts { Command }
import ./game
import ./layout
import ./rules/boards { BoardId }
import ./rules/point { Point }

// A tap is let go within this many milliseconds, and never strays by more than this many pixels.
const longest_tap = 300.0
pub const tap_slack = 10.0

// A press on a board, for as long as it may yet be a tap. `is_repeat` is settled as it begins, or a
// board that was fed before the finger lifted would be sent for again.
data Press { board: BoardId, pixel: Point, time: F64, is_repeat: Bool }

// The one pointer that may drag a board. Another finger can shoo or tap, but can't drag a second.
data Drag { pointer: Int, pixel: Point, has_hold: Bool }

// What a mover does for as long as its key or its button is held.
pub type Effort = brake | push

// Several of these may hold an effort on at once.
pub type Holder = key | pointer(Int)

pub type Action = snatch | feed | shoo | brake | push | pause

pub const commands: List<Command<Action>> = [
  Command { id: Action.snatch, label: "Snatch a board", keys: "left" },
  Command { id: Action.feed, label: "Feed it under the front", keys: "right" },
  Command { id: Action.shoo, label: "Shoo a cat or slam a door", keys: "up" },
  Command { id: Action.brake, label: "Brake (hold)", keys: "space" },
  Command { id: Action.push, label: "Push (hold)", keys: "down" },
  Command { id: Action.pause, label: "Pause", keys: "escape" },
]

var presses = Map<Int, Press>()
var drag: Drag? = none
var listener = shortcuts.Listener()
var holds = Set<(Effort, Holder)>()

pub live wants_brake = @holds.any(((effort, _)) => effort == :brake)
pub live wants_push = @holds.any(((effort, _)) => effort == :push)

// Where the player's hand is in the scene, while it has hold of a board.
pub live hand: Point? = if @drag is some(drag) and drag.has_hold {
  game.camera.to_scene(drag.pixel)
} else {
  none
}

task pause_when_away {
  loop {
    await Window.wait_for(["blur", "visibilitychange"])
    game.pause()
  }
}

// A key or a pointer that's let go while a menu is up may never be heard of again.
task let_go_for_menus {
  run while game.phase != :playing

  let_go()
}

pub fn press(event: PointerEvent) {
  if event.button != 0 or game.phase != :playing { return }
  pixel = Point(event.x, event.y)
  point = game.camera.to_scene(pixel)
  if layout.nuisance_near(game.trip, game.camera, point) is some(nuisance) {
    game.shoo(nuisance)
  } else if layout.board_near(game.trip, point) is some(board) {
    @presses[event.id] = Press {
      board,
      pixel,
      time: event.time_stamp,
      is_repeat: game.is_spoken_for(board) or game.is_on_carried_board(point),
    }

    if @drag is not none { return }

    // The board is picked up at once, unless that would interrupt the glove for what may be a tap.
    has_hold = not game.is_glove_busy()
    @drag = Drag { pointer: event.id, pixel, has_hold }
    if has_hold { game.grab(board) }
  }
}

pub fn move(event: PointerEvent) {
  pixel = Point(event.x, event.y)
  if edit @drag is some(drag) and drag.pointer == event.id { drag.pixel = pixel }
  if @presses.get(event.id) is some(pressed) and pressed.pixel.distance_to(pixel) > tap_slack {
    rule_out_tap(event.id)
  }
}

// A pointer that's held still sends no events, so each frame calls this.
pub fn notice_long_presses(now: F64) {
  for pointer, pressed in copy @presses {
    if now - pressed.time > longest_tap { rule_out_tap(pointer) }
  }
}

fn rule_out_tap(pointer: Int) {
  pressed = @presses.swap_remove(pointer) else return
  if edit @drag is some(drag) and drag.pointer == pointer {
    game.dismiss_glove()
    game.grab(pressed.board)
    drag.has_hold = true
  }
}

pub fn lift(event: PointerEvent) {
  move(event)
  notice_long_presses(event.time_stamp)
  tap = @presses.swap_remove(event.id)
  if @drag?.pointer == some(event.id) {
    if @hand is some(hand) {
      game.release(if tap is none { layout.drop_at(game.trip, hand) } else { :where_it_was })
    }

    @drag = none
  }

  if tap is some(tapped) and not tapped.is_repeat { game.send_glove_for(tapped.board) }
}

pub fn cancel(event: PointerEvent) {
  @presses.swap_remove(event.id)
  if @drag?.pointer == some(event.id) { let_go() }
}

// Ends a gesture that has been interrupted. A board that's in hand falls where it is.
fn let_go() {
  if @hand is some(hand) { game.release(layout.road_under(game.trip, hand)) }
  @drag = none
  @presses.clear()
  @holds.clear()
}

pub fn hold(effort: Effort, holder: Holder) { @holds.add((effort, holder)) }

pub fn release(effort: Effort, holder: Holder) { @holds.swap_remove((effort, holder)) }

// A key that's still down when a menu opens or closes would otherwise press whatever has the focus
// next. Keys don't bubble out of a dialog, so each one has to call this itself.
pub fn ignore_held_key(event: KeyEvent) {
  if event.repeat and event.key is "Escape" | "Enter" | " " { event.prevent_default() }
}

pub fn key_down(event: KeyEvent) {
  ignore_held_key(event)
  if game.phase != :playing { return }
  chosen = @listener.press(event, commands) else return
  match chosen {
    :snatch => if @hand is none { game.send_glove_back() } else { game.dismiss_glove() }
    :feed => game.send_glove_forward()
    :shoo => if not event.repeat and game.trip.nuisances().first() is some(first) {
      game.shoo(first)
    }
    :brake => hold(:brake, :key)
    :push => hold(:push, :key)
    :pause => if not event.repeat { game.pause() }
  }
}

pub fn key_up(event: KeyEvent) {
  if event.key == "ArrowDown" { release(:push, :key) }
  if event.key != " " or not @holds.has((:brake, :key)) { return }

  // Otherwise, this would also press whichever button has the focus.
  event.prevent_default()
  release(:brake, :key)
}
