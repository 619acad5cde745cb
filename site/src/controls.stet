// Turns the pointer and the keys into moves in the game.
import widgets/shortcuts { Command }
import ./game
import ./layout
import ./rules/point { Point }

// The pointer that has hold of a board. Another finger can shoo, but can't take a second board.
data Drag { pointer: Int, pixel: Point }

// What a mover does for as long as its key or its button is held.
pub type Effort = brake | push

// Several of these may hold an effort on at once.
pub type Holder = key | pointer(Int)

pub type Action = snatch | feed | shoo | brake | push | pause

pub const commands: List<Command<Action>> = [
  Command { id: Action.snatch, label: "Snatch a board", keys: "left" },
  Command { id: Action.feed, label: "Feed it under the front", keys: "right" },
  Command { id: Action.shoo, label: "Shoo a cat or slam a door", keys: "up" },
  Command { id: Action.brake, label: "Brake (hold)", keys: "space" },
  Command { id: Action.push, label: "Push (hold)", keys: "down" },
  Command { id: Action.pause, label: "Pause", keys: "escape" },
]

var drag: Drag? = none
var listener = shortcuts.Listener()
var holds = Set<(Effort, Holder)>()

pub live wants_brake = @holds.any(((effort, _)) => effort == :brake)
pub live wants_push = @holds.any(((effort, _)) => effort == :push)

// Where the player's hand is in the scene.
pub live hand: Point? = @drag.map(drag => game.camera.to_scene(drag.pixel))

task pause_when_away {
  loop {
    await Window.wait_for(["blur", "visibilitychange"])
    game.pause()
  }
}

// A key or a pointer that's let go while a menu is up may never be heard of again.
task let_go_for_menus {
  run while game.phase != :playing

  let_go()
}

pub fn press(event: PointerEvent) {
  if event.button != 0 or game.phase != :playing { return }
  pixel = Point(event.x, event.y)
  point = game.camera.to_scene(pixel)
  if layout.nuisance_near(game.trip, game.camera, point) is some(nuisance) {
    game.shoo(nuisance)
  } else if @drag is none and layout.board_near(game.trip, point) is some(id) {
    @drag = Drag { pointer: event.id, pixel }
    game.grab(id)
  }
}

pub fn move(event: PointerEvent) {
  if edit @drag is some(drag) and drag.pointer == event.id { drag.pixel = Point(event.x, event.y) }
}

pub fn lift(event: PointerEvent) {
  if @drag?.pointer != some(event.id) { return }
  @drag = none
  game.release(layout.drop_at(game.trip, game.camera.to_scene(Point(event.x, event.y))))
}

pub fn cancel(event: PointerEvent) {
  if @drag?.pointer == some(event.id) { let_go() }
}

// Ends a gesture that has been interrupted. A board that's in hand falls where it is.
fn let_go() {
  if @hand is some(hand) { game.release(layout.road_under(game.trip, hand)) }
  @drag = none
  @holds.clear()
}

pub fn hold(effort: Effort, holder: Holder) { @holds.add((effort, holder)) }

pub fn release(effort: Effort, holder: Holder) { @holds.swap_remove((effort, holder)) }

// A key that's still down when a menu opens or closes would otherwise press whatever has the focus
// next. Keys don't bubble out of a dialog, so each one has to call this itself.
pub fn ignore_held_key(event: KeyEvent) {
  if event.repeat and event.key is "Escape" | "Enter" | " " { event.prevent_default() }
}

pub fn key_down(event: KeyEvent) {
  ignore_held_key(event)
  if game.phase != :playing { return }
  chosen = @listener.press(event, commands) else return
  match chosen {
    :snatch => if @drag is none { game.send_glove_back() }
    :feed => game.send_glove_forward()
    :shoo => if not event.repeat and game.trip.nuisances().first() is some(first) {
      game.shoo(first)
    }
    :brake => hold(:brake, :key)
    :push => hold(:push, :key)
    :pause => if not event.repeat { game.pause() }
  }
}

pub fn key_up(event: KeyEvent) {
  if event.key == "ArrowDown" { release(:push, :key) }
  if event.key != " " or not @holds.has((:brake, :key)) { return }

  // Otherwise, this would also press whichever button has the focus.
  event.prevent_default()
  release(:brake, :key)
}
