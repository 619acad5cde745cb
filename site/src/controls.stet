// Turns the pointer into moves in the game.
import ./game
import ./layout
import ./rules/point { Point }

// The pointer that has hold of a board. Another finger can shoo, but can't take a second board.
data Drag { pointer: Int, pixel: Point }

var drag: Drag? = none

// Where the player's hand is in the scene.
pub live hand: Point? = @drag.map(drag => game.camera.to_scene(drag.pixel))

pub fn press(event: PointerEvent) {
  if event.button != 0 { return }
  pixel = Point(event.x, event.y)
  point = game.camera.to_scene(pixel)
  if layout.nuisance_near(game.trip, game.camera, point) is some(nuisance) {
    game.shoo(nuisance)
  } else if @drag is none and layout.board_near(game.trip, point) is some(id) {
    @drag = Drag { pointer: event.id, pixel }
    game.grab(id)
  }
}

pub fn move(event: PointerEvent) {
  if edit @drag is some(drag) and drag.pointer == event.id { drag.pixel = Point(event.x, event.y) }
}

pub fn lift(event: PointerEvent) {
  if @drag?.pointer != some(event.id) { return }
  @drag = none
  game.release(layout.drop_at(game.trip, game.camera.to_scene(Point(event.x, event.y))))
}

pub fn cancel(event: PointerEvent) {
  if @drag?.pointer == some(event.id) { let_go() }
}

// Ends a gesture that has been interrupted. A board that's in hand falls where it is.
pub fn let_go() {
  if @hand is some(hand) { game.release(layout.road_under(game.trip, hand)) }
  @drag = none
}
