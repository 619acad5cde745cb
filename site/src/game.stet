// The state of the game that's being played.
import ./camera { Camera }
import ./layout
import ./motion { Motion }
import ./rules/boards { BoardId }
import ./rules/glove { Glove }
import ./rules/point { Point }
import ./rules/trip { Drop, Nuisance, Trip }

pub var trip = Trip(:adagio, 5)
pub var motion = Motion(@trip)

// The glove appears when the keyboard is used, and goes when the pointer takes over.
pub var glove: Glove? = none

var window_size = Window.size()

pub live camera =
  Camera(F64(@window_size.0), F64(@window_size.1), @trip.street.point_at(@trip.rig.distance))

task follow_window {
  loop {
    await Window.wait_for(["resize"])
    @window_size = Window.size()
  }
}

pub fn advance(seconds: F64, pointer: Point?, wants_brake: Bool) {
  @trip.advance(seconds, wants_brake)
  if edit @glove is some(glove) { glove.advance(seconds, edit @trip) }
  hand = if @glove is some(glove) { some(layout.glove_spot(@trip, glove)) } else { pointer }
  @motion.advance(seconds, @trip, hand)
}

pub fn grab(id: BoardId) {
  if @glove.take() is some(glove) { @trip.release(:on_the_road(glove.offset, glove.lane)) }
  @trip.grab(id)
}

pub fn release(drop: Drop) { @trip.release(drop) }

pub fn shoo(nuisance: Nuisance) { @trip.shoo(nuisance) }

pub fn send_glove_back() {
  if @glove is none { @glove = Glove {} }
  if edit @glove is some(glove) { glove.fetch() }
}

pub fn send_glove_forward() {
  if edit @glove is some(glove) { glove.deliver() }
}
