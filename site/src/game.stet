// The state of the game that's being played.
import ./camera { Camera }
import ./motion { Motion }
import ./rules/boards { BoardId }
import ./rules/point { Point }
import ./rules/trip { Drop, Nuisance, Trip }

pub var trip = Trip(:adagio, 5)
pub var motion = Motion(@trip)

var window_size = Window.size()

pub live camera =
  Camera(F64(@window_size.0), F64(@window_size.1), @trip.street.point_at(@trip.rig.distance))

task follow_window {
  loop {
    await Window.wait_for(["resize"])
    @window_size = Window.size()
  }
}

pub fn advance(seconds: F64, hand: Point?) {
  @trip.advance(seconds, false)
  @motion.advance(seconds, @trip, hand)
}

pub fn grab(id: BoardId) { @trip.grab(id) }

pub fn release(drop: Drop) { @trip.release(drop) }

pub fn shoo(nuisance: Nuisance) { @trip.shoo(nuisance) }
