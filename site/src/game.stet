// The state of the game that's being played.
import ./camera { Camera }
import ./motion { Motion }
import ./rules/trip { Trip }

pub var trip = Trip(:adagio, 1)
pub var motion = Motion(@trip)

var window_size = Window.size()

pub live camera =
  Camera(F64(@window_size.0), F64(@window_size.1), @trip.street.point_at(@trip.rig.distance))

task follow_window {
  loop {
    await Window.wait_for(["resize"])
    @window_size = Window.size()
  }
}

pub fn advance(seconds: F64) {
  @trip.advance(seconds, false)
  @motion.advance(seconds, @trip)
}
