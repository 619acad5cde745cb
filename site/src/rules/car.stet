// A parked car, whose driver opens the door without looking.
import ./point { approach }

// The door opens when the piano's nose is this many meters away, or this many seconds if that's
// farther. Only a piano that has been pushed goes fast enough for the seconds to matter.
const careless_distance = 6.5
const careless_seconds = 1.3

pub type Door = about_to_open | open | slammed | torn_off

// `at` is the place where the door blocks the road, and `swing` runs from 0 when it's shut to 1.
pub data Car { at: F64, door: Door = :about_to_open, swing: F64 = 0.0 }

// `nose` is a place on the street. Returns true if it has just hit the door.
pub fn Car.advance(edit self, seconds: F64, nose: F64, speed: F64) -> Bool {
  claim result == (nose >= @at and @door == :torn_off and old @door != :torn_off)
  claim if old @door == :open { result == (nose >= @at) }

  // A door that has been slammed stays shut, and none can be hit twice.
  claim if old @door is :slammed | :torn_off { @door == old @door }

  is_near = @at - nose < max(careless_distance, careless_seconds * speed)
  if @door == :about_to_open and is_near { @door = :open }
  @swing = approach(@swing, if @door == :open { 1.0 } else { 0.0 }, 4.0 * seconds)
  is_hit = @door == :open and nose >= @at
  if is_hit { @door = :torn_off }
  is_hit
}
