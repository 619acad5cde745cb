// A parked car, whose driver opens the door without looking.
import ./point { approach }

// The door opens when the piano's nose is this many meters away.
const careless_distance = 6.5

pub type Door = about_to_open | open | slammed | torn_off

// `at` is the place where the door blocks the road, and `swing` runs from 0 when it's shut to 1.
pub data Car { at: F64, door: Door = :about_to_open, swing: F64 = 0.0 }

// `nose` is a place on the street. Returns true if it has just hit the door.
pub fn Car.advance(edit self, seconds: F64, nose: F64) -> Bool {
  claim result == (nose >= @at and @door == :torn_off and old @door != :torn_off)
  claim if old @door == :open { result == (nose >= @at) }

  // A door that has been slammed stays shut, and none can be hit twice.
  claim if old @door is :slammed | :torn_off { @door == old @door }

  if @door == :about_to_open and @at - nose < careless_distance { @door = :open }
  @swing = approach(@swing, if @door == :open { 1.0 } else { 0.0 }, 4.0 * seconds)
  is_hit = @door == :open and nose >= @at
  if is_hit { @door = :torn_off }
  is_hit
}
