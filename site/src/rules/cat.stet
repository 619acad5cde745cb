// A cat strolls out of a front door and sits in the piano's way. It's never run over: it jumps
// aboard instead, and throws off the balance by pacing about.
import ./boards { nose }
import ./point { approach }
import ./street { doorstep }

// The piano's lid is this many meters above the road.
pub const lid_height = 2.55

// A cat comes out when the piano's middle is this many meters away.
const curious_distance = 9.5

// It's a very heavy cat.
const weight_share = 0.25

const pacing_range = 1.2

pub type Mood = indoors | strolling | sitting | riding | fleeing

// `at` is a place on the street, and `facing` is 1 for downhill or -1 for uphill.
pub data Cat {
  home: F64,
  at: F64,
  mood: Mood = :indoors,
  lane: F64 = doorstep,
  height: F64 = 0.0,
  facing: F64 = -1.0,
}

// What a cat knows of the piano. `edge` is the place where it or its queue of boards begins.
pub data Oncoming { middle: F64, edge: F64, speed: F64 }

pub fn Cat.new(home: F64) -> Cat { Cat { home, at: home } }

pub fn Cat.is_a_nuisance(self) -> Bool { @mood is :strolling | :sitting | :riding }

pub fn Cat.shoo(edit self) {
  @mood = :fleeing
  @facing = -1.0
}

// How far the cat moves the piano's center of mass.
pub fn Cat.pull_on(self, middle: F64) -> F64 {
  if @mood == :riding and @height == lid_height { weight_share * (@at - middle) } else { 0.0 }
}

// Returns true if the cat has just jumped for the piano.
pub fn Cat.advance(edit self, seconds: F64, piano: Oncoming) -> Bool {
  match @mood {
    :indoors => if @at - piano.middle < curious_distance { @mood = :strolling }
    :strolling | :sitting => @get_in_the_way(seconds)
    :riding => @pace(seconds, piano)
    :fleeing => @flee(seconds)
  }

  jumps = @mood is :strolling | :sitting and @at - piano.edge < 0.7
  if jumps { @mood = :riding }
  jumps
}

fn Cat.get_in_the_way(edit self, seconds: F64) {
  @lane = approach(@lane, 0.0, seconds)
  if @lane == 0.0 { @mood = :sitting } else { @at -= 0.5 * seconds }
}

fn Cat.pace(edit self, seconds: F64, piano: Oncoming) {
  @lane = approach(@lane, 0.0, 4.0 * seconds)
  offset = @at - piano.middle
  shortfall = max(offset - nose, 0.0)
  @height = approach(@height, lid_height - 0.5 * shortfall, 8.0 * seconds)
  if offset.abs() > pacing_range { @facing = -offset.sign() }
  is_leaping = offset.abs() > pacing_range + 0.1
  @at += (piano.speed + @facing * (if is_leaping { 4.0 } else { 0.6 })) * seconds
}

fn Cat.flee(edit self, seconds: F64) {
  @lane = approach(@lane, doorstep + 0.15, 3.0 * seconds)
  @height = approach(@height, 0.0, 6.0 * seconds)
  @at -= 4.0 * seconds
}
