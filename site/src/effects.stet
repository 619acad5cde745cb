// Flying keys, sparks, smoke and captions. None of it has any effect on the trip.
import random { Rng }
import ./layout { beside_piano, nuisance_spot }
import ./rules/balance { End }
import ./rules/boards { nose, tail }
import ./rules/keys { is_black, key_count }
import ./rules/point { Point, approach }
import ./rules/trip { Event, Trip }

pub type Debris =
  | key(is_black: Bool)
  | door(at: F64)
  | spark
  | smoke
  | confetti(Int)
  | caption(Text)

pub table lifetime(debris: Debris) -> F64 {
  :spark              => 0.4
  :smoke              => 0.7
  :caption(_)         => 1.1
  :key(_) or :door(_) => 1.8
  :confetti(_)        => 3.0
}

table fall(debris: Debris) -> F64 {
  :smoke or :caption(_) => 0.0
  :confetti(_)          => 4.0
  else                  => 11.0
}

pub data Particle { debris: Debris, at: Point, velocity: Point, spin: F64, age: F64 = 0.0 }

pub type Effects {
  pub readonly particles: List<Particle> = [],
  // How far the picture is shaking, in meters.
  pub readonly shake: F64 = 0.0,
  rng: Rng = random.new(1),
}

pub fn Effects.new() -> Effects { Effects {} }

pub fn Effects.show(edit self, event: Event, trip: Trip) {
  match event {
    :key_broke(key) => {
      offset = tail + (nose - tail) * F64(key) / F64(key_count)
      @scatter(:key(is_black(key)), beside_piano(trip, offset) - Point(0.0, 1.4), 8.0)
    }
    :crashed(end) => @bang("KER-PLONK!", corner(trip, end), 0.2, trip)
    :snagged(at) => @bang("Snag!", trip.street.point_at(at), 0.06, trip)
    :hit_door(at) => {
      @bang("CRUNCH!", trip.street.point_at(at) - Point(0.0, 1.0), 0.16, trip)
      @scatter(:door(at), trip.street.point_at(at) - Point(0.0, 1.0), 9.0)
    }
    :shooed(nuisance) => @say(
      if nuisance is :door(_) { "Sorry!" } else { "Hmph." },
      nuisance_spot(trip, nuisance),
      trip,
    )
    :cat_jumped => @say("Mrrow!", corner(trip, :front), trip)
    :saved => @say("Phew!", beside_piano(trip, -2.8) - Point(0.0, 1.6), trip)
    :arrived => for i in 0..90 {
      @scatter(:confetti(i), beside_piano(trip, 0.0) - Point(0.0, 2.8), 6.0)
    }
    else => {}
  }
}

pub fn Effects.advance(edit self, seconds: F64, trip: Trip) {
  @shake = approach(@shake, 0.0, 0.45 * seconds)
  for edit particle in @particles {
    particle.age += seconds
    particle.velocity.y += fall(particle.debris) * seconds
    particle.at += particle.velocity * seconds
  }

  @particles.retain(particle => particle.age < lifetime(particle.debris))
  if @rng.float() < 12.0 * trip.rig.speed * seconds { @leave_trail(trip) }
}

fn Effects.leave_trail(edit self, trip: Trip) {
  if trip.brake.is_on { @scatter(:smoke, beside_piano(trip, -2.8, lane: -0.15), 1.0) }
  if trip.rig.pose.stance == :grounded { @scatter(:spark, corner(trip, trip.rig.pose.end), 5.0) }
}

fn corner(trip: Trip, end: End) -> Point {
  beside_piano(trip, if end == :front { nose } else { tail })
}

fn Effects.bang(edit self, words: Str, at: Point, shake: F64, trip: Trip) {
  @shake = max(@shake, shake)
  for _ in 0..8 {
    @scatter(:smoke, at, 2.0)
    @scatter(:spark, at, 6.0)
  }

  @say(words, at, trip)
}

// A caption drifts along with the piano, so that there's time to read it.
fn Effects.say(edit self, words: Str, at: Point, trip: Trip) {
  velocity = Point(0.7 * trip.rig.speed, -0.9)
  @particles.push(Particle {
    debris: :caption(words),
    at: at + Point(0.6, -1.2),
    velocity,
    spin: -0.1,
  })
}

// Throws something more or less upward.
fn Effects.scatter(edit self, debris: Debris, at: Point, speed: F64) {
  velocity = Point(0.0, -speed * (0.5 + 0.5 * @rng.float())).turned(2.0 * @rng.float() - 0.9)
  @particles.push(Particle { debris, at, velocity, spin: 16.0 * @rng.float() - 8.0 })
}
