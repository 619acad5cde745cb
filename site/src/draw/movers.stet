// The two movers. One hangs on to a rope or shoves, and the other sweeps up the boards.
import ../layout { beside_piano, slope_beside_piano }
import ../motion { Motion }
import ../rules/boards { broom, tail }
import ../rules/point { Point }
import ../rules/trip { Trip }
import ./pen { Pen, ink, ivory }

const overalls = "#2f9c95"
const cap = "#f0b030"

// A mover is drawn facing right, with his feet at the origin. `reach` is the length of his stride.
type Mover {
  skin: Str,
  girth: F64,
  lean: F64,
  step: F64,
  reach: F64,
  hands: Point,
  is_alarmed: Bool,
}

pub fn draw(pen: Pen, trip: Trip, motion: Motion) {
  mover = Mover {
    skin: "#f3c19d",
    girth: 0.66,
    lean: 0.0,
    step: 3.4 * trip.rig.distance,
    reach: min(0.2 * trip.rig.speed, 0.45),
    hands: Point(0.5, -1.15),
    is_alarmed: trip.rig.pose.stance is :tipping | :grounded,
  }

  draw_anchor_man(pen, trip, motion, mover)
  draw_sweeper(pen, trip, motion.rescue, Mover { ..mover, skin: "#9a6444", girth: 0.46 })
}

fn draw_anchor_man(pen: Pen, trip: Trip, motion: Motion, mover: Mover) {
  offset = -2.85 + max(0.85 * motion.rescue, 0.1 * motion.shove)
  stance = if trip.brake.is_on {
    Mover { ..mover, lean: -0.5, step: 1.57, reach: 0.14 }
  } else {
    Mover {
      ..mover,
      lean: -0.05 * trip.rig.speed * (1.0 - motion.shove) + 0.5 * motion.shove,
      hands: mover.hands + Point(0.75, 0.2) * motion.shove,
    }
  }

  stand(pen, trip, offset, -0.15, 1.0, () => {
    hands = stance.hands
    sag = if trip.brake.is_on { 0.0 } else { 0.25 }
    pen.curve("#ecd29a", 0.05, hands.pair(), (0.9, hands.y + sag), (tail - offset + 0.3, hands.y))
    draw_mover(pen, stance)
  })
}

// When the piano is down, he runs around the far side of it to lift the nose.
fn draw_sweeper(pen: Pen, trip: Trip, rescue: F64, mover: Mover) {
  post = broom - 0.75
  is_dashing = 0.0 < rescue < 1.0
  stance = Mover {
    ..mover,
    lean: if rescue == 1.0 { 0.0 } else { 0.12 },
    step: mover.step + 1.0 + 14.0 * rescue,
    reach: if is_dashing { 0.5 } else { mover.reach },
  }

  facing = if rescue == 1.0 or (is_dashing and trip.rig.is_rolling()) { -1.0 } else { 1.0 }
  stand(pen, trip, post + (2.0 - post) * rescue, max(0.9 - 3.0 * rescue, -0.15), facing, () => {
    if rescue == 0.0 {
      pen.line("#d9a860", 0.06, [(0.45, -1.55), (0.62, -0.1)])
      pen.shape("#f2d272", [(0.5, -0.3), (0.72, -0.3), (0.82, 0.12), (0.42, 0.12)])
    }

    draw_mover(pen, stance)
  })
}

fn stand(pen: Pen, trip: Trip, offset: F64, lane: F64, facing: F64, paint: fn()) {
  at = beside_piano(trip, offset, lane: lane)
  pen.placed(at, angle: slope_beside_piano(trip, offset), facing: facing, () => paint())
}

fn draw_mover(pen: Pen, mover: Mover) {
  hip = Point(0.0, -0.85).turned(mover.lean)
  shoulder = Point(0.0, -1.42).turned(mover.lean)
  pen.oval("#00000026", 0.0, 0.0, 0.45, 0.07)
  draw_leg(pen, "#237a76", hip, mover, -1.0)
  draw_leg(pen, overalls, hip, mover, 1.0)
  pen.placed(hip, angle: mover.lean, () => {
    half = mover.girth / 2.0
    pen.box(ivory, -half, -0.75, mover.girth, 0.7, radius: 0.22)
    pen.box(overalls, -half, -0.42, mover.girth, 0.56, radius: 0.18)
    pen.line(overalls, 0.08, [(0.05, -0.72), (half - 0.1, -0.35)])
    pen.placed(Point(0.03, -0.97), () => draw_head(pen, mover))
  })

  elbow = (shoulder + mover.hands) / 2.0 + Point(-0.06, 0.1)
  pen.line(mover.skin, 0.14, [elbow.pair(), mover.hands.pair()])
  pen.line("#e9dfca", 0.18, [shoulder.pair(), elbow.pair()])
}

// `side` is 1 for the near leg, and -1 for the far one, which is half a stride out of step.
fn draw_leg(pen: Pen, color: Str, hip: Point, mover: Mover, side: F64) {
  lift = 0.5 * mover.reach * max(side * mover.step.cos(), 0.0)
  foot = Point(side * (mover.reach * mover.step.sin() - 0.08), -0.1 - lift)
  knee = (hip + foot) / 2.0 + Point(0.06 + lift, 0.0)
  pen.line(color, 0.23, [hip.pair(), knee.pair(), foot.pair()])
  pen.box(ink, foot.x - 0.14, foot.y - 0.03, 0.38, 0.15, radius: 0.07)
}

fn draw_head(pen: Pen, mover: Mover) {
  pen.disc(mover.skin, 0.0, 0.0, 0.25)
  pen.disc(mover.skin, 0.25, 0.02, 0.06)
  pen.box(cap, -0.25, -0.3, 0.48, 0.2, radius: 0.1)
  pen.line(cap, 0.06, [(-0.2, -0.13), (0.38, -0.13)])
  if mover.is_alarmed {
    pen.disc(ivory, 0.12, -0.02, 0.075)
    pen.oval(ink, 0.13, 0.17, 0.05, 0.07)
  }

  pen.disc(ink, 0.13, -0.02, 0.03)
  pen.line("#4a3028", 0.06, [(0.1, 0.11), (0.24, 0.09)])
}
