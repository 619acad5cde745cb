import ./fixtures { line_of }
import ./point { Point }

test "on the level, braking throws the weight forward and a shove throws it back" {
  expect balance_point(0.0, 0.0, 0.0) == 0.0
  expect balance_point(0.0, 0.0, -4.9).is_near(0.55, 1e-9)
  expect balance_point(0.2, 0.0, 4.9).is_near(-0.35, 1e-9)
}

test "on a one-in-four hill, the weight hangs straight down unless the piano rolls freely" {
  slope = (0.25).atan()
  expect balance_point(0.0, slope, 0.0).is_near(0.275, 1e-9)
  expect balance_point(0.0, slope, 9.8 / (17.0).sqrt()).is_near(0.0, 1e-9)
}

// This checks the formula against the physics, in the frame of the horizon and not the road's.
test "the push that holds the piano up doesn't turn it, if it comes at the balance point" (
  shift: i8,
  grade: i8,
  urge: i8,
) {
  (center, slope, acceleration) = (F64(shift) / 300.0, F64(grade) / 300.0, F64(urge) / 5.0)
  push = Point(acceleration, 0.0).turned(slope) - Point(0.0, 9.8)
  arm = Point(balance_point(center, slope, acceleration) - center, 1.1).turned(slope)
  expect (arm.x * push.y - arm.y * push.x).abs() < 1e-9
}

test "the piano can bridge a gap, and can balance on the very edge of a board" {
  expect overhanging_end(0.0, line_of([-1.2, 1.2])) is none
  expect overhanging_end(0.42, line_of([0.0])) is none
  expect overhanging_end(0.43, line_of([0.0])) == some(:front)
  expect overhanging_end(-0.43, line_of([0.0])) == some(:back)
}

test "the part of a board that's out in front supports nothing" {
  expect overhanging_end(0.5, line_of([0.0, 2.0])) == some(:front)
  expect overhanging_end(1.6, line_of([0.0, 1.5])) == some(:front)
  expect support_span(line_of([0.0, 1.5])) == some(Span { back: -0.42, front: 1.5 })
  expect support_span(line_of([2.0])) is none
}

test "the span is exactly where the piano can balance" (offsets: [i8; 3], point: i8) {
  boards = line_of(offsets.map(offset => F64(offset) / 50.0))
  balance = F64(point) / 50.0
  is_inside = support_span(boards) is some(span) and span.back <= balance <= span.front
  expect is_inside == (overhanging_end(balance, boards) is none)
}
