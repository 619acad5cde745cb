import ./fixtures { line_of }

// On the level, a mover's push just makes up for the drag at this speed.
const steady_speed = 4.8 / 2.55

fn rolling_on(offsets: [F64]) -> Rig {
  var rig = Rig { boards: line_of(offsets), speed: steady_speed }
  rig.pose.set_down()
  rig
}

fn Rig.roll_until(edit self, is_done: fn(Rig) -> Bool) {
  for _ in 0..1000 {
    if is_done(self) { return }
    @advance(0.01, Conditions {})
  }

  panic("it didn't happen within ten seconds")
}

test "the movers wait for a third board, and then set off" {
  var rig = Rig()
  for _ in 0..500 { rig.advance(0.01, Conditions { slope: 0.2 }) }
  expect rig.distance == 0.0 and rig.pose.stance == :carried
  expect rig.pull(0)
  rig.feed()
  rig.roll_until(it => it.distance > 1.0)
  expect rig.pose.stance == :level
}

test "a neglected piano tips as its last board passes its middle, crashes and is picked up" {
  var rig = rolling_on([-1.0, 0.0])
  rig.roll_until(it => it.pose.stance == :tipping)
  expect -0.01 < rig.boards[1].front() < 0.0 and rig.pose.end == :front
  rig.roll_until(it => it.pose.stance == :grounded)
  rig.roll_until(it => it.pose.stance == :carried)
  expect rig.speed == 0.0
}

test "a piano with a board only under its nose tips backward" {
  var rig = rolling_on([1.5])
  rig.advance(0.01, Conditions {})
  expect rig.pose.angle() < 0.0
}

test "a piano with no boards under it drops flat" {
  var rig = rolling_on([])
  rig.advance(0.01, Conditions {})
  expect rig.pose.stance == :grounded and rig.pose.tilt == 0.0 and rig.pose.end == :front
}

test "a piano that's tipping backward lands on its tail when a drain takes its last board" {
  var rig = rolling_on([1.5])
  rig.roll_until(it => it.pose.is_teetering())
  expect rig.snag(rig.distance + rig.boards[0].offset) == some(0)
  rig.roll_until(it => it.boards[0].place == :loose)
  expect rig.pose.stance == :grounded and rig.pose.end == :back
}

test "braking or a jolt tips a piano that would have stayed level" {
  var coasting = rolling_on([-0.2]), braked = rolling_on([-0.2]), jolted = rolling_on([-0.2])
  coasting.advance(0.01, Conditions {})
  braked.advance(0.01, Conditions { is_braking: true })
  jolted.jolt(5.0)
  jolted.advance(0.01, Conditions {})
  expect coasting.pose.stance == :level
  expect braked.pose.stance == :tipping and jolted.pose.stance == :tipping
}

test "a push throws the weight back, and doubles the speed on the level within three seconds" {
  var rig = rolling_on([-1.0, 0.0, 1.0, 2.0, 3.0])
  rig.advance(0.01, Conditions { is_pushing: true })
  expect rig.balance < -0.15
  for _ in 1..300 { rig.advance(0.01, Conditions { is_pushing: true }) }
  expect rig.speed > 2.0 * steady_speed and rig.pose.stance == :level
}

test "a board under the nose saves a teetering piano" {
  var rig = rolling_on([-1.0, 0.0])
  rig.roll_until(it => it.pose.is_teetering())
  expect rig.pull(4)
  rig.feed()
  rig.advance(0.01, Conditions {})
  expect rig.pose.stance == :righting
  rig.roll_until(it => it.pose.stance == :level)
}

test "a piano that rocks from one end to the other isn't level on the way" {
  var rig = rolling_on([0.0])
  for _ in 0..20 { rig.advance(0.01, Conditions { center: 1.0 }) }
  while rig.pose.end == :front {
    expect rig.pose.stance != :level
    rig.advance(0.01, Conditions { center: -1.0 })
  }

  expect rig.pose.stance == :tipping
}

test "the board that saved the piano can't be pulled while it comes level" {
  var rig = rolling_on([-1.0, 0.0])
  rig.roll_until(it => it.pose.tilt > 0.1)
  expect rig.pull(4)
  rig.feed()
  while rig.pose.stance != :level {
    expect not rig.pull(4) and not rig.pull(1)
    rig.advance(0.01, Conditions {})
  }
}

test "a board can be pulled once the piano has tipped off it, but the pivot can't" {
  var rig = rolling_on([-1.0, 0.0])
  expect not rig.pull(0) and not rig.pull(1)
  rig.roll_until(it => it.pose.is_teetering())
  expect not rig.pull(1)
  expect rig.boards[0].is_under() and rig.pull(0)
}

test "a piano that's tipping backward rests on its rearmost board, and lifts off the next" {
  var rig = rolling_on([0.9, 1.8])
  rig.advance(0.01, Conditions {})
  expect rig.pose.stance == :tipping and not rig.pull(0) and not rig.pull(1)
  rig.roll_until(it => it.pose.is_teetering())
  expect rig.pose.end == :back and not rig.pull(0)
  expect rig.boards[1].is_under() and rig.pull(1)
}

test "a crash frees a snagged board, and a drain catches none while the piano is held up" {
  var rig = rolling_on([-0.5])
  rig.roll_until(it => it.pose.stance == :grounded)
  rig.boards[0].snag_left = 0.2
  rig.roll_until(it => it.pose.tilt == 0.0)
  expect rig.snag(rig.distance + rig.boards[0].offset) is none
  expect rig.boards[0].place == :in_line and rig.boards[0].snag_left == 0.0
}

test "the movers straighten a piano that arrives on the tilt" {
  var rig = rolling_on([-1.0, 0.0])
  rig.roll_until(it => it.pose.is_teetering())
  for _ in 0..100 { rig.unload(0.01) }
  expect rig.pose.tilt == 0.0 and rig.speed == 0.0
}

test "at a walk on the level, there's about a second between a tip and a crash" {
  var rig = rolling_on([-1.0, 0.0])
  rig.roll_until(it => it.pose.stance == :tipping)
  for _ in 0..90 { rig.advance(0.01, Conditions {}) }
  expect rig.pose.stance == :tipping
  for _ in 0..40 { rig.advance(0.01, Conditions {}) }
  expect rig.pose.stance == :grounded
}

type Move =
  | pull(BoardId)
  | feed
  | let_go(i8)
  | jolt
  | snag(i8)
  | roll(ticks: u8, slope: i8, is_braking: Bool, is_pushing: Bool)

fn Rig.play(edit self, move: Move) {
  match move {
    :pull(id) => _ = @pull(id)
    :feed => @feed()
    :let_go(offset) => @let_go(F64(offset) / 10.0, 0.5)
    :jolt => @jolt(12.0)
    :snag(offset) => _ = @snag(@distance + F64(offset) / 64.0)
    :roll(ticks, slope, is_braking, is_pushing) => for _ in 0..Int(ticks) {
      @advance(0.01, Conditions { slope: F64(slope) / 400.0, is_braking, is_pushing })
    }
  }
}

test "whatever is done, a tipping piano rests on a board that can't be pulled" (moves: List<Move>) {
  var rig = rolling_on([-0.9, 0.0])
  for move in moves {
    rig.play(move)
    if rig.pose.stance != :tipping { continue }
    pivot = rig.boards.find_where(b => b.is_under() and b.back() <= rig.pose.pivot <= b.front())
    expect pivot is some(id) and not rig.pull(id)
  }
}

test "in the lane of a rolling piano, boards only ever fall behind" (moves: List<Move>) {
  var rig = rolling_on([-0.9, 0.0, 1.5])
  for move in moves {
    rig.play(move)
    for _ in 0..20 {
      earlier = copy rig
      rig.advance(0.01, Conditions {})
      for id, board in rig.boards {
        if earlier.is_rolling() and board.lane < 0.3 {
          expect board.offset <= earlier.boards[id].offset
        }
      }
    }
  }
}
