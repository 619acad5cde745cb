// Tests of the brake, and of the push that it overrules.
import ./fixtures { feed_one, played, roll_until }
import ./trip { Trip, under_way }

test "the brake gives out after three seconds, and is back five seconds later" {
  var brake = Brake()
  brake.advance(2.9, true)
  expect brake.is_on and not brake.is_overheated
  brake.advance(0.2, true)
  brake.advance(4.9, true)
  expect not brake.is_on and brake.is_overheated
  brake.advance(0.2, true)
  brake.advance(0.1, true)
  expect brake.is_on
}

test "the brake slows the piano and throws its weight forward, but is idle until it rolls" {
  var coasting = under_way(), braked = under_way(), waiting = Trip(:adagio, 1)
  coasting.advance(0.5, false)
  braked.advance(0.5, true)
  waiting.advance(0.5, true)
  expect braked.rig.speed < coasting.rig.speed and coasting.rig.balance < 0.0 < braked.rig.balance
  expect waiting.brake.heat == 0.0
}

test "with the brake held, a push changes nothing, even once the brake has overheated" {
  var braked = under_way(), both = under_way()
  for _ in 0..12 {
    feed_one(edit braked)
    feed_one(edit both)
    braked.advance(0.5, true)
    both.advance(0.5, true, wants_push: true)
    expect both.rig == braked.rig and not both.is_pushing
  }

  expect both.brake.is_overheated and both.rig.speed > 1.0
}

test "a push does nothing to a piano that has crashed, or is held up" {
  var crashed = under_way()
  roll_until(edit crashed, it => it.tally.crashes == 1)
  for trip in [crashed, Trip(:adagio, 1), played(:adagio, 1, 0.5)] {
    var pushed = copy trip, left = copy trip
    pushed.advance(2.0, false, wants_push: true)
    left.advance(2.0, false)
    expect pushed.rig == left.rig and not pushed.is_pushing
  }
}
