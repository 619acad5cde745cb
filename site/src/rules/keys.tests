test "a blow breaks the key that it lands on, and then its neighbors" {
  var keys = Keys()
  expect keys.break_near(40) == some(40)
  expect keys.break_near(40) == some(39)
  expect keys.break_near(40) == some(41)
  expect (keys.working(), keys.broken()) == (85, 3)
}

test "a piano with no keys left has none to break" {
  var keys = Keys()
  for key in reverse 0..88 { expect keys.break_near(87) == some(key) }
  expect keys.break_near(0) is none
  expect (keys.working(), keys.broken()) == (0, 88)
}

test "thirty-six keys are black, and the two at the ends are white" {
  expect List.filled_by(88, key => is_black(key)).count(black => black) == 36
  expect not is_black(0) and is_black(1) and not is_black(87)
}

test "the white keys fill the keyboard, and each black key straddles two of them" {
  var whites = 0.0
  for key in 0..88 {
    middle = left_edge(key) + width_of(key) / 2.0
    expect middle.is_near(if is_black(key) { whites } else { whites + 0.5 }, 1e-9)
    if not is_black(key) { whites += 1.0 }
  }

  expect whites == F64(white_count)
}
