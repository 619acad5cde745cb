import test_tabs { css, wait }
import ./playing {
  Deck, advice, color, drag, feed_by_keyboard, feed_until, front, green, point, press_on, rolling,
  start_game, tap, touch,
}

with test_tabs

const needs_one = "Tap 1 more board or drag it under the front, and the movers will let go."

test "a board follows the pointer, lights up the slot, and sets the piano rolling" {
  tab = start_game()
  expect advice(tab) == needs_one
  press_on(tab, :pink)
  point(tab, 200.0, 100.0)
  wait(200ms)
  expect color(tab, 200.0, 100.0) == Deck.pink.paint and color(tab, front.0, front.1) != green
  point(tab, 500.0, 340.0)
  wait(200ms)
  expect color(tab, front.0, front.1) == green
  tab.pointer_up()
  wait(1s)
  expect advice(tab) == rolling
}

test "a board that's dropped far from the front lands on the road, within reach" {
  tab = start_game()
  drag(tab, Deck.pink.start(), (990.0, 100.0))
  wait(3s)
  expect advice(tab) == needs_one
  expect color(tab, 630.0, 365.0) == Deck.pink.paint
  drag(tab, (630.0, 365.0), front)
  wait(1s)
  expect advice(tab) == "A board that's been in the gutter is wet, and slips out sooner."
}

test "a board comes out from under a piano that's held up, but not one that's resting on it" {
  tab = start_game()
  drag(tab, Deck.orange.start(), (250.0, 400.0))
  expect advice(tab)
    == "Tap 2 more boards or drag them under the front, and the movers will let go."
  drag(tab, Deck.pink.start(), front)
  drag(tab, Deck.yellow.start(), (500.0, 313.0))
  wait(600ms)

  // The purple board is now the rearmost of three.
  point(tab, 333.0, 308.0)
  tab.pointer_down()
  point(tab, 500.0, 313.0)
  wait(200ms)
  expect advice(tab).starts_with("That board is bearing weight.")
  tab.pointer_up()
  wait(100ms)
  expect color(tab, 333.0, 308.0) == Deck.purple.paint and advice(tab) == rolling
}

test "a second finger can't take over a drag, and a canceled drag feeds nothing" {
  tab = start_game()
  touch(tab, :pink)
  tab.finger_move(css("canvas"), 200.0, 100.0)
  touch(tab, :yellow, finger: 2)
  tab.finger_move(css("canvas"), front.0, front.1, finger: 2)
  tab.finger_up(finger: 2)
  wait(300ms)
  expect color(tab, 200.0, 100.0) == Deck.pink.paint and advice(tab) == needs_one
  tab.finger_move(css("canvas"), 470.0, 290.0)
  tab.cancel_touch()
  wait(3s)
  expect color(tab, 470.0, 365.0) == Deck.pink.paint and advice(tab) == needs_one
}

test "a tap slams a door or shoos a cat, but not if it misses" {
  set_time_limit(2m)
  tab = start_game()
  feed_until(tab, () => advice(tab) == "Tap the car door to slam it shut.")
  tap(tab, 550.0, 100.0)
  expect advice(tab) == "Tap the car door to slam it shut."
  tap(tab, 750.0, 310.0)
  expect advice(tab) == rolling
  feed_until(tab, () => advice(tab) == "Tap the cat to shoo it.")
  tap(tab, 830.0, 250.0)
  expect advice(tab) == rolling
}

test "the arrow keys feed a board" {
  tab = start_game()
  feed_by_keyboard(tab)
  wait(2s)
  expect advice(tab) == rolling
}

test "the pointer can take over from a glove that's holding a board" {
  tab = start_game()
  tab.press("left")
  wait(1s)
  drag(tab, Deck.pink.start(), front)
  wait(500ms)
  expect color(tab, 425.0, 308.0) == Deck.pink.paint and advice(tab) == rolling
}

test "the up arrow slams a door" {
  set_time_limit(2m)
  tab = start_game()
  feed_until(tab, () => advice(tab) == "Tap the car door to slam it shut.")
  tab.press("up")
  expect advice(tab) == rolling
}

test "Space keeps braking after the Brake button is let go" {
  tab = start_game()
  feed_by_keyboard(tab)
  wait(1.5s)
  tab.key_down("space")
  tab.click("Brake")
  wait(200ms)
  expect tab.attribute("Brake", "aria-pressed") == "true"
}

test "the brake or the push is on for exactly as long as its key or any finger holds it" {
  set_time_limit(4m)
  (key, button) = each(("space", "Brake"), ("down", "Push"))
  tab = start_game()
  feed_by_keyboard(tab)
  wait(1.5s)

  // 0 is the key, and the others are fingers. This order goes through every combination.
  var is_down = [false; 3]
  for holder in [1, 2, 1, 0, 1, 2, 1, 0] {
    is_down[holder] = not is_down[holder]
    match (holder, is_down[holder]) {
      (0, true) => tab.key_down(key)
      (0, false) => tab.key_up(key)
      (_, true) => tab.finger_down(button, 40.0 * F64(holder), 20.0, finger: holder)
      (_, false) => tab.finger_up(finger: holder)
    }

    wait(200ms)
    expect tab.attribute(button, "aria-pressed") == "{is_down.has(true)}"
  }
}

test "the brake interrupts a push, and a pause ends it" {
  tab = start_game()
  feed_by_keyboard(tab)
  tab.key_down("down")
  tab.key_down("space")
  wait(1.5s)
  expect tab.texts(css(".efforts [aria-pressed=true]")) == ["Brake"]
  tab.key_up("space")
  wait(200ms)
  expect tab.texts(css(".efforts [aria-pressed=true]")) == ["Push"]
  tab.press("escape")
  tab.key_up("down")
  tab.press("escape")
  wait(200ms)
  expect tab.count(css(".efforts [aria-pressed=true]")) == 0
}
