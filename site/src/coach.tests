import test_tabs { wait }
import ./playing { feed_by_keyboard, start_game }

with test_tabs

test "the coach sees the piano off, warns of a cat aboard and a drain, and greets its arrival" {
  set_time_limit(5m)
  cat_aboard = "That cat is upsetting the balance. Tap it."
  drain_ahead = "A drain is coming. It will snag a board, so have a spare ready."
  tab = start_game()
  var said = List<Text>()
  for tenths in 0..900 {
    if tenths % 13 == 0 { feed_by_keyboard(tab) }
    wait(100ms)
    latest = playing.advice(tab)
    if not said.has(latest) { said.push(latest) }
    if latest == "Tap the car door to slam it shut." or latest == cat_aboard { tab.press("up") }
    if latest == "Delivered!" { break }
  }

  expected: List<Text> = ["Here we go!", cat_aboard, drain_ahead, "Delivered!"]
  expect said.filter(sentence => expected.has(sentence)) == expected
}
