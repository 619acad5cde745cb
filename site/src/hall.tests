import test_tabs { BrowserTab, css, wait }
import ./playing {
  broken_keys, broken_keys_drawn, expect_to_fit, phones, push_to_the_end, start_tour, tour_gauge,
}

with test_tabs

fn takings(tab: BrowserTab) -> Text { tab.texts(css(".tally dt, .tally dd")).join(" | ") }

test "a hall pays its fee, the tuner mends the lowest key, and the rest stay broken" {
  set_time_limit(5m)
  tab = start_tour()
  push_to_the_end(tab)
  expect takings(tab) == "78 keys at $1 | $78 | 43 seconds at $2 | $86 | Fee | $164 | Purse | $164"
  expect tab.texts(css(".choices button"))
    == ["Mend one", "Mend 10 keys for $30", "Next hall (65 seconds)", "End tour"]

  // The count has passed the lowest broken key by now, but hasn't finished.
  broken = broken_keys(tab)
  wait(1s)
  for key in ["space", "escape", "escape", "tab", "tab", "enter"] { tab.press(key) }
  expect tab.is_visible("Counting…") and broken_keys(tab) == broken[1..]
  wait(2s)
  expect tab.texts(css(".results h2, .purse, .tuner > *")) == [
    "79 of 88 keys working",
    "$161",
    "9 broken. The tuner asks $3 a key.",
    "Mend one",
    "Mend 9 keys for $27",
  ]

  expect_to_fit(tab, ".results", 4, phones)

  for key in ["tab", "tab", "enter"] { tab.press(key) }
  wait(1s)
  expect tour_gauge(tab) == ["65.0 s left", "Hall 2", "Purse $161"]
  expect broken_keys(tab) == broken[1..]

  tab.press("escape")
  tab.click("Start over")
  expect tour_gauge(tab) == ["70.0 s left", "Hall 1", "Purse $0"] and broken_keys(tab).is_empty()
  tab.press("escape")
  tab.click("Menu")
  expect tab.stored(:local, "piano-on-skateboards") is none
}

test "mended keys are whole at once, and with none left to mend the keyboard still leads on" {
  set_time_limit(5m)
  tab = start_tour()
  push_to_the_end(tab)
  wait(3s)
  expect broken_keys_drawn(tab).size == 7
  tab.resize(360, 640)
  tab.click("Mend 10 keys for $30")
  expect broken_keys(tab).is_empty() and broken_keys_drawn(tab).is_empty()
  tab.resize(360, 640)
  expect tab.texts(css(".results h2, .purse")) == ["88 of 88 keys working", "$134"]
  expect tab.is_disabled("Mend one") and tab.is_disabled("Mend 0 keys for $0")

  for key in ["escape", "escape", "escape", "enter", "tab"] { tab.press(key) }
  expect tab.is_focused("Next hall (65 seconds)")

  tab.reload()
  expect tab.is_visible("Go on tour") and tab.stored(:local, "piano-on-skateboards") is none
}
