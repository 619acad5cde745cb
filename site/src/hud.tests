import test_tabs { BrowserTab, css, wait }
import ./playing { advice, feed_by_keyboard, start_game, start_tour, tour_gauge }

with test_tabs

fn seconds_left(tab: BrowserTab) -> F64 {
  tour_gauge(tab)[0].cut(' ').0.to_float() else panic("the gauge starts with a number")
}

test "a single trip has no clock or purse" { expect tour_gauge(start_game()).is_empty() }

test "a tour's clock waits for the movers, stops for a pause, and runs through a crash" {
  set_time_limit(3m)
  tab = start_tour()
  wait(2s)
  expect tour_gauge(tab) == ["70.0 s left", "Hall 1", "Purse $0"]
  feed_by_keyboard(tab)
  while advice(tab) != "Ouch." { wait(200ms) }
  at_the_crash = seconds_left(tab)
  tab.press("escape")
  tab.set_frame_rate(1)
  wait(1m)
  expect seconds_left(tab) == at_the_crash < 67.0
  tab.set_frame_rate(10)
  wait(1s)
  tab.click("Resume")
  wait(4s)
  expect seconds_left(tab).is_near(at_the_crash - 4.0, 1e-9)

  tab.press("escape")
  tab.click("Start over")
  expect tab.texts(css(".gauge b")) == ["88", "120 m", "70.0 s"]
}

test "the gauges and the buttons fit a phone, either way up" {
  tab = start_tour()
  for (width, height) in [(360, 640), (640, 320)] {
    tab.resize(width, height)
    for part in [css("header.hud"), css(".gauge.tour"), css("footer.hud")] {
      expect not tab.overflows_horizontally(part)
    }
  }
}

fn tap_with(tab: BrowserTab, finger: Int, button: Str) {
  tab.finger_down(button, 20.0, 20.0, finger: finger)
  tab.finger_up(finger: finger)
}

fn is_muted(tab: BrowserTab) -> Bool { tab.attribute("Sound", "aria-pressed") == "false" }

test "a second finger pauses the game while the first is pushing, braking or dragging" {
  set_time_limit(3m)
  (held, tab) = (each("Push", "Brake", "a board"), start_tour())
  if held != "a board" { tab.finger_down(held, 40.0, 20.0) }
  tab.finger_down(css("canvas"), 74.0, 430.0, finger: 2)
  tab.finger_up(finger: 2)
  wait(2s)
  if held == "a board" {
    tab.finger_down(css("canvas"), 99.0, 421.0)
    tab.finger_move(css("canvas"), 100.0, 250.0)
  }

  tap_with(tab, 2, "Pause")
  expect tab.is_visible("Intermission")
  at_the_pause = seconds_left(tab)
  wait(5s)
  tab.finger_up()
  expect tab.is_visible("Intermission") and seconds_left(tab) == at_the_pause < 70.0
  expect tab.texts(css(".key-count b")) == ["88"]
}

test "a second finger works Sound while the first pushes, and nothing works it twice" {
  tab = start_game()
  feed_by_keyboard(tab)
  tab.finger_down("Push", 40.0, 20.0)
  wait(1.2s)
  for is_off in [true, false] {
    tap_with(tab, 2, "Sound")
    wait(200ms)
    expect is_muted(tab) == is_off and tab.attribute("Push", "aria-pressed") == "true"
  }

  tab.finger_up()
  tab.tap("Sound")
  expect is_muted(tab)
  tab.click("Sound")
  expect not is_muted(tab)
  tab.press("enter")
  expect is_muted(tab)
}

// Everywhere that another finger can be: on each effort, on a board, and on the sky.
const perches = [
  ("Push", 40.0, 20.0),
  ("Brake", 40.0, 20.0),
  ("", 74.0, 430.0),
  ("", 180.0, 200.0),
]

fn perch(tab: BrowserTab, fingers: [Int]) {
  for finger in fingers {
    (button, x, y) = perches[finger - 1]
    tab.finger_down(if button == "" { css("canvas") } else { button }, x, y, finger: finger)
  }
}

test "Sound and Pause answer a tap just once, wherever other fingers are and whenever they land" {
  set_time_limit(5m)
  (do_others_land_first, tab) = (each(true, false), start_tour())
  expect tab.count(css("header.hud button")) == 2
  for mix in 0..16 {
    others = [1, 2, 3, 4].filter(finger => (mix >> (finger - 1)) & 1 == 1)
    for button in ["Sound", "Pause"] {
      if do_others_land_first { perch(tab, others) }
      tab.finger_down(button, 20.0, 20.0, finger: 5)
      if not do_others_land_first { perch(tab, others) }

      // A real finger never lifts from quite where it landed.
      tab.finger_move(button, 24.0, 23.0, finger: 5)
      for finger in [5] + others {
        tab.finger_up(finger: finger)
        expect is_muted(tab) == (mix % 2 == 0)
        expect tab.is_visible("Intermission") == (button == "Pause")
      }
    }

    expect tab.is_focused("Resume")
    tab.tap("Resume")

    // Without this, Stet would take the next tap on Resume for the end of a double press.
    wait(1s)
  }
}

test "a finger that slides off Sound or Pause presses nothing" {
  tab = start_tour()
  for button in ["Sound", "Pause"] {
    tab.finger_down(button, 20.0, 20.0)
    tab.finger_move(button, -60.0, 20.0)
    tab.finger_up()
  }

  expect not is_muted(tab) and not tab.is_visible("Intermission")
}
