import test_tabs { BrowserTab, css, wait }
import ./playing { advice, feed_by_keyboard, start_game, start_tour, tour_gauge }

with test_tabs

fn seconds_left(tab: BrowserTab) -> F64 {
  tour_gauge(tab)[0].cut(' ').0.to_float() else panic("the gauge starts with a number")
}

test "a single trip has no clock or purse" { expect tour_gauge(start_game()).is_empty() }

test "a tour's clock waits for the movers, stops for a pause, and runs through a crash" {
  set_time_limit(3m)
  tab = start_tour()
  wait(2s)
  expect tour_gauge(tab) == ["70.0 s left", "Hall 1", "Purse $0"]
  feed_by_keyboard(tab)
  while advice(tab) != "Ouch." { wait(200ms) }
  at_the_crash = seconds_left(tab)
  tab.press("escape")
  tab.set_frame_rate(1)
  wait(1m)
  expect seconds_left(tab) == at_the_crash < 67.0
  tab.set_frame_rate(10)
  wait(1s)
  tab.click("Resume")
  wait(4s)
  expect seconds_left(tab).is_near(at_the_crash - 4.0, 1e-9)

  tab.press("escape")
  tab.click("Start over")
  expect tab.texts(css(".gauge b")) == ["88", "120 m", "70.0 s"]
}

test "the gauges and the buttons fit a phone, either way up" {
  tab = start_tour()
  for (width, height) in [(360, 640), (640, 320)] {
    tab.resize(width, height)
    for part in [css("header.hud"), css(".gauge.tour"), css("footer.hud")] {
      expect not tab.overflows_horizontally(part)
    }
  }
}
