import test_tabs { TestColor, becomes_true, css, open_tab, wait }
import ./playing {
  Deck, advice, color, expect_to_fit, feed_by_keyboard, green, phones, point, press_on, rolling,
  start_game, tap,
}

with test_tabs

test "the first trip in README.md goes as it says" {
  set_time_limit(5m)
  tab = start_game()
  expect advice(tab) == "Tap 1 more board or drag it under the front, and the movers will let go."
  tap(tab, Deck.pink.x, Deck.pink.y)
  wait(2s)
  expect advice(tab) == rolling
  expect becomes_true(10s, () => advice(tab) == "Ouch.")
  expect tab.texts(css(".key-count span")) == ["81 working", "7 broken"]

  tab.press("escape")
  tab.click("Start over")
  for _ in 0..90 {
    if tab.count(css(".results")) == 1 { break }
    if advice(tab).starts_with("Tap the") { tab.press("up") }

    // The broom sweeps loose boards to about here.
    tap(tab, 200.0, 335.0)
    wait(1s)
  }

  wait(3s)
  expect tab.texts(css(".results h2")) == ["88 of 88 keys survived"]
}

test "the road is drawn across the window, whatever its size" {
  tab = start_game()
  for (width, height) in [(1280, 720), (390, 800)] {
    tab.resize(width, height)
    wait(100ms)
    road = tab.color_at(css("canvas"), F64(width) - 2.0, 0.64 * F64(height))
    expect road == TestColor { r: 0x68, g: 0x64, b: 0x78, a: 255 }
  }
}

test "all five boards are drawn, three behind the piano and two under it" {
  tab = start_game()
  for deck in Deck.all { expect color(tab, deck.x, deck.y) == deck.paint }
}

test "the title card says that a board can be tapped or dragged, and still fits a phone" {
  tab = start_game()
  tab.reload()
  expect tab.texts(css(".title-card > p b")) == ["tap it or drag it under the front"]
  expect_to_fit(tab, ".title-card", 4, phones)
}

test "each route starts its own street, with every key working" {
  tab = open_tab("/")
  for (title, meters) in [("Adagio Avenue", 120), ("Allegro Hill", 180), ("Presto Plunge", 240)] {
    tab.click(css(".route b", text: title))
    expect tab.texts(css(".distance span")) == ["{meters} m to go", title]
    expect tab.texts(css(".key-count span")) == ["88 working", "0 broken"]
    tab.click("Pause")
    tab.click("Menu")
  }
}

test "a link offers its street, and a damaged link is ignored" {
  tab = open_tab("/?route=presto&number=42")
  expect tab.texts(css(".route.primary > *")) == ["Presto Plunge", "No. 42, from your link"]
  for query in ["route=presto&number=-1", "route=largo&number=42", "route=presto"] {
    tab.visit("/?{query}")
    expect tab.texts(css(".route.primary > *")) == ["Adagio Avenue", "A gentle morning roll"]
  }
}

test "a link offers its tour, unless there's no such tour" {
  set_time_limit(2m)
  tab = open_tab("/")
  for number in ["1", "42", "9999"] {
    tab.visit("/?tour={number}")
    expect tab.texts(css(".route.primary > *")) == ["Go on tour", "No. {number}, from your link"]
  }

  for number in ["0", "10000", "abc", ""] {
    tab.visit("/?tour={number}")
    expect tab.texts(css(".route.primary b")) == ["Adagio Avenue"]
    expect tab.texts(css(".route:nth-child(4) > *")) == ["Go on tour", "Race for the money"]
  }

  tab.click(css(".route b", text: "Go on tour"))
  expect tab.texts(css(".gauge b")) == ["88", "120 m", "70.0 s"]
}

test "the bar goes from green to amber to red, and then a crash costs seven keys" {
  set_time_limit(2m)
  tab = start_game()
  feed_by_keyboard(tab)
  shades: List<Text> = [green, "#ffc233", "#ff5a4f"]
  var seen = List<Text>()
  while advice(tab) != "Ouch." {
    wait(100ms)
    bar = color(tab, 350.0, 327.0)
    if shades.has(bar) and not seen.has(bar) { seen.push(bar) }
  }

  expect seen == shades
  expect tab.texts(css(".key-count span")) == ["81 working", "7 broken"]
  expect tab.count(css(".keyboard > *")) == 88 and tab.count(css(".keyboard .broken")) == 7

  tab.press("escape")
  tab.click("Start over")
  expect tab.texts(css(".key-count span")) == ["88 working", "0 broken"]
}

test "a pause stops the piano, and ends a drag and the brake" {
  tab = start_game()
  feed_by_keyboard(tab)
  wait(2s)
  tab.key_down("space")
  press_on(tab, :pink)
  point(tab, 200.0, 130.0)
  wait(200ms)
  expect color(tab, 200.0, 130.0) == Deck.pink.paint
  expect tab.attribute("Brake", "aria-pressed") == "true"
  tab.press("escape")
  before = tab.texts(css(".distance b"))
  wait(3s)
  expect tab.texts(css(".distance b")) == before
  tab.press("escape")
  wait(200ms)
  expect color(tab, 200.0, 130.0) != Deck.pink.paint
  expect tab.attribute("Brake", "aria-pressed") == "false"
}

test "holding Escape pauses the game, and leaves it paused" {
  tab = start_game()
  tab.key_down("escape")
  tab.key_repeat("escape")
  tab.key_up("escape")
  expect tab.is_visible("Intermission")
}

test "a key that's held down never goes on to open or close a menu" {
  set_time_limit(2m)
  (tab, key) = (start_game(), each("escape", "space", "enter"))
  tab.key_down(key)
  if tab.is_visible("Intermission") { tab.click("Resume") }
  for button in ["Pause", "Resume", "Pause", "Menu"] {
    tab.click(button)
    menu = tab.texts(css("h1, h2"))
    tab.key_repeat(key)
    expect tab.texts(css("h1, h2")) == menu
  }

  tab.key_up(key)
  expect tab.texts(css("h1, h2")) == ["Piano on Skateboards"]
}

test "letting go of the brake or a board after a pause doesn't end the pause" {
  tab = start_game()
  tab.key_down("space")
  press_on(tab, :pink)
  tab.press("escape")
  tab.pointer_up()
  expect tab.is_visible("Intermission")
  tab.key_repeat("space")
  tab.key_up("space")
  expect tab.is_visible("Intermission")
}

test "leaving the tab pauses the game" {
  tab = start_game()
  tab.hide()
  tab.show()
  expect tab.is_visible("Intermission")
  tab.click("Resume")
  expect not tab.is_visible("Intermission")
}

test "the brake button holds the piano back until the boots are too hot" {
  tab = start_game()
  feed_by_keyboard(tab)
  tab.hover("Brake")
  tab.pointer_down()
  wait(3.5s)
  expect tab.texts(css(".distance b")) == ["120 m"]

  // The boots give out 3.9 seconds in, and 1.5 seconds of pushing covers 1.6 meters.
  wait(1.9s)
  expect tab.is_visible("Too hot!") and tab.texts(css(".distance b")) == ["119 m"]
}

test "the sound stays off after a reload, and braking doesn't turn it back on" {
  tab = start_game()
  expect tab.attribute("Sound", "aria-pressed") == "true"
  tab.click("Sound")
  tab.press("space")
  tab.reload()
  tab.click(css(".route.primary"))
  expect tab.attribute("Sound", "aria-pressed") == "false"
}

test "the plumb bob hangs in the middle at a steady speed, and swings forward under braking" {
  tab = start_game()
  for _ in 0..3 {
    feed_by_keyboard(tab)
    wait(1.3s)
  }

  expect color(tab, 380.0, 296.0) == green

  // Slowing at 2.4 meters a second squared moves it by 1.1 * 2.4 / 9.8 meters, or 13 pixels.
  tab.key_down("space")
  wait(100ms)
  expect color(tab, 393.0, 296.0) == green and color(tab, 380.0, 296.0) != green
}

test "a mover is seen to shove, and the plumb bob swings toward the tail" {
  tab = start_game()
  for _ in 0..3 {
    feed_by_keyboard(tab)
    wait(1.3s)
  }

  skin = "#f3c19d"
  expect color(tab, 380.0, 296.0) == green and color(tab, 298.0, 264.0) != skin

  // Gaining 1.3 meters a second squared moves it by 1.1 * 1.3 / 9.8 meters, or 7 pixels.
  tab.key_down("down")
  wait(200ms)
  expect color(tab, 372.0, 296.0) == green and color(tab, 380.0, 296.0) != green

  // His hand is on the piano's tail.
  expect color(tab, 298.0, 264.0) == skin
}
