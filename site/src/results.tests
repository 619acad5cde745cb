import test_tabs { BrowserTab, css, wait }
import ./playing {
  broken_keys, broken_keys_drawn, expect_to_fit, finish_trip, is_white, push_to_the_end, start_game,
}

with test_tabs

fn is_pressed(tab: BrowserTab, number: Int) -> Bool {
  tab.count(css(".keyboard > .pressed:nth-child({number})")) == 1
}

// The arrows play each key and say whether it works. They stop at the ends, and go on from a click.
fn try_every_key(tab: BrowserTab) {
  tab.press("home")
  tab.press("left")
  for number in 1..=88 {
    is_broken = tab.count(css(".keyboard > .broken:nth-child({number})")) == 1
    expect is_pressed(tab, number)
    expect tab.attribute("Piano keys", "aria-valuetext")
      == "Key {number}, {if is_broken { "broken" } else { "working" }}"
    tab.press("right")
  }

  expect is_pressed(tab, 88)
  tab.click(css(".keyboard > :nth-child(5)"))
  expect is_pressed(tab, 5)
  tab.press("left")
  expect is_pressed(tab, 4)
  tab.press("end")
  expect is_pressed(tab, 88)
}

test "a player who never drops the piano, but ignores both car doors, arrives with 78 keys" {
  set_time_limit(5m)
  tab = start_game()
  tab.store(:local, "piano-on-skateboards", `{"best":{"adagio":60,"presto":85}}`)
  tab.key_down("escape")
  tab.click("Resume")
  finish_trip(tab, 500ms)

  // Keys that were meant for the trip don't dismiss the count.
  tab.key_repeat("escape")
  tab.key_up("escape")
  tab.press("space")
  expect tab.is_visible("Counting…")
  wait(3s)
  expect tab.texts(css(".docket")) == ["Adagio Avenue, No. 5"]
  expect tab.texts(css(".results h2")) == ["78 of 88 keys survived"]
  expect tab.is_visible("Hardly anyone plays those notes anyway.")
  expect tab.texts(css(".tally dt, .tally dd")).join(" ")
    == "Broken keys 10 Crashes 0 Doors hit 2 Close calls 0 Boards fed 37 Seconds 60"

  expect tab.count(css(".keyboard .broken")) == 10

  expect_to_fit(tab, ".results", 4, [(360, 640), (740, 360), (1280, 720)])

  // The piano on the canvas is missing the same white keys.
  expect broken_keys_drawn(tab) == broken_keys(tab).filter(is_white)

  // Tab reaches the keys, at middle C, which is the 40th.
  tab.press("tab")
  tab.press("enter")
  expect is_pressed(tab, 40)
  try_every_key(tab)

  // The recital opens on D6, which is the 66th key.
  tab.click("hear the recital")
  expect is_pressed(tab, 66)

  tab.click("Copy link")
  expect tab.copied() is some(link) and link.ends_with("/?route=adagio&number=5")

  tab.click("Same street")
  expect tab.texts(css(".gauge b")) == ["88", "120 m"]
  tab.click("Pause")
  tab.click("Menu")
  expect tab.texts(css(".best")) == ["Best: 78", "Best: 85"]
}

test "from the count, New street draws another number on the same route, and Escape leaves" {
  set_time_limit(5m)
  tab = start_game()
  push_to_the_end(tab)
  expect tab.texts(css(".docket")) == ["Adagio Avenue, No. 5"]
  tab.click("New street")
  expect tab.texts(css(".distance span")) == ["120 m to go", "Adagio Avenue"]
  expect tab.texts(css(".key-count span")) == ["88 working", "0 broken"]
  push_to_the_end(tab)
  expect tab.texts(css(".docket")) is [docket]
    and docket.starts_with("Adagio Avenue, No. ")
    and docket != "Adagio Avenue, No. 5"
  tab.press("escape")
  expect tab.texts(css("h1, h2")) == ["Piano on Skateboards"]
}
