import test_tabs { TestColor, css, open_tab, wait }
import ./playing { color, start_game }

with test_tabs

test "the road is drawn across the window, whatever its size" {
  tab = open_tab("/")
  for (width, height) in [(1280, 720), (390, 800)] {
    tab.resize(width, height)
    wait(100ms)
    road = tab.color_at(css("canvas"), F64(width) - 2.0, 0.64 * F64(height))
    expect road == TestColor { r: 0x68, g: 0x64, b: 0x78, a: 255 }
  }
}

test "all five boards are drawn, three behind the piano and two under it" {
  tab = start_game()
  decks = [(177.0, 348.0), (222.0, 342.0), (267.0, 336.0), (335.0, 308.0), (385.0, 308.0)]
  expect decks.map(((x, y)) => color(tab, x, y))
    == ["#ff6b81", "#ffd23f", "#3fd8e0", "#ff9440", "#c79bff"]
}
