import test_tabs { TestColor, css, open_tab, wait }

with test_tabs

test "the road is drawn across the window, whatever its size" {
  tab = open_tab("/")
  for (width, height) in [(1280, 720), (390, 800)] {
    tab.resize(width, height)
    wait(100ms)
    road = tab.color_at(css("canvas"), F64(width) - 2.0, 0.6 * F64(height))
    expect road == TestColor { r: 0x68, g: 0x64, b: 0x78, a: 255 }
  }
}
