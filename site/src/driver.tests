// Steps that the page tests share.
import test_tabs { BrowserTab, TestColor, css, open_tab, wait }

// Yard 7 has props at 25, 55 and 75. On Monday and Tuesday the neighbor can't see Poppy or Tulip at
// dawn, Daisy or Tulip in the morning, Daisy or Iris in the afternoon, and Clover or Iris at dusk.
// Monday brings a bone, a sock and a ball, and Tuesday a sock, a bone and a sock.
pub fn open_yard() -> BrowserTab {
  tab = open_tab("/?yard=7")
  tab.set_frame_rate(4)
  wait(500ms)
  tab
}

// The color at a percentage of a canvas's width, and at a y in a picture that's `height` tall.
pub fn pixel(tab: BrowserTab, canvas: Str, percent: F64, y: F64, height: F64 = 760.0) -> TestColor {
  box = tab.bounding_box(css(canvas))
  tab.color_at(css(canvas), box.width * percent / 100.0, box.height * y / height)
}
