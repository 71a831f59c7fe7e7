// Opens the page for a test.
import test_tabs { BrowserTab, open_blank_tab, wait }

// Drawing is slow in a test, so it's off except while the test looks.
pub fn open_river(by_touch: Bool = false) -> BrowserTab {
  tab = open_blank_tab()
  if by_touch { tab.add_touch_screen() }
  tab.add_gpu()
  tab.resize(800, 500)
  tab.visit("/")
  tab.set_gpu_drawing(false)
  wait(100ms)
  tab.set_frame_rate(5)
  tab
}

pub fn open_wide() -> BrowserTab {
  tab = open_river()
  tab.resize(1280, 800)
  tab
}
