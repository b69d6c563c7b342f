// Opening the page, and getting about it by its buttons.
import test_tabs { BoundingBox, BrowserTab, becomes_true, css, open_blank_tab, wait }
import ../../rules/spices { Spice }

// The window is half the stage's size, and nothing is drawn until a test looks, since drawing in
// software is slow.
pub fn open_stall(has_touch: Bool = false, browser: Str = "tab") -> BrowserTab {
  tab = open_blank_tab(browser: browser)
  if has_touch { tab.add_touch_screen() }
  tab.add_gpu()
  tab.resize(720, 450)
  tab.set_gpu_drawing(false)
  tab.visit("/")
  tab.set_frame_rate(10)
  wait(300ms)
  tab
}

// Resizes the window, and returns its box.
pub fn resize_window(tab: BrowserTab, width: Int, height: Int) -> BoundingBox {
  tab.resize(width, height)
  BoundingBox { x: 0, y: 0, width: F64(width), height: F64(height) }
}

pub fn go_on(tab: BrowserTab, button: Str) {
  tab.click(button)
  wait(4s)
}

pub fn at_order(number: Int) -> BrowserTab {
  tab = open_stall()
  go_on(tab, "Order {number}")
  tab
}

pub fn choose(tab: BrowserTab, choice: Str) {
  tab.click("Market days")
  tab.click(choice)
  wait(4s)
}

// Chooses order 4, and presses its line until it asks for 400 of this spice.
pub fn ask_for(tab: BrowserTab, spice: Spice) {
  go_on(tab, "Order 4")
  while not tab.is_visible("400 {spice.label}") { tab.click(css(".order li button")) }
}

pub fn wait_for_button(tab: BrowserTab) {
  expect becomes_true(10s, () => tab.is_enabled("Hand over the jar"))
}
