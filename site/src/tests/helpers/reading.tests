// Reading the page's words, and finding where things are.
import test_tabs { BoundingBox, BrowserTab, css, wait }

pub const warning = "The stallkeeper began this jar, so the coins are hers unless you start over."

pub const her_show = "The stallkeeper is showing you how. Press anywhere to take over."

// The card's heading, and the takings.
pub fn standing(tab: BrowserTab) -> List<Text> { tab.texts(css(".order > small, .takings")) }

pub fn lines(tab: BrowserTab) -> List<Text> { tab.texts(css(".order ul li")) }

pub fn verdict(tab: BrowserTab) -> List<Text> { tab.texts(css(".order h2, .order p")) }

// Hands over the jar, and reads how much turmeric the customer found in it.
pub fn turmeric_in_jar(tab: BrowserTab) -> Int? {
  tab.click("Hand over the jar")
  wait(300ms)
  tab.texts(css(".order [data-spice=turmeric] b"))[0].to_int()
}

// With no brass in them, the sign only says this if they hold no spice.
pub fn pans_are_empty(tab: BrowserTab) -> Bool {
  tab.texts(css(".caption")) == ["Drag a brass weight into a pan."]
}

// Waits for a frame, since that's when the stall hears of a press.
pub fn is_asking(tab: BrowserTab) -> Bool {
  wait(200ms)
  tab.is_visible("Empty the jar and the pans?")
}

// The calendar has this day focused, and scrolled into sight.
pub fn is_open_at(tab: BrowserTab, day: Str) -> Bool {
  (box, days) = (tab.bounding_box(day), tab.bounding_box(css(".days")))
  tab.is_focused(day) and days.y <= box.y and box.y + box.height <= days.y + days.height
}

// Whether something's middle is within 50 units of a place on the stage.
pub fn is_near(tab: BrowserTab, target: Str, x: F64, y: F64) -> Bool {
  box = tab.bounding_box(target)
  (box.x * 2 + box.width - x).abs() < 50 and (box.y * 2 + box.height - y).abs() < 50
}

pub fn weight_is_near(tab: BrowserTab, stamp: Str, x: F64, y: F64) -> Bool {
  is_near(tab, css(".stamp", text: stamp), x, y)
}

pub fn is_inside(inner: BoundingBox, outer: BoundingBox) -> Bool {
  outer.x <= inner.x
    and inner.x + inner.width <= outer.x + outer.width
    and outer.y <= inner.y
    and inner.y + inner.height <= outer.y + outer.height
}
