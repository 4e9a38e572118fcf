// The windows that the layout is tried in, and whether a part of the page shows in one.
import test_tabs { BoundingBox, BrowserTab, css }
import ./playing { open_game, open_phone }

pub data Screen { width: Int, height: Int, has_touch: Bool = false }

// small_windows.css changes the layout at widths of 640 and 928, and at heights of 480 and 640.
// These have both sides of each change, the smallest and largest windows, and a few between.
pub const widths = [320, 401, 599, 639, 640, 927, 928, 1280, 1920]
const heights = [320, 375, 479, 480, 560, 639, 640, 1080]

pub fn edge_screens() -> List<Screen> {
  widths.flat_map(width => heights.map(height => Screen { width, height }))
}

pub fn Screen.has_phone_width(self) -> Bool { @width < 640 }
pub fn Screen.is_low(self) -> Bool { @height < 480 and 3 * @width > 4 * @height }

pub fn Screen.open(self) -> BrowserTab {
  tab = if @has_touch { open_phone() } else { open_game() }
  tab.resize(@width, @height)
  tab
}

pub fn is_inside(inner: BoundingBox, outer: BoundingBox) -> Bool {
  outer.x <= inner.x <= outer.x + outer.width - inner.width
    and outer.y <= inner.y <= outer.y + outer.height - inner.height
}

// The box may stick out above or below by `slack` pixels.
pub fn Screen.shows(self, box: BoundingBox, slack: F64 = 0.0) -> Bool {
  height = F64(@height) + 2.0 * slack
  is_inside(box, BoundingBox { x: 0.0, y: -slack, width: F64(@width), height })
}

pub fn Screen.expect_in_view(self, tab: BrowserTab, parts: [Str], slack: F64 = 0.0) {
  expect parts.filter(part => not @shows(tab.bounding_box(css(part)), slack: slack)).is_empty()
}
