// Steps and readings that the page's tests share.
import test_tabs { BoundingBox, BrowserTab, css, open_blank_tab, open_tab, wait }

pub fn open_game() -> BrowserTab { made_quick(open_tab("/")) }

pub fn open_phone() -> BrowserTab {
  tab = open_blank_tab()
  tab.add_touch_screen()
  tab.resize(390, 800)
  tab.visit("/")
  made_quick(tab)
}

fn made_quick(tab: BrowserTab) -> BrowserTab {
  tab.set_frame_rate(4)

  // Sound would move every test to Chromium, which is far slower. sound.tests turns it on.
  tab.store(:local, "grain-ship-muted", "true")
  tab
}

pub fn aim(tab: BrowserTab, angle: Int, force: Int, tenths: Int) {
  tab.type("Angle", "{angle}")
  tab.type("Force", "{force}")
  tab.type("Duration", "{tenths}")
}

// Pours a burst, and waits for the ship to settle.
pub fn pour(tab: BrowserTab, angle: Int, force: Int, tenths: Int) {
  aim(tab, angle, force, tenths)
  tab.click(css("#pour"))
  wait(20s)
}

// Puts 400 measures in each of the Marigold's holds.
pub fn load_marigold(tab: BrowserTab) {
  for force in [15, 58, 36] { pour(tab, 30, force, 40) }
}

// Each burst is an angle, a force and tenths of a second.
pub fn load(tab: BrowserTab, ship: Str, bursts: [(Int, Int, Int)]) {
  tab.click(css("#fleet"))
  tab.click(css(".ships button", showing: ship))
  for (angle, force, tenths) in bursts { pour(tab, angle, force, tenths) }
}

pub fn load_heron(tab: BrowserTab, bursts: [(Int, Int, Int)]) { load(tab, "Heron", bursts) }

// Presses each of the gang's buttons, and waits for the ship to settle after it.
pub fn work(tab: BrowserTab, buttons: [Str]) {
  for button in buttons {
    tab.click(button)
    wait(20s)
  }
}

// `click` refuses a dimmed button. Enter wouldn't reach one within a second of the last Enter.
pub fn press_dimmed(tab: BrowserTab, button: Str) {
  tab.hover(button)
  tab.pointer_down()
  tab.pointer_up()
}

// These leave 330, 300 and 210 in the Heron's holds. She passes her survey, and capsizes.
pub const loose_load = [(30, 14, 14), (30, 66, 21), (40, 20, 11), (40, 42, 30), (40, 17, 8)]

// These leave her 50 short of her order, and she capsizes too.
pub const short_load = [(30, 14, 14), (30, 66, 21), (40, 20, 11), (40, 42, 24), (40, 17, 7)]

// These leave 430 in each of her narrow holds, and earn three stars.
pub const tight_load = [(30, 14, 14), (30, 66, 21), (30, 15, 15), (30, 64, 22), (30, 17, 14)]

// These leave 420, 90 and 400. She capsizes unless the gang works on her.
pub const slack_load = [
  (30, 14, 14), (30, 66, 21), (30, 15, 15), (30, 64, 19), (30, 17, 13), (30, 38, 9),
]

// These leave 432, 89 and 421. She arrives as she lies, and capsizes if she's trimmed.
pub const tender_load = [
  (56, 59, 3), (26, 73, 13), (21, 29, 9), (28, 21, 14), (45, 65, 8), (47, 43, 7), (54, 71, 4),
  (22, 17, 16), (44, 63, 1), (48, 65, 3), (41, 61, 8), (38, 63, 6), (35, 13, 2), (57, 31, 3),
]

// The Marigold passes with either of these. Trimmed, one leans too far and one puts her mark under.
pub const leaning_load = [(46, 65, 26), (56, 31, 32), (51, 19, 28), (27, 7, 8), (54, 71, 37)]

pub const deep_load = [
  (49, 26, 24), (35, 41, 32), (50, 22, 24), (30, 60, 24), (32, 37, 17), (40, 57, 12),
]

// These leave 636, 80 and 634 in the Puffin's holds.
pub const puffin_load = [(40, 20, 34), (35, 63, 34), (30, 63, 30), (45, 23, 30), (35, 39, 8)]

// These leave 1,520 in the Curlew's first and last holds.
pub const curlew_load = [(45, 16, 31), (45, 61, 45), (45, 16, 31), (45, 58, 45)]

// The measures that are aboard, spilled and ashore.
pub fn tally(tab: BrowserTab) -> List<Text> { tab.texts(css(".tally dd")) }
pub fn survey(tab: BrowserTab) -> List<Text> { tab.texts(css(".survey dd")) }
pub fn shares(tab: BrowserTab) -> List<Text> { tab.texts(css(".shares dd")) }
pub fn dials(tab: BrowserTab) -> List<Text> { tab.texts(css(".reading")) }
pub fn hours(tab: BrowserTab) -> Text { tab.texts(css(".hours")).join("") }
pub fn loads(tab: BrowserTab) -> List<Text> { tab.texts(css(".stowed")) }
pub fn advice(tab: BrowserTab) -> Text { tab.texts(css(".advice")).join("") }

// The first cell of each of its lines.
pub fn logbook(tab: BrowserTab) -> List<Text> {
  tab.click("Logbook")
  titles = tab.texts(css(".logbook td:first-child"))
  tab.click("Close")
  titles
}

// The ticket allows 5 measures or 0.3° either way.
pub fn number_in(text: Str) -> F64 {
  text.replace("°", "").cut(' ').0.to_float() else panic("no number")
}

// The numbers in an attribute, such as a path or a transform.
pub fn numbers(tab: BrowserTab, selector: Str, attribute: Str) -> List<F64> {
  text = tab.attribute(css(selector), attribute) else panic("there's no such attribute")
  spaced = text.bytes.map(byte => if byte is '0'..='9' | '.' | '-' { byte } else { ' ' })
  spaced.utf8_lossy().split(' ').list().filter_map(word => word.to_float())
}

pub fn is_inside(inner: BoundingBox, outer: BoundingBox) -> Bool {
  outer.x <= inner.x <= outer.x + outer.width - inner.width
    and outer.y <= inner.y <= outer.y + outer.height - inner.height
}

// Returns whatever is on top of the page, and where a point of the screen is in that.
pub fn on_page(tab: BrowserTab, x: F64, y: F64) -> (Text, F64, F64) {
  top = css(if tab.count(css("dialog[open]")) > 0 { "dialog[open]" } else { "html" })
  box = tab.bounding_box(top)
  (top, x - box.x, y - box.y)
}
