// Steps and readings that the page's tests share. Any click moves a test to Chromium, since
// presses.stet reads where it falls.
import test_tabs { BrowserTab, css, open_blank_tab, open_tab, wait }
import ./rules/recordings { Load, usual_load }

pub fn open_game() -> BrowserTab { made_quick(open_tab("/")) }

pub fn open_phone() -> BrowserTab {
  tab = open_blank_tab()
  tab.add_touch_screen()
  tab.resize(390, 800)
  tab.visit("/")
  made_quick(tab)
}

fn made_quick(tab: BrowserTab) -> BrowserTab {
  tab.set_frame_rate(4)

  // This spares the tests the synthesizer's work. sound.tests turns it on.
  tab.store(:local, "grain-ship-muted", "true")
  tab
}

pub fn aim(tab: BrowserTab, angle: Int, force: Int, tenths: Int) {
  tab.type("Angle", "{angle}")
  tab.type("Force", "{force}")
  tab.type("Duration", "{tenths}")
}

// Pours a burst, and waits for the ship to settle.
pub fn pour(tab: BrowserTab, angle: Int, force: Int, tenths: Int) {
  aim(tab, angle, force, tenths)
  tab.click(css("#pour"))
  wait(20s)
}

pub fn pour_all(tab: BrowserTab, bursts: [(Int, Int, Int)]) {
  for (angle, force, tenths) in bursts { pour(tab, angle, force, tenths) }
}

// She's the first ship, so she's at the quay already.
pub fn load_marigold(tab: BrowserTab) { pour_all(tab, usual_load.bursts) }

// Presses a ship's tile in the Fleet, such as "Heron, 0 stars".
pub fn choose(tab: BrowserTab, tile: Str) {
  tab.click(css("#fleet"))
  tab.click(tile)
}

pub fn load(tab: BrowserTab, recorded: Load) {
  choose(tab, css(".ships button", showing: recorded.job.name))
  pour_all(tab, recorded.bursts)
}

// Presses each of the gang's buttons, and waits for the ship to settle after it.
pub fn work(tab: BrowserTab, buttons: [Str]) {
  for button in buttons {
    tab.click(button)
    wait(20s)
  }
}

// Declares her ready, and waits for the result.
pub fn sail(tab: BrowserTab) {
  tab.click("Declare her ready")
  wait(25s)
}

pub fn sail_short(tab: BrowserTab) {
  for button in ["Declare her ready", "Sail anyway"] { tab.click(button) }
  wait(25s)
}

// `click` refuses a dimmed button. Enter wouldn't reach one within a second of the last Enter.
pub fn press_dimmed(tab: BrowserTab, button: Str) {
  tab.hover(button)
  tab.pointer_down()
  tab.pointer_up()
}

// A press reaches a button's handler even when it's dimmed. This tries the mouse, then the keys.
pub fn expect_no_effect(tab: BrowserTab, button: Str, keys: [Str] = []) {
  expect tab.is_disabled(button)
  before = tab.texts(css(".dock, aside"))
  press_dimmed(tab, button)
  for key in keys { tab.press_in(button, key) }
  expect tab.texts(css(".dock, aside")) == before
}

// The measures that are aboard, spilled and ashore.
pub fn tally(tab: BrowserTab) -> List<Text> { tab.texts(css(".tally dd")) }
pub fn survey(tab: BrowserTab) -> List<Text> { tab.texts(css(".survey dd")) }
pub fn shares(tab: BrowserTab) -> List<Text> { tab.texts(css(".shares dd")) }
pub fn dials(tab: BrowserTab) -> List<Text> { tab.texts(css(".reading")) }
pub fn hours(tab: BrowserTab) -> Text { tab.texts(css(".hours")).join("") }
pub fn loads(tab: BrowserTab) -> List<Text> { tab.texts(css(".stowed")) }

// What the advice says.
pub fn said(tab: BrowserTab) -> Text { tab.texts(css(".advice")).join("") }

// The result's headline, and then its lines for aboard, shifted and bursts.
pub fn results(tab: BrowserTab) -> List<Text> { tab.texts(css(".report h2, .result")) }
pub fn shifted(tab: BrowserTab) -> F64 { number_in(results(tab)[2]) }

// The first cell of each of the logbook's lines.
pub fn logbook(tab: BrowserTab) -> List<Text> {
  tab.click("Logbook")
  titles = tab.texts(css(".logbook td:first-child"))
  tab.click("Close")
  titles
}

// The number that a reading begins with, as in "48 shifted" or "5.8° left".
pub fn number_in(text: Str) -> F64 {
  text.replace("°", "").cut(' ').0.to_float() else panic("no number")
}

// The numbers in an attribute, such as a path or a transform.
pub fn numbers(tab: BrowserTab, selector: Str, attribute: Str) -> List<F64> {
  text = tab.attribute(css(selector), attribute) else panic("there's no such attribute")
  spaced = text.bytes.map(byte => if byte is '0'..='9' | '.' | '-' { byte } else { ' ' })
  spaced.utf8_lossy().split(' ').list().filter_map(word => word.to_float())
}

// Returns whatever is on top of the page, and where a point of the screen is in that.
pub fn on_page(tab: BrowserTab, x: F64, y: F64) -> (Text, F64, F64) {
  top = css(if tab.count(css("dialog[open]")) > 0 { "dialog[open]" } else { "html" })
  box = tab.bounding_box(top)
  (top, x - box.x, y - box.y)
}
