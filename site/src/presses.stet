// Keeps a second press from working a button that has taken the first one's place. It hears each
// press before any handler does, so a button needs no code of its own for that.
import browser

const guard_time = 1s

// In pixels. A finger doesn't come down twice on quite the same point.
const spot_radius = 24.0

type Place = spot(x: F64, y: F64) | key(Text)

// `button` is none for the picture, a slider or bare page.
data Press { place: Place, button: Text?, time: MonotonicTime }

// The presses that counted. One that's ignored doesn't begin another second.
var recent = List<Press>()

// A press that begins within the second is ignored to its end, however long it's held.
var is_ignoring = false

// A button whose words change needs an id to stay the same button, as Pour has. A dialog counts as
// one, since a press on its backdrop closes it.
fn button_name(element: Element?) -> Text? {
  button = try (try element).closest("button, dialog")
  label =
    button.get_attribute("id") else button.get_attribute("aria-label") else button.text_content
  "{button.tag_name} {label}"
}

fn Press.is_within_guard(self) -> Bool { Clock.monotonic() - @time < guard_time }

fn Press.is_stray_after(self, earlier: Press) -> Bool {
  if not earlier.is_within_guard() or @button == earlier.button { return false }
  match (earlier.place, @place) {
    (:key(first), :key(second)) => first == second

    // While the first button stays put, a press on its neighbor is meant.
    (:spot(x, y), :spot(next_x, next_y)) => (next_x - x).hypot(next_y - y) <= spot_radius
      and button_name(document.element_from_point(x, y)) != earlier.button
    (:key(_), :spot(_, _)) | (:spot(_, _), :key(_)) => false
  }
}

fn press_of(event: Event, place: Place) -> Press {
  Press { place, button: button_name(event.target_element), time: Clock.monotonic() }
}

fn stop_if_ignoring(event: Event) {
  if not @is_ignoring { return }
  event.prevent_default()
  event.stop_immediate_propagation()
}

// `is_held` is true if the press began earlier.
fn judge(event: Event, press: Press, is_held: Bool) {
  @is_ignoring = (is_held and @is_ignoring) or @recent.any(earlier => press.is_stray_after(earlier))
  stop_if_ignoring(event)
}

fn remember(press: Press) {
  @recent.retain(earlier => earlier.is_within_guard())
  if not @is_ignoring { @recent.push(press) }
}

// It may only be the start of a swipe, so it isn't remembered until it clicks.
fn pointer_down(event: MouseEvent) {
  judge(event, press_of(event, :spot(event.client_x, event.client_y)), is_held: false)
}

fn click(event: MouseEvent) {
  // A click that a key or a screen reader makes has no spot.
  if event.detail == 0 { return }
  press = press_of(event, :spot(event.client_x, event.client_y))
  judge(event, press, is_held: true)
  remember(press)
  @is_ignoring = false
}

fn key_down(event: KeyboardEvent) {
  // No other key works the button that has the focus.
  if event.key is not "Enter" | " " { return }
  press = press_of(event, :key(event.key))
  judge(event, press, is_held: event.repeat)
  remember(press)
}

// Listens for as long as its caller lasts.
pub fn guard() {
  window.on_pointerdown(event => pointer_down(event), capture: true)
  window.on_click(event => click(event), capture: true)
  window.on_keydown(event => key_down(event), capture: true)
}

// A slider jumps to a finger as it lands. Stopping that everywhere would stop swipes too.
pub fn guard_slider(slider: HTMLElement) {
  slider.on_touchstart(event => stop_if_ignoring(event), passive: false)
}
