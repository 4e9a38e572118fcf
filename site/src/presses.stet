// Keeps a second press from working a button that has taken the first one's place. It hears each
// press before any handler does, so a button needs no code of its own for that.
import browser

const guard_time = 1s

// In pixels. A finger doesn't come down twice on quite the same point.
const spot_radius = 24.0

type Place = spot(x: F64, y: F64) | key(Text)

// `target` names a button or a dialog, and is none for the picture, a slider or bare page.
data Press { place: Place, target: Text?, time: MonotonicTime }

// A press is heard more than once: a pointer goes down and then clicks, and a key goes down and may
// repeat. A pointer that goes down may only be starting a swipe, so it doesn't count yet.
table Step     | begins_press: Bool | counts: Bool | ends_press: Bool {
  pointer_down | true               | false        | false
  click        | false              | true         | true
  key_down     | true               | true         | false
  key_repeat   | false              | true         | false
}

// The presses that counted. One that's ignored doesn't begin another second.
var recent = List<Press>()

// Whether the press that's under way is a stray. If so it's ignored to its end, however long it's
// held. Only `hear` sets this.
var is_stray_under_way = false

// A button whose words change needs an id to stay the same button, as Pour has. A dialog is a
// target too, since a press on its backdrop closes it.
fn target_name(element: Element?) -> Text? {
  target = try (try element).closest("button, dialog")
  label =
    target.get_attribute("id") else target.get_attribute("aria-label") else target.text_content
  "{target.tag_name} {label}"
}

fn Press.is_within_guard(self) -> Bool { Clock.monotonic() - @time < guard_time }

fn Press.is_stray_after(self, earlier: Press) -> Bool {
  if not earlier.is_within_guard() or @target == earlier.target { return false }
  match (earlier.place, @place) {
    (:key(first), :key(second)) => first == second

    // While the first button stays put, a press on its neighbor is meant.
    (:spot(x, y), :spot(next_x, next_y)) => (next_x - x).hypot(next_y - y) <= spot_radius
      and target_name(document.element_from_point(x, y)) != earlier.target
    (:key(_), :spot(_, _)) | (:spot(_, _), :key(_)) => false
  }
}

fn ignore(event: Event) {
  event.prevent_default()
  event.stop_immediate_propagation()
}

fn hear(event: Event, step: Step, place: Place) {
  press = Press { place, target: target_name(event.target_element), time: Clock.monotonic() }
  @recent.retain(earlier => earlier.is_within_guard())
  was_stray = not step.begins_press and @is_stray_under_way
  is_stray = was_stray or @recent.any(earlier => press.is_stray_after(earlier))
  @is_stray_under_way = is_stray and not step.ends_press
  if is_stray { ignore(event) } else if step.counts { @recent.push(press) }
}

fn spot_of(event: MouseEvent) -> Place { :spot(event.client_x, event.client_y) }

fn click(event: MouseEvent) {
  // A click that a key or a screen reader makes has no spot.
  if event.detail != 0 { hear(event, :click, spot_of(event)) }
}

fn key_down(event: KeyboardEvent) {
  // No other key works the button that has the focus.
  if event.key is not "Enter" | " " { return }
  hear(event, if event.repeat { :key_repeat } else { :key_down }, :key(event.key))
}

// Listens for as long as its caller lasts.
pub fn guard() {
  window.on_pointerdown(event => hear(event, :pointer_down, spot_of(event)), capture: true)
  window.on_click(event => click(event), capture: true)
  window.on_keydown(event => key_down(event), capture: true)
}

// A slider jumps to a finger as it lands. Stopping that everywhere would stop swipes too.
pub fn guard_slider(slider: HTMLElement) {
  slider.on_touchstart(event => if @is_stray_under_way { ignore(event) }, passive: false)
}
