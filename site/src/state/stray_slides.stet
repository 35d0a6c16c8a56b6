// The guards against a slide that the player didn't mean, since none can be taken back. They listen
// to the whole page. The one other guard is the room that's kept for `ruler.longest_sentence`.
import browser
import ./pointer

// The fingers that are down anywhere on the page, since a pinch may have just one on the pool.
var fingers = Set<Int>()

pub fn has_finger_besides(id: Int) -> Bool { @fingers.any(finger => finger != id) }

// These listeners hear of a finger before the pool does.
task watch_fingers {
  document.on_pointerdown(event => land(event), capture: true)
  document.on_pointerup(event => lift(event), capture: true)
  document.on_pointercancel(event => lift(event), capture: true)
}

// A finger calls off the press that's under way.
fn land(event: browser.PointerEvent) {
  if event.pointer_type != "touch" { return }

  // A primary finger is alone, even if the page never heard that another had lifted.
  if event.is_primary { @fingers.clear() }
  @fingers.add(event.pointer_id)
  pointer.cancel()
}

fn lift(event: browser.PointerEvent) { _ = @fingers.swap_remove(event.pointer_id) }

// A press that scrolls the page can bring Slide under the finger, where a second tap would spend a
// slide. This is true for a moment after that, and Slide is disabled meanwhile.
pub var has_slide_just_arrived = false

var slide_button: HTMLElement? = none

pub fn set_slide_button(button: HTMLElement) { @slide_button = button }

task watch_clicks {
  document.on_click(click => if not is_near_slide(click) { hold_off(click) }, capture: true)
}

action hold_off(click: MouseEvent) {
  restart if running

  _ = await Window.next_frame()
  @has_slide_just_arrived = is_near_slide(click)
  await sleep(1s)
  @has_slide_just_arrived = false
}

// Two taps that are meant for one place may be this many pixels apart.
const tap_spread = 12.0

fn is_near_slide(click: MouseEvent) -> Bool {
  box = (@slide_button else return false).get_bounding_client_rect()
  box.left - tap_spread <= click.client_x <= box.right + tap_spread
    and box.top - tap_spread <= click.client_y <= box.bottom + tap_spread
}
