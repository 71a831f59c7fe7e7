// The second half of a double click lands on whatever the first has uncovered. So once a click or a
// tap has closed something, the page can ignore any more of them for a moment.
import browser

// Whether the latest thing to be pressed was a pointer and not a key, and whether it came too soon.
var is_pointing = false
var came_too_soon = false

// Call this as something closes. It does nothing if a key closed it.
pub action ignore_for_a_moment() {
  restart if running

  if @is_pointing { await sleep(500ms) }
}

// These listeners capture, so that they hear an event before any control in the page does.
pub fn watch(page: HTMLElement) {
  page.on_keydown(_ => @is_pointing = false, capture: true)
  page.on_pointerdown(event => {
    (@is_pointing, @came_too_soon) = (true, ignore_for_a_moment.running)
    drop_if_stray(event)
  }, capture: true)

  // This one would move the focus, or select text.
  page.on_mousedown(event => drop_if_stray(event), capture: true)

  // A key can click a button too, and then the click has no count.
  page.on_click(event => if event.detail > 0 { drop_if_stray(event) }, capture: true)
}

// A press that began too soon is ignored to its end, however long it's held.
fn drop_if_stray(event: Event) {
  if @came_too_soon or ignore_for_a_moment.running {
    event.prevent_default()
    event.stop_propagation()
  }
}
