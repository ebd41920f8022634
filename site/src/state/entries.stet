// What's being typed in one of the plan's fields, which only reaches the plan when that's left.
import browser

// A finger or the browser's own print may not move the focus, and a field that's removed while it
// has that loses its entry. The vehicle form waits for Save. Returns whether a field was left.
pub fn leave_field() -> ignorable Bool {
  field = browser.document.active_element?.as<HTMLInputElement>() else return false
  if field.matches("dialog *") { return false }
  field.blur()
  true
}

// Puts an entry that's under way into the plan. Its handler runs after this one yields.
pub fn take_entry() {
  leave_field()
  await sleep(0s)
}
