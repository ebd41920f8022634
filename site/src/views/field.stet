import browser

// A labeled field for a measurement. Its child is the input. A form puts any message after the
// label, and the div keeps the two in one cell.
pub view Field(label: Str, unit: Str = "m", children: view()) {
  <div><label class="field">"{label} ({unit})" children()</label></div>
}

// A finger may not move the focus, and a field that's removed while it has that loses its entry.
pub fn leave_field() {
  if browser.document.query_selector("input:focus") is some(field) { field.blur() }
}

// Puts an entry that's under way into the plan. Its handler runs after this one yields.
pub fn take_entry() {
  leave_field()
  await sleep(0s)
}
