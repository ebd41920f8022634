import browser

// A labeled field for a measurement. Its child is the input.
pub view Field(label: Str, unit: Str = "m", children: view()) {
  <label class="field">"{label} ({unit})" children()</label>
}

// A finger may not move the focus, and a field that's removed while it has that loses its entry.
pub fn leave_field() {
  if browser.document.query_selector("input:focus") is some(field) { field.blur() }
}
