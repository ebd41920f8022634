// A labeled field for a measurement. Its child is the input. A form puts any message after the
// label, and the div keeps the two in one cell.
pub view Field(label: Str, unit: Str = "m", children: view()) {
  <div><label class="field">"{label} ({unit})" children()</label></div>
}
