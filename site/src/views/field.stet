// A labeled field for a measurement. Its child is the input.
pub view Field(label: Str, unit: Str = "m", children: view()) {
  <label class="field">"{label} ({unit})" children()</label>
}
