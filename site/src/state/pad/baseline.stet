// The pinned formula, which changes are measured against.
part of pad

var baseline_text = @saved.value.baseline

// There's none while the data lacks its features.
pub live baseline: Formula? = parser.parse(@baseline_text, @data.features) catch _ { none }
pub live baseline_report = @baseline.map(it => Report(it, @data.searches))
pub live is_at_baseline = @formula.text == @baseline_text

// A baseline can have been pinned before the parser refused formulas like it.
pub live baseline_has_mistake = not parser.is_well_formed(@baseline_text)

pub live can_return_to_baseline =
  (@baseline is not none or @baseline_has_mistake) and @editor.text != @baseline_text

pub fn pin_baseline() {
  @baseline_text = @editor.formula.text
  save()
}

pub fn return_to_baseline() { replace_text(copy @baseline_text) }
