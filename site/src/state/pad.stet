// The formula and the searches that it's tried on.
import ../rules/dataset
import ../rules/draft { Draft }
import ../rules/quality { Report }
import ../rules/recipes

pub var data = dataset.sample()
pub var editor = Draft(recipes.starter, @data.features)

pub live formula = @editor.formula
pub live report = Report(@formula, @data.searches)

pub fn type_text(text: Str) { @editor.write(text, @data.features) }
