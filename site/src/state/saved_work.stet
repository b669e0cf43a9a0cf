// What the browser keeps between visits.
import json { Json }

import ../rules/dataset { Dataset }
import ../rules/draft { Draft }
import ../rules/recipes

pub data Saved {
  text: Text = recipes.starter,
  last_working: Text = recipes.starter,
  baseline: Text = recipes.starter,
  own_csv: Text? = none,
  held_out: List<Text> = [],
}

pub Saved is Json

pub fn Saved.draft(self, features: [Text]) -> Draft {
  draft.restore(@text, @last_working, features)
}

// Only a file that could be read is saved, but storage can be edited by hand.
pub fn data_from(own_csv: Text?) -> Dataset {
  text = own_csv else return dataset.sample()
  dataset.read(text) catch _ { dataset.sample() }
}
