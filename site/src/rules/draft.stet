// What's in the editor. While that has a mistake, `formula` is the last text that didn't, so the
// results stay put as someone types. If that text doesn't fit the data, `formula` is only a
// stand-in, so it's `last_working` that has to be kept.
import ./formula { Formula }
import ./parser
import ./tokens { Mistake }

pub type Draft {
  pub readonly text: Text,
  pub readonly last_working: Text,
  pub readonly formula: Formula,
  pub readonly mistake: Mistake? = none,
}

// Every dataset has a feature, and the first stands in until there's a formula that can be read.
pub fn Draft.new(text: Str, features: [Text]) -> Draft {
  simplest = parser.parse(features[0], features) catch _ { panic("a feature is a formula") }
  var draft = Draft { text: "", last_working: text, formula: simplest }
  draft.write(text, features)
  draft
}

// Reads a draft again from its texts, which may have been written for other features.
pub fn restore(text: Str, last_working: Str, features: [Text]) -> Draft {
  claim result.last_working == (if result.mistake is none { text } else { last_working })

  var draft = Draft(last_working, features)
  draft.write(text, features)
  draft
}

pub fn Draft.write(edit self, text: Str, features: [Text]) {
  claim @last_working == (if @mistake is none { text } else { old @last_working })

  @text = text
  @formula = parser.parse(text, features) catch mistake {
    @mistake = mistake
    return
  }

  @last_working = text
  @mistake = none
}
