import extra/code_view { CodeField, Mark }

import ../rules/tokens { Span }
import ../state/pad
import ./keys

pub view Editor() {
  live marks: List<Mark> = match pad.editor.mistake {
    some(mistake) => [mark_for(pad.editor.text, mistake.span)]
    none => []
  }

  // The field edits a var of its own, which follows changes that are made elsewhere.
  var text = pad.editor.text
  task follow_the_pad {
    restart on pad.editor.text

    @text = pad.editor.text
  }

  <section class="editor" on.keydown={keys.run_in_editor(event)}>
    <CodeField
      id="formula"
      aria-label="Formula"
      aria-describedby="mistake"
      aria-invalid={pad.has_mistake}
      language="python"
      marks={@marks}
      value={edit @text}
      on.input={pad.type_text(value)}
    />
    // A mistake takes the buttons' place, so that the breakdown doesn't jump at each keystroke.
    if not pad.has_mistake or pad.editor.text.is_blank() { <FeatureButtons/> }
    <p id="mistake" role="status">
      if pad.editor.mistake is some(mistake) {
        "Line {@marks[0].line}: {mistake.message}"
        <span class="muted">" Using the formula below."</span>
      }
    </p>
  </section>
}

view FeatureButtons() {
  <div class="feature-buttons">
    for name in pad.data.features {
      <button
        class="plain"
        aria-label="Add {name}"
        on.click={pad.replace_text("{pad.editor.text.trim()}\n+ 1 * {name}".trim())}
      >
        "+ {name}"
      </button>
    }
  </div>
}

// A mistake at the very end has no text of its own, so the last character is marked for it.
fn mark_for(text: Str, span: Span) -> Mark {
  start = if span.start == span.end { max(span.start - 1, 0) } else { span.start }
  before = text.bytes[..start]
  line_start = before.find_last('\n').map(at => at + 1) else 0
  size = text.bytes[start..span.end].cut('\n').0.size
  Mark {
    line: before.count(c => c == '\n') + 1,
    start: start - line_start,
    end: start - line_start + size,
  }
}

expect mark_for("a\n+ bad", Span { start: 4, end: 7 }) == Mark { line: 2, start: 2, end: 5 }
expect mark_for("a +", Span { start: 3, end: 3 }) == Mark { line: 1, start: 2, end: 3 }
expect mark_for("cap(\n1)", Span { start: 0, end: 7 }) == Mark { line: 1, start: 0, end: 4 }
