// A sheet that says what can go in a formula.
import icons { Icon }
import widgets/dialog

import ../rules/functions { Function }
import ../state/pad
import ../rules/number

// These describe the sample. A file may mean something else by the same name.
table meaning_of(feature: Str) -> Str {
  "title_match" => "How well the title matches the search."
  "body_match"  => "How well the page's text matches it."
  "age_days"    => "Days since the page was published."
  "clicks"      => "Visits in the last year."
  "rating"      => "Readers' stars."
  "official"    => "1 for an official source."
  "spam"        => "How likely it is to be spam."
  else          => ""
}

const syntax: List<(Text, Text)> = [
  ("+ - * / ^", "Arithmetic. Each outermost + or - begins a new term."),
  ("< <= > >= == !=", "Comparisons, which give 1 for yes and 0 for no."),
  ("and or not", "These join conditions. Any number but 0 counts as yes."),
  ("if spam > 0.6 then 2 else 0", "A choice. It ends at the next + or - after the else."),
  ("rating ?? 3", "The rating, or 3 where that's missing."),
  ("has(rating)", "Whether the result has a rating."),
  ("# note", "A comment, to the end of the line."),
]

pub view Reference() {
  var is_open = false

  <button class="ghost small" on.click={@is_open = true}>
    <Icon name={icons.book_open}/>"Reference"
  </button>
  if @is_open {
    <dialog.Sheet
      class="reference"
      side={:right}
      aria-label="Formula reference"
      on.close={@is_open = false}
    >
      <header>
        <h2>"Writing a formula"</h2>
        <button class="small" on.click={@is_open = false}>"Close"</button>
      </header>
      <h3 class="caption">"Features"</h3>
      <dl class="features">
        for name in pad.data.features { <Feature name={name}/> }
      </dl>
      <h3 class="caption">"Caps, decays and other functions"</h3>
      <dl>
        for function in Function.all { <dt>{function.example}</dt> <dd>{function.meaning}</dd> }
      </dl>
      <h3 class="caption">"Operators and conditions"</h3>
      <dl>
        for i, entry in syntax key i { <dt>{entry.0}</dt> <dd>{entry.1}</dd> }
      </dl>
      <h3 class="caption">"How scoring works"</h3>
      <ul>
        <li>
          "Every step is rounded to four decimal places, and the value that you see is the one that's used."
        </li>
        <li>
          "≈0 marks a step's answer, or a file's cell, that isn't zero but rounds to 0. The next step "
          "uses 0. The line under a term counts the scored results, in all searches, that have a ≈0 "
          "there that isn't struck out."
        </li>
        <li>
          "A missing feature is never taken as zero. Without a fallback, its result is set aside."
        </li>
        <li>"A value that's struck out is in a branch that wasn't taken."</li>
        <li>"Tied results keep the order that they have in the data."</li>
      </ul>
      <h3 class="caption">"Tune all"</h3>
      <ul>
        <li>
          "Proposals are rounded to two significant digits. A constant that the run changed, if it has "
          "more, goes up or down, whichever gives the higher tuning mean. The figures shown are those "
          "of the rounded values."
        </li>
        <li>
          "Every proposal raises the tuning mean, and costs no result its score. Rounding may give up "
          "part of the gain, but a constant keeps its extra digits where rounding it either way would "
          "give up all of it, or lose a score."
        </li>
      </ul>
      <h3 class="caption">"Holding out"</h3>
      <ul>
        <li>
          "Constants that are tuned on a few searches come to suit just those, so a gain on them may "
          "not be real. To check it, hold some out before you tune."
        </li>
        <li>
          "Go to best and Tune all judge by the tuning mean, and ignore a held-out search's grades. "
          "They still never set aside one of its results."
        </li>
        <li>
          "If the held-out mean rises too, the gain is likelier to hold on fresh searches. The more "
          "choices you make by looking at it, the less of a check it is."
        </li>
      </ul>
    </dialog.Sheet>
  }
}

view Feature(name: Str) {
  live known = pad.data.values_of(name)
  live lacking = pad.data.result_count() - @known.size
  live tiny =
    pad.data.searches.sum(search => search.results.count(it => it.tiny_features.has(name)))

  <dt>{name}</dt>
  <dd>
    if not pad.has_own_data { {meaning_of(name)} }
    if (@known.min(), @known.max()) is (some(low), some(high)) {
      " From {number.plain(low)} to {number.plain(high)}."
    }
    if @tiny > 0 { " It's ≈0 for {@tiny.with_noun("result", "results")}." }
    if @lacking > 0 {
      <span class="loss">" Missing for {@lacking.with_noun("result", "results")}."</span>
    }
  </dd>
}
