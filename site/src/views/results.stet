// The results of the open search, in order, and those that were set aside.
import ../rules/dataset { Grade }
import ../rules/quality
import ../rules/ranking { Entry }
import ../state/focus
import ../state/pad
import ./bars { Bar, Scale }
import ../rules/number

// Laying out more rows than this, at each change of order, begins to stall the page.
const long_list = 100

pub view Results() {
  live scale = Scale(focus.ranked.breakdowns.filter_map(it => it.score()?.shares))
  live score_size = focus.ranked.order.map(entry => "{entry.total}".size).max() else 0

  if focus.ranked.order.is_empty() {
    <p class="empty">"This formula can't score any of these results."</p>
  }
  <ol
    class="results"
    class.long={focus.ranked.order.size > long_list}
    aria-label="Results for {focus.search.query}"
  >
    for place, entry in focus.ranked.order key entry.row {
      <Ranked place={place} entry={entry} scale={@scale} score_size={@score_size}/>
    }
  </ol>
  if not focus.ranked.set_aside.is_empty() {
    <h2 class="caption">"Set aside, with no score"</h2>
    <ul class="set-aside">
      for row in focus.ranked.set_aside { <SetAside row={row}/> }
    </ul>
  }
}

view Ranked(place: Size, entry: Entry, scale: Scale, score_size: Size) {
  // A row that moves is first drawn where it was, and then slides to its new place.
  var resting_place = place
  task slide {
    restart on place

    if @resting_place == place { return }
    _ = await Window.next_frame()
    _ = await Window.next_frame()
    @resting_place = place
  }

  found = focus.search.results[entry.row]

  <li
    class="result"
    class.selected={focus.letter_of(entry.row) is not none}
    class.sliding={@resting_place == place}
    class.uncounted={not quality.counts(entry, focus.ranked.order)}
    style.translate="0 {(@resting_place - place) * 100}%"
  >
    <div class="standing">
      <span class="place">"{place + 1}"</span>
      if focus.baseline_ranked is some(pinned) {
        <Move before={pinned.place_of(entry.row)} now={place}/>
      }
    </div>
    <div class="summary">
      <Title row={entry.row}/>
      if focus.ranked.breakdowns[entry.row].score() is some(score) {
        <Bar shares={score.shares} scale={scale}/>
      }
    </div>
    <GradeMark grade={found.grade}/>
    <div class="outcome">
      <b class="score" style.width="{score_size}ch">"{entry.total}"</b>
      if focus.ranked.is_tied(entry) {
        <small class="tie" data-tip="Tied results keep the order that they have in the data.">
          "tied"
        </small>
      }
    </div>
    <CompareButton row={entry.row}/>
  </li>
}

// How far a result has moved from its place under the baseline.
view Move(before: Size?, now: Size) {
  match before {
    none => <small class="move muted">"new"</small>
    some(was) if was > now => <small class="move">"▲{was - now}"</small>
    some(was) => if was < now { <small class="move muted">"▼{now - was}"</small> }
  }
}

view SetAside(row: Size) {
  :set_aside(term, fault) = focus.ranked.breakdowns[row].verdict else return
  found = focus.search.results[row]

  <li class="result" class.selected={focus.letter_of(row) is not none}>
    <span class="place">"–"</span>
    <div class="summary"><Title row={row}/></div>
    <GradeMark grade={found.grade}/>
    <CompareButton row={row}/>
    <p class="trouble">
      <span class="why">
        <code>{pad.formula.quote_term(pad.formula.terms[term])}</code>
        " fails, since {fault.reason.describe()}."
      </span>
      if fault.reason is :missing(feature) { <FallbackOffer part={fault.part} feature={feature}/> }
    </p>
  </li>
}

// A stand-in for a missing feature is written into the formula, where it can be seen and scrubbed.
view FallbackOffer(part: Size, feature: Str) {
  live median = pad.data.median(feature)

  if not pad.has_mistake and @median is some(middle) {
    <button
      class="link offer"
      on.click={pad.replace_text(pad.formula.text_with_fallback(part, middle))}
    >
      "Use the median, {number.plain(middle)}"
    </button>
  }
}

// The style sheet stretches this button over its whole row.
view Title(row: Size) {
  live letter = focus.letter_of(row)

  <div class="heading">
    if @letter is some(it) { <span class="letter pick-{it.name}">{it.name}</span> }
    <button
      class="plain title"
      aria-pressed={@letter is not none}
      on.click={if event.shift { focus.toggle_comparison(row) } else { focus.select(row) }}
    >
      {focus.search.results[row].title}
    </button>
  </div>
}

view CompareButton(row: Size) {
  if focus.letter_of(row) == :a { return }
  <button
    class="small compare"
    aria-label="Compare with {focus.search.results[row].title}"
    aria-pressed={focus.letter_of(row) == :b}
    on.click={focus.toggle_comparison(row)}
  >
    "Compare"
  </button>
}

table grade_name(grade: Grade) -> Str {
  0    => "Bad"
  1    => "Fair"
  2    => "Good"
  else => "Perfect"
}

view GradeMark(grade: Grade) {
  <span class="grade grade-{grade}" data-tip="Relevance grade {grade} of 3">
    {grade_name(grade)}
  </span>
}
