// Shows which searches gain or suffer at each value of the constant that's being scrubbed.
import ../rules/dial { Dial }
import ../rules/number
import ../rules/quality { Quality }
import ../state/focus
import ../state/pad
import ../state/scrub
import ./change { Change }
import ./chart { Chart, widest_change }
import ./holding_out { HeldOutMark }
import ./means
import ./slider { Slider }

pub view ScrubPanel() {
  if scrub.current is some(turning) { <Sweep turning={turning}/> }
}

view Sweep(turning: Dial) {
  live reports = turning.sweep(pad.data)
  live best = turning.best_stop(@reports)
  live search_scale = widest_change(@reports.map(it => it.searches), turning.start, least: 0.05)
  live mean_scale = widest_change(
    @reports.map(it => pad.roles.map(role => it.mean(role))),
    turning.start,
    least: 0.01,
  )

  // This button can open under the pointer. A second tap there works at once, but the rest of a
  // mouse's double click is still meant for the constant.
  fn go_to_best(event: PointerEvent) {
    if event.touch or event.pen or event.click_count < 2 { scrub.move_to(F64(@best)) }
  }

  <section class="scrub-panel dock" aria-label="Scrubbing">
    <header>
      <Heading turning={turning}/>
      <button class="small" data-allow-double-press="" on.click={go_to_best(event)}>
        "Go to best ({number.plain(turning.value_at(@best))})"
      </button>
      <button class="small" on.click={scrub.put_back()}>"Put back"</button>
      <button class="small primary" on.click={scrub.keep()}>"Keep"</button>
    </header>
    <Slider class="slider" turning={turning}/>
    <div class="lanes">
      for i, search in pad.data.searches key i {
        <Lane
          qualities={@reports.map(it => it.searches[i])}
          start={turning.start}
          tallest={@search_scale}
        >
          <div class="label">
            <button
              class="plain name"
              aria-pressed={i == focus.search_index}
              on.click={focus.open_search(i)}
            >
              {search.query}
            </button>
            if search.role == :held_out { <HeldOutMark/> }
          </div>
        </Lane>
      }
    </div>
    for role in pad.roles {
      <Lane
        qualities={@reports.map(it => it.mean(role))}
        start={turning.start}
        tallest={@mean_scale}
      >
        <b>{means.name_of(role)}</b>
      </Lane>
    }
  </section>
}

view Heading(turning: Dial) {
  live term = pad.formula.terms[pad.formula.term_of(turning.part)]

  <hgroup>
    <h2>
      "{number.plain(turning.value_at(turning.start))} → {number.plain(turning.value_at(scrub.stop))}"
    </h2>
    <p>"in {pad.formula.quote_term(@term)}"</p>
  </hgroup>
}

// One search's quality, or a mean, at every stop, against what it was at the start.
view Lane(qualities: List<Quality>, start: Size, tallest: Quality, children: view()) {
  live changes = qualities.map(it => it - qualities[start])

  <div class="lane">
    children()
    <Chart changes={@changes} start={start} tallest={tallest}/>
    <span class="now">"{qualities[scrub.stop]}"</span>
    <Change by={@changes[scrub.stop]}/>
  </div>
}
