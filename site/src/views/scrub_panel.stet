// Shows which searches gain or suffer at each value of the constant that's being scrubbed.
import browser

import ../rules/dial { Dial, last_stop }
import ../rules/number
import ../rules/quality { Quality }
import ../state/focus
import ../state/pad
import ../state/scrub
import ./change { Change }
import ./gesture { Gesture }
import ./holding_out { HeldOutMark }
import ./keys
import ./means

pub view ScrubPanel() {
  if scrub.current is some(turning) { <Sweep turning={turning}/> }
}

view Sweep(turning: Dial) {
  live reports = turning.sweep(pad.data)
  live best = turning.best_stop(@reports)
  live search_scale = widest_change(@reports.map(it => it.searches), turning.start, least: 0.05)
  live mean_scale = widest_change(
    @reports.map(it => pad.roles.map(role => it.mean(role))),
    turning.start,
    least: 0.01,
  )

  // This button can open under the pointer. A second tap there works at once, but the rest of a
  // mouse's double click is still meant for the constant.
  fn go_to_best(event: PointerEvent) {
    if event.touch or event.pen or event.click_count < 2 { scrub.move_to(F64(@best)) }
  }

  <section class="scrub-panel dock" aria-label="Scrubbing">
    <header>
      <Heading turning={turning}/>
      <button class="small" data-allow-double-press="" on.click={go_to_best(event)}>
        "Go to best ({number.plain(turning.value_at(@best))})"
      </button>
      <button class="small" on.click={scrub.put_back()}>"Put back"</button>
      <button class="small primary" on.click={scrub.keep()}>"Keep"</button>
    </header>
    <Slider turning={turning}/>
    <div class="lanes">
      for i, search in pad.data.searches key i {
        <Lane
          qualities={@reports.map(it => it.searches[i])}
          start={turning.start}
          tallest={@search_scale}
        >
          <div class="label">
            <button
              class="plain name"
              aria-pressed={i == focus.search_index}
              on.click={focus.open_search(i)}
            >
              {search.query}
            </button>
            if search.role == :held_out { <HeldOutMark/> }
          </div>
        </Lane>
      }
    </div>
    for role in pad.roles {
      <Lane
        qualities={@reports.map(it => it.mean(role))}
        start={turning.start}
        tallest={@mean_scale}
      >
        <b>{means.name_of(role)}</b>
      </Lane>
    }
  </section>
}

view Heading(turning: Dial) {
  live term = pad.formula.terms.first_where(it => it.part >= turning.part)

  <hgroup>
    <h2>
      "{number.plain(turning.value_at(turning.start))} → {number.plain(turning.value_at(scrub.stop))}"
    </h2>
    if @term is some(it) { <p>"in {pad.formula.quote_term(it)}"</p> }
  </hgroup>
}

// The browser moves a slider as soon as a finger comes down on it, so this turns that down until
// the touch proves to be a tap or a drag.
view Slider(turning: Dial) {
  var gesture = Gesture()
  var under_finger: Int? = none  // It's none while no finger is down.

  fn slide(stop: Int) {
    if @under_finger is none or @gesture.is_drag() {
      scrub.move_to(F64(stop))
    } else {
      @under_finger = stop
    }
  }

  // A slider gets no click to say that a touch was a tap. One that only stops the page's glide is
  // known instead by a start that can't be canceled.
  fn begin_touch(event: BasicEvent) {
    @under_finger = scrub.stop
    if browser.event_of(event.handle)?.cancelable == false { @gesture.cancel() }
  }

  fn end_touch() {
    stop = @under_finger.take() else return
    if @gesture.end_as_tap() { scrub.move_to(F64(stop)) }
  }

  <div class="slider" on.pointermove={@gesture.follow(event)}>
    <span>"0"</span>
    <input
      type="range"
      min="0"
      max={last_stop}
      aria-label="Value of the constant"
      aria-valuetext={number.plain(turning.value_at(scrub.stop))}
      value={scrub.stop}
      on.input={slide(value)}
      on.pointerdown={@gesture.press(event)}
      on.pointerup={@gesture.lift()}
      on.pointercancel={@gesture.cancel()}
      on.touchstart={begin_touch(event)}
      on.touchend={end_touch()}
      on.touchcancel={end_touch()}
      on.keydown={if keys.is_shortcut_arrow(event) { event.prevent_default() }}
    />
    <span>{number.plain(turning.value_at(last_stop))}</span>
  </div>
}

// One search's quality at every stop, drawn against its quality at the start.
view Lane(qualities: List<Quality>, start: Size, tallest: Quality, children: view()) {
  var gesture = Gesture()
  var pressed_at = 0.0  // A click's own position is rounded to a pixel.
  live changes = qualities.map(it => it - qualities[start])
  live gains = outline(@changes.map(it => max(it, 0)), tallest)
  live losses = outline(@changes.map(it => min(it, 0)), tallest)

  fn press(event: PointerEvent) {
    @gesture.press(event)
    @pressed_at = position_of(event)
    follow(event)
  }

  fn follow(event: PointerEvent) {
    @gesture.follow(event)
    if @gesture.is_drag_by(event.id) { scrub.move_to(position_of(event)) }
  }

  <div class="lane">
    children()
    <svg
      viewBox="0 -100 {last_stop} 200"
      preserveAspectRatio="none"
      role="presentation"
      aria-hidden="true"
      on.pointerdown={press(event)}
      on.pointermove={follow(event)}
      on.pointerup={@gesture.lift()}
      on.pointercancel={@gesture.cancel()}
      on.click={if @gesture.end_as_tap() { scrub.move_to(@pressed_at) }}
    >
      <path class="axes" d="M0 0H{last_stop}M{start} -100V100"/>
      <polygon class="gain" points={@gains}/>
      <polygon class="loss" points={@losses}/>
      <line x1={scrub.stop} x2={scrub.stop} y1="-100" y2="100"/>
    </svg>
    <span class="now">"{qualities[scrub.stop]}"</span>
    <Change by={@changes[scrub.stop]}/>
  </div>
}

fn position_of(event: PointerEvent) -> F64 { event.x / event.width * F64(last_stop) }

// The scale that some lanes share, from their figures at each stop. It leaves out zero, where a
// half-life or a divisor sets every result aside, and would flatten all the rest.
fn widest_change(stops: [List<Quality>], start: Size, least: Quality) -> Quality {
  var widest = least
  for figures in stops[1..] {
    for i, found in figures { widest = max(widest, (found - stops[start][i]).abs()) }
  }

  widest
}

// The corners of a shape with a step for each stop. Up is negative in SVG.
fn outline(changes: [Quality], tallest: Quality) -> Text {
  var points = "-0.5,0"
  for stop, change in changes {
    y = (-100 * change.units / tallest.units).clamp(-100, 100)
    points.add(" {F64(stop) - 0.5},{y} {F64(stop) + 0.5},{y}")
  }

  "{points} {F64(changes.size) - 0.5},0"
}
