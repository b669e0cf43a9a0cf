// The buttons that hold searches out and release them, and the mark that a held-out one has.
import ../rules/holdout
import ../state/focus
import ../state/pad

pub view HoldingOut() {
  live is_held_out = focus.search.role == :held_out
  live is_last = not @is_held_out and pad.held_out.size + 1 == pad.data.searches.size

  fn toggle() {
    others = pad.held_out.filter(query => query != focus.search.query)
    pad.hold_out(if @is_held_out { others } else { others + [focus.search.query] })
  }

  <div class="holding-out" role="group" aria-label="Holding out" aria-describedby="why-hold-out">
    <div class="row">
      <button class="small" disabled={@is_last} on.click={toggle()}>
        if @is_held_out { "Release this search" } else { "Hold out this search" }
      </button>
      <button class="small" on.click={pad.hold_out(holdout.every_third(pad.data))}>
        "Hold out every third"
      </button>
      <button class="small" disabled={pad.held_out.is_empty()} on.click={pad.hold_out([])}>
        "Release all"
      </button>
    </div>
    <p id="why-hold-out" class="muted">
      "Tuning ignores a held-out search's grades, so the held-out mean shows whether a gain holds on fresh searches."
      if @is_last { " This is the last tuning search, so it can't be held out." }
    </p>
  </div>
}

pub view HeldOutMark() {
  <small class="held-out">"held out"</small>
}
